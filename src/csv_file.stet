// Reads the rows of one CSV file, and refuses a file that would be misread. Of several faults, only
// the first is reported. `new` finds bad CSV in the headings, `rows` makes its checks as it lists
// them, and `refuse_alike` comes last.
import csv
import ./names { likeness }
import ./spelling { Mention, Spelling, TwoSpellings, find_alike, none_are_alike }

// `start` has read the row of headings, and stays there.
pub type CsvFile { text: Str, start: csv.Reader }

pub fn CsvFile.new(text: Str) -> CsvFile {
  var start = csv.reader(text, ',')
  _ = start.next()
  CsvFile { text, start }
}

pub type Fault =
  | misspelled_heading(heading: Text, column: Text)
  | ditto_marks(line: Size)
  | repeated_heading(heading: Text, line: Size)

pub Fault is Shown {
  fn text(self) -> Text {
    match self {
      :misspelled_heading(heading, column) => {
        "the heading \"{heading}\" has to be spelled exactly \"{column}\""
      }
      :ditto_marks(line) => {
        "a cell has a line break, and begins or ends with a comma, as if ditto marks (\") had "
          + "joined two rows, on line {line}"
      }
      :repeated_heading(heading, line) => {
        "two columns have the heading \"{heading}\", on line {line}"
      }
    }
  }
}

// Each field of `Row` is a column, and only those in `optional` may be missing.
pub fn CsvFile.rows<Row: csv.Csv + Owned>(self, optional: [Str] = []) -> List<Row> {
  if @misspelled_heading(optional) is some(fault) { fail fault }
  if @ditto_marks() is some(fault) { fail fault }
  if @repeated_heading(csv.column_names<Row>()) is some(fault) { fail fault }

  // This refuses a missing column, a bad cell, and bad CSV below the headings.
  @decode<Row>(csv.RecordOptions { allow_missing: optional, trim_cells: true })
}

// Under another spelling, an optional column would be ignored without a word.
fn CsvFile.misspelled_heading(self, optional: [Str]) -> Fault? {
  for heading in @start.row {
    for column in optional {
      if unpadded(heading) != column and likeness(heading) == column {
        return :misspelled_heading(heading, column)
      }
    }
  }

  none
}

fn CsvFile.repeated_heading(self, used: [Text]) -> Fault? {
  used
    .first_where(column => @start.row.count(heading => unpadded(heading) == column) > 1)
    .map(column => Fault.repeated_heading(column, @start.line))
}

// This drops all that `trim_cells` does from a cell or a heading.
fn unpadded(cell: Str) -> Str { cell.trim_chars(cell_padding) }

const cell_padding = ascii_set(" \t")

// To CSV, two ditto marks are the quotes of one cell, which swallows all that lies between them.
fn CsvFile.ditto_marks(self) -> Fault? {
  if not @text.has('"') { return none }
  @lines_where(row => row.any(is_between_dittos)).first().map(line => Fault.ditto_marks(line))
}

fn is_between_dittos(cell: Text) -> Bool {
  trimmed = unpadded(cell)
  (trimmed.starts_with(",") or trimmed.ends_with(",")) and trimmed.has('\n')
}

// The line on which each row that's wanted starts, the row of headings included. It stops at bad
// CSV, which is left to the decoder, since that may have an earlier fault to report.
fn CsvFile.lines_where(self, is_wanted: fn([Text]) -> Bool) -> List<Size> {
  var reader = copy @start, lines = List<Size>()
  loop {
    if is_wanted(reader.row) { lines.push(reader.line) }
    if not (reader.next() catch _ { false }) { return lines }
  }
}

fn CsvFile.decode<Row: csv.Csv + Owned>(self, records: csv.RecordOptions) -> List<Row> {
  csv.decode<Row>(@text, ',', records) catch csv.ParseError { kind: :duplicate_column, .. } {
    // The repeated headings are of ignored columns. Only this slower decoder allows them.
    csv.decode_with<Row>(@text, allowing_repeats, records: records)
  }
}

const allowing_repeats = csv.Options {
  header_rules: csv.HeaderRules { duplicate_names: :first },
  max_row_bytes: Size.largest(),
}

// There's one mention for each of the file's `rows`.
pub fn CsvFile.refuse_alike(self, mentions: [Mention]) {
  claim succeeds == none_are_alike(mentions)

  (first, second) = find_alike(mentions) else return

  // `rows` leaves out the headings, and any blank row.
  lines = @lines_where(row => not row.all(cell => cell.is_blank()))[1..]
  fail TwoSpellings {
    first: Spelling { mention: mentions[first], line: lines[first] },
    second: Spelling { mention: mentions[second], line: lines[second] },
  }
}
