// Reads the host's three CSV files into the library's records.
import csv
import ./commitments/audience { Count, Slice, Target }
import ./commitments/forecast { Downloads, Episode }
import ./commitments/pacing { Pacing }
import ./commitments/plan { Order }
import ./commitments/weeks { Week, Weeks }
import ./names { Label, Listable, Name, NameList, likeness }
import ./spelling { Mention, Spelling, TwoSpellings, find_alike, none_are_alike }

data EpisodeRow { show: Listable, episode: Name, breaks: Count }
data ForecastRow { show: Listable, episode: Name, country: Listable, week: Week, downloads: Count }

data OrderRow {
  order: Name,
  advertiser: Label,
  priority: Int,
  plays: Count,
  shows: NameList?,
  countries: NameList?,
  weeks: Weeks?,
  pacing: Pacing?,
}

EpisodeRow is csv.Csv
ForecastRow is csv.Csv
OrderRow is csv.Csv

pub fn read_episodes(text: Str) -> List<Episode> {
  episodes = rows<EpisodeRow>(text)
    .map(row => Episode { show: row.show.text(), name: row.episode.text(), breaks: row.breaks })
  refuse_alike(text, episodes.map(episode => Mention.show(episode.show)))
  refuse_alike(text, episodes.map(episode => Mention.episode(episode.show, episode.name)))
  episodes
}

pub fn read_downloads(text: Str) -> List<Downloads> {
  downloads = rows<ForecastRow>(text).map(row => Downloads {
    slice: Slice { week: row.week, show: row.show.text(), country: row.country.text() },
    episode: row.episode.text(),
    count: row.downloads,
  })

  refuse_alike(text, downloads.map(row => Mention.show(row.slice.show)))
  refuse_alike(text, downloads.map(row => Mention.country(row.slice.country)))
  refuse_alike(text, downloads.map(row => Mention.episode(row.slice.show, row.episode)))
  downloads
}

pub fn read_orders(text: Str) -> List<Order> {
  refuse_misspelled_pacing(text)
  rows<OrderRow>(text).map(row => Order {
    id: row.order.text(),
    advertiser: row.advertiser.text(),
    priority: row.priority,
    plays: row.plays,
    target: Target {
      shows: row.shows?.names else [],
      countries: row.countries?.names else [],
      weeks: row.weeks,
    },
    pacing: row.pacing,
  })
}

pub data MisspelledPacing { heading: Text }

pub MisspelledPacing is Shown {
  fn text(self) -> Text {
    "the heading \"{@heading}\" has to be spelled exactly \"pacing\""
  }
}

// The column is optional, so under another spelling it would be ignored, and nobody would be paced.
fn refuse_misspelled_pacing(text: Str) {
  var reader = csv.reader(text, ',')
  if not reader.next() { return }
  for heading in reader.row {
    if heading.trim_chars(cell_padding) != "pacing" and likeness(heading) == "pacing" {
      fail MisspelledPacing { heading }
    }
  }
}

// This is all that `trim_cells` drops from a cell or a heading.
const cell_padding = ascii_set(" \t")

const record_options = csv.RecordOptions { allow_missing: ["pacing"], trim_cells: true }

fn rows<Row: csv.Csv + Owned>(text: Str) -> List<Row> {
  refuse_ditto_marks(text)
  refuse_repeated_column(text, csv.column_names<Row>())
  csv.decode<Row>(text, ',', record_options) catch csv.ParseError { kind: :duplicate_column, .. } {
    // The repeated headings are of ignored columns. Only this slower decoder allows them.
    csv.decode_with<Row>(text, allowing_repeats, records: record_options)
  }
}

const allowing_repeats = csv.Options {
  header_rules: csv.HeaderRules { duplicate_names: :first },
  max_row_bytes: Size.largest(),
}

pub data RepeatedColumn { heading: Text, line: Size }

pub RepeatedColumn is Shown {
  fn text(self) -> Text {
    "two columns have the heading \"{@heading}\", on line {@line}"
  }
}

fn refuse_repeated_column(text: Str, used: [Text]) {
  var reader = csv.reader(text, ',')
  if not reader.next() { return }
  for heading in used {
    if reader.row.count(cell => cell.trim_chars(cell_padding) == heading) > 1 {
      fail RepeatedColumn { heading, line: reader.line }
    }
  }
}

pub data DittoMarks { line: Size }

pub DittoMarks is Shown {
  fn text(self) -> Text {
    "a cell has a line break, and begins or ends with a comma, as if ditto marks (\") had joined "
      + "two rows, on line {@line}"
  }
}

// To CSV, two ditto marks are the quotes of one cell, which swallows all that lies between them.
fn refuse_ditto_marks(text: Str) {
  if not text.has('"') { return }
  var reader = csv.reader(text, ',')

  // Bad CSV is left to the decoder, which may have an earlier fault to report.
  while reader.next() catch _ { false } {
    if reader.row.any(is_between_dittos) { fail DittoMarks { line: reader.line } }
  }
}

fn is_between_dittos(cell: Text) -> Bool {
  trimmed = cell.trim_chars(cell_padding)
  (trimmed.starts_with(",") or trimmed.ends_with(",")) and trimmed.has('\n')
}

// There's one mention for each of the text's `rows`.
fn refuse_alike(text: Str, mentions: [Mention]) {
  claim succeeds == none_are_alike(mentions)

  (first, second) = find_alike(mentions) else return
  lines = lines_of_rows(text)
  fail TwoSpellings {
    first: Spelling { mention: mentions[first], line: lines[first] },
    second: Spelling { mention: mentions[second], line: lines[second] },
  }
}

// The line on which each of the `rows` starts, in a text that they were read from. They leave out
// blank ones.
fn lines_of_rows(text: Str) -> List<Size> {
  var reader = csv.reader(text, ','), lines = List<Size>()
  _ = reader.next()  // the headings
  while reader.next() {
    if not reader.row.all(cell => cell.is_blank()) { lines.push(reader.line) }
  }

  lines
}
