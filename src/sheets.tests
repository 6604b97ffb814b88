import ./commitments/samples { slice_of, weeks_from }

const order_header = "order,advertiser,priority,plays,shows,countries,weeks\n"

// Any of the three files can be read from these columns, and each ignores some of them.
const all_columns: List<(Text, Text)> = [
  ("first", "x"),
  ("show", "S"),
  ("episode", "1"),
  ("breaks", "1"),
  ("country", "US"),
  ("week", "2027-W01"),
  ("downloads", "9"),
  ("order", "a"),
  ("advertiser", "Acme"),
  ("priority", "1"),
  ("plays", "9"),
  ("shows", ""),
  ("countries", "US"),
  ("weeks", ""),
  ("last", "x"),
]

// A sheet's cells as they're typed, quotes and all. Row 0 has the headings.
type Sheet { rows: List<List<Text>> }

// It has `all_columns`, and this many good rows.
fn Sheet.new(row_count: Size = 0) -> Sheet {
  headings = all_columns.map(column => column.0)
  Sheet { rows: [headings] + List.filled(row_count, all_columns.map(column => column.1)) }
}

// The new row is a good one, but for these cells, which are given by heading and put in quotes.
fn Sheet.with_row(take self, cells: [(Text, Text)]) -> Sheet {
  @rows.push(all_columns.map(((heading, good)) => {
    if cells.first_where(cell => cell.0 == heading) is some(cell) { quoted(cell.1) } else { good }
  }))

  self
}

// Each new column has `cell` in every row.
fn Sheet.with_columns(take self, headings: [Text], cell: Str) -> Sheet {
  for at, edit row in @rows {
    for heading in headings {
      row.push(if at == 0 { copy heading } else { copy cell })
    }
  }

  self
}

fn Sheet.text(self, line_end: Str = "\n") -> Text {
  @rows.map(cells => cells.join(",") + line_end).join("")
}

fn quoted(cell: Str) -> Text { "\"{cell}\"" }

type File = episodes | forecast | orders

// How many rows are read from the text as that file, as in "2 rows", or why it's refused.
fn reading(file: File, text: Str) -> Text {
  count = match file {
    :episodes => read_episodes(text).size
    :forecast => read_downloads(text).size
    :orders => read_orders(text).size
  } catch e {
    return "{e}"
  }

  "{count} rows"
}

// ---- Columns and their headings ----

test "columns are found by name, in a file as a spreadsheet saves it" {
  expect read_episodes("\u{feff}breaks,note,show,episode\r\n2,new,\"News, Daily\", 14 \r\n")
    == [Episode { show: "News, Daily", name: "14", breaks: 2 }]
  expect read_downloads("show,episode,country,week,downloads\nNews,14,GB,2027-W03,900\n")
    == [Downloads { slice: slice_of("News", "GB", 3), episode: "14", count: 900 }]
}

test "the orders' columns may come in any order" {
  text = "advertiser,shows,order,priority,plays,countries,weeks,pacing\nAcme,News,a,2,50,GB,,even\n"
  target = Target { shows: ["News"], countries: ["GB"] }
  expect read_orders(text)
    == [Order { id: "a", advertiser: "Acme", priority: 2, plays: 50, target, pacing: Pacing {} }]
}

test "a misspelled column doesn't widen every target" {
  expect read_orders(
    order_header.replace("countries", "country") + "a,Acme,1,2,,GB,"
  ) fails csv.RecordError { column: "countries", .. }
}

// These cells may be empty, so one that went missing could pass for "anyone".
test "a target isn't widened by a missing column or cell, or by a column that's there twice" {
  column = each("shows", "countries", "weeks")
  expect reading(:orders, order_header.replace(column, "note") + "a,Acme,1,2,News,GB,2027-W02")
    == "{column}: there's no column with this name (no field matches 'note'), on line 1"
  expect reading(:orders, "{order_header.trim()},{column}\na,Acme,1,2,News,GB,2027-W02,")
    == "two columns have the heading \"{column}\", on line 1"
  expect reading(:orders, order_header + each("a,Acme,1,2,News", "a,Acme,1,2,News,US,,GB"))
    == "a row has a different number of cells than the header, on line 2"
}

table Heading | spelling: Str {
  notes       | "notes"
  blank       | ""
  space       | " "
  broken      | "\"two\nlines\""
  show        | "show"
  breaks      | "breaks"
  week        | "week"
  plays       | "plays"
  padded      | " plays\t"
  pacing      | "pacing"
}

test "more columns are refused exactly if one that's used is there twice" (
  added: [Heading],
  has_rows: Bool,
) {
  row_count = if has_rows { 2 } else { 0 }
  sheet = Sheet(row_count).with_columns(added.map(heading => copy heading.spelling), "")

  // The last row has no line break after it.
  text = sheet.text().trim_suffix("\n")

  headings = all_columns.map(column => column.0) + added.map(each => copy each.spelling.trim())
  used: List<List<Text>> = [["show", "breaks"], ["show", "week"], ["plays", "pacing"]]
  for at, file in File.all {
    verdict = reading(file, text)
    twice = used[at].filter(name => headings.count(heading => heading == name) > 1)
    expect if twice.is_empty() {
      verdict == "{row_count} rows"
    } else {
      twice.any(name => verdict == "two columns have the heading \"{name}\", on line 1")
    }
  }
}

test "repeated unknown headings change no other refusal, and put no limit on a row" {
  heading = "show,note,episode,note,breaks\n"
  expect reading(:episodes, heading + "A,,1,,2\n\n,,,,\na,,2,,2")
    == `the show "A" on line 2 is also spelled "a" on line 5`
  expect reading(:episodes, heading + " , ,,,") == reading(:episodes, "show,episode,breaks\n , ,")
  expect reading(:episodes, heading + "A,,1,,x") == "breaks: must be a whole number, on line 2"
  expect reading(:episodes, heading + "A,,1,2")
    == "a row has a different number of cells than the header, on line 2"
  expect reading(:episodes, heading + "A,,1,{"x".repeat(2 << 20)},2") == "1 rows"
}

// ---- The heading of the optional column ----

test "a heading that's the same as pacing or alike to it is refused, even beside the real one" {
  heading =
    each("Pacing", " PACING", "pacing\u{a0}", "\npacing", "\u{feff}pacing", "pa\u{200b}cing")
  (typed, real) = (quoted(heading), quoted("pacing"))
  added: List<List<Text>> = [[typed], [real, typed], [typed, real], [typed, typed]]
  text = each(
    added.map(headings => Sheet(1).with_columns(headings, "even").text())
      + ["\u{feff}\n{typed},{order_header}"]
  )

  expect reading(:orders, text) == "the heading \"{heading}\" has to be spelled exactly \"pacing\""
}

test "pacing may have spaces and tabs around it, or a byte-order mark before it" {
  heading = each("pacing", " pacing\t")
  expect read_orders(Sheet(1).with_columns([quoted(heading)], "even").text())[0].pacing == Pacing {}
  expect read_orders("\u{feff}pacing,{order_header}even,a,Acme,1,2,,,2027-W01")[0].pacing
    == Pacing {}
}

test "no space around its heading leaves an order silently unpaced" {
  for code in 0..=0xffff {
    space = Char.of(u32(code)) else continue
    if not space.is_space() and space is not '\u{200b}' | '\u{2060}' | '\u{feff}' { continue }
    for heading in ["{space}pacing", "pacing{space}"] {
      text = Sheet(1).with_columns([quoted(heading)], "even").text()
      if space is ' ' | '\t' {
        expect read_orders(text)[0].pacing == Pacing {}
      } else {
        expect read_orders(text) fails csv_file.Fault.misspelled_heading(_, _)
      }
    }
  }
}

test "other unknown headings are ignored, and so is Pacing in the other files" {
  heading = each("notes", "", "pace", "pac ing", "pacing notes", "pac\u{ed}ng", "Weeks")
  expect read_orders(Sheet(1).with_columns([quoted(heading)], "even").text())[0].pacing is none
  expect reading(:episodes, "show,episode,breaks,Pacing\nA,1,2,even") == "1 rows"
  expect reading(:forecast, "show,episode,country,week,downloads,Pacing\n") == "0 rows"
}

// ---- Cells ----

test "an order's empty cells allow anyone, and the others are lists" {
  text = order_header + "a,Acme,2,50,, ,\nb,,1,9,News; Sport;,GB,2027-W02..2027-W04\n"
  target = Target { shows: ["News", "Sport"], countries: ["GB"], weeks: weeks_from(2, 4) }
  expect read_orders(text) == [
    Order { id: "a", advertiser: "Acme", priority: 2, plays: 50, target: Target {} },
    Order { id: "b", advertiser: "", priority: 1, plays: 9, target },
  ]
}

test "a bad cell is refused by its line and column" {
  expect reading(:orders, order_header + "a,Acme,1,2.5,,,")
    == "plays: must be a whole number, on line 2"
  expect reading(:orders, order_header + "a,Acme,1,-2,,,") == "plays: must be at least 0, on line 2"
  expect reading(:orders, order_header + ",Acme,1,2,,,") == "order: can't be blank, on line 2"
  expect reading(:orders, order_header + "a,Acme,1,2,;,,")
    == "shows: must have a name or be empty, on line 2"
  expect reading(:orders, order_header + "a,Acme,1,2,,,soon")
    == "weeks: must be an ISO week or a rising range, such as 2027-W03..2027-W06, on line 2"
}

test "downloads and breaks have to be whole, and not negative" {
  count = each("1.5", "-1", "", "1e3", "9223372036854775808")
  expect read_episodes("show,episode,breaks\nA,1,{count}") fails csv.RecordError {
    column: "breaks",
    ..,
  }

  expect read_downloads(
    "show,episode,country,week,downloads\nA,1,GB,2027-W02,{count}"
  ) fails csv.RecordError { column: "downloads", .. }
}

test "a show that no order could name is refused" {
  expect read_episodes("show,episode,breaks\nNews;Sport,1,2") fails csv.RecordError {
    column: "show",
    ..,
  }
}

test "a forecast for a show or a country that no order could name is refused" {
  header = "show,episode,country,week,downloads\n"
  expect read_downloads(header + "A;B,1,GB,2027-W02,5") fails csv.RecordError { column: "show", .. }
  expect read_downloads(header + "A,1,GB;IE,2027-W02,5") fails csv.RecordError {
    column: "country",
    ..,
  }
}

test "no kind of space around a name changes what's read, in any column" {
  wide = [" ", "\t", "\n", "\r\n", "\u{85}", "\u{a0}", "\u{2009}", "\u{202f}", " \u{3000}\n"]
  zero_width = ["\u{200b}", "\u{2060}", " \u{feff} "]
  space = each(wide[..] + zero_width[..])
  (before, after) = each((space, ""), ("", space))
  column = each("show", "episode", "country", "order", "advertiser", "shows", "countries")

  plain: List<(Text, Text)> = [
    ("show", "Big News"),
    ("episode", "No 1"),
    ("breaks", "2"),
    ("country", "GB"),
    ("week", "2027-W01"),
    ("downloads", "9"),
    ("order", "a"),
    ("advertiser", "A"),
    ("priority", "1"),
    ("plays", "9"),
    ("shows", "Big News"),
    ("countries", "GB;US"),
    ("weeks", ""),
  ]

  cells = plain.map(((heading, cell)) => {
    padded = cell.split(';').map(name => before + name + after).join(";")
    (heading, if heading == column { padded } else { cell })
  })

  text = Sheet().with_row(cells).text()
  expect read_episodes(text) == [Episode { show: "Big News", name: "No 1", breaks: 2 }]
  expect read_downloads(text)
    == [Downloads { slice: slice_of("Big News", "GB"), episode: "No 1", count: 9 }]

  target = Target { shows: ["Big News"], countries: ["GB", "US"] }
  expect read_orders(text) == [Order { id: "a", advertiser: "A", priority: 1, plays: 9, target }]
}

// ---- Ditto marks ----

test "wherever two ditto marks are typed, the file is refused or all of its rows are read" {
  (ditto, line_end) = each((`"`, "\n"), (`" `, "\r\n"))
  for first in 0..4 * all_columns.size {
    for second in 0..first {
      // A quote for the last heading has nothing above it to repeat. With one at the start of the
      // last row, it makes a heading that has a line break at each end, which is allowed.
      if second == all_columns.size - 1 and first == 3 * all_columns.size { continue }

      var sheet = Sheet(3)
      for at in [first, second] {
        sheet.rows[at / all_columns.size][at % all_columns.size] = ditto
      }

      text = sheet.text(line_end)
      for file in File.all {
        verdict = reading(file, text)
        expect verdict == "3 rows" or not verdict.ends_with(" rows")
      }
    }
  }
}

table Piece | spelling: Str {
  comma     | ","
  lf        | "\n"
  crlf      | "\r\n"
  space     | " "
  tab       | "\t"
  letter    | "x"
  quote     | `""`
}

test "a cell is taken for dittos exactly if it has a line break, and a comma at an end" (
  pieces: [Piece],
  at: u8,
) {
  (row, column) = (at % 3, at / 3 % 15)
  var sheet = Sheet(2)

  // The first heading puts every later row one line further down.
  sheet.rows[0][0] = quoted("two\nlines")
  sheet.rows[row][column] = quoted(pieces.map(piece => copy piece.spelling).join(""))

  seen = pieces.filter(piece => piece is not :space | :tab)
  is_ditto =
    seen.any(piece => piece is :lf | :crlf) and (seen.first() == :comma or seen.last() == :comma)
  for file in File.all {
    verdict = reading(file, sheet.text())
    expect verdict.contains("ditto marks") == is_ditto
    expect not is_ditto or verdict.ends_with("on line {if row == 0 { 1 } else { row + 2 }}")
  }
}

// ---- Alike names ----

// The spellings in each list are alike, and no others are.
const families: List<List<Text>> = [
  ["US", "us", "U\u{200b}S", "u\u{2060}S", "U\u{feff}\u{200b}s"],
  ["U S", "u  s", "U\u{a0}S", "U\tS", "U\nS", "U \u{200b} S", "U\u{2060}\u{3000}S"],
  ["USA"],
  ["U\u{200d}S"],
  ["Caf\u{e9}", "CAF\u{c9}", "Cafe\u{301}", "CAFE\u{200b}\u{301}"],
  ["Cafe"],
  ["Vi\u{1ec7}t", "Vie\u{302}\u{323}t", "VI\u{1eb8}\u{302}T"],
  ["Straße", "STRASSE"],
  ["ΟΔΟΣ", "οδος", "οδοσ"],
  ["IŞIK", "işik"],
  ["Işık"],
  ["No 2"],
  ["No ²"],
]

fn are_misspelled(one: Str, other: Str) -> Bool {
  one != other and families.any(family => family.has(one) and family.has(other))
}

test "two names in a column are refused exactly if they're alike" {
  spellings = families.flat_map(family => copy family)
  (one, other) = (each(spellings), each(spellings))
  is_fine = not are_misspelled(one, other)
  shows = Sheet()
    .with_row([("show", one)])
    .with_row([("show", other), ("episode", "2"), ("country", "IE")])
  episodes = Sheet().with_row([("episode", one)]).with_row([("episode", other), ("country", "IE")])
  countries = Sheet()
    .with_row([("country", one)])
    .with_row([("show", "B"), ("episode", "2"), ("country", other)])
  for sheet in [shows, episodes] {
    expect (reading(:episodes, sheet.text()) == "2 rows") == is_fine
    expect (reading(:forecast, sheet.text()) == "2 rows") == is_fine
  }

  expect (reading(:forecast, countries.text()) == "2 rows") == is_fine
}

// With so few names, they often repeat, within a column and across them.
table Drawn | spelling: Str {
  upper     | "US"
  lower     | "us"
  longer    | "USA"
  spaced    | "U S"
  broken    | "U\nS"
}

// Each of these but `nothing` puts a row on a later line than its position would suggest.
type Filler = nothing | blank_line | blank_row | long_note
data DrawnRow { show: Drawn, episode: Drawn, country: Drawn, filler: Filler }

// Every true complaint about names that appear on these lines. `of` follows the first name.
fn complaints(kind: Str, names: [(Text, Int)], of: Str = "") -> List<Text> {
  firsts = names.filter(((name, line)) => names.all(other => other.0 != name or other.1 >= line))
  var found = List<Text>()
  for at, (later, later_line) in firsts {
    for (first, line) in firsts[..at] {
      if not are_misspelled(first, later) { continue }
      found.push(
        "the {kind} \"{first}\"{of} on line {line} is also spelled \"{later}\" on line {later_line}"
      )
    }
  }

  found
}

fn is_right(verdict: Str, row_count: Size, faults: [Text]) -> Bool {
  if faults.is_empty() { verdict == "{row_count} rows" } else { faults.has(verdict) }
}

test "a sheet is refused exactly if it has alike names, at their first lines" (drawn: [DrawnRow]) {
  set_time_limit(120s)
  var sheet = Sheet(), placed = List<(DrawnRow, Int)>()
  for row in drawn {
    if row.filler is :blank_line { sheet.rows.push([]) }
    if row.filler is :blank_row {
      sheet.rows.push(List.filled(all_columns.size - 1, "") + ["\r"])
    }

    placed.push((row, sheet.text().count("\n") + 1))
    sheet = sheet.with_row([
      ("show", row.show.spelling),
      ("episode", row.episode.spelling),
      ("country", row.country.spelling),
      ("last", if row.filler is :long_note { "two\nlines" } else { "" }),
    ])

    var faults = complaints("show", placed.map(((it, line)) => (copy it.show.spelling, line)))
    for show in Drawn.all {
      own = placed.filter(((it, _)) => it.show == show)
      episodes = own.map(((it, line)) => (copy it.episode.spelling, line))
      faults += complaints("episode", episodes, " of \"{show.spelling}\"")
    }

    text = sheet.text()
    expect is_right(reading(:episodes, text), placed.size, faults)
    faults += complaints("country", placed.map(((it, line)) => (copy it.country.spelling, line)))
    expect is_right(reading(:forecast, text), placed.size, faults)
  }
}

test "orders may have alike ids, advertisers and targets" {
  orders = read_orders(order_header + "a,Acme,1,2,News;news,US,\nA,ACME,1,2,NEWS,us,")
  expect orders.map(order => "{order.id} {order.advertiser}") == ["a Acme", "A ACME"]
}
