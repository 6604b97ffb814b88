import ./commitments/samples { slice_of, weeks_from }

const order_header = "order,advertiser,priority,plays,shows,countries,weeks\n"

test "columns are found by name, in a file as a spreadsheet saves it" {
  expect read_episodes("\u{feff}breaks,note,show,episode\r\n2,new,\"News, Daily\", 14 \r\n")
    == [Episode { show: "News, Daily", name: "14", breaks: 2 }]
  expect read_downloads("show,episode,country,week,downloads\nNews,14,GB,2027-W03,900\n")
    == [Downloads { slice: slice_of("News", "GB", 3), episode: "14", count: 900 }]
}

test "the orders' columns may come in any order" {
  text = "advertiser,shows,order,priority,plays,countries,weeks,pacing\nAcme,News,a,2,50,GB,,even\n"
  target = Target { shows: ["News"], countries: ["GB"] }
  expect read_orders(text)
    == [Order { id: "a", advertiser: "Acme", priority: 2, plays: 50, target, pacing: Pacing {} }]
}

test "an order's empty cells allow anyone, and the others are lists" {
  text = order_header + "a,Acme,2,50,, ,\nb,,1,9,News; Sport;,GB,2027-W02..2027-W04\n"
  target = Target { shows: ["News", "Sport"], countries: ["GB"], weeks: weeks_from(2, 4) }
  expect read_orders(text) == [
    Order { id: "a", advertiser: "Acme", priority: 2, plays: 50, target: Target {} },
    Order { id: "b", advertiser: "", priority: 1, plays: 9, target },
  ]
}

fn refusal(orders: Str) -> Text {
  _ = read_orders(orders) catch e { return "{e}" }
  "accepted"
}

test "a bad cell is refused by its line and column" {
  expect refusal(order_header + "a,Acme,1,2.5,,,") == "plays: must be a whole number, on line 2"
  expect refusal(order_header + "a,Acme,1,-2,,,") == "plays: must be at least 0, on line 2"
  expect refusal(order_header + ",Acme,1,2,,,") == "order: can't be blank, on line 2"
  expect refusal(order_header + "a,Acme,1,2,;,,")
    == "shows: must have a name or be empty, on line 2"
  expect refusal(order_header + "a,Acme,1,2,,,soon")
    == "weeks: must be an ISO week or a rising range, such as 2027-W03..2027-W06, on line 2"
}

test "a misspelled column doesn't widen every target" {
  expect read_orders(
    order_header.replace("countries", "country") + "a,Acme,1,2,,GB,"
  ) fails csv.RecordError { column: "countries", .. }
}

test "a show that no order could name is refused" {
  expect read_episodes("show,episode,breaks\nNews;Sport,1,2") fails csv.RecordError {
    column: "show",
    ..,
  }
}

test "a forecast for a show or a country that no order could name is refused" {
  header = "show,episode,country,week,downloads\n"
  expect read_downloads(header + "A;B,1,GB,2027-W02,5") fails csv.RecordError { column: "show", .. }
  expect read_downloads(header + "A,1,GB;IE,2027-W02,5") fails csv.RecordError {
    column: "country",
    ..,
  }
}

// These cells may be empty, so one that went missing could pass for "anyone".
test "a target isn't widened by a missing column or cell, or by a column that's there twice" {
  column = each("shows", "countries", "weeks")
  expect refusal(order_header.replace(column, "note") + "a,Acme,1,2,News,GB,2027-W02")
    == "{column}: there's no column with this name (no field matches 'note'), on line 1"
  expect refusal("{order_header.trim()},{column}\na,Acme,1,2,News,GB,2027-W02,")
    == "two columns have the heading \"{column}\", on line 1"
  expect refusal(order_header + each("a,Acme,1,2,News", "a,Acme,1,2,News,US,,GB"))
    == "a row has a different number of cells than the header, on line 2"
}

test "downloads and breaks have to be whole, and not negative" {
  count = each("1.5", "-1", "", "1e3", "9223372036854775808")
  expect read_episodes("show,episode,breaks\nA,1,{count}") fails csv.RecordError {
    column: "breaks",
    ..,
  }

  expect read_downloads(
    "show,episode,country,week,downloads\nA,1,GB,2027-W02,{count}"
  ) fails csv.RecordError { column: "downloads", .. }
}

// The text of a file with one row, whose cell in `column` has these spaces around each name.
fn padded(header: Str, row: [Str], column: Str, before: Str, after: Str) -> Text {
  columns = header.trim().split(',').list()
  cells = List.filled_by(row.size, at => {
    row[at].split(';')
      .map(name => if columns[at] == column { before + name + after } else { copy name })
  })

  header + cells.map(cell => "\"{cell.join(";")}\"").join(",")
}

test "no kind of space around a name changes what's read, in any column" {
  wide = [" ", "\t", "\n", "\r\n", "\u{85}", "\u{a0}", "\u{2009}", "\u{202f}", " \u{3000}\n"]
  zero_width = ["\u{200b}", "\u{2060}", " \u{feff} "]
  space = each(wide[..] + zero_width[..])
  (before, after) = each((space, ""), ("", space))
  column = each("show", "episode", "country", "order", "advertiser", "shows", "countries")

  episode = padded("show,episode,breaks\n", ["Big News", "No 1", "2"], column, before, after)
  expect read_episodes(episode) == [Episode { show: "Big News", name: "No 1", breaks: 2 }]

  header = "show,episode,country,week,downloads\n"
  row = padded(header, ["Big News", "No 1", "GB", "2027-W01", "9"], column, before, after)
  expect read_downloads(row)
    == [Downloads { slice: slice_of("Big News", "GB"), episode: "No 1", count: 9 }]

  order = padded(order_header, ["a", "A", "1", "9", "Big News", "GB;US", ""], column, before, after)
  target = Target { shows: ["Big News"], countries: ["GB", "US"] }
  expect read_orders(order) == [Order { id: "a", advertiser: "A", priority: 1, plays: 9, target }]
}

// The spellings in each list are alike, and no others are.
const families: List<List<Text>> = [
  ["US", "us", "U\u{200b}S", "u\u{2060}S", "U\u{feff}\u{200b}s"],
  ["U S", "u  s", "U\u{a0}S", "U\tS", "U\nS", "U \u{200b} S", "U\u{2060}\u{3000}S"],
  ["USA"],
  ["U\u{200d}S"],
  ["Caf\u{e9}", "CAF\u{c9}", "Cafe\u{301}", "CAFE\u{200b}\u{301}"],
  ["Cafe"],
  ["Vi\u{1ec7}t", "Vie\u{302}\u{323}t", "VI\u{1eb8}\u{302}T"],
  ["Straße", "STRASSE"],
  ["ΟΔΟΣ", "οδος", "οδοσ"],
  ["IŞIK", "işik"],
  ["Işık"],
  ["No 2"],
  ["No ²"],
]

fn are_misspelled(one: Str, other: Str) -> Bool {
  one != other and families.any(family => family.has(one) and family.has(other))
}

// A sheet that will do for both episodes.csv and forecast.csv.
const both_headers = "show,episode,country,week,downloads,breaks,note\n"

fn row_for_both(show: Str, episode: Str, country: Str, note: Str = "") -> Text {
  "\"{show}\",\"{episode}\",\"{country}\",2027-W01,1,1,\"{note}\"\n"
}

fn episodes_verdict(text: Str) -> Text {
  _ = read_episodes(text) catch e { return "{e}" }
  "accepted"
}

fn downloads_verdict(text: Str) -> Text {
  _ = read_downloads(text) catch e { return "{e}" }
  "accepted"
}

test "two names in a column are refused exactly if they're alike" {
  spellings = families.flat_map(family => copy family)
  (one, other) = (each(spellings), each(spellings))
  is_fine = not are_misspelled(one, other)
  shows = both_headers + row_for_both(one, "1", "GB") + row_for_both(other, "2", "IE")
  episodes = both_headers + row_for_both("A", one, "GB") + row_for_both("A", other, "IE")
  countries = both_headers + row_for_both("A", "1", one) + row_for_both("B", "2", other)
  for text in [shows, episodes] {
    expect (episodes_verdict(text) == "accepted") == is_fine
    expect (downloads_verdict(text) == "accepted") == is_fine
  }

  expect (downloads_verdict(countries) == "accepted") == is_fine
}

// With so few names, they often repeat, within a column and across them.
table Drawn | spelling: Str {
  upper     | "US"
  lower     | "us"
  longer    | "USA"
  spaced    | "U S"
  broken    | "U\nS"
}

// Each of these but `nothing` puts a row on a later line than its position would suggest.
type Filler = nothing | blank_line | blank_row | long_note
data DrawnRow { show: Drawn, episode: Drawn, country: Drawn, filler: Filler }

// Every true complaint about names that appear on these lines. `of` follows the first name.
fn complaints(kind: Str, names: [(Text, Int)], of: Str = "") -> List<Text> {
  firsts = names.filter(((name, line)) => names.all(other => other.0 != name or other.1 >= line))
  var found = List<Text>()
  for at, (later, later_line) in firsts {
    for (first, line) in firsts[..at] {
      if not are_misspelled(first, later) { continue }
      found.push(
        "the {kind} \"{first}\"{of} on line {line} is also spelled \"{later}\" on line {later_line}"
      )
    }
  }

  found
}

test "a sheet is refused exactly if it has alike names, at their first lines" (drawn: [DrawnRow]) {
  var text: Text = both_headers, placed = List<(DrawnRow, Int)>()
  for row in drawn {
    if row.filler is :blank_line { text.add("\n") }
    if row.filler is :blank_row { text.add(",,,,,,\r\n") }
    placed.push((row, text.count("\n") + 1))
    note = if row.filler is :long_note { "two\nlines" } else { "" }
    text.add(row_for_both(row.show.spelling, row.episode.spelling, row.country.spelling, note))

    var faults = complaints("show", placed.map(((it, line)) => (copy it.show.spelling, line)))
    for show in Drawn.all {
      own = placed.filter(((it, _)) => it.show == show)
      episodes = own.map(((it, line)) => (copy it.episode.spelling, line))
      faults += complaints("episode", episodes, " of \"{show.spelling}\"")
    }

    expect is_right(episodes_verdict(text), faults)
    faults += complaints("country", placed.map(((it, line)) => (copy it.country.spelling, line)))
    expect is_right(downloads_verdict(text), faults)
  }
}

fn is_right(verdict: Str, faults: [Text]) -> Bool {
  if faults.is_empty() { verdict == "accepted" } else { faults.has(verdict) }
}

test "orders may have alike ids, advertisers and targets" {
  orders = read_orders(order_header + "a,Acme,1,2,News;news,US,\nA,ACME,1,2,NEWS,us,")
  expect orders.map(order => "{order.id} {order.advertiser}") == ["a Acme", "A ACME"]
}

// A sheet of one order, with more columns that each say `even`.
fn with_headings(headings: [Str]) -> Text {
  added = headings.map(heading => ",\"{heading}\"").join("")
  "{order_header.trim()}{added}\na,Acme,1,2,,,2027-W01{",even".repeat(headings.size)}\n"
}

test "a heading that's the same as pacing or alike to it is refused, even beside the real one" {
  heading =
    each("Pacing", " PACING", "pacing\u{a0}", "\npacing", "\u{feff}pacing", "pa\u{200b}cing")
  text = each(
    with_headings([heading]),
    with_headings(["pacing", heading]),
    with_headings([heading, "pacing"]),
    with_headings([heading, heading]),
    "\u{feff}\n\"{heading}\",{order_header}",
  )

  expect refusal(text) == "the heading \"{heading}\" has to be spelled exactly \"pacing\""
}

test "pacing may have spaces and tabs around it, or a byte-order mark before it" {
  expect read_orders(with_headings([each("pacing", " pacing\t")]))[0].pacing == Pacing {}
  expect read_orders("\u{feff}pacing,{order_header}even,a,Acme,1,2,,,2027-W01")[0].pacing
    == Pacing {}
}

test "other unknown headings are ignored, and so is Pacing in the other files" {
  heading = each("notes", "", "pace", "pac ing", "pacing notes", "pac\u{ed}ng", "Weeks")
  expect read_orders(with_headings([heading]))[0].pacing is none
  expect episodes_verdict("show,episode,breaks,Pacing\nA,1,2,even") == "accepted"
  expect downloads_verdict("show,episode,country,week,downloads,Pacing\n") == "accepted"
}

test "no space around its heading leaves an order silently unpaced" {
  for code in 0..=0xffff {
    space = Char.of(u32(code)) else continue
    if not space.is_space() and space is not '\u{200b}' | '\u{2060}' | '\u{feff}' { continue }
    for heading in ["{space}pacing", "pacing{space}"] {
      text = with_headings([heading])
      if space is ' ' | '\t' {
        expect read_orders(text)[0].pacing == Pacing {}
      } else {
        expect read_orders(text) fails csv_file.Fault.misspelled_heading(_, _)
      }
    }
  }
}

// Any of the three files can be read from these columns, and each ignores some of them.
const all_columns: List<(Text, Text)> = [
  ("first", "x"),
  ("show", "S"),
  ("episode", "1"),
  ("breaks", "1"),
  ("country", "US"),
  ("week", "2027-W01"),
  ("downloads", "9"),
  ("order", "a"),
  ("advertiser", "Acme"),
  ("priority", "1"),
  ("plays", "9"),
  ("shows", ""),
  ("countries", "US"),
  ("weeks", ""),
  ("last", "x"),
]

// A heading and some good rows, with the cells that `typed` gives by row and column.
fn sheet_with(row_count: Size, line_end: Str, typed: fn(Int, Int) -> Text?) -> Text {
  rows = List.filled_by(row_count + 1, row => {
    List.filled_by(all_columns.size, column => {
      typed(row, column) else if row == 0 { all_columns[column].0 } else { all_columns[column].1 }
    })
  })

  rows.map(cells => cells.join(",") + line_end).join("")
}

// For each of the three files, how many rows are read from the text, or why it's refused.
fn readings(text: Str) -> [Text; 3] {
  [
    "{read_episodes(text).size} rows" catch e { "{e}" },
    "{read_downloads(text).size} rows" catch e { "{e}" },
    "{read_orders(text).size} rows" catch e { "{e}" },
  ]
}

test "wherever two ditto marks are typed, the file is refused or all of its rows are read" {
  (ditto, line_end) = each((`"`, "\n"), (`" `, "\r\n"))
  for first in 0..4 * all_columns.size {
    for second in 0..first {
      // A quote for the last heading has nothing above it to repeat. With one at the start of the
      // last row, it makes a heading that has a line break at each end, which is allowed.
      if second == all_columns.size - 1 and first == 3 * all_columns.size { continue }

      text = sheet_with(3, line_end, (row, column) => {
        if [first, second].has(row * all_columns.size + column) { copy ditto } else { none }
      })

      expect readings(text).all(reading => reading == "3 rows" or not reading.ends_with(" rows"))
    }
  }
}

table Piece | spelling: Str {
  comma     | ","
  lf        | "\n"
  crlf      | "\r\n"
  space     | " "
  tab       | "\t"
  letter    | "x"
  quote     | `""`
}

test "a cell is taken for dittos exactly if it has a line break, and a comma at an end" (
  pieces: [Piece],
  at: u8,
) {
  (row, column) = (at % 3, at / 3 % 15)
  cell = "\"{pieces.map(piece => copy piece.spelling).join("")}\""

  // The first heading puts every later row one line further down.
  text = sheet_with(2, "\n", (r, c) => {
    if r == row and c == column { copy cell } else if r + c == 0 { "\"two\nlines\"" } else { none }
  })

  seen = pieces.filter(piece => piece is not :space | :tab)
  is_ditto =
    seen.any(piece => piece is :lf | :crlf) and (seen.first() == :comma or seen.last() == :comma)
  for reading in readings(text) {
    expect reading.contains("ditto marks") == is_ditto
    expect not is_ditto or reading.ends_with("on line {if row == 0 { 1 } else { row + 2 }}")
  }
}

table Heading | spelling: Str {
  notes       | "notes"
  blank       | ""
  space       | " "
  broken      | "\"two\nlines\""
  show        | "show"
  breaks      | "breaks"
  week        | "week"
  plays       | "plays"
  padded      | " plays\t"
  pacing      | "pacing"
}

test "more columns are refused exactly if one that's used is there twice" (
  added: [Heading],
  has_rows: Bool,
) {
  row_count = if has_rows { 2 } else { 0 }
  lines = sheet_with(row_count, "\n", (_, _) => none).lines().map(line => copy line)
  text = [lines[0] + added.map(heading => ",{heading.spelling}").join("")]
    + lines[1..].map(line => line + ",".repeat(added.size))

  headings = all_columns.map(column => column.0) + added.map(each => copy each.spelling.trim())
  used: List<List<Text>> = [["show", "breaks"], ["show", "week"], ["plays", "pacing"]]
  for file, reading in readings(text.join("\n")) {
    twice = used[file].filter(name => headings.count(heading => heading == name) > 1)
    expect if twice.is_empty() {
      reading == "{row_count} rows"
    } else {
      twice.any(name => reading == "two columns have the heading \"{name}\", on line 1")
    }
  }
}

test "repeated unknown headings change no other refusal, and put no limit on a row" {
  heading = "show,note,episode,note,breaks\n"
  expect episodes_verdict(heading + "A,,1,,2\n\n,,,,\na,,2,,2")
    == `the show "A" on line 2 is also spelled "a" on line 5`
  expect episodes_verdict(heading + " , ,,,") == episodes_verdict("show,episode,breaks\n , ,")
  expect episodes_verdict(heading + "A,,1,,x") == "breaks: must be a whole number, on line 2"
  expect episodes_verdict(heading + "A,,1,2")
    == "a row has a different number of cells than the header, on line 2"
  expect episodes_verdict(heading + "A,,1,{"x".repeat(2 << 20)},2") == "accepted"
}
