import ./commitments/samples { slice_of, weeks_from }

const order_header = "order,advertiser,priority,plays,shows,countries,weeks\n"

test "columns are found by name, in a file as a spreadsheet saves it" {
  expect read_episodes("\u{feff}breaks,note,show,episode\r\n2,new,\"News, Daily\", 14 \r\n")
    == [Episode { show: "News, Daily", name: "14", breaks: 2 }]
  expect read_downloads("show,episode,country,week,downloads\nNews,14,GB,2027-W03,900\n")
    == [Downloads { slice: slice_of("News", "GB", 3), episode: "14", count: 900 }]
}

test "an order's empty cells allow anyone, and the others are lists" {
  text = order_header + "a,Acme,2,50,, ,\nb,,1,9,News; Sport;,GB,2027-W02..2027-W04\n"
  target = Target { shows: ["News", "Sport"], countries: ["GB"], weeks: weeks_from(2, 4) }
  expect read_orders(text) == [
    Order { id: "a", advertiser: "Acme", priority: 2, plays: 50, target: Target {} },
    Order { id: "b", advertiser: "", priority: 1, plays: 9, target },
  ]
}

fn refusal(orders: Str) -> Text {
  _ = read_orders(orders) catch e { return "{e}" }
  "accepted"
}

test "a bad cell is refused by its line and column" {
  expect refusal(order_header + "a,Acme,1,2.5,,,") == "plays: must be a whole number, on line 2"
  expect refusal(order_header + "a,Acme,1,-2,,,") == "plays: must be at least 0, on line 2"
  expect refusal(order_header + ",Acme,1,2,,,") == "order: can't be blank, on line 2"
  expect refusal(order_header + "a,Acme,1,2,;,,")
    == "shows: must have a name or be empty, on line 2"
  expect refusal(order_header + "a,Acme,1,2,,,soon")
    == "weeks: must be an ISO week or a rising range, such as 2027-W03..2027-W06, on line 2"
}

test "a misspelled column doesn't widen every target" {
  expect read_orders(
    order_header.replace("countries", "country") + "a,Acme,1,2,,GB,"
  ) fails csv.RecordError { column: "countries", .. }
}

test "a show that no order could name is refused" {
  expect read_episodes("show,episode,breaks\nNews;Sport,1,2") fails csv.RecordError {
    column: "show",
    ..,
  }
}

test "so is a forecast for such a show or country" {
  header = "show,episode,country,week,downloads\n"
  expect read_downloads(header + "A;B,1,GB,2027-W02,5") fails csv.RecordError { column: "show", .. }
  expect read_downloads(header + "A,1,GB;IE,2027-W02,5") fails csv.RecordError {
    column: "country",
    ..,
  }
}

// These cells may be empty, so one that went missing could pass for "anyone".
test "a target isn't widened by a missing column or cell, or by a column that's there twice" {
  column = each("shows", "countries", "weeks")
  expect refusal(order_header.replace(column, "note") + "a,Acme,1,2,News,GB,2027-W02")
    == "{column}: there's no column with this name (no field matches 'note'), on line 1"
  expect refusal("{order_header.trim()},{column}\na,Acme,1,2,News,GB,2027-W02,")
    == "two columns have the same name, on line 1"
  expect refusal(order_header + each("a,Acme,1,2,News", "a,Acme,1,2,News,US,,GB"))
    == "a row has a different number of cells than the header, on line 2"
}

test "downloads and breaks have to be whole, and not negative" {
  count = each("1.5", "-1", "", "1e3", "9223372036854775808")
  expect read_episodes("show,episode,breaks\nA,1,{count}") fails csv.RecordError {
    column: "breaks",
    ..,
  }

  expect read_downloads(
    "show,episode,country,week,downloads\nA,1,GB,2027-W02,{count}"
  ) fails csv.RecordError { column: "downloads", .. }
}

// The text of a file with one row, whose cell in `column` has these spaces around each name.
fn padded(header: Str, row: [Str], column: Str, before: Str, after: Str) -> Text {
  columns = header.trim().split(',').list()
  cells = List.filled_by(row.size, at => {
    row[at].split(';')
      .map(name => if columns[at] == column { before + name + after } else { copy name })
  })

  header + cells.map(cell => "\"{cell.join(";")}\"").join(",")
}

test "no kind of space around a name changes what's read, in any column" {
  wide = [" ", "\t", "\n", "\r\n", "\u{85}", "\u{a0}", "\u{2009}", "\u{202f}", " \u{3000}\n"]
  zero_width = ["\u{200b}", "\u{2060}", " \u{feff} "]
  space = each(wide[..] + zero_width[..])
  (before, after) = each((space, ""), ("", space))
  column = each("show", "episode", "country", "order", "advertiser", "shows", "countries")

  episode = padded("show,episode,breaks\n", ["Big News", "No 1", "2"], column, before, after)
  expect read_episodes(episode) == [Episode { show: "Big News", name: "No 1", breaks: 2 }]

  header = "show,episode,country,week,downloads\n"
  row = padded(header, ["Big News", "No 1", "GB", "2027-W01", "9"], column, before, after)
  expect read_downloads(row)
    == [Downloads { slice: slice_of("Big News", "GB"), episode: "No 1", count: 9 }]

  order = padded(order_header, ["a", "A", "1", "9", "Big News", "GB;US", ""], column, before, after)
  target = Target { shows: ["Big News"], countries: ["GB", "US"] }
  expect read_orders(order) == [Order { id: "a", advertiser: "A", priority: 1, plays: 9, target }]
}
