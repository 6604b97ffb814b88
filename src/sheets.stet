// Reads the host's three CSV files into the library's records.
import csv
import ./commitments/audience { Count, Slice, Target }
import ./commitments/forecast { Downloads, Episode }
import ./commitments/pacing { Pacing }
import ./commitments/plan { Order }
import ./commitments/weeks { Week, Weeks }
import ./names { Label, Listable, Name, NameList, likeness }
import ./spelling { Mention, Spelling, TwoSpellings, find_alike, none_are_alike }

data EpisodeRow { show: Listable, episode: Name, breaks: Count }
data ForecastRow { show: Listable, episode: Name, country: Listable, week: Week, downloads: Count }

data OrderRow {
  order: Name,
  advertiser: Label,
  priority: Int,
  plays: Count,
  shows: NameList?,
  countries: NameList?,
  weeks: Weeks?,
  pacing: Pacing?,
}

EpisodeRow is csv.Csv
ForecastRow is csv.Csv
OrderRow is csv.Csv

pub fn read_episodes(text: Str) -> List<Episode> {
  episodes = rows<EpisodeRow>(text)
    .map(row => Episode { show: row.show.text(), name: row.episode.text(), breaks: row.breaks })
  refuse_alike<EpisodeRow>(text, episodes.map(episode => Mention.show(episode.show)))
  refuse_alike<EpisodeRow>(
    text,
    episodes.map(episode => Mention.episode(episode.show, episode.name)),
  )
  episodes
}

pub fn read_downloads(text: Str) -> List<Downloads> {
  downloads = rows<ForecastRow>(text).map(row => Downloads {
    slice: Slice { week: row.week, show: row.show.text(), country: row.country.text() },
    episode: row.episode.text(),
    count: row.downloads,
  })

  refuse_alike<ForecastRow>(text, downloads.map(row => Mention.show(row.slice.show)))
  refuse_alike<ForecastRow>(text, downloads.map(row => Mention.country(row.slice.country)))
  refuse_alike<ForecastRow>(
    text,
    downloads.map(row => Mention.episode(row.slice.show, row.episode)),
  )
  downloads
}

pub fn read_orders(text: Str) -> List<Order> {
  refuse_misspelled_pacing(text)
  rows<OrderRow>(text).map(row => Order {
    id: row.order.text(),
    advertiser: row.advertiser.text(),
    priority: row.priority,
    plays: row.plays,
    target: Target {
      shows: row.shows?.names else [],
      countries: row.countries?.names else [],
      weeks: row.weeks,
    },
    pacing: row.pacing,
  })
}

pub data MisspelledPacing { heading: Text }

pub MisspelledPacing is Shown {
  fn text(self) -> Text {
    "the heading \"{@heading}\" has to be spelled exactly \"pacing\""
  }
}

// The column is optional, so under another spelling it would be ignored, and nobody would be paced.
fn refuse_misspelled_pacing(text: Str) {
  var reader = csv.reader(text, ',')
  if not reader.next() { return }
  for heading in reader.row {
    if heading.trim_chars(cell_padding) != "pacing" and likeness(heading) == "pacing" {
      fail MisspelledPacing { heading }
    }
  }
}

// This is all that `trim_cells` drops from a cell or a heading.
const cell_padding = ascii_set(" \t")

const record_options = csv.RecordOptions { allow_missing: ["pacing"], trim_cells: true }

fn rows<Row: csv.Csv + Owned>(text: Str) -> List<Row> {
  refuse_ditto_marks(text)
  csv.decode<Row>(text, ',', record_options)
}

pub data DittoMarks { line: Size }

pub DittoMarks is Shown {
  fn text(self) -> Text {
    "a cell has a line break, and begins or ends with a comma, as if ditto marks (\") had joined "
      + "two rows, on line {@line}"
  }
}

// To CSV, two ditto marks are the quotes of one cell, which swallows all that lies between them.
fn refuse_ditto_marks(text: Str) {
  if not text.has('"') { return }
  var reader = csv.reader(text, ',')

  // Bad CSV is left to the decoder, which may have an earlier fault to report.
  while reader.next() catch _ { false } {
    if reader.row.any(is_between_dittos) { fail DittoMarks { line: reader.line } }
  }
}

fn is_between_dittos(cell: Text) -> Bool {
  trimmed = cell.trim_chars(cell_padding)
  (trimmed.starts_with(",") or trimmed.ends_with(",")) and trimmed.has('\n')
}

// There's one mention for each of the text's `rows`.
fn refuse_alike<Row: csv.Csv + Owned>(text: Str, mentions: [Mention]) {
  claim succeeds == none_are_alike(mentions)

  (first, second) = find_alike(mentions) else return
  lines = lines_of_rows<Row>(text)
  fail TwoSpellings {
    first: Spelling { mention: mentions[first], line: lines[first] },
    second: Spelling { mention: mentions[second], line: lines[second] },
  }
}

// The line on which each of the `rows` starts, in a text that they were read from.
fn lines_of_rows<Row: csv.Csv + Owned>(text: Str) -> List<Size> {
  var reader = csv.named_reader(text, ','), lines = List<Size>()
  while reader.next() {
    // Only a blank row can fail here, and `rows` skipped it.
    _ = reader.decode<Row>(record_options) catch _ { continue }
    lines.push(reader.line)
  }

  lines
}
