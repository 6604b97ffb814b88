// Reads the host's three CSV files into the library's records.
import csv
import ./commitments/audience { Count, Slice, Target }
import ./commitments/forecast { Downloads, Episode }
import ./commitments/plan { Order }
import ./commitments/weeks { Week, Weeks }

type Name = Text where not it.is_blank(), "can't be blank"

// Orders list their shows and countries between semicolons, so no order could name one that had a
// semicolon of its own.
type Listable = Name where not it.has(';'), "can't contain a semicolon"

// A cell that's only a stray semicolon would otherwise have no names, and so target everyone.
type NameList = Text
  where it.split(';').any(name => not name.is_blank()), "must have a name or be empty"

data EpisodeRow { show: Listable, episode: Name, breaks: Count }
data ForecastRow { show: Listable, episode: Name, country: Listable, week: Week, downloads: Count }

data OrderRow {
  order: Name,
  advertiser: Text,
  priority: Int,
  plays: Count,
  shows: NameList?,
  countries: NameList?,
  weeks: Weeks?,
}

EpisodeRow is csv.Csv
ForecastRow is csv.Csv
OrderRow is csv.Csv

pub fn read_episodes(text: Str) -> List<Episode> {
  rows<EpisodeRow>(text)
    .map(row => Episode { show: row.show, name: row.episode, breaks: row.breaks })
}

pub fn read_downloads(text: Str) -> List<Downloads> {
  rows<ForecastRow>(text).map(row => Downloads {
    slice: Slice { week: row.week, show: row.show, country: row.country },
    episode: row.episode,
    count: row.downloads,
  })
}

pub fn read_orders(text: Str) -> List<Order> {
  rows<OrderRow>(text).map(row => Order {
    id: row.order,
    advertiser: row.advertiser,
    priority: row.priority,
    plays: row.plays,
    target: Target { shows: names(row.shows), countries: names(row.countries), weeks: row.weeks },
  })
}

fn rows<Row: csv.Csv + Owned>(text: Str) -> List<Row> {
  csv.decode<Row>(text, ',', csv.RecordOptions { trim_cells: true })
}

fn names(cell: NameList?) -> List<Text> {
  list = cell else return []
  list.split(';').filter(name => not name.is_blank()).map(name => copy name.trim())
}
