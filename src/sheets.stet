// Reads the host's three CSV files into the library's records.
import csv
import ./commitments/audience { Count, Slice, Target }
import ./commitments/forecast { Downloads, Episode }
import ./commitments/plan { Order }
import ./commitments/weeks { Week, Weeks }
import ./names { Label, Listable, Name, NameList }

data EpisodeRow { show: Listable, episode: Name, breaks: Count }
data ForecastRow { show: Listable, episode: Name, country: Listable, week: Week, downloads: Count }

data OrderRow {
  order: Name,
  advertiser: Label,
  priority: Int,
  plays: Count,
  shows: NameList?,
  countries: NameList?,
  weeks: Weeks?,
}

EpisodeRow is csv.Csv
ForecastRow is csv.Csv
OrderRow is csv.Csv

pub fn read_episodes(text: Str) -> List<Episode> {
  rows<EpisodeRow>(text)
    .map(row => Episode { show: row.show.text(), name: row.episode.text(), breaks: row.breaks })
}

pub fn read_downloads(text: Str) -> List<Downloads> {
  rows<ForecastRow>(text).map(row => Downloads {
    slice: Slice { week: row.week, show: row.show.text(), country: row.country.text() },
    episode: row.episode.text(),
    count: row.downloads,
  })
}

pub fn read_orders(text: Str) -> List<Order> {
  rows<OrderRow>(text).map(row => Order {
    id: row.order.text(),
    advertiser: row.advertiser.text(),
    priority: row.priority,
    plays: row.plays,
    target: Target {
      shows: row.shows?.names else [],
      countries: row.countries?.names else [],
      weeks: row.weeks,
    },
  })
}

fn rows<Row: csv.Csv + Owned>(text: Str) -> List<Row> {
  csv.decode<Row>(text, ',', csv.RecordOptions { trim_cells: true })
}
