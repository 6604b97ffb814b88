// Reads the host's three CSV files into the library's records.
import csv
import ./commitments/audience { Count, Slice, Target }
import ./commitments/forecast { Downloads, Episode }
import ./commitments/pacing { Pacing }
import ./commitments/plan { Order }
import ./commitments/weeks { Week, Weeks }
import ./csv_file { CsvFile }
import ./names { Label, Listable, Name, NameList, are_alike }
import ./spelling { Mention }

data EpisodeRow { show: Listable, episode: Name, breaks: Count }
data ForecastRow { show: Listable, episode: Name, country: Listable, week: Week, downloads: Count }

data OrderRow {
  order: Name,
  advertiser: Label,
  priority: Int,
  plays: Count,
  shows: NameList?,
  countries: NameList?,
  weeks: Weeks?,
  pacing: Pacing?,
}

EpisodeRow is csv.Csv
ForecastRow is csv.Csv
OrderRow is csv.Csv

pub fn read_episodes(text: Str) -> List<Episode> {
  claim if succeeds { episodes_have_no_alike_names(result) }

  file = CsvFile(text)
  episodes = file.rows<EpisodeRow>()
    .map(row => Episode { show: row.show.text(), name: row.episode.text(), breaks: row.breaks })
  file.refuse_alike(episodes.map(episode => Mention.show(episode.show)))
  file.refuse_alike(episodes.map(episode => Mention.episode(episode.show, episode.name)))
  episodes
}

pub spec fn episodes_have_no_alike_names(episodes: [Episode]) -> Bool {
  every one in episodes {
    every other in episodes {
      not are_alike(one.show, other.show)
        and not (one.show == other.show and are_alike(one.name, other.name))
    }
  }
}

pub fn read_downloads(text: Str) -> List<Downloads> {
  claim if succeeds { downloads_have_no_alike_names(result) }

  file = CsvFile(text)
  downloads = file.rows<ForecastRow>().map(row => Downloads {
    slice: Slice { week: row.week, show: row.show.text(), country: row.country.text() },
    episode: row.episode.text(),
    count: row.downloads,
  })

  file.refuse_alike(downloads.map(row => Mention.show(row.slice.show)))
  file.refuse_alike(downloads.map(row => Mention.country(row.slice.country)))
  file.refuse_alike(downloads.map(row => Mention.episode(row.slice.show, row.episode)))
  downloads
}

pub spec fn downloads_have_no_alike_names(downloads: [Downloads]) -> Bool {
  every one in downloads {
    every other in downloads {
      not are_alike(one.slice.show, other.slice.show)
        and not are_alike(one.slice.country, other.slice.country)
        and not (one.slice.show == other.slice.show and are_alike(one.episode, other.episode))
    }
  }
}

pub fn read_orders(text: Str) -> List<Order> {
  CsvFile(text).rows<OrderRow>(optional: ["pacing"]).map(row => Order {
    id: row.order.text(),
    advertiser: row.advertiser.text(),
    priority: row.priority,
    plays: row.plays,
    target: Target {
      shows: row.shows?.names else [],
      countries: row.countries?.names else [],
      weeks: row.weeks,
    },
    pacing: row.pacing,
  })
}
