// Turns forecast downloads and the breaks in each episode into plays that can be sold.
import ./audience { Count, Slice, Target, slices_sort_as_stated }
import ./weeks { Weeks }

pub data Episode { show: Text, name: Text, breaks: Count }

// How often a slice's listeners are expected to download one episode of its show.
pub data Downloads { slice: Slice, episode: Text, count: Count }

// The plays that are forecast for a slice, over all the episodes that it downloads.
pub data Supply { slice: Slice, plays: Count }

// The supply of each slice, in order of week, show and country.
pub type Forecast { pub readonly supplies: List<Supply> }
  // No slice is counted twice.
  claim every later, supply in @supplies {
    every earlier in 0..later { @supplies[earlier].slice != supply.slice }
  }

  claim every later, supply in @supplies {
    every earlier in 0..later { @supplies[earlier].slice.comes_before(supply.slice) }
  }

  claim @supplies.sum(supply => supply.plays) <= Int.max_value()

pub type ForecastError =
  | repeated_episode(Episode)
  | unknown_episode(Downloads)
  | repeated_downloads(Downloads)
  | too_many_plays

pub ForecastError is Shown {
  fn text(self) -> Text {
    match self {
      :repeated_episode(episode) => "{describe(episode.show, episode.name)} is listed twice"
      :unknown_episode(row) =>
        "{describe(row.slice.show, row.episode)} is forecast, but its breaks aren't listed"
      :repeated_downloads(Downloads { slice, episode, .. }) =>
        "{describe(slice.show, episode)} is forecast twice for {slice.country} in {slice.week}"
      :too_many_plays => "the forecast comes to more than {Int.max_value()} plays"
    }
  }
}

fn describe(show: Str, episode: Str) -> Text { "episode \"{episode}\" of \"{show}\"" }

// Each download carries one play in each of its episode's breaks.
pub fn Forecast.new(episodes: [Episode], downloads: [Downloads]) -> Forecast {
  claim terminates
  claim never panics
  claim succeeds == is_valid(episodes, downloads)
  claim if fails reason { reason.is_true_of(episodes, downloads) }
  claim if succeeds {
    every supply in result.supplies {
      supply.plays == forecast_plays(supply.slice, episodes, downloads)
    }
  }

  claim if succeeds {
    every row in downloads {
      any supply in result.supplies { supply.slice == row.slice }
    }
  }

  claim if succeeds {
    every supply in result.supplies {
      any row in downloads { row.slice == supply.slice }
    }
  }

  // A row that was pasted twice would sell the same listeners twice.
  var seen = Set<(Slice, Text)>()
  for at, row in downloads {
    invariant every key: (Slice, Text) {
      seen.has(key)
        == any earlier in downloads[..at] { earlier.slice == key.0 and earlier.episode == key.1 }
    }

    if not seen.add((row.slice, row.episode)) { fail ForecastError.repeated_downloads(row) }
  }

  totals = plays_by_slice(episodes, downloads)
  var supplies = totals.map((slice, plays) => Supply { slice, plays })
  supplies.sort_with((a, b) => a.slice < b.slice)
  prove every later, supply in supplies {
    every earlier in 0..later { supplies[earlier].slice.comes_before(supply.slice) }
  } by {
    slices_sort_as_stated(supplies[earlier].slice, supply.slice)
  }

  Forecast { supplies }
}

pub proof fn order_of_rows_is_ignored(
  episodes: [Episode],
  downloads: [Downloads],
  shuffled_episodes: [Episode],
  shuffled_downloads: [Downloads],
) {
  require is_permutation(shuffled_episodes, episodes), is_permutation(shuffled_downloads, downloads)
  claim if Forecast(episodes, downloads) returns one
      and Forecast(shuffled_episodes, shuffled_downloads) returns other {
    one.supplies == other.supplies
  }

  prove every slice: Slice {
    forecast_plays(slice, episodes, downloads)
      == forecast_plays(slice, shuffled_episodes, shuffled_downloads)
  }

  if Forecast(episodes, downloads) returns one
      and Forecast(shuffled_episodes, shuffled_downloads) returns other {
    same_members_sorted(one.supplies, other.supplies, (a, b) => a.slice.comes_before(b.slice))
  }
}

spec fn is_valid(episodes: [Episode], downloads: [Downloads]) -> Bool {
  not repeats_an_episode(episodes)
    and not repeats_a_row(downloads)
    and can_be_counted(episodes, downloads)
}

// The input has the fault that's reported, in the episode or the row that's named.
spec fn ForecastError.is_true_of(self, episodes: [Episode], downloads: [Downloads]) -> Bool {
  match self {
    :repeated_episode(named) => any later, episode in episodes {
      episode == named and is_listed(named.show, named.name, episodes[..later])
    }
    :unknown_episode(row) =>
      downloads.has(row) and not is_listed(row.slice.show, row.episode, episodes)
    :repeated_downloads(named) => any later, row in downloads {
      row == named and is_among(named, downloads[..later])
    }
    :too_many_plays => all_plays(episodes, downloads) > Int.max_value()
  }
}

spec fn repeats_an_episode(episodes: [Episode]) -> Bool {
  any later, episode in episodes { is_listed(episode.show, episode.name, episodes[..later]) }
}

spec fn is_listed(show: Text, name: Text, episodes: [Episode]) -> Bool {
  any episode in episodes { episode.show == show and episode.name == name }
}

spec fn repeats_a_row(downloads: [Downloads]) -> Bool {
  any later, row in downloads { is_among(row, downloads[..later]) }
}

// One of the others is for the same slice and episode, whatever its count.
spec fn is_among(row: Downloads, others: [Downloads]) -> Bool {
  any other in others { other.slice == row.slice and other.episode == row.episode }
}

// Every row's breaks are listed, and all of the plays together fit in an Int.
spec fn can_be_counted(episodes: [Episode], downloads: [Downloads]) -> Bool {
  (every row in downloads { is_listed(row.slice.show, row.episode, episodes) })
    and all_plays(episodes, downloads) <= Int.max_value()
}

spec fn all_plays(episodes: [Episode], downloads: [Downloads]) -> Int {
  downloads.sum(row => plays_carried(row, episodes))
}

spec fn forecast_plays(slice: Slice, episodes: [Episode], downloads: [Downloads]) -> Int {
  downloads.sum(row => if row.slice == slice { plays_carried(row, episodes) } else { 0 })
}

spec fn plays_carried(row: Downloads, episodes: [Episode]) -> Int {
  row.count * breaks_of(row.slice.show, row.episode, episodes)
}

spec fn breaks_of(show: Text, name: Text, episodes: [Episode]) -> Int {
  episodes.sum(episode => if episode.show == show and episode.name == name {
    episode.breaks
  } else {
    0
  })
}

// The key is the name of a show and the name of one of its episodes.
type Breaks = Map<(Text, Text), Count>

fn breaks_by_episode(episodes: [Episode]) -> Breaks {
  claim fails == repeats_an_episode(episodes)
  claim if succeeds {
    every key: (Text, Text) { result.has(key) == is_listed(key.0, key.1, episodes) }
  }

  claim if succeeds {
    every key, count in result { count == breaks_of(key.0, key.1, episodes) }
  }

  var breaks = Breaks()
  for at, episode in episodes {
    invariant every other: (Text, Text) {
      (breaks.get(other) else 0) == breaks_of(other.0, other.1, episodes[..at])
    }

    invariant every other: (Text, Text) {
      breaks.has(other) == is_listed(other.0, other.1, episodes[..at])
    }

    key = (episode.show, episode.name)
    if breaks.has(key) { fail ForecastError.repeated_episode(episode) }
    breaks[key] = episode.breaks
  }

  breaks
}

fn plays_by_slice(episodes: [Episode], downloads: [Downloads]) -> Map<Slice, Count> {
  claim succeeds == (not repeats_an_episode(episodes) and can_be_counted(episodes, downloads))
  claim if fails reason { reason.is_true_of(episodes, downloads) }
  claim if succeeds { result.values().sum() <= Int.max_value() }
  claim if succeeds {
    every slice, plays in result { plays == forecast_plays(slice, episodes, downloads) }
  }

  claim if succeeds {
    every row in downloads { result.has(row.slice) }
  }

  claim if succeeds {
    every slice, _ in result {
      any row in downloads { row.slice == slice }
    }
  }

  breaks = breaks_by_episode(episodes)
  var totals = Map<Slice, Count>(), grand_total = 0
  for at, row in downloads {
    invariant every slice: Slice {
      (totals.get(slice) else 0) == forecast_plays(slice, episodes, downloads[..at])
    }

    invariant grand_total == all_plays(episodes, downloads[..at])
      and grand_total == totals.values().sum()

    prove all_plays(episodes, downloads[..at + 1]) <= all_plays(episodes, downloads)
    per_download =
      breaks.get((row.slice.show, row.episode)) else fail ForecastError.unknown_episode(row)
    plays = row.count.checked_mul(per_download) else fail ForecastError.too_many_plays

    // If the whole forecast fits in an Int, so does every answer about a part of it.
    grand_total = grand_total.checked_add(plays) else fail ForecastError.too_many_plays
    totals.get_or_insert(row.slice, 0) += plays
  }

  totals
}

pub type UnknownName = show(Text) | country(Text) | weeks(Weeks)

pub UnknownName is Shown {
  fn text(self) -> Text {
    match self {
      :show(name) => "there's no forecast for the show \"{name}\""
      :country(name) => "there's no forecast for the country \"{name}\""
      :weeks(weeks) if weeks.first == weeks.last => "there's no forecast for the week {weeks}"
      :weeks(weeks) => "there's no forecast for the weeks {weeks}"
    }
  }
}

// The names in these targets that no slice has, and the runs of weeks that no slice is in. They're
// allowed, but are likely to be mistyped.
pub fn Forecast.unknown_names(self, targets: [Target]) -> List<UnknownName> {
  claim terminates
  claim never panics
  claim every name: UnknownName {
    result.has(name) == (name.is_in_any(targets) and not name.is_forecast(@supplies))
  }

  claim every later, name in result { not result[..later].has(name) }

  shows = Set.of(@supplies.map(supply => supply.slice.show))
  countries = Set.of(@supplies.map(supply => supply.slice.country))
  var unknown = Set<UnknownName>()
  for at, target in targets {
    invariant every other: UnknownName {
      unknown.has(other) == (other.is_in_any(targets[..at]) and not other.is_forecast(@supplies))
    }

    spec before_shows = unknown
    for done, name in target.shows {
      invariant every other: UnknownName {
        unknown.has(other)
          == (before_shows.has(other)
            or (other is :show(show) and target.shows[..done].has(show) and not shows.has(show)))
      }

      if not shows.has(name) { _ = unknown.add(:show(name)) }
    }

    spec before_countries = unknown
    for done, name in target.countries {
      invariant every other: UnknownName {
        unknown.has(other)
          == (before_countries.has(other)
            or (other is :country(country)
              and target.countries[..done].has(country)
              and not countries.has(country)))
      }

      if not countries.has(name) { _ = unknown.add(:country(name)) }
    }

    if target.weeks is some(weeks) and not @has_any_of(weeks) { _ = unknown.add(:weeks(weeks)) }
  }

  unknown.keys()
}

fn Forecast.has_any_of(self, weeks: Weeks) -> Bool {
  claim result == any supply in @supplies { weeks.covers(supply.slice.week) }

  start = @supplies.partition_point(supply => supply.slice.week < weeks.first)
  @supplies.get(start) is some(supply) and supply.slice.week <= weeks.last
}

spec fn UnknownName.is_in_any(self, targets: [Target]) -> Bool {
  match self {
    :show(name) => any target in targets { target.shows.has(name) }
    :country(name) => any target in targets { target.countries.has(name) }
    :weeks(weeks) => any target in targets { target.weeks == weeks }
  }
}

spec fn UnknownName.is_forecast(self, supplies: [Supply]) -> Bool {
  match self {
    :show(name) => any supply in supplies { supply.slice.show == name }
    :country(name) => any supply in supplies { supply.slice.country == name }
    :weeks(weeks) => any supply in supplies { weeks.covers(supply.slice.week) }
  }
}
