import random
import time
import ./samples { slice_of }
import ./weeks { Week }

const catalog: List<Episode> = [
  Episode { show: "News", name: "long", breaks: 3 },
  Episode { show: "News", name: "short", breaks: 1 },
  Episode { show: "Sport", name: "long", breaks: 2 },
  Episode { show: "Sport", name: "ad-free", breaks: 0 },
]

fn row(show: Str, episode: Str, country: Str, count: Count, week: Int = 1) -> Downloads {
  Downloads { slice: slice_of(show, country, week), episode, count }
}

test "a slice has a play for each break of each download, and slices come in order" {
  forecast = Forecast(catalog, [
    row("News", "long", "GB", 7, week: 2),
    row("Sport", "long", "US", 10),
    row("News", "long", "US", 100),
    row("Sport", "ad-free", "US", 500),
    row("News", "short", "US", 20),
  ])

  expect forecast.supplies == [
    Supply { slice: slice_of("News", "US"), plays: 320 },
    Supply { slice: slice_of("Sport", "US"), plays: 20 },
    Supply { slice: slice_of("News", "GB", 2), plays: 21 },
  ]
}

test "slices come by week, show and country, however the rows are shuffled" (seed: u64) {
  in_order = [
    Slice { week: Week { year: 2026, number: 53 }, show: "Sport", country: "US" },
    slice_of("Sport", "US", 1),
    slice_of("News", "US", 9),
    slice_of("News", "GB", 10),
    slice_of("News", "US", 10),
    slice_of("Sport", "CA", 10),
  ]

  var rng = random.new(seed)
  var rows = in_order.map(slice => Downloads { slice, episode: "long", count: 1 })
  rng.shuffle(edit rows)
  expect Forecast(catalog, rows).supplies.map(supply => supply.slice) == in_order
}

expect Forecast([], []).supplies.is_empty()

test "an episode has to be listed exactly once" {
  expect Forecast(catalog + [catalog[0]], []) fails :repeated_episode(_)
  expect Forecast(catalog, [row("Sport", "short", "US", 1)]) fails :unknown_episode(_)
}

test "the same listeners can't be forecast twice" {
  rows = [row("News", "long", "US", 1), row("News", "long", "US", 2)]
  expect Forecast(catalog, rows) fails :repeated_downloads(_)
}

test "a forecast that's too large to count is refused" {
  most = row("News", "short", "US", Int.max_value())
  expect Forecast(catalog, [most]).supplies[0].plays == Int.max_value()
  expect Forecast(catalog, [most, row("News", "short", "GB", 1)]) fails :too_many_plays
  expect Forecast(catalog, [row("News", "long", "US", 1 << 62)]) fails :too_many_plays
}

fn refusal(episodes: [Episode], rows: [Downloads]) -> Text {
  _ = Forecast(episodes, rows) catch e { return "{e}" }
  "accepted"
}

test "a refusal names what's wrong" {
  good = row("Sport", "long", "US", 1)
  again = row("News", "short", "GB", 1, week: 2)
  expect refusal(catalog + [catalog[1]], [good]) == `episode "short" of "News" is listed twice`
  expect refusal(catalog, [again, good, again])
    == `episode "short" of "News" is forecast twice for GB in 2027-W02`
  expect refusal(catalog, [good, row("News", "long", "US", 1 << 62)])
    == "the forecast comes to more than 9223372036854775807 plays"
}

test "weeks are unknown exactly if no row is in any of them" (is_forecast: [Bool; 5]) {
  calendar = [(2026, 1), (2026, 52), (2026, 53), (2027, 1), (2072, 1)].map(
    ((year, number)) => Week { year: time.Year(year), number }
  )

  var rows = List<Downloads>()
  for at, week in reverse calendar {
    slice = Slice { week, show: "Sport", country: "US" }
    if is_forecast[at] { rows.push(Downloads { slice, episode: "ad-free", count: 0 }) }
  }

  var targets: List<Target> = [Target {}], expected = List<UnknownName>()
  for last in 0..calendar.size {
    for first in 0..=last {
      weeks = Weeks { first: calendar[first], last: calendar[last] }
      targets.push(Target { weeks })
      if not is_forecast[first..last + 1].has(true) { expected.push(:weeks(weeks)) }
    }
  }

  expect Forecast(catalog, rows).unknown_names(targets + targets) == expected
}
