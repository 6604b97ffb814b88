// Compares paced plans with a model that lists every way to hand out a small forecast.
import random
import ./audience { Count, Slice, Target }
import ./forecast { Downloads, Episode, Forecast }
import ./pacing { Leeway, Pacing }
import ./plan { Order, Plan }
import ./samples { slice_of, weeks_from }

const week_count = 3

// An order's plays in each week, from week 1.
type Weekly = [Int; week_count]

fn random_forecast(edit rng: random.Rng) -> Forecast {
  var rows = List<Downloads>()
  for week in 1..=week_count {
    most = if rng.below(3) == 0 { 1 } else { 3 }
    for country in ["GB", "US"] {
      count = Count(rng.below(most + 1))
      rows.push(Downloads { slice: slice_of("News", country, week), episode: "1", count })
    }
  }

  Forecast([Episode { show: "News", name: "1", breaks: 1 }], rows)
}

const countries: List<List<Text>> = [[], [], ["GB"], ["US"]]
const flights: List<(Int, Int)> = [(1, 3), (1, 3), (1, 3), (1, 2), (2, 3), (1, 1), (2, 2), (3, 3)]
const leeways: List<Leeway?> = [none, none, 0, 50, 100, 1000]

fn random_target(edit rng: random.Rng) -> Target {
  (first, last) = flights[rng.below(flights.size)]
  Target { countries: countries[rng.below(countries.size)], weeks: weeks_from(first, last) }
}

// They're listed in the order of serving.
fn random_orders(edit rng: random.Rng) -> List<Order> {
  List.filled_by(3, at => Order {
    id: "{at}",
    advertiser: "Acme",
    priority: at,
    plays: Count(rng.below(7)),
    target: random_target(edit rng),
    pacing: leeways[rng.below(leeways.size)].map(leeway => Pacing { leeway }),
  })
}

// Deals the plays to the target's weeks, one at a time.
fn dealt(plays: Int, target: Target) -> Weekly {
  weeks = target.weeks else panic("every target here has weeks")
  var goals = [0; week_count], week = weeks.first.number
  for _ in 0..plays {
    goals[week - 1] += 1
    week = if week == weeks.last.number { weeks.first.number } else { week + 1 }
  }

  goals
}

fn goals_of(order: Order) -> Weekly {
  dealt(if order.pacing is none { 0 } else { order.plays }, order.target)
}

fn may_have_another(order: Order, has: Weekly, slice: Slice) -> Bool {
  if has.sum() == order.plays or not order.target.includes(slice) { return false }
  pacing = order.pacing else return true
  at = slice.week.number - 1
  (has[at] + 1) * 100 <= goals_of(order)[at] * (100 + pacing.leeway)
}

fn every_way(forecast: Forecast, orders: [Order]) -> List<List<Weekly>> {
  var ways = Set.of([List.filled(orders.size, [0; week_count])])
  for supply in forecast.supplies {
    for _ in 0..supply.plays {
      for way in ways.keys() {
        for at, order in orders {
          if not may_have_another(order, way[at], supply.slice) { continue }
          var more = copy way
          more[at][supply.slice.week.number - 1] += 1
          _ = ways.add(more)
        }
      }
    }
  }

  ways.keys()
}

// All that the orders keep, in the sequence that it's won: each goal's plays, and then the total.
fn winnings(orders: [Order], way: [Weekly]) -> List<Int> {
  var won = List<Int>()
  for at, order in orders {
    for week, goal in goals_of(order) { won.push(min(goal, way[at][week])) }
    won.push(way[at].sum())
  }

  won
}

fn way_of(plan: Plan) -> List<Weekly> {
  var way = List.filled(plan.orders.size, [0; week_count])
  for delivery in plan.deliveries() {
    for share in delivery.shares {
      way[share.order][delivery.slice.week.number - 1] += share.plays
    }
  }

  way
}

test "each goal and each total is the most that those before it leave" (seed: u64) {
  var rng = random.new(seed)
  (forecast, orders) = (random_forecast(edit rng), random_orders(edit rng))
  plan = Plan(forecast, orders)
  (ours, ways) = (way_of(plan), every_way(forecast, orders))
  expect ways.has(ours)
  expect ways.map(way => winnings(orders, way)).max() == winnings(orders, ours)

  for at, paces in plan.paces() {
    expect plan.planned[at] == ours[at].sum()
    for pace in paces {
      week = pace.week.number - 1
      expect pace.goal == goals_of(orders[at])[week] and pace.planned == ours[at][week]
    }
  }
}

// All that a new order for the target could get at nobody's cost.
fn harmless_sales(forecast: Forecast, plan: Plan, target: Target) -> List<Weekly> {
  kept = winnings(plan.orders, way_of(plan))
  newcomer = Order { id: "new", advertiser: "Acme", priority: 9, plays: 99, target }
  every_way(forecast, plan.orders + [newcomer])
    .filter(way => winnings(plan.orders, way) == kept)
    .map(way => way[plan.orders.size])
}

test "what's sellable, even or not, is the most that costs nobody anything" (seed: u64) {
  var rng = random.new(seed)
  (forecast, target) = (random_forecast(edit rng), random_target(edit rng))
  orders = copy random_orders(edit rng)[..2]
  plan = Plan(forecast, orders)
  harmless = harmless_sales(forecast, plan, target)
  even = harmless.filter(plays => plays == dealt(plays.sum(), target))
  expect harmless.map(plays => plays.sum()).max() == plan.sellable(target)
  expect even.map(plays => plays.sum()).max() == plan.sellable_evenly(target)
}

test "each week has its most, and the total is their sum unless that can't be sold" (seed: u64) {
  var rng = random.new(seed)
  (forecast, target) = (random_forecast(edit rng), random_target(edit rng))
  plan = Plan(forecast, random_orders(edit rng)[..2])
  harmless = harmless_sales(forecast, plan, target)
  sheet = plan.sellable_by_week(target)
  asked = target.weeks else panic("every target here has weeks")
  expect sheet.weeks.map(row => row.week) == asked.first_weeks(week_count)
  for row in sheet.weeks {
    expect harmless.map(plays => plays[row.week.number - 1]).max() == row.plays
  }

  (sum, totals) = (sheet.weeks.sum(row => Int(row.plays)), harmless.map(plays => plays.sum()))
  expect totals.max() == sheet.total
  expect if totals.has(sum) { sheet.total == sum } else { sheet.total < sum }
}

test "what's tried in one week changes no other answer on the sheet" (seed: u64) {
  var rng = random.new(seed)
  (forecast, target) = (random_forecast(edit rng), random_target(edit rng))
  plan = Plan(forecast, random_orders(edit rng))
  sheet = plan.sellable_by_week(target)
  for row in sheet.weeks {
    alone = weeks_from(row.week.number, row.week.number)
    expect row.plays == plan.sellable(Target { countries: copy target.countries, weeks: alone })
  }

  expect sheet.total == plan.sellable(target)
}

test "what's sellable, even or not, can be signed at any priority among paced orders" (seed: u64) {
  var rng = random.new(seed)
  (forecast, orders) = (random_forecast(edit rng), random_orders(edit rng))
  (plan, target) = (Plan(forecast, orders), random_target(edit rng))
  offers: List<(Pacing?, Count)> = [
    (none, plan.sellable(target)),
    (Pacing {}, plan.sellable_evenly(target)),
  ]
  (pacing, plays) = offers[rng.below(2)]
  priority = rng.below(4)
  newcomer = Order { id: "new", advertiser: "Acme", priority, plays, target, pacing }

  var way = way_of(Plan(forecast, [newcomer] + orders))
  expect way.remove(priority).sum() == plays
  expect winnings(orders, way) == winnings(orders, way_of(plan))
}

test "nobody has a play that could move to an earlier slice with some spare" (seed: u64) {
  var rng = random.new(seed)
  (forecast, orders) = (random_forecast(edit rng), random_orders(edit rng))
  plan = Plan(forecast, orders)
  (ours, deliveries) = (way_of(plan), plan.deliveries())
  for later, delivery in deliveries {
    week = delivery.slice.week.number - 1
    for share in delivery.shares {
      order = orders[share.order]
      var rest = copy ours[share.order]
      rest[week] -= 1
      for earlier, supply in forecast.supplies[..later] {
        keeps_goal = supply.slice.week == delivery.slice.week or rest[week] >= goals_of(order)[week]
        if keeps_goal and may_have_another(order, rest, supply.slice) {
          expect deliveries[earlier].shares.sum(other => Int(other.plays)) == supply.plays
        }
      }
    }
  }
}
