import ./forecast { Downloads, Episode }
import ./pacing { Leeway }
import ./samples { slice_of, weeks_from }

const anyone = Target {}
const britain = Target { countries: ["GB"] }
const news = Target { shows: ["News"] }
const second_week = Target { weeks: weeks_from(2, 2) }

const slices: List<Slice> = [
  slice_of("News", "GB"),
  slice_of("News", "US"),
  slice_of("Sport", "GB", 2),
]

// A forecast of so many plays for each of `slices`.
fn forecast_of(plays: [Count]) -> Forecast {
  episodes = ["News", "Sport"].map(show => Episode { show, name: "1", breaks: 1 })
  rows = List.filled_by(plays.size, at => Downloads {
    slice: slices[at],
    episode: "1",
    count: plays[at],
  })

  Forecast(episodes, rows)
}

fn signed_order(id: Str, priority: Int, plays: Count, target: Target) -> Order {
  Order { id, advertiser: "Acme", priority, plays, target }
}

// Each order that's short, with the plays that it lacks.
fn Plan.missing(self) -> Text {
  @shortfalls().map(short => "{short.order.id}:{short.missing}").join(" ")
}

test "a broad order of higher priority moves aside for a narrow one" {
  orders = [signed_order("narrow", 2, 80, news), signed_order("broad", 1, 100, anyone)]
  plan = Plan(forecast_of([100, 0, 90]), orders)

  expect plan.orders.map(order => order.id) == ["broad", "narrow"] and plan.missing() == ""
  expect plan.deliveries() == [
    Delivery {
      slice: slices[0],
      shares: [Share { order: 0, plays: 20 }, Share { order: 1, plays: 80 }],
    },
    Delivery { slice: slices[1], shares: [] },
    Delivery { slice: slices[2], shares: [Share { order: 0, plays: 80 }] },
  ]
}

test "a shortage falls on the lower priority, however narrow its target" {
  orders = [signed_order("narrow", 2, 50, second_week), signed_order("broad", 1, 280, anyone)]
  expect Plan(forecast_of([100, 100, 100]), orders).shortfalls()
    == [Shortfall { order: orders[0], planned: 20, missing: 30 }]
}

test "of two orders with the same priority, the first is filled first" {
  orders = [signed_order("b", 1, 70, anyone), signed_order("a", 1, 70, britain)]
  expect Plan(forecast_of([100]), orders).missing() == "a:40"
}

// A sort may keep the ties of a short list and still mix up those of a long one.
test "among many orders, a shortage falls on the last listed of a priority" {
  orders = List.filled_by(300, at => signed_order("{999 - at}", 3 - at % 3, 5 + at % 7, anyone))
  (low, middle, high) = (
    orders.filter(order => order.priority == 3),
    orders.filter(order => order.priority == 2),
    orders.filter(order => order.priority == 1),
  )

  filled = high + middle[..40]
  plan = Plan(forecast_of([filled.sum(order => Int(order.plays)), 2]), orders)
  expect plan.orders == high + middle + low
  expect plan.planned == filled.map(order => order.plays) + [2] + List.filled(159, Count(0))
}

test "an order with no audience is short by all of its plays" {
  orders = [signed_order("a", 1, 70, second_week), signed_order("empty", 1, 0, second_week)]
  expect Plan(forecast_of([100, 100]), orders).missing() == "a:70"
  expect Plan(forecast_of([]), orders).missing() == "a:70"
}

test "an order can't be listed twice" {
  orders = [signed_order("a", 1, 1, anyone), signed_order("a", 2, 2, news)]
  expect Plan(forecast_of([100]), orders) fails RepeatedOrder { id: "a" }
}

// The model knows a target only by which of `slices` it takes.
const audiences: List<(Target, [Bool; 3])> = [
  (anyone, [true, true, true]),
  (britain, [true, false, true]),
  (news, [true, true, false]),
  (second_week, [false, false, true]),
  (Target { shows: ["News"], countries: ["GB"] }, [true, false, false]),
]

type Audience = Int where 0 <= it < 5
type Few = Int where 0 <= it <= 3
data SmallOrder { priority: Few, plays: Few, audience: Audience }

fn small_plan(supply: [Few], orders: [SmallOrder]) -> Plan {
  signed = List.filled_by(orders.size, at => {
    signed_order("{at}", orders[at].priority, orders[at].plays, audiences[orders[at].audience].0)
  })

  Plan(forecast_of(supply.map(plays => Count(plays))), signed)
}

// The orders' totals in every plan that there is, found by handing out one play at a time.
fn possible_totals(supply: [Few], orders: [SmallOrder]) -> Set<List<Int>> {
  var possible = Set.of([List.filled(orders.size, 0)])
  for slice, plays in supply {
    for _ in 0..plays {
      for totals in possible.keys() {
        for at, order in orders {
          if totals[at] == order.plays or not audiences[order.audience].1[slice] { continue }
          var more = copy totals
          more[at] += 1
          _ = possible.add(more)
        }
      }
    }
  }

  possible
}

// The plays that the delivery plan gives each order of a `small_plan`, as they were listed.
fn Plan.listed_totals(self) -> List<Int> {
  shares = @deliveries().flat_map(delivery => delivery.shares)
  List.filled_by(@orders.size, at => {
    shares.filter(share => @orders[share.order].id == "{at}").sum(share => Int(share.plays))
  })
}

test "no other plan helps an order without hurting its equal or better" (
  supply: [Few; 3],
  orders: [SmallOrder; 4],
) {
  ours = small_plan(supply, orders).listed_totals()
  possible = possible_totals(supply, orders)
  expect possible.has(ours)

  for totals in possible {
    hurt = [0, 1, 2, 3].filter(at => totals[at] < ours[at])
    for at, order in orders {
      if totals[at] > ours[at] {
        expect hurt.any(other => orders[other].priority <= order.priority)
      }
    }
  }
}

test "each order gets the most that's left by its betters and its earlier equals" (
  supply: [Few; 3],
  orders: [SmallOrder; 5],
) {
  var best = possible_totals(supply, orders).keys()
  for priority in 0..=3 {
    for at, order in orders {
      if order.priority != priority { continue }
      most = best.map(totals => totals[at]).max()
      best.retain(totals => totals[at] == most)
    }
  }

  expect best == [small_plan(supply, orders).listed_totals()]
}

test "spare plays are taken by week, and then by show and country" {
  for (wanted, shares) in [(4, [4, 0, 0]), (14, [10, 4, 0]), (24, [10, 10, 4])] {
    plan = Plan(forecast_of([10, 10, 10]), [signed_order("a", 1, wanted, anyone)])
    expect plan.deliveries().map(delivery => delivery.shares.sum(share => Int(share.plays)))
      == shares
  }
}

test "an order that's moved aside also goes to the earliest spare plays" {
  first_slice = Target { shows: ["News"], countries: ["GB"] }
  orders = [signed_order("broad", 1, 10, anyone), signed_order("narrow", 2, 7, first_slice)]
  expect Plan(forecast_of([10, 5, 10]), orders).deliveries().map(delivery => delivery.shares) == [
    [Share { order: 0, plays: 3 }, Share { order: 1, plays: 7 }],
    [Share { order: 0, plays: 5 }],
    [Share { order: 0, plays: 2 }],
  ]
}

test "an audience is sellable as far as its orders can move elsewhere" {
  plan = Plan(forecast_of([100, 100, 100]), [signed_order("broad", 1, 230, anyone)])
  expect plan.sellable(each(anyone, news, britain, second_week)) == 70
  expect plan.sellable(Target { countries: ["FR"] }) == 0
}

test "nothing is sellable where an order is short" {
  plan = Plan(forecast_of([100, 100, 100]), [signed_order("a", 1, 201, britain)])
  expect plan.sellable(britain) == 0 and plan.sellable(news) == 100
}

test "all of the largest forecast is sellable" {
  expect Plan(forecast_of([Int.max_value() - 1, 1]), []).sellable(anyone) == Int.max_value()
}

test "what's sellable is the most that any plan gives a newcomer at nobody's cost" (
  supply: [Few; 3],
  orders: [SmallOrder; 3],
  audience: Audience,
) {
  plan = small_plan(supply, orders)
  ours = plan.listed_totals()

  // Between them, three small orders can take the whole supply.
  newcomers = List.filled(3, SmallOrder { priority: 3, plays: 3, audience })
  harmless = possible_totals(supply, orders[..] + newcomers).filter(totals => totals[..3] == ours)
  expect harmless.map(totals => totals[3..].sum()).max() == plan.sellable(audiences[audience].0)
}

// The claims on `sellable` don't give the newcomer a priority, but a signed order has one.
test "what's sellable can be signed at any priority, and nobody gains or loses by it" (
  supply: [Few; 3],
  orders: [SmallOrder; 3],
  audience: Audience,
  priority: Few,
) {
  plan = small_plan(supply, orders)
  target = audiences[audience].0
  newcomer = signed_order("3", priority, plan.sellable(target), target)
  signed = Plan(forecast_of(supply.map(plays => Count(plays))), [newcomer] + plan.orders)
  expect signed.listed_totals() == plan.listed_totals() + [Int(newcomer.plays)]
}

fn paced_order(id: Str, priority: Int, plays: Count, target: Target, leeway: Leeway = 0) -> Order {
  Order { ..signed_order(id, priority, plays, target), pacing: Pacing { leeway } }
}

const two_weeks = Target { weeks: weeks_from(1, 2) }

test "a paced order moves aside within a week, and stays one order in the plan" {
  orders = [paced_order("paced", 1, 20, two_weeks), signed_order("narrow", 2, 30, britain)]
  plan = Plan(forecast_of([10, 50, 15]), orders)
  expect plan.missing() == "narrow:15"
  expect plan.deliveries().map(delivery => delivery.shares) == [
    [Share { order: 1, plays: 10 }],
    [Share { order: 0, plays: 10 }],
    [Share { order: 0, plays: 10 }, Share { order: 1, plays: 5 }],
  ]
}

test "the largest order can catch up with the largest leeway" {
  most = Int.max_value()
  plan = Plan(forecast_of([0, 1, most - 1]), [paced_order("a", 1, most, two_weeks, 1000)])
  expect plan.planned == [most] and plan.sellable(anyone) == 0
}

test "a paced order needs from 1 to 104 weeks, even if it wants no plays" {
  target = Target { weeks: Weeks.read(each("", "2027-W01..2029-W01")) }
  orders = [signed_order("a", 1, 1, target), paced_order("b", 2, each(0, 9), target)]
  expect Plan(forecast_of([100]), orders) fails UnpaceableOrder { id: "b" }
}

test "all of the largest forecast is sellable evenly, if its odd play comes first" {
  half = Int.max_value() / 2
  expect Plan(forecast_of([half, 1, half]), []).sellable_evenly(two_weeks) == Int.max_value()
  expect Plan(forecast_of([half, 0, half + 1]), []).sellable_evenly(two_weeks) == 2 * half
}

// Each week's number and plays, and then the total.
fn Plan.sheet(self, target: Target) -> (List<(Int, Int)>, Int) {
  sheet = @sellable_by_week(target)
  (sheet.weeks.map(row => (Int(row.week.number), Int(row.plays))), sheet.total)
}

test "a week is listed once if any slice is in it, even with nothing for the audience" {
  plan = Plan(forecast_of([10, 20, 0]), [])
  expect plan.sheet(anyone) == ([(1, 30), (2, 0)], 30)
  expect plan.sheet(Target { countries: ["US"] }) == ([(1, 20), (2, 0)], 20)
  expect plan.sheet(Target { weeks: weeks_from(2, 9) }) == ([(2, 0)], 0)
  expect plan.sheet(Target { weeks: weeks_from(3, 9) }) == ([], 0)
  expect Plan(forecast_of([]), []).sheet(anyone) == ([], 0)
}

test "the total doesn't count the same room in two weeks" {
  plan = Plan(forecast_of([100, 0, 100]), [signed_order("broad", 1, 130, anyone)])
  expect plan.sheet(anyone) == ([(1, 70), (2, 70)], 70)
}

test "all of the largest forecast is in the total" {
  most = Int.max_value()
  expect Plan(forecast_of([most - 1, 0, 1]), []).sheet(anyone) == ([(1, most - 1), (2, 1)], most)
}
