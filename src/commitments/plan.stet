// Plans the delivery of signed orders against a forecast. This is the library's entry point.
// A plan's methods for what's still sellable are in selling.stet.
part selling, proofs/plan, proofs/selling

import ./allocation { Moves }
import ./audience { Count, Slice, Target }
import ./demand { Demand, Reaches, are_by_week, are_reaches_of }
import ./forecast { Forecast, Supply }
import ./ledger { Ledger, full_order_meets_its_goals, holders_are_legs }
import ./pacing {
  Pacing, even_share, flight_of, largest_even_order, max_flight_weeks, shares_add_up,
}
import ./promises {
  allowed_row_fits_booking, costs_nothing, harmless_rival_is_admitted, helps, is_allowed,
  is_booking_of, is_fairly_served, is_possible, legs_are_weeks, legs_cover_target,
  no_order_exceeds_forecast, own_grid_is_possible, own_row_is_allowed, plays_in, stands_for,
}
import ./weeks { Week, Weeks, are_rising }

// A promise of plays to an advertiser. Priority 1 is higher than priority 2.
pub data Order {
  id: Text,
  advertiser: Text,
  priority: Int,
  plays: Count,
  target: Target,
  pacing: Pacing? = none,  // over the target's weeks
}

pub type Plan {
  pub readonly supplies: List<Supply>,
  pub readonly orders: List<Order>,   // highest priority first, and ties as they were listed
  pub readonly planned: List<Count>,  // the total that each of those orders gets
  demands: List<Demand>,
  ledger: Ledger,
}
  claim @planned.size == @orders.size and @ledger.bookings.size == @orders.size
  claim are_demands_of(@demands, @orders)
  claim stands_for(@ledger, @supplies, @demands) and are_by_week(@supplies)
  claim every order, plays in @planned { plays == @ledger.bookings[order].total }
  claim @supplies.sum(supply => supply.plays) <= Int.max_value()

  // Nobody gets more than they ordered.
  claim every order, plays in @planned { plays <= @orders[order].plays }

  claim every later, order in @orders {
    every earlier in 0..later { @orders[earlier].priority <= order.priority }
  }

  claim every order in 0..@orders.size {
    is_fairly_served(order, @supplies, @demands, @ledger.bookings)
  }

spec fn are_demands_of(demands: [Demand], orders: [Order]) -> Bool {
  demands.size == orders.size and every at, order in orders { order.asks_for(demands[at]) }
}

spec fn Order.asks_for(self, demand: Demand) -> Bool {
  if demand.target != @target or demand.plays != @plays { return false }
  pacing = @pacing else return demand.quotas.is_empty()
  flight = demand.quotas.map(quota => quota.week)
  @target.weeks is some(weeks)
    and weeks.are_listed_in(flight)
    and flight.size <= max_flight_weeks
    and pacing.divides(@plays, flight, demand.quotas)
}

fn Order.demand(self) -> Demand {
  claim fails == @is_unpaceable()
  claim if succeeds { @asks_for(result) }

  pacing = @pacing else return Demand { target: @target, plays: @plays }
  flight = flight_of(@target.weeks) else fail UnpaceableOrder { id: @id }
  Demand { target: @target, plays: @plays, quotas: pacing.quotas(@plays, flight) }
}

spec fn Order.is_unpaceable(self) -> Bool {
  @pacing is not none and flight_of(@target.weeks) is none
}

// The first has the higher priority, or they tie and it's listed first.
spec fn is_ahead_of(first: Order, second: Order, signed: [Order]) -> Bool {
  first.priority < second.priority
    or (first.priority == second.priority and appears_before(signed, first, second))
}

pub data RepeatedOrder { id: Text }

pub RepeatedOrder is Shown {
  fn text(self) -> Text { "order \"{@id}\" is listed twice" }
}

pub data UnpaceableOrder { id: Text }

pub UnpaceableOrder is Shown {
  fn text(self) -> Text {
    "order \"{@id}\" is paced, so it needs from 1 to {max_flight_weeks} weeks"
  }
}

pub fn Plan.new(forecast: Forecast, signed: [Order]) -> Plan {
  claim terminates
  claim never panics
  claim fails == any later, order in signed {
    order.is_unpaceable() or any earlier in 0..later { signed[earlier].id == order.id }
  }

  claim if fails RepeatedOrder(repeated) {
    any later, order in signed {
      order.id == repeated.id and any earlier in 0..later { signed[earlier].id == order.id }
    }
  }

  claim if fails UnpaceableOrder(named) {
    any order in signed { order.id == named.id and order.is_unpaceable() }
  }

  claim if succeeds {
    result.supplies == forecast.supplies and is_permutation(result.orders, signed)
  }

  claim if succeeds {
    every later, order in result.orders {
      every earlier in 0..later { is_ahead_of(result.orders[earlier], order, signed) }
    }
  }

  var ids = Set<Text>()
  for at, order in signed {
    invariant every id: Text {
      ids.has(id) == any earlier in 0..at { signed[earlier].id == id }
    }

    if not ids.add(order.id) { fail RepeatedOrder { id: order.id } }
  }

  orders = signed.sorted_by(order => order.priority)
  var demands = List<Demand>()
  for order in orders { demands.push(order.demand()) }

  allocate(forecast.supplies, orders, demands)
}

// Orders that are served later never cost an order a play. If two plans of the same forecast begin
// with the same `count` orders, each of those keeps the same in both.
pub proof fn later_orders_cost_nothing(one: Plan, other: Plan, count: Size) {
  require one.supplies == other.supplies, count <= one.orders.size, count <= other.orders.size
  require every at in 0..count { one.orders[at] == other.orders[at] }
  claim every at in 0..count { one.keeps_the_same(at, other) }

  if count > 0 {
    later_orders_cost_nothing(one, other, count - 1)
    next_order_keeps_the_same(one, other, count - 1)
  }
}

// The order has the same total in both plans, and the same plays toward each goal.
spec fn Plan.keeps_the_same(self, order: Size, other: Plan) -> Bool {
  require order < @orders.size and order < other.orders.size

  @planned[order] == other.planned[order] and every at in 0..@demands[order].quotas.size {
    @ledger.bookings[order].kept_in(at) == other.ledger.bookings[order].kept_in(at)
  }
}

// Serves the orders in the sequence that they're given in.
fn allocate(supplies: [Supply], take orders: List<Order>, take demands: List<Demand>) -> Plan {
  proved require every later, order in orders {
    every earlier in 0..later { orders[earlier].priority <= order.priority }
  }

  proved require are_demands_of(demands, orders) and are_by_week(supplies)
  proved require supplies.sum(supply => supply.plays) <= Int.max_value()
  claim result.supplies == supplies and result.orders == old orders

  var ledger = Ledger(supplies.map(supply => supply.plays))
  var planned = List<Count>(), reaches = Reaches()
  for at, demand in demands {
    invariant planned.size == at and ledger.bookings.size == at

    // This lets what's proved of the ledger's numbers speak of slices and targets.
    invariant stands_for(ledger, supplies, demands)
    invariant every done, plays in planned { plays == ledger.bookings[done].total }

    // Fairness is about what each booking keeps, so later moves can't undo it.
    invariant every done in 0..at { is_fairly_served(done, supplies, demands, ledger.bookings) }

    spec before = ledger
    proof demand_is_valid(orders[at], demand)
    planned.push(serve(edit ledger, demand, supplies, edit reaches, :one_by_one))
    proof serving_is_fair(before, ledger, supplies, demands)
  }

  Plan { supplies, orders, planned, demands, ledger }
}

fn serve(
  edit ledger: Ledger,
  demand: Demand,
  supplies: [Supply],
  edit reaches: Reaches,
  moves: Moves,
) -> Count {
  proved require ledger.slice_count == supplies.size and demand.is_valid()
  proved require are_by_week(supplies) and are_reaches_of(reaches, supplies)
  claim terminates
  claim never panics
  claim has_served(ledger, old ledger, demand, supplies) and are_reaches_of(reaches, supplies)
  claim result == ledger.bookings[old ledger.bookings.size].total
  claim if demand.quotas.is_empty() { ledger.can_go_back_to(old ledger) }

  spec order = ledger.bookings.size
  total = ledger.book(demand.legs(supplies, edit reaches), demand.plays, moves)
  prove every rival: List<List<Count>> {
    if (old ledger).admits(rival, order) and is_allowed(rival[order], demand, supplies) {
      not helps(rival[order], demand, ledger.bookings[order], supplies)
    }
  } by {
    allowed_row_fits_booking(ledger.bookings[order], demand, supplies, rival[order])
  }

  total
}

// What is to be played to one slice.
pub data Delivery { slice: Slice, shares: List<Share> }

// `order` is a position in the plan's `orders`.
pub data Share { order: Size, plays: Count }

// The delivery plan, with an entry for each of `supplies`. Shares come by priority.
pub fn Plan.deliveries(self) -> List<Delivery> {
  claim terminates
  claim never panics
  claim result.size == @supplies.size
  claim every at, delivery in result { @is_within_bounds(delivery, @supplies[at]) }
  claim every delivery in result { are_by_priority(delivery.shares) }
  claim every order, plays in @planned {
    result.sum(delivery => plays_for(order, delivery.shares)) == plays
  }

  claim every order in 0..@orders.size {
    every week: Week {
      delivered_in(week, order, result) == plays_in(week, @ledger.row(order), @supplies)
    }
  }

  // No paced order gets more in a week than its ceiling.
  claim every order, demand in @demands {
    every quota in demand.quotas { delivered_in(quota.week, order, result) <= quota.ceiling }
  }

  deliveries = List.filled_by(@supplies.size, slice => @delivery(slice))
  prove every order in 0..@orders.size { @is_delivered_in(order, deliveries) } by {
    deliveries_add_up(self, order, deliveries)
  }

  deliveries
}

fn Plan.delivery(self, slice: Size) -> Delivery {
  proved require slice < @supplies.size
  claim @is_within_bounds(result, @supplies[slice]) and are_by_priority(result.shares)
  claim every order: Size { plays_for(order, result.shares) == @ledger.row(order)[slice] }

  stock = @ledger.allocation.stocks[slice]
  var shares = stock.held.map((line, plays) => Share { order: @ledger.owners[line], plays })
  proof shares_are_of_their_orders(self, slice, shares)
  shares.sort_by(share => share.order)
  Delivery { slice: @supplies[slice].slice, shares }
}

// The delivery stays within the slice's forecast, and only goes to orders that target the slice.
spec fn Plan.is_within_bounds(self, delivery: Delivery, supply: Supply) -> Bool {
  delivery.slice == supply.slice
    and delivery.shares.sum(share => share.plays) <= supply.plays
    and every share in delivery.shares {
      share.order < @orders.size and @orders[share.order].target.includes(delivery.slice)
    }
}

// No share is empty, and no order has two.
spec fn are_by_priority(shares: [Share]) -> Bool {
  every later, share in shares {
    share.plays > 0 and every earlier in 0..later { shares[earlier].order < share.order }
  }
}

spec fn plays_for(order: Int, shares: [Share]) -> Int {
  shares.sum(share => if share.order == order { share.plays } else { 0 })
}

spec fn delivered_in(week: Week, order: Int, deliveries: [Delivery]) -> Int {
  deliveries.sum(delivery => if delivery.slice.week == week {
    plays_for(order, delivery.shares)
  } else {
    0
  })
}

pub data Shortfall { order: Order, planned: Count, missing: Count }

// The orders that can't be delivered in full, by priority.
pub fn Plan.shortfalls(self) -> List<Shortfall> {
  spec short = range_list(0, @orders.size).filter(at => @planned[at] != @orders[at].plays)

  claim terminates
  claim never panics
  claim result.size == short.size
  claim every row, at in short {
    result[row].order == @orders[at]
      and result[row].planned == @planned[at]
      and result[row].planned + result[row].missing == @orders[at].plays
  }

  var shortfalls = List<Shortfall>()
  for position, order in @orders {
    planned = @planned[position]
    if planned < order.plays {
      shortfalls.push(Shortfall { order, planned, missing: order.plays - planned })
    }
  }

  shortfalls
}

// How one week of a paced order stands. `behind` is what it lacks of its goal.
pub data Pace { week: Week, goal: Count, planned: Count, behind: Count }

// For each of `orders`, every week of its flight. An unpaced order has none.
pub fn Plan.paces(self) -> List<List<Pace>> {
  claim terminates
  claim never panics
  claim result.size == @orders.size
  claim every order, paces in result {
    paces.size == @demands[order].quotas.size
      and every at, pace in paces { @is_true_pace(pace, order, at) }
  }

  var paces = List<List<Pace>>()
  for order, demand in @demands {
    paces.push(List.filled_by(demand.quotas.size, at => @pace(order, at)))
  }

  paces
}

fn Plan.pace(self, order: Size, at: Size) -> Pace {
  proved require order < @orders.size and at < @demands[order].quotas.size
  claim never panics
  claim @is_true_pace(result, order, at)

  proof week_keeps_what_it_has_of_its_goal(self, order, at)
  quota = @demands[order].quotas[at]
  planned = @ledger.plays_in_leg(order, at)
  Pace { week: quota.week, goal: quota.goal, planned, behind: max(quota.goal - planned, 0) }
}

// It agrees with the deliveries, and what isn't behind is what the order keeps toward that goal.
spec fn Plan.is_true_pace(self, pace: Pace, order: Size, at: Size) -> Bool {
  require order < @orders.size and at < @demands[order].quotas.size

  quota = @demands[order].quotas[at]
  pace.week == quota.week
    and pace.goal == quota.goal
    and pace.planned == plays_in(quota.week, @ledger.row(order), @supplies)
    and pace.behind == max(pace.goal - pace.planned, 0)
    and pace.goal - pace.behind == @ledger.bookings[order].kept_in(at)
}
