// Plans the delivery of signed orders against a forecast. This is the library's entry point.
part proofs/plan

import ./allocation { Allocation, Reach, own_grid_is_allowed }
import ./audience { Count, Slice, Target }
import ./forecast { Forecast, Supply }
import ./promises {
  is_possible, is_reach_of, latest_order_has_its_most, no_order_exceeds_forecast, stands_for,
}
import ./stock { holding_is_its_entry }

// A promise of plays to an advertiser. Priority 1 is higher than priority 2.
pub data Order { id: Text, advertiser: Text, priority: Int, plays: Count, target: Target }

pub type Plan {
  pub readonly supplies: List<Supply>,
  pub readonly orders: List<Order>,   // highest priority first, and ties as they were listed
  pub readonly planned: List<Count>,  // the total that each of those orders gets
  allocation: Allocation,
}
  claim @planned.size == @orders.size and @allocation.reaches.size == @orders.size
  claim stands_for(@allocation, @supplies, targets_of(@orders))
  claim every order, plays in @planned { plays == @allocation.total(order) }
  claim @supplies.sum(supply => supply.plays) <= Int.max_value()

  // Nobody gets more than they ordered.
  claim every order, plays in @planned { plays <= @orders[order].plays }

  claim every order in 0..@orders.size { is_fairly_served(order, @supplies, @orders, @planned) }

spec fn targets_of(orders: [Order]) -> [Target] { orders.map(order => order.target) }

// If the order is short, any rival that helps it takes plays from one of equal or higher priority.
spec fn is_fairly_served(
  order: Size,
  supplies: [Supply],
  orders: [Order],
  planned: [Count],
) -> Bool {
  require order < planned.size <= orders.size

  planned[order] == orders[order].plays or every rival: List<List<Count>> {
    if is_possible(rival, supplies, targets_of(orders)) and rival[order].sum() > planned[order] {
      any other in 0..order {
        orders[other].priority <= orders[order].priority and rival[other].sum() < planned[other]
      }
    }
  }
}

// The first has the higher priority, or they tie and it's listed first.
spec fn is_ahead_of(first: Order, second: Order, signed: [Order]) -> Bool {
  first.priority < second.priority
    or (first.priority == second.priority and appears_before(signed, first, second))
}

pub data RepeatedOrder { id: Text }

pub RepeatedOrder is Shown {
  fn text(self) -> Text { "order \"{@id}\" is listed twice" }
}

pub fn Plan.new(forecast: Forecast, signed: [Order]) -> Plan {
  claim terminates
  claim never panics
  claim fails == any later, order in signed {
    any earlier in 0..later { signed[earlier].id == order.id }
  }

  claim if fails repeated {
    any later, order in signed {
      order.id == repeated.id and any earlier in 0..later { signed[earlier].id == order.id }
    }
  }

  claim if succeeds {
    result.supplies == forecast.supplies and is_permutation(result.orders, signed)
  }

  claim if succeeds {
    every later, order in result.orders {
      every earlier in 0..later { is_ahead_of(result.orders[earlier], order, signed) }
    }
  }

  var ids = Set<Text>()
  for at, order in signed {
    invariant every id: Text {
      ids.has(id) == any earlier in 0..at { signed[earlier].id == id }
    }

    if not ids.add(order.id) { fail RepeatedOrder { id: order.id } }
  }

  allocate(forecast.supplies, signed.sorted_by(order => order.priority))
}

// Orders that are served later never cost an order a play. If two plans of the same forecast begin
// with the same `count` orders, each of those gets the same total in both.
pub proof fn later_orders_cost_nothing(one: Plan, other: Plan, count: Size) {
  require one.supplies == other.supplies, count <= one.orders.size, count <= other.orders.size
  require every at in 0..count { one.orders[at] == other.orders[at] }
  claim every at in 0..count { one.planned[at] == other.planned[at] }

  if count > 0 {
    later_orders_cost_nothing(one, other, count - 1)
    next_order_gets_no_less(one, other, count - 1)
    next_order_gets_no_less(other, one, count - 1)
  }
}

// Serves the orders in the sequence that they're given in.
fn allocate(supplies: [Supply], take orders: List<Order>) -> Plan {
  proved require every later, order in orders {
    every earlier in 0..later { orders[earlier].priority <= order.priority }
  }

  proved require supplies.sum(supply => supply.plays) <= Int.max_value()
  claim result.supplies == supplies and result.orders == old orders

  var allocation = Allocation(supplies.map(supply => supply.plays))
  var planned = List<Count>(), reaches = Map<Target, Reach>()
  for at, order in orders {
    invariant planned.size == at and allocation.reaches.size == at

    // This lets what's proved of the allocation's numbers speak of slices and targets.
    invariant stands_for(allocation, supplies, targets_of(orders))
    invariant every target, reach in reaches { is_reach_of(reach, target, supplies) }
    invariant every done, plays in planned {
      plays == allocation.total(done) and plays <= orders[done].plays
    }

    invariant every done in 0..at { is_fairly_served(done, supplies, orders, planned) }

    if not reaches.has(order.target) { reaches[order.target] = reach_of(order.target, supplies) }
    planned.push(allocation.add(reaches[order.target], order.plays))
    prove every rival: List<List<Count>> {
      if planned[at] < order.plays
          and is_possible(rival, supplies, targets_of(orders))
          and rival[at].sum() > planned[at] {
        any other in 0..at { rival[other].sum() < planned[other] }
      }
    } by {
      latest_order_has_its_most(allocation, supplies, targets_of(orders), at, rival)
    }
  }

  Plan { supplies, orders, planned, allocation }
}

fn reach_of(target: Target, supplies: [Supply]) -> Reach {
  claim is_reach_of(result, target, supplies)

  var reach = List<Size>()
  for slice, supply in supplies {
    if target.includes(supply.slice) { reach.push(slice) }
  }

  Frozen.of(reach)
}

// What is to be played to one slice.
pub data Delivery { slice: Slice, shares: List<Share> }

// `order` is a position in the plan's `orders`.
pub data Share { order: Size, plays: Count }

// The delivery plan, with an entry for each of `supplies`. Shares come by priority.
pub fn Plan.deliveries(self) -> List<Delivery> {
  claim terminates
  claim never panics
  claim result.size == @supplies.size
  claim every at, delivery in result { @is_within_bounds(delivery, @supplies[at]) }
  claim every delivery in result { are_by_priority(delivery.shares) }
  claim every order, plays in @planned {
    result.sum(delivery => plays_for(order, delivery.shares)) == plays
  }

  List.filled_by(@supplies.size, slice => @delivery(slice))
}

fn Plan.delivery(self, slice: Size) -> Delivery {
  proved require slice < @supplies.size
  claim @is_within_bounds(result, @supplies[slice]) and are_by_priority(result.shares)
  claim every order: Size {
    plays_for(order, result.shares) == @allocation.stocks[slice].plays_of(order)
  }

  stock = @allocation.stocks[slice]
  var shares = stock.held.map((order, plays) => Share { order, plays })
  prove every order: Size { plays_for(order, shares) == stock.plays_of(order) } by {
    holding_is_its_entry(stock, order)
  }

  shares.sort_by(share => share.order)
  Delivery { slice: @supplies[slice].slice, shares }
}

// The delivery stays within the slice's forecast, and only goes to orders that target the slice.
spec fn Plan.is_within_bounds(self, delivery: Delivery, supply: Supply) -> Bool {
  delivery.slice == supply.slice
    and delivery.shares.sum(share => share.plays) <= supply.plays
    and every share in delivery.shares {
      share.order < @orders.size and @orders[share.order].target.includes(delivery.slice)
    }
}

// No share is empty, and no order has two.
spec fn are_by_priority(shares: [Share]) -> Bool {
  every later, share in shares {
    share.plays > 0 and every earlier in 0..later { shares[earlier].order < share.order }
  }
}

spec fn plays_for(order: Int, shares: [Share]) -> Int {
  shares.sum(share => if share.order == order { share.plays } else { 0 })
}

pub data Shortfall { order: Order, planned: Count, missing: Count }

// The orders that can't be delivered in full, by priority.
pub fn Plan.shortfalls(self) -> List<Shortfall> {
  spec short = range_list(0, @orders.size).filter(at => @planned[at] != @orders[at].plays)

  claim terminates
  claim never panics
  claim result.size == short.size
  claim every row, at in short {
    result[row].order == @orders[at]
      and result[row].planned == @planned[at]
      and result[row].planned + result[row].missing == @orders[at].plays
  }

  var shortfalls = List<Shortfall>()
  for position, order in @orders {
    planned = @planned[position]
    if planned < order.plays {
      shortfalls.push(Shortfall { order, planned, missing: order.plays - planned })
    }
  }

  shortfalls
}

// The most plays that a new order for `target` could get without any signed order getting fewer.
// Targets compete for the same plays, so the answers for several of them can't be added up.
pub fn Plan.sellable(self, target: Target) -> Count {
  claim terminates
  claim never panics
  claim any rival: List<List<Count>> {
    @admits_newcomer(rival, target) and rival[@orders.size].sum() == result
  }

  claim every rival: List<List<Count>> {
    if @admits_newcomer(rival, target) { rival[@orders.size].sum() <= result }
  }

  var trial = copy @allocation
  plays = trial.add(reach_of(target, @supplies), Int.max_value())

  spec targets = targets_of(@orders) + [target]
  prove stands_for(trial, @supplies, targets)
  prove @admits_newcomer(trial.grid(), target) and trial.grid()[@orders.size].sum() == plays by {
    own_grid_is_allowed(trial)
  }

  prove every rival: List<List<Count>> {
    if @admits_newcomer(rival, target) { rival[@orders.size].sum() <= plays }
  } by {
    no_order_exceeds_forecast(rival, @supplies, targets, @orders.size)
    latest_order_has_its_most(trial, @supplies, targets, @orders.size, rival)
  }

  plays
}

// The rival has one more order, for `target`, and gives every signed one as much as this plan does.
spec fn Plan.admits_newcomer(self, rival: [List<Count>], target: Target) -> Bool {
  is_possible(rival, @supplies, targets_of(@orders) + [target])
    and every order, plays in @planned { rival[order].sum() >= plays }
}
