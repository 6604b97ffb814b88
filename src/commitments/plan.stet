// Plans the delivery of signed orders against a forecast. This is the library's entry point.
import ./allocation { Allocation, Reach }
import ./audience { Count, Slice, Target }
import ./forecast { Forecast, Supply }

// A promise of plays to an advertiser. Priority 1 is higher than priority 2.
pub data Order { id: Text, advertiser: Text, priority: Int, plays: Count, target: Target }

pub type Plan {
  pub readonly supplies: List<Supply>,
  pub readonly orders: List<Order>,   // highest priority first, and ties as they were listed
  pub readonly planned: List<Count>,  // the total that each of those orders gets
  allocation: Allocation,
}

pub data RepeatedOrder { id: Text }

pub RepeatedOrder is Shown {
  fn text(self) -> Text { "order \"{@id}\" is listed twice" }
}

pub fn Plan.new(forecast: Forecast, signed: [Order]) -> Plan {
  var ids = Set<Text>()
  for order in signed {
    if not ids.add(order.id) { fail RepeatedOrder { id: order.id } }
  }

  allocate(forecast.supplies, signed.sorted_by(order => order.priority))
}

// Serves the orders in the sequence that they're given in.
fn allocate(supplies: [Supply], take orders: List<Order>) -> Plan {
  var allocation = Allocation(supplies.map(supply => supply.plays))
  var planned = List<Count>(), reaches = Map<Target, Reach>()
  for order in orders {
    if not reaches.has(order.target) { reaches[order.target] = reach_of(order.target, supplies) }
    planned.push(allocation.add(reaches[order.target], order.plays))
  }

  Plan { supplies, orders, planned, allocation }
}

fn reach_of(target: Target, supplies: [Supply]) -> Reach {
  var reach = List<Size>()
  for slice, supply in supplies {
    if target.includes(supply.slice) { reach.push(slice) }
  }

  Frozen.of(reach)
}

// What is to be played to one slice.
pub data Delivery { slice: Slice, shares: List<Share> }

// `order` is a position in the plan's `orders`.
pub data Share { order: Size, plays: Count }

// The delivery plan, with an entry for each of `supplies`. Shares come by priority.
pub fn Plan.deliveries(self) -> List<Delivery> {
  List.filled_by(@supplies.size, slice => @delivery(slice))
}

fn Plan.delivery(self, slice: Size) -> Delivery {
  var shares = @allocation.stocks[slice].held.map((order, plays) => Share { order, plays })
  shares.sort_by(share => share.order)
  Delivery { slice: @supplies[slice].slice, shares }
}

pub data Shortfall { order: Order, planned: Count, missing: Count }

// The orders that can't be delivered in full, by priority.
pub fn Plan.shortfalls(self) -> List<Shortfall> {
  var shortfalls = List<Shortfall>()
  for position, order in @orders {
    planned = @planned[position]
    if planned < order.plays {
      shortfalls.push(Shortfall { order, planned, missing: order.plays - planned })
    }
  }

  shortfalls
}

// The most plays that a new order for `target` could get without any signed order getting fewer.
// Targets compete for the same plays, so the answers for several of them can't be added up.
pub fn Plan.sellable(self, target: Target) -> Count {
  var trial = copy @allocation
  trial.add(reach_of(target, @supplies), Int.max_value())
}
