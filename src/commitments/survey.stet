// Finds many routes to spare plays from one search, as a phase of Dinic's algorithm does. Slices
// and orders are known by number.
//
// A survey only proposes routes. If it misses one, that costs time, and changes no answer.
import ./allocation { Allocation }
import ./audience { Count }
import ./stock { Stock }

// An order takes plays in a slice from another, or from those that are spare if there's no giver.
pub data Step { taker: Size, slice: Size, giver: Size? }

pub fn Step.plays_on_offer(self, stock: Stock) -> Count {
  if @giver is some(giver) { stock.plays_of(giver) } else { stock.spare }
}

spec fn Step.can_be_taken(self, needy: Size, allocation: Allocation) -> Bool {
  @taker < allocation.reaches.size
    and allocation.reaches[@taker].has(@slice)
    and @slice < allocation.stocks.size
    and @plays_on_offer(allocation.stocks[@slice]) > 0
    and if @giver is some(giver) { giver != needy and allocation.is_stuck.get(giver) == false }
}

// The needy order takes first, and then each giver makes up its loss in another slice.
spec fn is_way_from(needy: Size, steps: [Step], allocation: Allocation) -> Bool {
  every later, step in steps {
    step.can_be_taken(needy, allocation)
      and (if later == 0 { step.taker == needy } else { steps[later - 1].giver == step.taker })
      and every earlier in 0..later { steps[earlier].slice != step.slice }
  }
}

// A route ends in spare plays.
pub spec fn is_route(needy: Size, steps: [Step], allocation: Allocation) -> Bool {
  is_way_from(needy, steps, allocation) and steps.last() is some(last) and last.giver is none
}

// How many steps come before an order or a slice on a route, or else one of these two.
type Depth = Int where it >= dead_end
const unmet = -1
const dead_end = -2

pub type Survey {
  pub readonly needy: Size,
  order_depths: List<Depth>,
  slice_depths: List<Depth>,
  passed: List<Size>,  // by order, how many slices at the start of its reach are of no more use
}

pub spec fn Survey.is_of(self, allocation: Allocation) -> Bool {
  @needy < allocation.reaches.size
    and @order_depths.size == allocation.reaches.size
    and @order_depths[@needy] == 0
    and @passed.size == allocation.reaches.size
    and @slice_depths.size == allocation.stocks.size
    and every order, depth in @order_depths {
      if depth > 0 { order != @needy and allocation.is_stuck.get(order) == false }
    }
}

// Searches breadth first, and only as far as the first spare play, so that a small sale stays
// cheap. The orders that have been met by then look for their own as the routes come to them.
pub fn Survey.new(needy: Size, allocation: Allocation) -> Survey {
  proved require needy < allocation.reaches.size
  claim terminates
  claim never panics
  claim result.needy == needy and result.is_of(allocation)

  var survey = Survey {
    needy,
    order_depths: List.filled(allocation.reaches.size, Depth(unmet)),
    slice_depths: List.filled(allocation.stocks.size, Depth(unmet)),
    passed: List.filled(allocation.reaches.size, Size(0)),
  }

  survey.order_depths[needy] = 0
  var orders: List<Size> = [needy]
  for depth in 0..allocation.reaches.size {
    var holders = List<Size>()
    for order in orders {
      for slice in allocation.reaches[order] {
        if survey.slice_depths[slice] != unmet { continue }
        survey.slice_depths[slice] = depth
        stock = allocation.stocks[slice]
        if stock.spare > 0 { return survey }
        for holder, _ in stock.held {
          if survey.order_depths[holder] != unmet or allocation.is_stuck[holder] { continue }
          survey.order_depths[holder] = depth + 1
          holders.push(holder)
        }
      }
    }

    if holders.is_empty() { break }
    orders = holders
  }

  survey
}

// Searches depth first, through the plays as they lie now. What has led nowhere isn't tried again.
pub fn Survey.next_route(edit self, allocation: Allocation) -> List<Step>? {
  proved require @is_of(allocation)
  claim terminates
  claim never panics
  claim @needy == old @needy and @is_of(allocation)
  claim if result is some(route) { is_route(@needy, route, allocation) }

  var route = List<Step>(), taker = @needy
  loop {
    invariant @is_of(allocation) and is_way_from(@needy, route, allocation)
    invariant if route.last() is some(last) { last.giver == taker } else { taker == @needy }
    invariant every at, step in route {
      @slice_depths[step.slice] == at
        and step.giver is some(giver)
        and @order_depths.get(giver) == at + 1
    }

    decreases (
      @order_depths.count(depth => depth > 0),
      @order_depths.count(depth => depth > route.size),
    )

    if @next_step(taker, route.size, allocation) is some(step) {
      route.push(step)
      taker = step.giver else return route
    } else {
      last = try route.pop()
      @order_depths[taker] = dead_end
      taker = last.taker
    }
  }
}

fn Survey.next_step(edit self, taker: Size, depth: Size, allocation: Allocation) -> Step? {
  proved require @is_of(allocation) and taker < allocation.reaches.size
  claim terminates
  claim never panics
  claim @needy == old @needy and @is_of(allocation) and @order_depths == old @order_depths
  claim every slice, was in old @slice_depths {
    if 0 <= was < depth { @slice_depths[slice] == was }
  }

  claim if result is some(step) {
    step.taker == taker
      and step.can_be_taken(@needy, allocation)
      and @slice_depths[step.slice] == depth
      and if step.giver is some(giver) { @order_depths.get(giver) == depth + 1 }
  }

  reach = allocation.reaches[taker]
  for at in @passed[taker]..reach.size {
    slice = reach[at]
    if @slice_depths[slice] == unmet { @slice_depths[slice] = depth }
    if @slice_depths[slice] != depth { continue }
    @passed[taker] = at
    stock = allocation.stocks[slice]
    if stock.spare > 0 { return Step { taker, slice, giver: none } }
    for giver, _ in stock.held {
      if @order_depths[giver] == depth + 1 { return Step { taker, slice, giver } }
    }

    @slice_depths[slice] = dead_end
  }

  none
}
