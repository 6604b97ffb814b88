// Makes room in bulk, with many chains from each search, as a phase of Dinic's algorithm does. A
// chain here is a list of steps, each in one slice.
//
// The search only proposes chains. If it misses one, that costs time, and changes no total.
part of allocation

// Gives an order up to `wanted` more plays, by moving others aside, and returns how many.
fn Allocation.take_in_bulk(edit self, order: Size, wanted: Count) -> Count {
  proved require order < @reaches.size and @total(order) + wanted <= Int.max_value()
  claim terminates
  claim never panics
  claim result <= wanted and @has_given(order, result, old self)
  claim if wanted == 0 { identical(@stocks, old @stocks) }

  var taken: Count = 0
  while taken < wanted {
    invariant taken <= wanted and @has_given(order, taken, old self)
    decreases wanted - taken

    taken_before = taken
    var search = BulkSearch(order, self)
    while taken < wanted and search.next_chain(self) is some(chain) {
      decreases wanted - taken

      taken += @pass_along(order, chain, wanted - taken)
    }

    if taken == taken_before { break }
  }

  taken
}

// Passes as many plays as it can along an order's chain, up to `limit`, and returns how many.
fn Allocation.pass_along(edit self, order: Size, chain: [Step], limit: Count) -> Count {
  proved require is_whole_chain(order, chain, self)
  proved require limit > 0 and @total(order) + limit <= Int.max_value()
  claim terminates
  claim never panics
  claim 0 < result <= limit and @has_given(order, result, old self)

  var plays = limit
  for at, step in chain {
    invariant 0 < plays <= limit
    invariant every done in chain[..at] { plays <= done.plays_on_offer(@stocks[done.slice]) }

    plays = min(plays, step.plays_on_offer(@stocks[step.slice]))
  }

  for at, step in chain {
    // The next to take is owed the plays.
    invariant every other: Size {
      @total(other) + (if chain.get(at)?.taker == other { plays } else { 0 })
        == (old self).total(other) + if other == order { plays } else { 0 }
    }

    invariant @has_capacities_of(old self) and @stays_sold_out(old @stocks)
    invariant every slice, stock in @stocks {
      stock.plays_of(order) >= (old @stocks)[slice].plays_of(order)
    }

    invariant every later in at..chain.size {
      identical(@stocks[chain[later].slice], (old @stocks)[chain[later].slice])
    }

    edit stock = @stocks[step.slice]
    if step.giver is some(giver) { stock.release(giver, plays) }
    stock.assign(step.taker, plays)
  }

  plays
}

// An order takes plays in a slice from another, or from those that are spare if there's no giver.
data Step { taker: Size, slice: Size, giver: Size? }

fn Step.plays_on_offer(self, stock: Stock) -> Count {
  if @giver is some(giver) { stock.plays_of(giver) } else { stock.spare }
}

spec fn Step.can_be_taken(self, needy: Size, allocation: Allocation) -> Bool {
  @taker < allocation.reaches.size
    and allocation.reaches[@taker].has(@slice)
    and @slice < allocation.stocks.size
    and @plays_on_offer(allocation.stocks[@slice]) > 0
    and if @giver is some(giver) { giver != needy and allocation.is_stuck.get(giver) == false }
}

// The needy order takes first, and then each giver makes up its loss in another slice.
spec fn begins_chain(needy: Size, steps: [Step], allocation: Allocation) -> Bool {
  every later, step in steps {
    step.can_be_taken(needy, allocation)
      and (if later == 0 { step.taker == needy } else { steps[later - 1].giver == step.taker })
      and every earlier in 0..later { steps[earlier].slice != step.slice }
  }
}

// A whole chain ends in spare plays.
spec fn is_whole_chain(needy: Size, steps: [Step], allocation: Allocation) -> Bool {
  begins_chain(needy, steps, allocation) and steps.last() is some(last) and last.giver is none
}

// How many steps come before an order or a slice on a chain, or else one of these two.
type Depth = Int where it >= dead_end
const unmet = -1
const dead_end = -2

type BulkSearch {
  needy: Size,
  order_depths: List<Depth>,
  slice_depths: List<Depth>,
  passed: List<Size>,  // by order, how many slices at the start of its reach are of no more use
}

spec fn BulkSearch.is_of(self, allocation: Allocation) -> Bool {
  @needy < allocation.reaches.size
    and @order_depths.size == allocation.reaches.size
    and @order_depths[@needy] == 0
    and @passed.size == allocation.reaches.size
    and @slice_depths.size == allocation.stocks.size
    and every order, depth in @order_depths {
      if depth > 0 { order != @needy and allocation.is_stuck.get(order) == false }
    }
}

// Searches breadth first, and only as far as the first spare play, so that a small sale stays
// cheap. The orders that have been met by then look for their own as the chains come to them.
fn BulkSearch.new(needy: Size, allocation: Allocation) -> BulkSearch {
  proved require needy < allocation.reaches.size
  claim terminates
  claim never panics
  claim result.needy == needy and result.is_of(allocation)

  var search = BulkSearch {
    needy,
    order_depths: List.filled(allocation.reaches.size, Depth(unmet)),
    slice_depths: List.filled(allocation.stocks.size, Depth(unmet)),
    passed: List.filled(allocation.reaches.size, Size(0)),
  }

  search.order_depths[needy] = 0
  var orders: List<Size> = [needy]
  for depth in 0..allocation.reaches.size {
    var holders = List<Size>()
    for order in orders {
      for slice in allocation.reaches[order] {
        if search.slice_depths[slice] != unmet { continue }
        search.slice_depths[slice] = depth
        stock = allocation.stocks[slice]
        if stock.spare > 0 { return search }
        for holder, _ in stock.held {
          if search.order_depths[holder] != unmet or allocation.is_stuck[holder] { continue }
          search.order_depths[holder] = depth + 1
          holders.push(holder)
        }
      }
    }

    if holders.is_empty() { break }
    orders = holders
  }

  search
}

// Searches depth first, through the plays as they lie now. What has led nowhere isn't tried again.
fn BulkSearch.next_chain(edit self, allocation: Allocation) -> List<Step>? {
  proved require @is_of(allocation)
  claim terminates
  claim never panics
  claim @needy == old @needy and @is_of(allocation)
  claim if result is some(chain) { is_whole_chain(@needy, chain, allocation) }

  var chain = List<Step>(), taker = @needy
  loop {
    invariant @is_of(allocation) and begins_chain(@needy, chain, allocation)
    invariant if chain.last() is some(last) { last.giver == taker } else { taker == @needy }
    invariant every at, step in chain {
      @slice_depths[step.slice] == at
        and step.giver is some(giver)
        and @order_depths.get(giver) == at + 1
    }

    decreases (
      @order_depths.count(depth => depth > 0),
      @order_depths.count(depth => depth > chain.size),
    )

    if @next_step(taker, chain.size, allocation) is some(step) {
      chain.push(step)
      taker = step.giver else return chain
    } else {
      last = try chain.pop()
      @order_depths[taker] = dead_end
      taker = last.taker
    }
  }
}

fn BulkSearch.next_step(edit self, taker: Size, depth: Size, allocation: Allocation) -> Step? {
  proved require @is_of(allocation) and taker < allocation.reaches.size
  claim terminates
  claim never panics
  claim @needy == old @needy and @is_of(allocation) and @order_depths == old @order_depths
  claim every slice, was in old @slice_depths {
    if 0 <= was < depth { @slice_depths[slice] == was }
  }

  claim if result is some(step) {
    step.taker == taker
      and step.can_be_taken(@needy, allocation)
      and @slice_depths[step.slice] == depth
      and if step.giver is some(giver) { @order_depths.get(giver) == depth + 1 }
  }

  reach = allocation.reaches[taker]
  for at in @passed[taker]..reach.size {
    slice = reach[at]
    if @slice_depths[slice] == unmet { @slice_depths[slice] = depth }
    if @slice_depths[slice] != depth { continue }
    @passed[taker] = at
    stock = allocation.stocks[slice]
    if stock.spare > 0 { return Step { taker, slice, giver: none } }
    for giver, _ in stock.held {
      if @order_depths[giver] == depth + 1 { return Step { taker, slice, giver } }
    }

    @slice_depths[slice] = dead_end
  }

  none
}
