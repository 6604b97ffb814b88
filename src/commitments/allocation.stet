// Shares the slices' plays among orders, one order at a time. Slices and orders are known by
// number.
//
// This is a maximum flow. A new order takes the spare plays that it can reach, and then room is
// made for it along chains of orders: it takes plays from one, which takes as many from another,
// and so on, until the last takes spare ones. There are two ways to find chains, which `Moves`
// compares. Each has a file of its own, and neither calls the other.
part one_by_one, in_bulk, proofs/allocation

import ./audience { Count }
import ./stock { Stock }

// The slices that an order may use. Orders with the same target can share one list.
pub type Reach = Frozen<List<Size>>

pub type Allocation {
  pub readonly stocks: List<Stock>,        // by slice
  pub readonly reaches: List<Reach> = [],  // by order

  // An order is stuck if every play in its reach is held by stuck orders. It can never make room
  // for another, so searches pass it by.
  pub readonly is_stuck: List<Bool> = [],
}
  claim @is_stuck.size == @reaches.size
  claim are_stuck(@is_stuck, @stocks, @reaches)
  claim every reach in @reaches { is_well_formed(reach, @stocks.size) }

  claim every order: Size { @total(order) <= Int.max_value() }

  // An order only holds plays within its reach.
  claim every slice, stock in @stocks {
    every order: Size {
      if stock.plays_of(order) > 0 { order < @reaches.size and @reaches[order].has(slice) }
    }
  }

// It lists slices that exist, in rising order, and so none of them twice.
pub spec fn is_well_formed(reach: Reach, slice_count: Int) -> Bool {
  every later, slice in reach {
    slice < slice_count and every earlier in 0..later { reach[earlier] < slice }
  }
}

spec fn are_stuck(group: [Bool], stocks: [Stock], reaches: [Reach]) -> Bool {
  every order, reach in reaches {
    every slice, stock in stocks {
      if group.get(order) == true and reach.has(slice) { is_sold_out_to(group, stock) }
    }
  }
}

pub spec fn is_sold_out_to(group: [Bool], stock: Stock) -> Bool {
  stock.spare == 0 and every holder, _ in stock.held { group.get(holder) == true }
}

pub spec fn Allocation.total(self, order: Size) -> Int {
  @stocks.sum(stock => stock.plays_of(order))
}

pub spec fn Allocation.has_capacities_of(self, other: Allocation) -> Bool {
  @stocks.size == other.stocks.size
    and every slice, stock in @stocks { stock.capacity == other.stocks[slice].capacity }
}

// No play was freed that wasn't then used.
pub spec fn Allocation.stays_sold_out(self, before: [Stock]) -> Bool {
  @stocks.size == before.size and every slice, stock in @stocks {
    if before[slice].spare == 0 { stock.spare == 0 }
  }
}

// The order has gained these plays and lost none anywhere, and every other has the same total.
spec fn Allocation.has_given(self, order: Size, plays: Int, before: Allocation) -> Bool {
  @has_capacities_of(before)
    and @stays_sold_out(before.stocks)
    and (every other: Size {
      @total(other) == before.total(other) + if other == order { plays } else { 0 }
    })
    and every slice, stock in @stocks {
      stock.plays_of(order) >= before.stocks[slice].plays_of(order)
    }
}

spec fn Allocation.has_spare(self, order: Size) -> Bool {
  order < @reaches.size
    and any slice in @reaches[order] { slice < @stocks.size and @stocks[slice].spare > 0 }
}

spec fn spare_in(slices: [Size], stocks: [Stock]) -> Int {
  slices.sum(slice => stocks.get(slice)?.spare else 0)
}

// The order has the same plays in every slice.
spec fn Allocation.leaves_alone(self, order: Size, before: Allocation) -> Bool {
  @stocks.size == before.stocks.size and every slice, stock in @stocks {
    stock.plays_of(order) == before.stocks[slice].plays_of(order)
  }
}

// If the order has plays in a slice, it has all that were spare in the earlier slices of its reach.
spec fn Allocation.took_earliest_first(self, order: Size, before: [Stock]) -> Bool {
  require order < @reaches.size and before.size == @stocks.size

  every slice, stock in @stocks {
    every earlier in 0..slice {
      if stock.plays_of(order) > 0 and @reaches[order].has(earlier) {
        @stocks[earlier].plays_of(order) >= before[earlier].spare
      }
    }
  }
}

spec fn Allocation.took_all_spare(self, order: Size, before: [Stock]) -> Bool {
  require order < @reaches.size and before.size == @stocks.size

  every slice, stock in @stocks {
    if @reaches[order].has(slice) { stock.plays_of(order) >= before[slice].spare }
  }
}

pub fn Allocation.new(capacities: [Count]) -> Allocation {
  claim result.reaches.is_empty() and result.stocks.size == capacities.size
  claim every slice, stock in result.stocks { stock.capacity == capacities[slice] }

  Allocation { stocks: capacities.map(capacity => Stock(capacity)) }
}

// How room is made. The totals are the same either way, but the plays may end up in other slices.
pub type Moves =
  // Each search finds one of the shortest chains, and each order in it moves to its earliest spare
  // plays. A plan promises that, so it has to be made this way.
  | one_by_one
  // Each search finds many chains, which is far quicker when thousands of orders have to move, as
  // in a sale of all that's left. But an order may be sent past its earliest spare plays, so this
  // is only for a trial sale, of which nothing is shown but the total.
  | in_bulk

// Adds an order, and returns how many of the plays that it wants it gets. Earlier orders may be
// moved to make room for it, but each keeps its total.
pub fn Allocation.add(edit self, take reach: Reach, wanted: Count, moves: Moves) -> Count {
  proved require is_well_formed(reach, @stocks.size)
  claim terminates
  claim never panics
  claim @has_capacities_of(old self) and @reaches == old @reaches + [old reach]
  claim result <= wanted and result == @total(old @reaches.size)
  claim result == wanted or @is_stuck[old @reaches.size]
  claim every earlier in 0..old @reaches.size { @total(earlier) == (old self).total(earlier) }
  claim @took_earliest_first(old @reaches.size, old @stocks)
  claim @stays_sold_out(old @stocks)
  claim every earlier, was_stuck in old @is_stuck {
    if was_stuck { @is_stuck[earlier] }
  }

  claim @can_go_back_to(old @is_stuck)

  order = @reaches.size
  @reaches.push(reach)
  @is_stuck.push(false)

  var given = @take_spare(order, wanted)
  if moves is :in_bulk { given += @take_in_bulk(order, wanted - given) }

  // This follows moves in bulk too, since only its search can show that an order is stuck.
  given + @take_one_by_one(order, wanted - given)
}

// The orders in `was_stuck` would still be stuck without the latest one.
pub spec fn Allocation.can_go_back_to(self, was_stuck: [Bool]) -> Bool {
  was_stuck.size + 1 == @reaches.size and are_stuck(was_stuck, @stocks, @reaches)
}

// Removes the latest order, and frees its plays. The others stay where it moved them to.
// `was_stuck` is `is_stuck` from before it was added.
pub fn Allocation.remove_latest(edit self, was_stuck: [Bool]) {
  proved require @can_go_back_to(was_stuck)
  claim terminates
  claim never panics
  claim @has_capacities_of(old self) and @is_stuck == was_stuck
  claim @reaches == (old @reaches)[..was_stuck.size]
  claim every earlier in 0..was_stuck.size { @total(earlier) == (old self).total(earlier) }
  claim every slice, stock in @stocks {
    (old @reaches)[was_stuck.size].has(slice) or stock.spare == (old @stocks)[slice].spare
  }

  order = was_stuck.size
  for at, slice in @reaches[order] {
    invariant @has_capacities_of(old self) and are_stuck(was_stuck, @stocks, @reaches)
    invariant every other: Size { other == order or @leaves_alone(other, old self) }
    invariant every other: Size { other == order or @total(other) == (old self).total(other) }
    invariant every number, stock in @stocks {
      if @reaches[order][..at].has(number) {
        stock.plays_of(order) == 0
      } else {
        identical(stock, (old @stocks)[number])
      }
    }

    edit stock = @stocks[slice]
    stock.release(order, stock.plays_of(order))
  }

  @reaches.truncate(order)
  @is_stuck = copy was_stuck
}

// Adds a slice that only `order` reaches so far, and gives it all of that slice's plays.
pub fn Allocation.add_slice(edit self, order: Size, plays: Count) {
  proved require order < @reaches.size and @total(order) + plays <= Int.max_value()
  claim @stocks.size == old @stocks.size + 1 and @is_stuck == old @is_stuck
  claim every slice, stock in old @stocks { identical(@stocks[slice], stock) }
  claim @stocks[old @stocks.size].capacity == plays and @stocks[old @stocks.size].spare == 0
  claim @reaches.size == old @reaches.size and every other, reach in old @reaches {
    every slice: Size {
      @reaches[other].has(slice)
        == (reach.has(slice) or (other == order and slice == old @stocks.size))
    }
  }

  claim every other: Size {
    @total(other) == (old self).total(other) + if other == order { plays } else { 0 }
  }

  var stock = Stock(plays)
  stock.assign(order, plays)
  @reaches[order] = Frozen.of(@reaches[order][..] + [@stocks.size])
  @stocks.push(stock)
}

// Gives an order up to `wanted` of the plays in its reach that nobody holds, and returns how many.
fn Allocation.take_spare(edit self, order: Size, wanted: Count) -> Count {
  proved require order < @reaches.size and @total(order) + wanted <= Int.max_value()
  claim never panics
  claim @has_capacities_of(old self)
  claim result <= wanted and @total(order) == (old self).total(order) + result
  claim every other: Size { other == order or @total(other) == (old self).total(other) }
  claim if wanted > 0 and (old self).has_spare(order) { result > 0 }
  claim result == wanted or @took_all_spare(order, old @stocks)
  claim @stays_sold_out(old @stocks)
  claim if spare_in(@reaches[order], old @stocks) <= wanted { not @has_spare(order) }
  claim if (old self).total(order) == 0 { @took_earliest_first(order, old @stocks) }
  claim every slice, stock in @stocks {
    stock.plays_of(order) >= (old @stocks)[slice].plays_of(order)
  }

  var taken: Count = 0
  for at, slice in @reaches[order] {
    invariant taken > 0 or identical(@stocks, old @stocks)
    invariant taken > 0
      or every done in @reaches[order][..at] { done < @stocks.size and @stocks[done].spare == 0 }

    invariant every number, stock in @stocks {
      stock.plays_of(order) >= (old @stocks)[number].plays_of(order)
    }

    invariant every number, stock in @stocks {
      @reaches[order][..at].has(number) or identical(stock, (old @stocks)[number])
    }

    invariant taken == wanted or every done in @reaches[order][..at] {
      @stocks[done].plays_of(order) >= (old @stocks)[done].spare
    }

    invariant if (old self).total(order) == 0 { @took_earliest_first(order, old @stocks) }

    invariant @stays_sold_out(old @stocks)
    invariant spare_in(@reaches[order], @stocks) + taken == spare_in(@reaches[order], old @stocks)
    invariant taken == wanted or every done in @reaches[order][..at] { @stocks[done].spare == 0 }

    if taken == wanted { break }
    plays = min(wanted - taken, @stocks[slice].spare)
    @stocks[slice].assign(order, plays)
    taken += plays
  }

  proof spare_adds_up(@reaches[order], @stocks)
  taken
}
