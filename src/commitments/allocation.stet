// Shares the slices' plays among orders, one order at a time. Slices and orders are known by
// number.
//
// This is a maximum flow, found by shortest augmenting paths. A path runs from order to order, and
// each of its steps moves plays in many slices at once, so small slices don't each need a search.
// But a sale of all that's left may move thousands of orders, and can't afford a search for each.
part in_bulk, proofs/allocation

import ./audience { Count }
import ./search { Search }
import ./stock { Stock }

// The slices that an order may use. Orders with the same target can share one list.
pub type Reach = Frozen<List<Size>>

pub type Allocation {
  pub readonly stocks: List<Stock>,        // by slice
  pub readonly reaches: List<Reach> = [],  // by order

  // An order is stuck if every play in its reach is held by stuck orders. It can never make room
  // for another, so searches pass it by.
  pub readonly is_stuck: List<Bool> = [],
}
  claim @is_stuck.size == @reaches.size
  claim are_stuck(@is_stuck, @stocks, @reaches)
  claim every reach in @reaches { is_well_formed(reach, @stocks.size) }

  claim every order: Size { @total(order) <= Int.max_value() }

  // An order only holds plays within its reach.
  claim every slice, stock in @stocks {
    every order: Size {
      if stock.plays_of(order) > 0 { order < @reaches.size and @reaches[order].has(slice) }
    }
  }

// It lists slices that exist, in rising order, and so none of them twice.
pub spec fn is_well_formed(reach: Reach, slice_count: Int) -> Bool {
  every later, slice in reach {
    slice < slice_count and every earlier in 0..later { reach[earlier] < slice }
  }
}

spec fn are_stuck(group: [Bool], stocks: [Stock], reaches: [Reach]) -> Bool {
  every order, reach in reaches {
    every slice, stock in stocks {
      if group.get(order) == true and reach.has(slice) { is_sold_out_to(group, stock) }
    }
  }
}

pub spec fn is_sold_out_to(group: [Bool], stock: Stock) -> Bool {
  stock.spare == 0 and every holder, _ in stock.held { group.get(holder) == true }
}

pub spec fn Allocation.total(self, order: Size) -> Int {
  @stocks.sum(stock => stock.plays_of(order))
}

pub spec fn Allocation.has_capacities_of(self, other: Allocation) -> Bool {
  @stocks.size == other.stocks.size
    and every slice, stock in @stocks { stock.capacity == other.stocks[slice].capacity }
}

// Plays may have moved, but every order has the same total.
spec fn Allocation.rearranges(self, before: Allocation) -> Bool {
  @has_capacities_of(before) and every order: Size { @total(order) == before.total(order) }
}

// No play was freed that wasn't then used.
pub spec fn Allocation.stays_sold_out(self, before: [Stock]) -> Bool {
  @stocks.size == before.size and every slice, stock in @stocks {
    if before[slice].spare == 0 { stock.spare == 0 }
  }
}

// The order has gained these plays and lost none anywhere, and every other has the same total.
spec fn Allocation.has_given(self, order: Size, plays: Int, before: Allocation) -> Bool {
  @has_capacities_of(before)
    and @stays_sold_out(before.stocks)
    and (every other: Size {
      @total(other) == before.total(other) + if other == order { plays } else { 0 }
    })
    and every slice, stock in @stocks {
      stock.plays_of(order) >= before.stocks[slice].plays_of(order)
    }
}

// Any slice that's no longer sold out is one where `holder` was in the way of `blocked`.
spec fn Allocation.only_cleared(self, holder: Size, blocked: Size, before: [Stock]) -> Bool {
  @stocks.size == before.size and blocked < @reaches.size and every slice, stock in @stocks {
    if before[slice].spare == 0 and stock.spare > 0 {
      @reaches[blocked].has(slice) and before[slice].plays_of(holder) > 0
    }
  }
}

spec fn spare_in(slices: [Size], stocks: [Stock]) -> Int {
  slices.sum(slice => stocks.get(slice)?.spare else 0)
}

spec fn held_in(slices: [Size], stocks: [Stock], holder: Size) -> Int {
  slices.sum(slice => stocks.get(slice)?.plays_of(holder) else 0)
}

// The order has the same plays in every slice.
spec fn Allocation.leaves_alone(self, order: Size, before: Allocation) -> Bool {
  @stocks.size == before.stocks.size and every slice, stock in @stocks {
    stock.plays_of(order) == before.stocks[slice].plays_of(order)
  }
}

// If the order has plays in a slice, it has all that were spare in the earlier slices of its reach.
spec fn Allocation.took_earliest_first(self, order: Size, before: [Stock]) -> Bool {
  require order < @reaches.size and before.size == @stocks.size

  every slice, stock in @stocks {
    every earlier in 0..slice {
      if stock.plays_of(order) > 0 and @reaches[order].has(earlier) {
        @stocks[earlier].plays_of(order) >= before[earlier].spare
      }
    }
  }
}

// If the holder has gained plays in a slice, the earlier slices of its reach have none spare, apart
// from those that it's clearing for `blocked`.
spec fn Allocation.moved_to_earliest(self, holder: Size, blocked: Size, before: [Stock]) -> Bool {
  require holder < @reaches.size and blocked < @reaches.size and before.size == @stocks.size

  every slice, stock in @stocks {
    every earlier in 0..slice {
      if stock.plays_of(holder) > before[slice].plays_of(holder) and @reaches[holder].has(earlier) {
        @stocks[earlier].spare == 0 or @reaches[blocked].has(earlier)
      }
    }
  }
}

spec fn Allocation.took_all_spare(self, order: Size, before: [Stock]) -> Bool {
  require order < @reaches.size and before.size == @stocks.size

  every slice, stock in @stocks {
    if @reaches[order].has(slice) { stock.plays_of(order) >= before[slice].spare }
  }
}

pub fn Allocation.new(capacities: [Count]) -> Allocation {
  claim result.reaches.is_empty() and result.stocks.size == capacities.size
  claim every slice, stock in result.stocks { stock.capacity == capacities[slice] }

  Allocation { stocks: capacities.map(capacity => Stock(capacity)) }
}

// How room is made. The totals are the same either way, but the plays may end up in other slices.
// A plan is made `by_chain`, and a trial `in_bulk`, which needs far fewer searches.
pub type Moves = by_chain | in_bulk

// Adds an order, and returns how many of the plays that it wants it gets. Earlier orders may be
// moved to make room for it, but each keeps its total.
pub fn Allocation.add(
  edit self,
  take reach: Reach,
  wanted: Count,
  moves: Moves = :by_chain,
) -> Count {
  proved require is_well_formed(reach, @stocks.size)
  claim terminates
  claim never panics
  claim @has_capacities_of(old self) and @reaches == old @reaches + [old reach]
  claim result <= wanted and result == @total(old @reaches.size)
  claim result == wanted or @is_stuck[old @reaches.size]
  claim every earlier in 0..old @reaches.size { @total(earlier) == (old self).total(earlier) }
  claim @took_earliest_first(old @reaches.size, old @stocks)
  claim @stays_sold_out(old @stocks)
  claim every earlier, was_stuck in old @is_stuck {
    if was_stuck { @is_stuck[earlier] }
  }

  claim @can_go_back_to(old @is_stuck)

  order = @reaches.size
  @reaches.push(reach)
  @is_stuck.push(false)

  var given = @take_spare(order, wanted)

  // The chains below still have the last word, as only their search shows that an order is stuck.
  if moves is :in_bulk { given += @take_in_bulk(order, wanted - given) }
  while given < wanted and not @is_stuck[order] {
    // However earlier orders are moved, only the new one's total changes.
    invariant every earlier in 0..order { @total(earlier) == (old self).total(earlier) }

    invariant @took_all_spare(order, old @stocks) or given == wanted
    invariant @stays_sold_out(old @stocks)
    invariant @can_go_back_to(old @is_stuck)
    invariant @is_stuck[order] or @is_stuck == old @is_stuck + [false]

    // Each pass wins at least one play, or finds that the order is stuck.
    decreases wanted - given + if @is_stuck[order] { 0 } else { 1 }

    match @find_room(order) {
      :chain(chain) => {
        @make_room(chain, wanted - given)
        given += @take_spare(order, wanted - given)
      }
      :no_room(is_stuck) => @is_stuck = is_stuck
    }
  }

  given
}

// The orders in `was_stuck` would still be stuck without the latest one.
pub spec fn Allocation.can_go_back_to(self, was_stuck: [Bool]) -> Bool {
  was_stuck.size + 1 == @reaches.size and are_stuck(was_stuck, @stocks, @reaches)
}

// Removes the latest order, and frees its plays. The others stay where it moved them to.
// `was_stuck` is `is_stuck` from before it was added.
pub fn Allocation.remove_latest(edit self, was_stuck: [Bool]) {
  proved require @can_go_back_to(was_stuck)
  claim terminates
  claim never panics
  claim @has_capacities_of(old self) and @is_stuck == was_stuck
  claim @reaches == (old @reaches)[..was_stuck.size]
  claim every earlier in 0..was_stuck.size { @total(earlier) == (old self).total(earlier) }
  claim every slice, stock in @stocks {
    (old @reaches)[was_stuck.size].has(slice) or stock.spare == (old @stocks)[slice].spare
  }

  order = was_stuck.size
  for at, slice in @reaches[order] {
    invariant @has_capacities_of(old self) and are_stuck(was_stuck, @stocks, @reaches)
    invariant every other: Size { other == order or @leaves_alone(other, old self) }
    invariant every other: Size { other == order or @total(other) == (old self).total(other) }
    invariant every number, stock in @stocks {
      if @reaches[order][..at].has(number) {
        stock.plays_of(order) == 0
      } else {
        identical(stock, (old @stocks)[number])
      }
    }

    edit stock = @stocks[slice]
    stock.release(order, stock.plays_of(order))
  }

  @reaches.truncate(order)
  @is_stuck = copy was_stuck
}

// Adds a slice that only `order` reaches so far, and gives it all of that slice's plays.
pub fn Allocation.add_slice(edit self, order: Size, plays: Count) {
  proved require order < @reaches.size and @total(order) + plays <= Int.max_value()
  claim @stocks.size == old @stocks.size + 1 and @is_stuck == old @is_stuck
  claim every slice, stock in old @stocks { identical(@stocks[slice], stock) }
  claim @stocks[old @stocks.size].capacity == plays and @stocks[old @stocks.size].spare == 0
  claim @reaches.size == old @reaches.size and every other, reach in old @reaches {
    every slice: Size {
      @reaches[other].has(slice)
        == (reach.has(slice) or (other == order and slice == old @stocks.size))
    }
  }

  claim every other: Size {
    @total(other) == (old self).total(other) + if other == order { plays } else { 0 }
  }

  var stock = Stock(plays)
  stock.assign(order, plays)
  @reaches[order] = Frozen.of(@reaches[order][..] + [@stocks.size])
  @stocks.push(stock)
}

// Gives an order up to `wanted` of the plays in its reach that nobody holds, and returns how many.
fn Allocation.take_spare(edit self, order: Size, wanted: Count) -> Count {
  proved require order < @reaches.size and @total(order) + wanted <= Int.max_value()
  claim never panics
  claim @has_capacities_of(old self)
  claim result <= wanted and @total(order) == (old self).total(order) + result
  claim every other: Size { other == order or @total(other) == (old self).total(other) }
  claim if wanted > 0 and (old self).has_spare(order) { result > 0 }
  claim result == wanted or @took_all_spare(order, old @stocks)
  claim @stays_sold_out(old @stocks)
  claim if spare_in(@reaches[order], old @stocks) <= wanted { not @has_spare(order) }
  claim if (old self).total(order) == 0 { @took_earliest_first(order, old @stocks) }
  claim every slice, stock in @stocks {
    stock.plays_of(order) >= (old @stocks)[slice].plays_of(order)
  }

  var taken: Count = 0
  for at, slice in @reaches[order] {
    invariant taken > 0 or identical(@stocks, old @stocks)
    invariant taken > 0
      or every done in @reaches[order][..at] { done < @stocks.size and @stocks[done].spare == 0 }

    invariant every number, stock in @stocks {
      stock.plays_of(order) >= (old @stocks)[number].plays_of(order)
    }

    invariant every number, stock in @stocks {
      @reaches[order][..at].has(number) or identical(stock, (old @stocks)[number])
    }

    invariant taken == wanted or every done in @reaches[order][..at] {
      @stocks[done].plays_of(order) >= (old @stocks)[done].spare
    }

    invariant if (old self).total(order) == 0 { @took_earliest_first(order, old @stocks) }

    invariant @stays_sold_out(old @stocks)
    invariant spare_in(@reaches[order], @stocks) + taken == spare_in(@reaches[order], old @stocks)
    invariant taken == wanted or every done in @reaches[order][..at] { @stocks[done].spare == 0 }

    if taken == wanted { break }
    plays = min(wanted - taken, @stocks[slice].spare)
    @stocks[slice].assign(order, plays)
    taken += plays
  }

  proof spare_adds_up(@reaches[order], @stocks)
  taken
}

// A chain's first order reaches spare plays, each holds plays that the next could use, and the last
// is the one that needs room. If there's no chain, every order that the search met is stuck too.
type Room = chain(orders: List<Size>) | no_room(is_stuck: List<Bool>)

spec fn Allocation.is_chain(self, chain: [Size]) -> Bool {
  chain.size > 0
    and @has_spare(chain[0])
    and (every link in 1..chain.size { @is_in_way(chain[link - 1], chain[link]) })
    and every later, order in chain {
      order < @reaches.size and every earlier in 0..later { chain[earlier] != order }
    }
}

// No order of the chain could have been left out.
spec fn Allocation.has_no_shortcut(self, chain: [Size]) -> Bool {
  (every link in 1..chain.size { not @has_spare(chain[link]) })
    and every link in 2..chain.size { not @is_in_way(chain[link - 2], chain[link]) }
}

spec fn Allocation.has_spare(self, order: Size) -> Bool {
  order < @reaches.size
    and any slice in @reaches[order] { slice < @stocks.size and @stocks[slice].spare > 0 }
}

spec fn Allocation.is_in_way(self, holder: Size, blocked: Size) -> Bool {
  blocked < @reaches.size and any slice in @reaches[blocked] {
    slice < @stocks.size and @stocks[slice].plays_of(holder) > 0
  }
}

// Searches breadth first, from an order to those that hold the plays in its reach.
fn Allocation.find_room(self, needy: Size) -> Room {
  proved require needy < @reaches.size
  claim terminates
  claim never panics
  claim if result is :chain(chain) { @is_chain(chain) and chain.last() == needy }
  claim if result is :chain(chain) { @has_no_shortcut(chain) }
  claim if result is :no_room(group) {
    every order, was_stuck in @is_stuck {
      if was_stuck { group.get(order) == true }
    }
  }

  claim if result is :no_room(group) {
    group.size == @reaches.size and are_stuck(group, @stocks, @reaches) and group[needy]
  }

  var search = Search(needy, @is_stuck), is_searched = List.filled(@stocks.size, false)
  while search.current() is some(order) {
    invariant search.start() == needy and @has_true_links(search)
    invariant @has_direct_links(search)
    invariant every holder: Size, blocked: Size {
      if search.has_link(holder, blocked) { @is_exhausted(blocked, search.is_met) }
    }

    decreases search.visits_left()

    spec visits_left = search.visits_left()
    for at, slice in @reaches[order] {
      invariant search.start() == needy and @has_true_links(search)
      invariant search.visits_left() == visits_left
      invariant @has_direct_links(search)
      invariant every holder: Size, blocked: Size {
        if search.has_link(holder, blocked) {
          (blocked == order and holder != order) or @is_exhausted(blocked, search.is_met)
        }
      }

      invariant @has_found_no_room(search, is_searched) and search.current() == order
      invariant every done in @reaches[order][..at] { is_searched.get(done) == true }

      if is_searched[slice] { continue }
      if @stocks[slice].spare > 0 { return :chain(search.trace_back()) }
      spec before = search
      search.meet_holders(@stocks[slice])

      // Only orders that are new to the search get links, so none was in an earlier one's way.
      prove every holder: Size, blocked: Size {
        if search.has_link(holder, blocked) {
          before.has_link(holder, blocked)
            or (blocked == order and before.is_met.get(holder) == false)
        }
      }

      is_searched[slice] = true
    }

    prove @is_exhausted(order, search.is_met)
    search.advance()
  }

  :no_room(search.is_met)
}

// The searched slices are sold out to orders that have been met. Each of those was stuck already,
// has had all of its reach searched, or is still in the queue.
spec fn Allocation.has_found_no_room(self, search: Search, is_searched: [Bool]) -> Bool {
  search.is_met.size == @reaches.size
    and is_searched.size == @stocks.size
    and (every slice, stock in @stocks {
      if is_searched[slice] { is_sold_out_to(search.is_met, stock) }
    })
    and every order, reach in @reaches {
      if @is_stuck[order] {
        search.is_met[order]
      } else if search.is_done(order) {
        every slice in reach { is_searched.get(slice) == true }
      }
    }
}

spec fn Allocation.has_true_links(self, search: Search) -> Bool {
  every holder: Size, blocked: Size {
    if search.has_link(holder, blocked) { @is_in_way(holder, blocked) }
  }
}

// The order has been met, and all of its reach is sold out to others that have.
spec fn Allocation.is_exhausted(self, order: Size, is_met: [Bool]) -> Bool {
  is_met.get(order) == true and order < @reaches.size and every slice in @reaches[order] {
    slice < @stocks.size and is_sold_out_to(is_met, @stocks[slice])
  }
}

spec fn Allocation.has_direct_links(self, search: Search) -> Bool {
  every holder: Size, between: Size, blocked: Size {
    if search.has_link(holder, between) and search.has_link(between, blocked) {
      not @is_in_way(holder, blocked)
    }
  }
}

// Moves each order of a chain out of the next one's way, to free up to `needed` plays for the last.
fn Allocation.make_room(edit self, chain: [Size], needed: Count) {
  proved require @is_chain(chain) and @has_no_shortcut(chain) and needed > 0
  claim terminates
  claim never panics
  claim @rearranges(old self)
  claim @has_spare(chain[chain.size - 1]) and @leaves_alone(chain[chain.size - 1], old self)

  // All that it frees is for the last order, which can use it all.
  claim if chain.size == 1 {
    @stays_sold_out(old @stocks)
  } else {
    @only_cleared(chain[chain.size - 2], chain[chain.size - 1], old @stocks)
      and spare_in(@reaches[chain[chain.size - 1]], @stocks) <= needed
  }

  var plays = needed
  for link in 1..chain.size {
    invariant 0 < plays <= needed
    invariant every done in 1..link {
      plays <= held_in(@reaches[chain[done]], @stocks, chain[done - 1])
    }

    plays = min(plays, @plays_in_way(chain[link - 1], chain[link]))
  }

  for link in 1..chain.size {
    // Each move frees a play for the next order, which hasn't moved yet and so is still in the way.
    invariant @has_spare(chain[link - 1])
    invariant every later in link - 1..chain.size { @leaves_alone(chain[later], old self) }
    invariant if link == 1 {
      @stays_sold_out(old @stocks)
    } else {
      @only_cleared(chain[link - 2], chain[link - 1], old @stocks)
        and spare_in(@reaches[chain[link - 1]], @stocks) <= plays
    }

    proof same_plays_add_up(@reaches[chain[link]], old @stocks, @stocks, chain[link - 1])
    @move_aside(chain[link - 1], chain[link], plays)
    prove @only_cleared(chain[link - 1], chain[link], old @stocks)
  }
}

// The plays that `holder` has within the reach of `blocked`.
fn Allocation.plays_in_way(self, holder: Size, blocked: Size) -> Count {
  proved require blocked < @reaches.size
  claim never panics
  claim if @is_in_way(holder, blocked) { result > 0 }
  claim result == held_in(@reaches[blocked], @stocks, holder)

  proof reach_holds_at_most_total(@stocks, @reaches[blocked], holder)
  prove @reaches[blocked].sum(slice => @stocks[slice].plays_of(holder)) <= Int.max_value()
  prove every n in 0..=@reaches[blocked].size {
    0 <= @reaches[blocked][..n].sum(slice => @stocks[slice].plays_of(holder)) <= Int.max_value()
  }

  @reaches[blocked].sum(slice => @stocks[slice].plays_of(holder))
}

// Moves up to `limit` of the plays that `holder` has within the reach of `blocked` to spare ones.
fn Allocation.move_aside(edit self, holder: Size, blocked: Size, limit: Count) {
  proved require @has_spare(holder) and @is_in_way(holder, blocked) and limit > 0
  proved require not @has_spare(blocked)
  claim terminates
  claim never panics
  claim @rearranges(old self)
  claim @has_spare(blocked)
  claim every other: Size { other == holder or @leaves_alone(other, old self) }
  claim @moved_to_earliest(holder, blocked, old @stocks)
  claim @only_cleared(holder, blocked, old @stocks)
  claim spare_in(@reaches[blocked], @stocks) <= limit

  // It uses up what the move before it freed.
  claim if spare_in(@reaches[holder], old @stocks) <= limit
      and limit <= held_in(@reaches[blocked], old @stocks, holder) {
    every slice in @reaches[holder] { (old @stocks)[slice].spare == 0 or @stocks[slice].spare == 0 }
  }

  // These are listed first, so that no play goes back to a slice that has just been cleared.
  openings = @reaches[holder].filter(slice => @stocks[slice].spare > 0)
  contested = copy @reaches[blocked]

  prove every later, slice in openings {
    every earlier in 0..later { openings[earlier] < slice }
  }

  prove every slice in openings { not contested.has(slice) }
  prove spare_in(openings, @stocks) <= spare_in(@reaches[holder], @stocks)

  var left = limit, source: Size = 0, opening: Size = 0
  while left > 0 and source < contested.size and opening < openings.size {
    invariant every other: Size { other == holder or @leaves_alone(other, old self) }

    // The openings are filled in turn, and only contested slices get spare plays back.
    invariant every slice, stock in @stocks {
      contested.has(slice) or stock.spare <= (old @stocks)[slice].spare
    }

    invariant every done in 0..opening {
      done < openings.size and (contested.has(openings[done]) or @stocks[openings[done]].spare == 0)
    }

    invariant @moved_to_earliest(holder, blocked, old @stocks)

    invariant @only_cleared(holder, blocked, old @stocks)
    invariant every slice in contested {
      @stocks[slice].plays_of(holder) <= (old @stocks)[slice].plays_of(holder)
    }

    invariant source <= contested.size
      and every done in 0..source { left == 0 or @stocks[contested[done]].plays_of(holder) == 0 }
    invariant spare_in(contested, @stocks) == limit - left
    invariant spare_in(openings, old @stocks) - spare_in(openings, @stocks) == limit - left
    invariant held_in(contested, old @stocks, holder) - held_in(contested, @stocks, holder)
      == limit - left

    // Nothing changes before the first move, and every move leaves a spare play for `blocked`.
    invariant @has_spare(blocked)
      or (identical(@stocks, old @stocks)
        and left == limit
        and opening == 0
        and every done in contested[..source] {
          done < @stocks.size and @stocks[done].plays_of(holder) == 0
        })

    decreases contested.size - source + openings.size - opening

    (from, to) = (contested[source], openings[opening])
    prove every earlier in 0..to {
      if @reaches[holder].has(earlier) and not contested.has(earlier) {
        @stocks[earlier].spare == 0
      }
    }

    spec before = @stocks
    left -= @move_plays(holder, from, to, left)
    proof sums_follow_one_slice(contested, before, @stocks, from, holder)
    proof sums_follow_one_slice(openings, before, @stocks, to, holder)
    if @stocks[to].spare == 0 { opening += 1 } else { source += 1 }
  }

  proof spare_adds_up(openings, @stocks)
  prove if left > 0 and source == contested.size { held_in(contested, @stocks, holder) == 0 }
}

// Moves as many as it can of an order's plays between two slices, up to `limit`, and returns how
// many.
fn Allocation.move_plays(edit self, order: Size, from: Size, to: Size, limit: Count) -> Count {
  proved require order < @reaches.size and @reaches[order].has(to)
  claim @rearranges(old self)
  claim every other: Size { other == order or @leaves_alone(other, old self) }

  plays = min(limit, min(@stocks[from].plays_of(order), @stocks[to].spare))
  if plays == 0 { return 0 }

  @stocks[from].release(order, plays)
  @stocks[to].assign(order, plays)
  plays
}
