// Makes room one chain at a time, with a search for each. A chain here is a list of orders, and
// each of them moves plays in many slices at once, so small slices don't each need a search.
part of allocation

// Gives an order up to `wanted` more plays, by moving others aside, and returns how many. If that's
// fewer, the order is left stuck.
fn Allocation.take_one_by_one(edit self, order: Size, wanted: Count) -> Count {
  proved require order < @reaches.size and @total(order) + wanted <= Int.max_value()
  claim terminates
  claim never panics
  claim result <= wanted and @has_given(order, result, old self)
  claim if wanted == 0 { identical(@stocks, old @stocks) }
  claim result == wanted or @is_stuck[order]
  claim are_stuck(old @is_stuck, @stocks, @reaches)
  claim every other, was_stuck in old @is_stuck {
    if was_stuck { @is_stuck[other] }
  }

  var taken: Count = 0
  while taken < wanted and not @is_stuck[order] {
    invariant taken <= wanted and @has_given(order, taken, old self)
    invariant are_stuck(old @is_stuck, @stocks, @reaches)
    invariant @is_stuck[order] or @is_stuck == old @is_stuck

    // Each pass wins at least one play, or finds that the order is stuck.
    decreases wanted - taken + if @is_stuck[order] { 0 } else { 1 }

    match @find_room(order) {
      :chain(chain) => {
        @make_room(chain, wanted - taken)
        taken += @take_spare(order, wanted - taken)
      }
      :no_room(is_stuck) => @is_stuck = is_stuck
    }
  }

  taken
}

// A chain's first order reaches spare plays, each holds plays that the next could use, and the last
// is the one that needs room. If there's no chain, every order that the search met is stuck too.
type Room = chain(orders: List<Size>) | no_room(is_stuck: List<Bool>)

spec fn Allocation.is_chain(self, chain: [Size]) -> Bool {
  chain.size > 0
    and @has_spare(chain[0])
    and (every link in 1..chain.size { @is_in_way(chain[link - 1], chain[link]) })
    and every later, order in chain {
      order < @reaches.size and every earlier in 0..later { chain[earlier] != order }
    }
}

// No order of the chain could have been left out.
spec fn Allocation.has_no_shortcut(self, chain: [Size]) -> Bool {
  (every link in 1..chain.size { not @has_spare(chain[link]) })
    and every link in 2..chain.size { not @is_in_way(chain[link - 2], chain[link]) }
}

spec fn Allocation.is_in_way(self, holder: Size, blocked: Size) -> Bool {
  blocked < @reaches.size and any slice in @reaches[blocked] {
    slice < @stocks.size and @stocks[slice].plays_of(holder) > 0
  }
}

// Searches breadth first, from an order to those that hold the plays in its reach.
fn Allocation.find_room(self, needy: Size) -> Room {
  proved require needy < @reaches.size
  claim terminates
  claim never panics
  claim if result is :chain(chain) { @is_chain(chain) and chain.last() == needy }
  claim if result is :chain(chain) { @has_no_shortcut(chain) }
  claim if result is :no_room(group) {
    every order, was_stuck in @is_stuck {
      if was_stuck { group.get(order) == true }
    }
  }

  claim if result is :no_room(group) {
    group.size == @reaches.size and are_stuck(group, @stocks, @reaches) and group[needy]
  }

  var search = OneByOneSearch(needy, @is_stuck), is_searched = List.filled(@stocks.size, false)
  while search.current() is some(order) {
    invariant search.start() == needy and @has_true_links(search)
    invariant @has_direct_links(search)
    invariant every holder: Size, blocked: Size {
      if search.has_link(holder, blocked) { @is_exhausted(blocked, search.is_met) }
    }

    decreases search.visits_left()

    spec visits_left = search.visits_left()
    for at, slice in @reaches[order] {
      invariant search.start() == needy and @has_true_links(search)
      invariant search.visits_left() == visits_left
      invariant @has_direct_links(search)
      invariant every holder: Size, blocked: Size {
        if search.has_link(holder, blocked) {
          (blocked == order and holder != order) or @is_exhausted(blocked, search.is_met)
        }
      }

      invariant @has_found_no_room(search, is_searched) and search.current() == order
      invariant every done in @reaches[order][..at] { is_searched.get(done) == true }

      if is_searched[slice] { continue }
      if @stocks[slice].spare > 0 { return :chain(search.trace_back()) }
      spec before = search
      search.meet_holders(@stocks[slice])

      // Only orders that are new to the search get links, so none was in an earlier one's way.
      prove every holder: Size, blocked: Size {
        if search.has_link(holder, blocked) {
          before.has_link(holder, blocked)
            or (blocked == order and before.is_met.get(holder) == false)
        }
      }

      is_searched[slice] = true
    }

    prove @is_exhausted(order, search.is_met)
    search.advance()
  }

  :no_room(search.is_met)
}

// The searched slices are sold out to orders that have been met. Each of those was stuck already,
// has had all of its reach searched, or is still in the queue.
spec fn Allocation.has_found_no_room(self, search: OneByOneSearch, is_searched: [Bool]) -> Bool {
  search.is_met.size == @reaches.size
    and is_searched.size == @stocks.size
    and (every slice, stock in @stocks {
      if is_searched[slice] { is_sold_out_to(search.is_met, stock) }
    })
    and every order, reach in @reaches {
      if @is_stuck[order] {
        search.is_met[order]
      } else if search.is_done(order) {
        every slice in reach { is_searched.get(slice) == true }
      }
    }
}

spec fn Allocation.has_true_links(self, search: OneByOneSearch) -> Bool {
  every holder: Size, blocked: Size {
    if search.has_link(holder, blocked) { @is_in_way(holder, blocked) }
  }
}

// The order has been met, and all of its reach is sold out to others that have.
spec fn Allocation.is_exhausted(self, order: Size, is_met: [Bool]) -> Bool {
  is_met.get(order) == true and order < @reaches.size and every slice in @reaches[order] {
    slice < @stocks.size and is_sold_out_to(is_met, @stocks[slice])
  }
}

spec fn Allocation.has_direct_links(self, search: OneByOneSearch) -> Bool {
  every holder: Size, between: Size, blocked: Size {
    if search.has_link(holder, between) and search.has_link(between, blocked) {
      not @is_in_way(holder, blocked)
    }
  }
}

// Plays may have moved, but every order has the same total.
spec fn Allocation.rearranges(self, before: Allocation) -> Bool {
  @has_capacities_of(before) and every order: Size { @total(order) == before.total(order) }
}

// Any slice that's no longer sold out is one where `holder` was in the way of `blocked`.
spec fn Allocation.only_cleared(self, holder: Size, blocked: Size, before: [Stock]) -> Bool {
  @stocks.size == before.size and blocked < @reaches.size and every slice, stock in @stocks {
    if before[slice].spare == 0 and stock.spare > 0 {
      @reaches[blocked].has(slice) and before[slice].plays_of(holder) > 0
    }
  }
}

spec fn held_in(slices: [Size], stocks: [Stock], holder: Size) -> Int {
  slices.sum(slice => stocks.get(slice)?.plays_of(holder) else 0)
}

// If the holder has gained plays in a slice, the earlier slices of its reach have none spare, apart
// from those that it's clearing for `blocked`.
spec fn Allocation.moved_to_earliest(self, holder: Size, blocked: Size, before: [Stock]) -> Bool {
  require holder < @reaches.size and blocked < @reaches.size and before.size == @stocks.size

  every slice, stock in @stocks {
    every earlier in 0..slice {
      if stock.plays_of(holder) > before[slice].plays_of(holder) and @reaches[holder].has(earlier) {
        @stocks[earlier].spare == 0 or @reaches[blocked].has(earlier)
      }
    }
  }
}

// Moves each order of a chain out of the next one's way, to free up to `needed` plays for the last.
fn Allocation.make_room(edit self, chain: [Size], needed: Count) {
  proved require @is_chain(chain) and @has_no_shortcut(chain) and needed > 0
  claim terminates
  claim never panics
  claim @rearranges(old self)
  claim @has_spare(chain[chain.size - 1]) and @leaves_alone(chain[chain.size - 1], old self)

  // All that it frees is for the last order, which can use it all.
  claim if chain.size == 1 {
    @stays_sold_out(old @stocks)
  } else {
    @only_cleared(chain[chain.size - 2], chain[chain.size - 1], old @stocks)
      and spare_in(@reaches[chain[chain.size - 1]], @stocks) <= needed
  }

  var plays = needed
  for link in 1..chain.size {
    invariant 0 < plays <= needed
    invariant every done in 1..link {
      plays <= held_in(@reaches[chain[done]], @stocks, chain[done - 1])
    }

    plays = min(plays, @plays_in_way(chain[link - 1], chain[link]))
  }

  for link in 1..chain.size {
    // Each move frees a play for the next order, which hasn't moved yet and so is still in the way.
    invariant @has_spare(chain[link - 1])
    invariant every later in link - 1..chain.size { @leaves_alone(chain[later], old self) }
    invariant if link == 1 {
      @stays_sold_out(old @stocks)
    } else {
      @only_cleared(chain[link - 2], chain[link - 1], old @stocks)
        and spare_in(@reaches[chain[link - 1]], @stocks) <= plays
    }

    proof same_plays_add_up(@reaches[chain[link]], old @stocks, @stocks, chain[link - 1])
    @move_aside(chain[link - 1], chain[link], plays)
    prove @only_cleared(chain[link - 1], chain[link], old @stocks)
  }
}

// The plays that `holder` has within the reach of `blocked`.
fn Allocation.plays_in_way(self, holder: Size, blocked: Size) -> Count {
  proved require blocked < @reaches.size
  claim never panics
  claim if @is_in_way(holder, blocked) { result > 0 }
  claim result == held_in(@reaches[blocked], @stocks, holder)

  proof reach_holds_at_most_total(@stocks, @reaches[blocked], holder)
  prove @reaches[blocked].sum(slice => @stocks[slice].plays_of(holder)) <= Int.max_value()
  prove every n in 0..=@reaches[blocked].size {
    0 <= @reaches[blocked][..n].sum(slice => @stocks[slice].plays_of(holder)) <= Int.max_value()
  }

  @reaches[blocked].sum(slice => @stocks[slice].plays_of(holder))
}

// Moves up to `limit` of the plays that `holder` has within the reach of `blocked` to spare ones.
fn Allocation.move_aside(edit self, holder: Size, blocked: Size, limit: Count) {
  proved require @has_spare(holder) and @is_in_way(holder, blocked) and limit > 0
  proved require not @has_spare(blocked)
  claim terminates
  claim never panics
  claim @rearranges(old self)
  claim @has_spare(blocked)
  claim every other: Size { other == holder or @leaves_alone(other, old self) }
  claim @moved_to_earliest(holder, blocked, old @stocks)
  claim @only_cleared(holder, blocked, old @stocks)
  claim spare_in(@reaches[blocked], @stocks) <= limit

  // It uses up what the move before it freed.
  claim if spare_in(@reaches[holder], old @stocks) <= limit
      and limit <= held_in(@reaches[blocked], old @stocks, holder) {
    every slice in @reaches[holder] { (old @stocks)[slice].spare == 0 or @stocks[slice].spare == 0 }
  }

  // These are listed first, so that no play goes back to a slice that has just been cleared.
  openings = @reaches[holder].filter(slice => @stocks[slice].spare > 0)
  contested = copy @reaches[blocked]

  prove every later, slice in openings {
    every earlier in 0..later { openings[earlier] < slice }
  }

  prove every slice in openings { not contested.has(slice) }
  prove spare_in(openings, @stocks) <= spare_in(@reaches[holder], @stocks)

  var left = limit, source: Size = 0, opening: Size = 0
  while left > 0 and source < contested.size and opening < openings.size {
    invariant every other: Size { other == holder or @leaves_alone(other, old self) }

    // The openings are filled in turn, and only contested slices get spare plays back.
    invariant every slice, stock in @stocks {
      contested.has(slice) or stock.spare <= (old @stocks)[slice].spare
    }

    invariant every done in 0..opening {
      done < openings.size and (contested.has(openings[done]) or @stocks[openings[done]].spare == 0)
    }

    invariant @moved_to_earliest(holder, blocked, old @stocks)

    invariant @only_cleared(holder, blocked, old @stocks)
    invariant every slice in contested {
      @stocks[slice].plays_of(holder) <= (old @stocks)[slice].plays_of(holder)
    }

    invariant source <= contested.size
      and every done in 0..source { left == 0 or @stocks[contested[done]].plays_of(holder) == 0 }
    invariant spare_in(contested, @stocks) == limit - left
    invariant spare_in(openings, old @stocks) - spare_in(openings, @stocks) == limit - left
    invariant held_in(contested, old @stocks, holder) - held_in(contested, @stocks, holder)
      == limit - left

    // Nothing changes before the first move, and every move leaves a spare play for `blocked`.
    invariant @has_spare(blocked)
      or (identical(@stocks, old @stocks)
        and left == limit
        and opening == 0
        and every done in contested[..source] {
          done < @stocks.size and @stocks[done].plays_of(holder) == 0
        })

    decreases contested.size - source + openings.size - opening

    (from, to) = (contested[source], openings[opening])
    prove every earlier in 0..to {
      if @reaches[holder].has(earlier) and not contested.has(earlier) {
        @stocks[earlier].spare == 0
      }
    }

    spec before = @stocks
    left -= @move_plays(holder, from, to, left)
    proof sums_follow_one_slice(contested, before, @stocks, from, holder)
    proof sums_follow_one_slice(openings, before, @stocks, to, holder)
    if @stocks[to].spare == 0 { opening += 1 } else { source += 1 }
  }

  proof spare_adds_up(openings, @stocks)
  prove if left > 0 and source == contested.size { held_in(contested, @stocks, holder) == 0 }
}

// Moves as many as it can of an order's plays between two slices, up to `limit`, and returns how
// many.
fn Allocation.move_plays(edit self, order: Size, from: Size, to: Size, limit: Count) -> Count {
  proved require order < @reaches.size and @reaches[order].has(to)
  claim @rearranges(old self)
  claim every other: Size { other == order or @leaves_alone(other, old self) }

  plays = min(limit, min(@stocks[from].plays_of(order), @stocks[to].spare))
  if plays == 0 { return 0 }

  @stocks[from].release(order, plays)
  @stocks[to].assign(order, plays)
  plays
}

// An order that the search has met, and the position of the visit whose order it's in the way of.
data Visit { order: Size, came_from: Size? }

// The queue of `find_room`'s search, which remembers how it came to each order.
type OneByOneSearch { is_met: List<Bool>, visits: List<Visit>, position: Size = 0 }
  claim @visits.size > 0 and @position <= @visits.size
  claim every at, visit in @visits {
    @is_met.get(visit.order) == true
      and if visit.came_from is some(earlier) { earlier < at } else { at == 0 }
  }

  // No order is queued twice.
  claim every later, visit in @visits {
    every earlier in 0..later { @visits[earlier].order != visit.order }
  }

// Starts at one order, and treats those in `skipped` as met already.
fn OneByOneSearch.new(start: Size, take skipped: List<Bool>) -> OneByOneSearch {
  proved require start < skipped.size
  claim result.start() == start
  claim every holder: Size, blocked: Size { not result.has_link(holder, blocked) }

  skipped[start] = true
  OneByOneSearch { is_met: skipped, visits: [Visit { order: start, came_from: none }] }
}

// The order that's being visited, or none when the queue has run out.
fn OneByOneSearch.current(self) -> Size? { @visits.get(@position)?.order }

// The order has been met, and isn't in the queue.
spec fn OneByOneSearch.is_done(self, order: Int) -> Bool {
  @is_met.get(order) == true and every at in @position..@visits.size { @visits[at].order != order }
}

spec fn OneByOneSearch.start(self) -> Size { @visits[0].order }

// The most visits that the search could still make.
spec fn OneByOneSearch.visits_left(self) -> Int {
  @is_met.count(is_met => not is_met) + @visits.size - @position
}

// The search met `holder` while it was visiting `blocked`.
spec fn OneByOneSearch.has_link(self, holder: Size, blocked: Size) -> Bool {
  any visit in @visits {
    visit.order == holder and visit.came_from is some(earlier) and @visits[earlier].order == blocked
  }
}

fn OneByOneSearch.advance(edit self) {
  proved require @current() is not none
  claim @visits_left() < (old self).visits_left() and @start() == (old self).start()
  claim every holder: Size, blocked: Size {
    if @has_link(holder, blocked) { (old self).has_link(holder, blocked) }
  }

  claim every order: Size {
    if @is_done(order) { (old self).is_done(order) or (old self).current() == order }
  }

  @position += 1
}

// Queues the stock's holders that are new to the search, as being in the current order's way.
fn OneByOneSearch.meet_holders(edit self, stock: Stock) {
  proved require @current() is not none
  proved require every holder, _ in stock.held { holder < @is_met.size }
  claim never panics
  claim every holder, _ in stock.held { @is_met.get(holder) == true }
  claim every order, was_met in old @is_met {
    if was_met { @is_met.get(order) == true }
  }

  claim every order: Size {
    if @is_done(order) { (old self).is_done(order) }
  }

  claim @current() == (old self).current() and @start() == (old self).start()
  claim @visits_left() == (old self).visits_left()
  claim every holder: Size, blocked: Size {
    if @has_link(holder, blocked) {
      (old self).has_link(holder, blocked) or (stock.held.has(holder) and @current() == blocked)
    }
  }

  claim every holder: Size, blocked: Size {
    if @has_link(holder, blocked) and (old @is_met).get(holder) == true {
      (old self).has_link(holder, blocked)
    }
  }

  for holder, _ in stock.held {
    if @is_met[holder] { continue }
    @is_met[holder] = true
    @visits.push(Visit { order: holder, came_from: @position })
  }
}

// The orders that lead from the current one back to the start.
fn OneByOneSearch.trace_back(self) -> List<Size> {
  proved require @current() is not none
  claim terminates
  claim never panics
  claim result.first() == @current() and result.last() == @start()
  claim every link in 1..result.size { @has_link(result[link - 1], result[link]) }
  claim every later, order in result {
    order < @is_met.size and every earlier in 0..later { result[earlier] != order }
  }

  var chain: List<Size> = [@visits[@position].order], at = @position
  while @visits[at].came_from is some(earlier) {
    invariant at < @visits.size
      and chain.first() == @current()
      and chain.last() == @visits[at].order
    invariant every order in chain {
      order < @is_met.size and every before in 0..at { @visits[before].order != order }
    }

    decreases at

    at = earlier
    chain.push(@visits[at].order)
  }

  chain
}
