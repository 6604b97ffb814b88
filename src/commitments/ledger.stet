// Books orders into an allocation, with a goal and a ceiling for each of their weeks. Slices and
// orders are known by number.
//
// An allocation only keeps totals, so each leg of an order is booked there as an order of its own,
// which is called a line here. If the lines fall short, each gets a reserve: a made-up slice, where
// it holds as many plays as lie between its goal and its ceiling. A catch-up line then takes what's
// lacking from the reserves. Each play that it takes moves a leg's line to one more real play, and
// when it moves from one reserve to another, that real play changes weeks.
part proofs/ledger

import ./allocation { Allocation, Moves, is_sold_out_to }
import ./audience { Count }
import ./booking {
  Booking, Leg, are_legs, legs_add_up, no_slice_is_counted_twice, same_leg_is_given_the_same,
}
import ./stock { holdings_add_up, sole_holder_has_all_owned, two_holders_add_up }

pub type Ledger {
  pub readonly slice_count: Size,  // the real slices, which the reserves come after
  pub readonly allocation: Allocation,
  pub readonly bookings: List<Booking> = [],  // by order
  pub readonly owners: List<Size> = [],       // the order that each line belongs to
}
  claim @slice_count <= @allocation.stocks.size and @owners.size == @allocation.reaches.size
  claim every line, order in @owners { order < @bookings.size and has_line(@bookings[order], line) }
  claim every order, booking in @bookings {
    every line in booking.first_line..end_line(booking) { @owners.get(line) == order }
  }

  claim every booking in @bookings { is_sound(booking, @slice_count) }
  claim every booking in @bookings { end_line(booking) <= @owners.size }
  claim every booking in @bookings { has_lines_for(booking, @allocation) }
  claim every booking in @bookings { has_reserves_for(booking, @allocation, @slice_count) }

// The plays that an order has in each real slice.
pub spec fn Ledger.row(self, order: Int) -> [Count] {
  opaque

  claim result.size == @slice_count
  claim every slice, plays in result {
    plays == @allocation.stocks[slice].plays_owned(order, @owners)
  }

  @allocation.stocks[..@slice_count].map(stock => stock.plays_owned(order, @owners))
}

pub spec fn Ledger.grid(self) -> [List<Count>] {
  opaque

  claim result.size == @bookings.size and every order, row in result { identical(row, @row(order)) }

  range_list(0, @bookings.size).map(order => @row(order))
}

// The rival stays within every slice, and keeps the promises to the orders before `order`.
pub spec fn Ledger.admits(self, rival: [List<Count>], order: Size) -> Bool {
  order < rival.size
    and order <= @bookings.size
    and (every row in rival { row.size == @slice_count })
    and (every earlier in 0..order { @bookings[earlier].is_kept_by(rival[earlier]) })
    and every slice in 0..@slice_count {
      rival.sum(row => row.get(slice) else 0) <= @allocation.stocks[slice].capacity
    }
}

// It has the same real slices, and the same bookings before `order`, which is its latest.
pub spec fn Ledger.continues(self, before: Ledger, order: Size) -> Bool {
  @slice_count == before.slice_count
    and @bookings.size == order + 1
    and order <= before.bookings.size
    and (every earlier in 0..order { identical(@bookings[earlier], before.bookings[earlier]) })
    and every slice in 0..@slice_count {
      @allocation.stocks[slice].capacity == before.allocation.stocks[slice].capacity
    }
}

pub fn Ledger.new(capacities: [Count]) -> Ledger {
  claim result.slice_count == capacities.size and result.bookings.is_empty()
  claim every slice, plays in capacities { result.allocation.stocks[slice].capacity == plays }

  Ledger { slice_count: capacities.size, allocation: Allocation(capacities) }
}

// Adds an order, and returns its total. It gets what it can of each goal in turn, and then catches
// up. Earlier orders may be moved, but keep their totals and their plays toward each goal.
pub fn Ledger.book(edit self, legs: [Leg], wanted: Count, moves: Moves) -> Count {
  spec latest = old @bookings.size

  proved require are_legs(legs, @slice_count) and legs.sum(leg => leg.goal) == wanted
  claim terminates
  claim never panics
  claim @continues(old self, latest)
  claim identical(@bookings[latest].legs, legs) and @bookings[latest].wanted == wanted
  claim result == @bookings[latest].total
  claim if legs is [leg] and leg.goal == leg.ceiling { @can_go_back_to(old self) }
  claim every rival: List<List<Count>> {
    if (old self).admits(rival, latest) {
      every leg in 0..legs.size { not @bookings[latest].is_helped_in(leg, rival[latest]) }
    }
  }

  claim every rival: List<List<Count>> {
    if (old self).admits(rival, latest) and @bookings[latest].allows(rival[latest]) {
      result == wanted or rival[latest].sum() <= result
    }
  }

  order = @bookings.size
  @bookings.push(Booking { wanted, first_line: @owners.size })
  for at, leg in legs {
    invariant @continues(old self, order) and @is_open(order)
    invariant identical(@bookings[order].legs, legs[..at]) and @bookings[order].wanted == wanted
    invariant @bookings[order].total <= legs[..at].sum(done => done.goal)
    invariant if at == 0 { @allocation.is_stuck == old @allocation.is_stuck }
    invariant if at == 1 { @allocation.can_go_back_to(old @allocation.is_stuck) }

    spec before = self
    @add_leg(order, leg, moves)
    prove every rival: List<List<Count>> {
      if (old self).admits(rival, order) {
        every done in 0..at + 1 { not @bookings[order].is_helped_in(done, rival[order]) }
      }
    } by {
      latest_leg_has_its_most(self, before.bookings[order], order, rival)
    }
  }

  spec goals_served = @bookings[order]
  if @bookings[order].total < wanted and legs.any(leg => leg.goal < leg.ceiling) {
    @catch_up(order, moves)
  }

  prove every row: List<Count> {
    every leg in 0..legs.size {
      @bookings[order].given(leg, row) == goals_served.given(leg, row)
    }
  } by {
    same_leg_is_given_the_same(@bookings[order], goals_served, leg, row)
  }

  prove every rival: List<List<Count>> {
    if (old self).admits(rival, order)
        and @bookings[order].allows(rival[order])
        and @bookings[order].total < wanted {
      rival[order].sum() <= @bookings[order].total
    }
  } by {
    latest_order_has_its_most(self, order, rival)
  }

  @bookings[order].total
}

// It has the same real slices and bookings, and the same lines are stuck, but plays may have moved.
pub spec fn Ledger.rearranges(self, original: Ledger) -> Bool {
  @slice_count == original.slice_count
    and identical(@bookings, original.bookings)
    and @allocation.is_stuck == original.allocation.is_stuck
    and every slice in 0..@slice_count {
      @allocation.stocks[slice].capacity == original.allocation.stocks[slice].capacity
    }
}

// It has one more order than `original`, with just one line.
pub spec fn Ledger.can_go_back_to(self, original: Ledger) -> Bool {
  latest = original.bookings.size
  @continues(original, latest)
    and @is_open(latest)
    and @bookings[latest].legs.size == 1
    and @allocation.can_go_back_to(original.allocation.is_stuck)
}

// Cancels the latest order, which is unpaced, and leaves the bookings that `original` has. Their
// plays stay where it moved them to.
pub fn Ledger.cancel_latest(edit self, original: Ledger) {
  proved require @can_go_back_to(original)
  claim terminates
  claim never panics
  claim @rearranges(original)

  @allocation.remove_latest(original.allocation.is_stuck)
  @owners.truncate(original.owners.size)
  @bookings.truncate(original.bookings.size)
}

fn Ledger.add_leg(edit self, order: Size, leg: Leg, moves: Moves) {
  proved require @is_open(order) and are_legs(@bookings[order].legs + [leg], @slice_count)
  proved require @bookings[order].total + leg.goal <= @bookings[order].wanted
  claim terminates
  claim never panics
  claim @continues(old self, order) and @is_open(order)
  claim identical(@bookings[order].legs, (old @bookings)[order].legs + [leg])
  claim (old @bookings)[order].kept.is_prefix_of(@bookings[order].kept)
  claim @bookings[order].wanted == (old @bookings)[order].wanted
  claim @bookings[order].total <= (old @bookings)[order].total + leg.goal
  claim @allocation.can_go_back_to(old @allocation.is_stuck)

  plays = @allocation.add(leg.reach, leg.goal, moves)
  proof earlier_orders_stay_booked(old self, order, @allocation)
  @owners.push(order)
  edit booking = @bookings[order]
  booking.legs.push(leg)
  booking.kept.push(plays)
  booking.total += plays
}

fn Ledger.catch_up(edit self, order: Size, moves: Moves) {
  proved require @is_open(order) and any leg in @bookings[order].legs { leg.goal < leg.ceiling }
  claim terminates
  claim never panics
  claim @continues(old self, order)
  claim identical(@bookings[order].legs, (old @bookings)[order].legs)
  claim @bookings[order].kept == (old @bookings)[order].kept
  claim @bookings[order].wanted == (old @bookings)[order].wanted
  claim @bookings[order].total == @bookings[order].wanted or @cannot_catch_up(order)

  edit booking = @bookings[order]
  first_reserve = @allocation.stocks.size
  add_reserves(edit @allocation, booking)
  reserves = List.filled_by(booking.legs.size, at => Size(first_reserve + at))
  prove every slice: Size {
    if first_reserve <= slice < first_reserve + booking.legs.size {
      reserves[slice - first_reserve] == slice
    }
  }

  booking.total += @allocation.add(Frozen.of(reserves), booking.wanted - booking.total, moves)
  booking.first_reserve = first_reserve
  @owners.push(order)
  prove every line, reach in @allocation.reaches {
    every slice: Size {
      if reach.has(slice) and slice >= first_reserve { has_line(@bookings[order], line) }
    }
  }

  prove has_reserves_for(@bookings[order], @allocation, @slice_count)
  proof earlier_orders_stay_booked(old self, order, @allocation)
}

fn add_reserves(edit allocation: Allocation, booking: Booking) {
  proved require booking.first_reserve is none and has_lines_for(booking, allocation)
  proved require every at, leg in booking.legs { booking.kept_in(at) <= leg.goal <= leg.ceiling }
  claim never panics
  claim has_gained_reserves(allocation, old allocation, booking, booking.legs.size)

  for at, leg in booking.legs {
    invariant has_gained_reserves(allocation, old allocation, booking, at)

    allocation.add_slice(booking.first_line + at, leg.ceiling - leg.goal)
  }
}

// The plays that an order now has in one of its legs.
pub fn Ledger.plays_in_leg(self, order: Size, leg: Size) -> Count {
  proved require order < @bookings.size and leg < @bookings[order].legs.size
  claim never panics
  claim result == @bookings[order].given(leg, @row(order))

  proof leg_has_kept_and_caught_up(self, order, leg)
  booking = @bookings[order]
  first_reserve = booking.first_reserve else return booking.kept[leg]
  line = booking.first_line + booking.legs.size
  booking.kept[leg] + @allocation.stocks[first_reserve + leg].plays_of(line)
}

// The positions of an order's legs that no more room can be made for, and what they got between
// them toward their goals.
pub fn Ledger.bottleneck(self, order: Size) -> (List<Size>, Count) {
  proved require order + 1 == @bookings.size
  proved require every leg in @bookings[order].legs { leg.goal == leg.ceiling }
  claim never panics
  claim every later, leg in result.0 {
    leg < @bookings[order].legs.size and every earlier in 0..later { result.0[earlier] < leg }
  }

  // All that the order lacks is lacking there, and no rival can give them more.
  claim result.0.sum(leg => @bookings[order].legs.get(leg)?.goal else 0) - result.1
    == @bookings[order].legs.sum(leg => leg.goal) - @bookings[order].total
  claim every rival: List<List<Count>> {
    if @admits(rival, order) {
      result.0.sum(leg => @bookings[order].given(leg, rival[order])) <= result.1
    }
  }

  booking = @bookings[order]
  var legs = List<Size>(), plays: Count = 0
  for at, kept in booking.kept {
    invariant every later, leg in legs {
      leg < at and every earlier in 0..later { legs[earlier] < leg }
    }

    invariant plays <= booking.kept[..at].sum()
    invariant legs.sum(leg => booking.legs.get(leg)?.goal else 0) - plays
      == booking.legs[..at].sum(leg => leg.goal) - booking.kept[..at].sum()
    invariant plays == @given_to_stuck(order, at, @row(order))
    invariant every row: List<Count> {
      legs.sum(leg => booking.given(leg, row)) == @given_to_stuck(order, at, row)
    }

    proof leg_has_kept_and_caught_up(self, order, at)
    prove booking.kept[..at + 1].sum() <= booking.total
    if not @allocation.is_stuck[booking.first_line + at] { continue }
    legs.push(at)
    plays += kept
  }

  prove every rival: List<List<Count>> {
    if @admits(rival, order) {
      @given_to_stuck(order, booking.legs.size, rival[order]) <= plays
    }
  } by {
    stuck_legs_cannot_gain(self, order, rival)
  }

  (legs, plays)
}
