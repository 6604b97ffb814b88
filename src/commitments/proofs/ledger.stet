// How a ledger's bookings lie in its allocation, and why no rival can do better for the latest.
//
// A slice is closed if it's sold out to stuck lines. Each order has as few plays in the closed
// slices as its promises allow, so a rival that keeps those has none of them to give the latest
// order.
part of ledger

spec fn catch_up_line(booking: Booking) -> Int { booking.first_line + booking.legs.size }

spec fn end_line(booking: Booking) -> Int {
  catch_up_line(booking) + if booking.first_reserve is none { 0 } else { 1 }
}

spec fn has_line(booking: Booking, line: Int) -> Bool {
  booking.first_line <= line < end_line(booking)
}

spec fn is_sound(booking: Booking, slice_count: Size) -> Bool {
  are_legs(booking.legs, slice_count)
    and booking.kept.size == booking.legs.size
    and (every at, leg in booking.legs { booking.kept[at] <= leg.goal })
    and booking.kept.sum() <= booking.total <= booking.wanted
    and if booking.first_reserve is none {
      booking.total == booking.kept.sum()
    } else {
      any leg in booking.legs { leg.goal < leg.ceiling }
    }
}

spec fn has_lines_for(booking: Booking, allocation: Allocation) -> Bool {
  every at in 0..booking.legs.size { has_line_for(booking, at, allocation) }
}

spec fn has_line_for(booking: Booking, at: Int, allocation: Allocation) -> Bool {
  line = booking.first_line + at
  if not (0 <= at < booking.legs.size and line < allocation.reaches.size) { return false }
  leg = booking.legs[at]
  reserved = if booking.first_reserve is none { 0 } else { leg.ceiling - leg.goal }
  allocation.total(line) == booking.kept_in(at) + reserved
    and (booking.kept_in(at) == leg.goal or allocation.is_stuck[line])
    and every slice: Size {
      allocation.reaches[line].has(slice)
        == (leg.reach.has(slice) or (booking.first_reserve is some(first) and slice == first + at))
    }
}

spec fn has_reserves_for(booking: Booking, allocation: Allocation, slice_count: Size) -> Bool {
  first = booking.first_reserve else return true
  end = first + booking.legs.size
  slice_count <= first
    and end <= allocation.stocks.size
    and catch_up_line(booking) < allocation.reaches.size
    and booking.total == booking.kept.sum() + allocation.total(catch_up_line(booking))
    and (every slice: Size {
      allocation.reaches[catch_up_line(booking)].has(slice) == (first <= slice < end)
    })
    and (every at, leg in booking.legs {
      allocation.stocks[first + at].capacity == leg.ceiling - leg.goal
        and allocation.stocks[first + at].spare == 0
    })
    and every line, reach in allocation.reaches {
      every slice: Size {
        if reach.has(slice) and first <= slice < end { has_line(booking, line) }
      }
    }
}

// The order is the latest, and can still be given legs.
spec fn Ledger.is_open(self, order: Size) -> Bool {
  order + 1 == @bookings.size
    and @bookings[order].first_reserve is none
    and end_line(@bookings[order]) == @owners.size
}

spec fn Ledger.cannot_catch_up(self, order: Size) -> Bool {
  booking = @bookings.get(order) else return false
  if booking.first_reserve is none {
    every leg in booking.legs { leg.goal == leg.ceiling }
  } else {
    @allocation.is_stuck.get(catch_up_line(booking)) == true
  }
}

// The booking's first `count` legs have been given their reserves, and nothing else has changed.
spec fn has_gained_reserves(
  after: Allocation,
  before: Allocation,
  booking: Booking,
  count: Int,
) -> Bool {
  first = before.stocks.size
  0 <= count <= booking.legs.size
    and after.stocks.size == first + count
    and after.reaches.size == before.reaches.size
    and after.is_stuck == before.is_stuck
    and (every slice, stock in before.stocks { identical(after.stocks[slice], stock) })
    and (every at in 0..count {
      after.stocks[first + at].capacity == booking.legs[at].ceiling - booking.legs[at].goal
        and after.stocks[first + at].spare == 0
    })
    and every line, reach in before.reaches {
      at = line - booking.first_line
      reserved = if 0 <= at < count { booking.legs[at].ceiling - booking.legs[at].goal } else { 0 }
      after.total(line) == before.total(line) + reserved and every slice: Size {
        after.reaches[line].has(slice)
          == (reach.has(slice) or (0 <= at < count and slice == first + at))
      }
    }
}

proof fn earlier_orders_stay_booked(ledger: Ledger, order: Size, after: Allocation) {
  spec before = ledger.allocation

  require ledger.is_open(order)
  require before.stocks.size <= after.stocks.size, before.reaches.size <= after.reaches.size
  require every slice, stock in before.stocks {
    after.stocks[slice].capacity == stock.capacity
      and (stock.spare > 0 or after.stocks[slice].spare == 0)
  }

  require every line, was_stuck in before.is_stuck {
    if was_stuck { after.is_stuck[line] }
  }

  require every line, reach in after.reaches {
    if line < ledger.bookings[order].first_line {
      after.total(line) == before.total(line)
        and every slice: Size { reach.has(slice) == before.reaches[line].has(slice) }
    } else {
      every slice: Size {
        if reach.has(slice) { slice < ledger.slice_count or slice >= before.stocks.size }
      }
    }
  }

  claim every earlier in 0..order { has_lines_for(ledger.bookings[earlier], after) }
  claim every earlier in 0..order {
    has_reserves_for(ledger.bookings[earlier], after, ledger.slice_count)
  }

  prove every earlier in 0..order {
    every line in ledger.bookings[earlier].first_line..end_line(ledger.bookings[earlier]) {
      ledger.owners.get(line) == earlier and line < ledger.bookings[order].first_line
    }
  }
}

// The catch-up plays that an order has in one leg.
spec fn Ledger.caught_up(self, order: Size, leg: Int) -> Int {
  booking = @bookings.get(order) else return 0
  first = booking.first_reserve else return 0
  @allocation.stocks.get(first + leg)?.plays_of(catch_up_line(booking)) else 0
}

// Whoever holds plays of a real slice is the line of a leg that reaches it.
pub proof fn holders_are_legs(ledger: Ledger, slice: Size) {
  require slice < ledger.slice_count
  claim every line, _ in ledger.allocation.stocks[slice].held {
    ledger.owners.get(line) is some(order)
      and ledger.bookings.get(order) is some(booking)
      and booking.reaches(line - booking.first_line, slice)
  }
}

proof fn reserve_is_shared(ledger: Ledger, order: Size, leg: Size) {
  spec booking = ledger.bookings[order]

  require order < ledger.bookings.size, leg < booking.legs.size

  claim if booking.first_reserve is some(first) {
    ledger.allocation.stocks[first + leg].plays_of(booking.first_line + leg)
        + ledger.caught_up(order, leg)
      == booking.legs[leg].ceiling - booking.legs[leg].goal
  }

  if booking.first_reserve is some(first) {
    stock = ledger.allocation.stocks[first + leg]
    prove every line, _ in stock.held {
      line == booking.first_line + leg or line == catch_up_line(booking)
    } by {
      prove stock.plays_of(line) > 0 and ledger.allocation.reaches[line].has(first + leg)
      prove line == catch_up_line(booking)
        or has_line_for(booking, line - booking.first_line, ledger.allocation)
    }

    two_holders_add_up(stock, booking.first_line + leg, catch_up_line(booking))
  }
}

proof fn leg_has_plays_of_its_line(ledger: Ledger, order: Size, leg: Size, slice: Size) {
  spec booking = ledger.bookings[order]

  require order < ledger.bookings.size, leg < booking.legs.size, slice < ledger.slice_count

  claim booking.cell(leg, slice, ledger.row(order))
    == ledger.allocation.stocks[slice].plays_of(booking.first_line + leg)

  holders_are_legs(ledger, slice)
  prove ledger.owners.get(booking.first_line + leg) == order
  if booking.reaches(leg, slice) {
    sole_holder_has_all_owned(
      ledger.allocation.stocks[slice],
      ledger.owners,
      booking.first_line + leg,
    )
  }
}

proof fn leg_has_kept_and_caught_up(ledger: Ledger, order: Size, leg: Size) {
  spec booking = ledger.bookings[order]

  require order < ledger.bookings.size, leg < booking.legs.size

  claim booking.given(leg, ledger.row(order)) == booking.kept_in(leg) + ledger.caught_up(order, leg)

  stocks = ledger.allocation.stocks
  prove has_line_for(booking, leg, ledger.allocation)
  prove has_reserves_for(booking, ledger.allocation, ledger.slice_count)
  line: Size = booking.first_line + leg
  prove every slice in 0..ledger.slice_count {
    booking.cell(leg, slice, ledger.row(order)) == stocks[slice].plays_of(line)
  } by {
    leg_has_plays_of_its_line(ledger, order, leg, slice)
  }

  prove booking.given(leg, ledger.row(order))
    == stocks[..ledger.slice_count].sum(stock => stock.plays_of(line))
  reserves = stocks[ledger.slice_count..]
  if booking.first_reserve is some(first) {
    reserve_is_shared(ledger, order, leg)
    sum_differs_at(
      reserves,
      first + leg - ledger.slice_count,
      stock => stock.plays_of(line),
      _ => 0,
    )
  } else {
    prove every stock in reserves { stock.plays_of(line) == 0 }
    prove reserves.sum(stock => stock.plays_of(line)) == 0
  }
}

proof fn catch_up_plays_add_up(ledger: Ledger, order: Size) {
  spec booking = ledger.bookings[order]

  require order < ledger.bookings.size

  claim range_list(0, booking.legs.size).sum(leg => ledger.caught_up(order, leg))
    == booking.total - booking.kept.sum()

  prove has_reserves_for(booking, ledger.allocation, ledger.slice_count)
  if booking.first_reserve is some(first) {
    stocks = ledger.allocation.stocks
    line: Size = catch_up_line(booking)
    end = first + booking.legs.size
    prove every slice, stock in stocks { first <= slice < end or stock.plays_of(line) == 0 }
    prove stocks[end..].sum(stock => stock.plays_of(line)) == 0
    prove stocks[first..end].sum(stock => stock.plays_of(line))
      == range_list(0, booking.legs.size).sum(leg => ledger.caught_up(order, leg))
  }
}

pub proof fn own_row_keeps_promises(ledger: Ledger, order: Size) {
  spec booking = ledger.bookings[order]
  spec row = ledger.row(order)

  require order < ledger.bookings.size

  claim row.size == ledger.slice_count and booking.spans(row) and row.sum() == booking.total
  claim every at, leg in booking.legs {
    booking.kept_in(at) <= booking.given(at, row) <= leg.ceiling
  }

  prove every slice, plays in row {
    plays == 0 or any leg in 0..booking.legs.size { booking.reaches(leg, slice) }
  } by {
    holders_are_legs(ledger, slice)
    prove plays == 0
      or any line, _ in ledger.allocation.stocks[slice].held { ledger.owners.get(line) == order }
  }

  prove every at, leg in booking.legs {
    booking.given(at, row) == booking.kept_in(at) + ledger.caught_up(order, at)
      and 0 <= ledger.caught_up(order, at) <= leg.ceiling - leg.goal
  } by {
    leg_has_kept_and_caught_up(ledger, order, at)
    reserve_is_shared(ledger, order, at)
  }

  legs_add_up(booking, row)
  catch_up_plays_add_up(ledger, order)
  legs = range_list(0, booking.legs.size)
  prove legs.sum(leg => booking.kept_in(leg)) == booking.kept.sum()
  prove legs.sum(leg => booking.given(leg, row))
    == legs.sum(leg => booking.kept_in(leg)) + legs.sum(leg => ledger.caught_up(order, leg))
}

pub proof fn full_order_meets_its_goals(ledger: Ledger, order: Size) {
  spec booking = ledger.bookings[order]

  require order < ledger.bookings.size, booking.total == booking.legs.sum(leg => leg.goal)
  require every leg in booking.legs { leg.goal == leg.ceiling }

  claim every at, leg in booking.legs { booking.given(at, ledger.row(order)) == leg.goal }

  own_row_keeps_promises(ledger, order)
}

pub proof fn own_grid_fits(ledger: Ledger, slice: Size) {
  require slice < ledger.slice_count
  claim ledger.grid().sum(row => row.get(slice) else 0) <= ledger.allocation.stocks[slice].capacity

  stock = ledger.allocation.stocks[slice]
  holdings_add_up(stock, ledger.owners, ledger.bookings.size)
}

// The plays that a row gives those of an order's first `count` legs that are stuck.
spec fn Ledger.given_to_stuck(self, order: Size, count: Int, row: [Count]) -> Int {
  booking = @bookings.get(order) else return 0
  range_list(0, count).sum(leg => if @is_stuck(booking, leg) { booking.given(leg, row) } else { 0 })
}

spec fn Ledger.is_stuck(self, booking: Booking, leg: Int) -> Bool {
  @allocation.is_stuck.get(booking.first_line + leg) == true
}

spec fn Ledger.closed_cell(self, row: [Count], slice: Int) -> Int {
  stock = @allocation.stocks.get(slice) else return 0
  if is_sold_out_to(@allocation.is_stuck, stock) { row.get(slice) else 0 } else { 0 }
}

spec fn Ledger.closed_plays(self, row: [Count]) -> Int {
  range_list(0, @slice_count).sum(slice => @closed_cell(row, slice))
}

// Stuck legs only reach closed slices, and no other leg has plays in those now.
proof fn stuck_legs_are_closed_in(ledger: Ledger, order: Size, row: [Count]) {
  spec booking = ledger.bookings[order]
  spec own = ledger.row(order)

  require order < ledger.bookings.size, row.size == ledger.slice_count

  claim ledger.given_to_stuck(order, booking.legs.size, row) <= ledger.closed_plays(row)
  claim ledger.given_to_stuck(order, booking.legs.size, own) >= ledger.closed_plays(own)

  group = range_list(0, booking.legs.size).map(leg => ledger.is_stuck(booking, leg))
  slices = range_list(0, ledger.slice_count)
  no_slice_is_counted_twice(booking, group, row)
  no_slice_is_counted_twice(booking, group, own)
  prove booking.given_to(group, row) == ledger.given_to_stuck(order, booking.legs.size, row)
  prove booking.given_to(group, own) == ledger.given_to_stuck(order, booking.legs.size, own)
  prove every slice in 0..ledger.slice_count {
    every leg in 0..booking.legs.size {
      if group[leg] and booking.reaches(leg, slice) {
        is_sold_out_to(ledger.allocation.is_stuck, ledger.allocation.stocks[slice])
      }
    }
  } by {
    prove ledger.allocation.reaches[booking.first_line + leg].has(slice)
  }

  sum_le(
    slices,
    slice => booking.group_cell(group, slice, row),
    slice => ledger.closed_cell(row, slice),
  )
  prove every slice in 0..ledger.slice_count {
    ledger.closed_cell(own, slice) <= booking.group_cell(group, slice, own)
  } by {
    holders_are_legs(ledger, slice)
    prove own[slice] == 0
      or any line, _ in ledger.allocation.stocks[slice].held { ledger.owners.get(line) == order }
  }

  sum_le(
    slices,
    slice => ledger.closed_cell(own, slice),
    slice => booking.group_cell(group, slice, own),
  )
}

// Catch-up plays have left the stuck legs, or else the others have no room for them.
proof fn leg_is_at_a_limit(ledger: Ledger, order: Size, leg: Size) {
  spec booking = ledger.bookings[order]
  spec plays = booking.given(leg, ledger.row(order))

  require order < ledger.bookings.size, leg < booking.legs.size

  claim if ledger.cannot_catch_up(order) {
    ledger.is_stuck(booking, leg) or plays == booking.legs[leg].ceiling
  } else {
    not ledger.is_stuck(booking, leg) or plays == booking.kept_in(leg)
  }

  leg_has_kept_and_caught_up(ledger, order, leg)
  reserve_is_shared(ledger, order, leg)
}

// If an order can't catch up, any gain in its total has to be made in its stuck legs.
proof fn only_stuck_legs_can_gain(ledger: Ledger, order: Size, row: [Count]) {
  spec booking = ledger.bookings[order]
  spec own = ledger.row(order)
  spec ours = ledger.given_to_stuck(order, booking.legs.size, own)
  spec theirs = ledger.given_to_stuck(order, booking.legs.size, row)

  require order < ledger.bookings.size, ledger.cannot_catch_up(order)
  require row.size == ledger.slice_count, booking.allows(row)

  claim row.sum() - booking.total <= theirs - ours
    or (ours == 0 and booking.total == booking.wanted)

  prove is_sound(booking, ledger.slice_count)
  own_row_keeps_promises(ledger, order)
  legs_add_up(booking, row)
  legs = range_list(0, booking.legs.size)
  prove every at, leg in booking.legs {
    ledger.is_stuck(booking, at) or booking.given(at, own) == leg.ceiling
  } by {
    leg_is_at_a_limit(ledger, order, at)
  }

  our_rest =
    legs.sum(leg => if ledger.is_stuck(booking, leg) { 0 } else { booking.given(leg, own) })
  their_rest =
    legs.sum(leg => if ledger.is_stuck(booking, leg) { 0 } else { booking.given(leg, row) })
  prove ours + our_rest == legs.sum(leg => booking.given(leg, own))
  prove theirs + their_rest == legs.sum(leg => booking.given(leg, row))
  prove every at, leg in booking.legs { ledger.is_stuck(booking, at) or leg.ceiling <= our_rest }
  if our_rest < booking.wanted {
    sum_le(
      legs,
      leg => if ledger.is_stuck(booking, leg) { 0 } else { booking.given(leg, row) },
      leg => if ledger.is_stuck(booking, leg) { 0 } else { booking.given(leg, own) },
    )
  }
}

proof fn order_needs_its_closed_plays(ledger: Ledger, order: Size, row: [Count]) {
  spec booking = ledger.bookings[order]

  require order < ledger.bookings.size, row.size == ledger.slice_count, booking.is_kept_by(row)

  claim ledger.closed_plays(row) >= ledger.closed_plays(ledger.row(order))

  stuck_legs_are_closed_in(ledger, order, row)
  if ledger.cannot_catch_up(order) {
    only_stuck_legs_can_gain(ledger, order, row)
  } else {
    prove every leg in 0..booking.legs.size {
      if ledger.is_stuck(booking, leg) {
        booking.given(leg, ledger.row(order)) <= booking.given(leg, row)
      }
    } by {
      leg_is_at_a_limit(ledger, order, leg)
    }

    prove ledger.given_to_stuck(order, booking.legs.size, ledger.row(order))
      <= ledger.given_to_stuck(order, booking.legs.size, row)
  }
}

proof fn closed_slice_is_full(ledger: Ledger, rival: [List<Count>], slice: Size) {
  require slice < ledger.slice_count
  require rival.sum(row => row.get(slice) else 0) <= ledger.allocation.stocks[slice].capacity
  claim rival.sum(row => ledger.closed_cell(row, slice))
    <= ledger.grid().sum(row => ledger.closed_cell(row, slice))

  stock = ledger.allocation.stocks[slice]
  if is_sold_out_to(ledger.allocation.is_stuck, stock) {
    holdings_add_up(stock, ledger.owners, ledger.bookings.size)
    prove ledger.grid().sum(row => ledger.closed_cell(row, slice))
      == range_list(0, ledger.bookings.size).sum(owner => stock.plays_owned(owner, ledger.owners))
  }
}

proof fn closed_plays_add_up(ledger: Ledger, grid: [List<Count>]) {
  claim grid.sum(row => ledger.closed_plays(row))
    == range_list(0, ledger.slice_count).sum(slice => ledger.closed_column(grid, slice))

  sum_by_rows_or_columns(
    grid,
    range_list(0, ledger.slice_count),
    (row, slice) => ledger.closed_cell(row, slice),
    row => ledger.closed_plays(row),
    slice => ledger.closed_column(grid, slice),
  )
}

spec fn Ledger.closed_column(self, grid: [List<Count>], slice: Int) -> Int {
  grid.sum(row => @closed_cell(row, slice))
}

proof fn stuck_legs_cannot_gain(ledger: Ledger, latest: Size, rival: [List<Count>]) {
  spec count = ledger.bookings[latest].legs.size

  require latest + 1 == ledger.bookings.size, ledger.admits(rival, latest)

  claim ledger.given_to_stuck(latest, count, rival[latest])
    <= ledger.given_to_stuck(latest, count, ledger.row(latest))

  grid = ledger.grid()
  prove rival.sum(row => ledger.closed_plays(row)) <= grid.sum(row => ledger.closed_plays(row)) by {
    closed_plays_add_up(ledger, rival)
    closed_plays_add_up(ledger, grid)
    prove every slice in 0..ledger.slice_count {
      ledger.closed_column(rival, slice) <= ledger.closed_column(grid, slice)
    } by {
      closed_slice_is_full(ledger, rival, slice)
    }
  }

  prove every order in 0..latest {
    ledger.closed_plays(rival[order]) >= ledger.closed_plays(grid[order])
  } by {
    order_needs_its_closed_plays(ledger, order, rival[order])
  }

  prove every row in rival { ledger.closed_plays(row) >= 0 }
  prove rival[..latest].sum(row => ledger.closed_plays(row))
    >= grid[..latest].sum(row => ledger.closed_plays(row))
  stuck_legs_are_closed_in(ledger, latest, rival[latest])
}

// `before` is the latest booking as it was without its last leg.
proof fn latest_leg_has_its_most(
  ledger: Ledger,
  before: Booking,
  latest: Size,
  rival: [List<Count>],
) {
  spec booking = ledger.bookings[latest]
  spec last = before.legs.size

  require ledger.is_open(latest), ledger.admits(rival, latest), booking.legs.size == last + 1
  require every leg in 0..last {
    identical(booking.legs[leg], before.legs[leg]) and booking.kept_in(leg) == before.kept_in(leg)
  }

  require every leg in 0..last { not before.is_helped_in(leg, rival[latest]) }

  claim every leg in 0..=last { not booking.is_helped_in(leg, rival[latest]) }

  (row, own) = (rival[latest], ledger.row(latest))
  prove every leg in 0..last { booking.given(leg, row) == before.given(leg, row) } by {
    same_leg_is_given_the_same(booking, before, leg, row)
  }

  if booking.is_helped_in(last, row) {
    prove every leg in 0..=last { booking.given(leg, own) == booking.kept_in(leg) } by {
      leg_has_kept_and_caught_up(ledger, latest, leg)
    }

    prove has_line_for(booking, last, ledger.allocation) and ledger.is_stuck(booking, last)
    prove ledger.given_to_stuck(latest, last, row) >= ledger.given_to_stuck(latest, last, own)
    stuck_legs_cannot_gain(ledger, latest, rival)
  }
}

proof fn latest_order_has_its_most(ledger: Ledger, latest: Size, rival: [List<Count>]) {
  spec booking = ledger.bookings[latest]

  require latest + 1 == ledger.bookings.size, ledger.admits(rival, latest)
  require ledger.cannot_catch_up(latest),
    booking.total < booking.wanted,
    booking.allows(rival[latest])

  claim rival[latest].sum() <= booking.total

  stuck_legs_cannot_gain(ledger, latest, rival)
  only_stuck_legs_can_gain(ledger, latest, rival[latest])
}
