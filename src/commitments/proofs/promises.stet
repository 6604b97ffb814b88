// These let what's proved of a ledger's numbers speak of slices, targets and weeks.
part of promises

pub proof fn legs_are_weeks(booking: Booking, demand: Demand, supplies: [Supply], row: [Count]) {
  require is_booking_of(booking, demand, supplies), is_on_target(row, demand.target, supplies)
  claim every at, quota in demand.quotas {
    booking.given(at, row) == plays_in(quota.week, row, supplies)
  } by {
    sum_same(
      range_list(0, row.size),
      slice => booking.cell(at, slice, row),
      slice => if supplies.get(slice)?.slice.week == quota.week {
        row.get(slice) else 0
      } else {
        0
      },
    )
  }
}

pub proof fn legs_cover_target(booking: Booking, demand: Demand, supplies: [Supply], slice: Size) {
  require is_booking_of(booking, demand, supplies), slice < supplies.size
  claim demand.target.includes(supplies[slice].slice)
    == any leg in 0..booking.legs.size { booking.reaches(leg, slice) }

  if demand.quotas.map(quota => quota.week).find(supplies[slice].slice.week) is some(leg) {
    prove booking.reaches(leg, slice) == demand.target.includes(supplies[slice].slice)
  }
}

pub proof fn allowed_row_fits_booking(
  booking: Booking,
  demand: Demand,
  supplies: [Supply],
  row: [Count],
) {
  require is_booking_of(booking, demand, supplies), is_allowed(row, demand, supplies)
  claim booking.allows(row)
  claim if helps(row, demand, booking, supplies) {
    (booking.total < booking.wanted and row.sum() > booking.total)
      or any leg in 0..booking.legs.size { booking.is_helped_in(leg, row) }
  }

  legs_are_weeks(booking, demand, supplies, row)
  prove every slice, plays in row {
    plays == 0 or any leg in 0..booking.legs.size { booking.reaches(leg, slice) }
  } by {
    legs_cover_target(booking, demand, supplies, slice)
  }
}

proof fn harmless_row_keeps_booking(
  ledger: Ledger,
  order: Size,
  demand: Demand,
  supplies: [Supply],
  row: [Count],
) {
  spec booking = ledger.bookings[order]

  require order < ledger.bookings.size,
    ledger.slice_count == supplies.size,
    is_booking_of(booking, demand, supplies)
  require is_allowed(row, demand, supplies), costs_nothing(row, demand, booking, supplies)

  claim booking.is_kept_by(row)

  allowed_row_fits_booking(booking, demand, supplies, row)
  if demand.quotas.is_empty() {
    legs_add_up(booking, row)
  } else {
    legs_are_weeks(booking, demand, supplies, row)
  }
}

pub proof fn harmless_rival_is_admitted(
  ledger: Ledger,
  supplies: [Supply],
  demands: [Demand],
  rival: [List<Count>],
) {
  require stands_for(ledger, supplies, demands), ledger.bookings.size < demands.size
  require is_possible(rival, supplies, demands)
  require every order, booking in ledger.bookings {
    costs_nothing(rival[order], demands[order], booking, supplies)
  }

  claim ledger.admits(rival, ledger.bookings.size)

  prove every order, booking in ledger.bookings { booking.is_kept_by(rival[order]) } by {
    harmless_row_keeps_booking(ledger, order, demands[order], supplies, rival[order])
  }
}

pub proof fn own_row_is_allowed(
  ledger: Ledger,
  supplies: [Supply],
  demands: [Demand],
  order: Size,
) {
  spec booking = ledger.bookings[order]
  spec row = ledger.row(order)

  require stands_for(ledger, supplies, demands), order < ledger.bookings.size

  claim is_allowed(row, demands[order], supplies) and row.sum() == booking.total
  claim costs_nothing(row, demands[order], booking, supplies)

  own_row_keeps_promises(ledger, order)
  prove every slice, plays in row {
    plays == 0 or demands[order].target.includes(supplies[slice].slice)
  } by {
    legs_cover_target(booking, demands[order], supplies, slice)
  }

  legs_are_weeks(booking, demands[order], supplies, row)
}

pub proof fn own_grid_is_possible(ledger: Ledger, supplies: [Supply], demands: [Demand]) {
  require stands_for(ledger, supplies, demands), ledger.bookings.size == demands.size
  claim is_possible(ledger.grid(), supplies, demands)
  claim every order, row in ledger.grid() {
    costs_nothing(row, demands[order], ledger.bookings[order], supplies)
  }

  prove every order, row in ledger.grid() {
    is_allowed(row, demands[order], supplies)
      and costs_nothing(row, demands[order], ledger.bookings[order], supplies)
  } by {
    own_row_is_allowed(ledger, supplies, demands, order)
  }

  prove every slice, supply in supplies {
    ledger.grid().sum(row => row.get(slice) else 0) <= supply.plays
  } by {
    own_grid_fits(ledger, slice)
  }
}

pub proof fn no_order_exceeds_forecast(
  rival: [List<Count>],
  supplies: [Supply],
  demands: [Demand],
  order: Size,
) {
  require is_possible(rival, supplies, demands), order < rival.size
  claim rival[order].sum() <= supplies.sum(supply => supply.plays)
}
