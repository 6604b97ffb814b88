// The terms that a plan's claims are stated in. A rival is any way at all to deliver the orders, in
// which an order gets `rival[order][slice]` plays of a slice.
part proofs/promises

import ./audience { Count, Target }
import ./booking { Booking, legs_add_up }
import ./demand { Demand }
import ./forecast { Supply }
import ./ledger { Ledger, own_grid_fits, own_row_keeps_promises }
import ./weeks { Week }

pub spec fn plays_in(week: Week, row: [Count], supplies: [Supply]) -> Int {
  range_list(0, row.size)
    .sum(slice => if supplies.get(slice)?.slice.week == week { row.get(slice) else 0 } else { 0 })
}

pub spec fn is_on_target(row: [Count], target: Target, supplies: [Supply]) -> Bool {
  row.size == supplies.size
    and every slice, plays in row { plays == 0 or target.includes(supplies[slice].slice) }
}

// The row keeps an order within its target, and under each week's ceiling.
pub spec fn is_allowed(row: [Count], demand: Demand, supplies: [Supply]) -> Bool {
  is_on_target(row, demand.target, supplies)
    and every quota in demand.quotas { plays_in(quota.week, row, supplies) <= quota.ceiling }
}

// Every order's row is allowed, and every slice stays within its forecast.
pub spec fn is_possible(rival: [List<Count>], supplies: [Supply], demands: [Demand]) -> Bool {
  rival.size == demands.size
    and (every order, row in rival { is_allowed(row, demands[order], supplies) })
    and every slice, supply in supplies { rival.sum(row => row.get(slice) else 0) <= supply.plays }
}

// The row costs an order none of its total, and none of its plays toward a goal.
pub spec fn costs_nothing(
  row: [Count],
  demand: Demand,
  booking: Booking,
  supplies: [Supply],
) -> Bool {
  row.sum() >= booking.total and every at, quota in demand.quotas {
    plays_in(quota.week, row, supplies) >= booking.kept_in(at)
  }
}

// The row gives more to an order that's short, or to a week that's behind without taking from the
// order's earlier goals.
pub spec fn helps(row: [Count], demand: Demand, booking: Booking, supplies: [Supply]) -> Bool {
  (booking.total < demand.plays and row.sum() > booking.total) or any at, quota in demand.quotas {
    booking.kept_in(at) < quota.goal
      and plays_in(quota.week, row, supplies) > booking.kept_in(at)
      and every earlier in 0..at {
        plays_in(demand.quotas[earlier].week, row, supplies) >= booking.kept_in(earlier)
      }
  }
}

// Any rival that helps the order costs one that was served before it.
pub spec fn is_fairly_served(
  order: Size,
  supplies: [Supply],
  demands: [Demand],
  bookings: [Booking],
) -> Bool {
  require order < bookings.size <= demands.size

  every rival: List<List<Count>> {
    if is_possible(rival, supplies, demands)
        and helps(rival[order], demands[order], bookings[order], supplies) {
      any other in 0..order {
        not costs_nothing(rival[other], demands[other], bookings[other], supplies)
      }
    }
  }
}

// The ledger's numbers stand for these slices, and for as many of the demands as it has bookings.
pub spec fn stands_for(ledger: Ledger, supplies: [Supply], demands: [Demand]) -> Bool {
  ledger.slice_count == supplies.size
    and ledger.bookings.size <= demands.size
    and (every slice, supply in supplies {
      ledger.allocation.stocks[slice].capacity == supply.plays
    })
    and every order, booking in ledger.bookings { is_booking_of(booking, demands[order], supplies) }
}

pub spec fn is_booking_of(booking: Booking, demand: Demand, supplies: [Supply]) -> Bool {
  demand.is_valid() and demand.has_legs(booking.legs, supplies) and booking.wanted == demand.plays
}
