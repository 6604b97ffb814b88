// The lemmas behind a plan's claims.
part of plan

proof fn paced_demand_is_valid(demand: Demand, pacing: Pacing, flight: [Week]) {
  require demand.target.weeks is some(weeks) and weeks.are_listed_in(flight)
  require pacing.divides(demand.plays, flight, demand.quotas), flight.size <= max_flight_weeks
  claim demand.is_valid()

  if flight.size > 0 {
    shares_add_up(demand.plays, flight.size, flight.size)
    prove demand.quotas.sum(quota => quota.goal)
      == range_list(0, flight.size).sum(at => even_share(demand.plays, flight.size, at))
    prove demand.quotas.map(quota => quota.week) == flight
  }
}

proof fn demand_is_valid(order: Order, demand: Demand) {
  require order.asks_for(demand)
  claim demand.is_valid()

  if order.pacing is some(pacing) {
    paced_demand_is_valid(demand, pacing, demand.quotas.map(quota => quota.week))
  }
}

// `after` has one more booking, for this demand, and no rival that `before` admits could help it.
spec fn has_served(after: Ledger, before: Ledger, demand: Demand, supplies: [Supply]) -> Bool {
  order = before.bookings.size
  after.continues(before, order)
    and is_booking_of(after.bookings[order], demand, supplies)
    and every rival: List<List<Count>> {
      if before.admits(rival, order) and is_allowed(rival[order], demand, supplies) {
        not helps(rival[order], demand, after.bookings[order], supplies)
      }
    }
}

proof fn serving_is_fair(before: Ledger, after: Ledger, supplies: [Supply], demands: [Demand]) {
  spec latest = before.bookings.size

  require stands_for(before, supplies, demands), latest < demands.size
  require has_served(after, before, demands[latest], supplies)
  require every order in 0..latest { is_fairly_served(order, supplies, demands, before.bookings) }

  claim stands_for(after, supplies, demands)
  claim every order in 0..latest { is_fairly_served(order, supplies, demands, after.bookings) }
  claim is_fairly_served(latest, supplies, demands, after.bookings)

  prove every rival: List<List<Count>> {
    if is_possible(rival, supplies, demands) and every order in 0..latest {
      costs_nothing(rival[order], demands[order], after.bookings[order], supplies)
    } {
      not helps(rival[latest], demands[latest], after.bookings[latest], supplies)
    }
  } by {
    harmless_rival_is_admitted(before, supplies, demands, rival)
  }
}

proof fn order_has_one_demand(order: Order, one: Demand, other: Demand) {
  require order.asks_for(one), order.asks_for(other)
  claim one == other

  if order.pacing is not none {
    same_members_sorted(
      one.quotas.map(quota => quota.week),
      other.quotas.map(quota => quota.week),
      (a, b) => a.serial() < b.serial(),
    )
  }
}

// Otherwise the other plan, without its later orders, would be a rival that helps the next order at
// nobody's cost.
proof fn next_order_gets_no_less(one: Plan, other: Plan, next: Size) {
  require one.supplies == other.supplies, next < one.orders.size, next < other.orders.size
  require every at in 0..=next { one.demands[at] == other.demands[at] }
  require every at in 0..next { one.keeps_the_same(at, other) }
  claim not helps(
    other.ledger.row(next),
    one.demands[next],
    one.ledger.bookings[next],
    one.supplies,
  )

  grid = other.ledger.grid()
  own_grid_is_possible(other.ledger, other.supplies, other.demands)
  rival = padded(grid[..next + 1], one.supplies, one.demands.size)
  later_orders_can_be_left_out(grid, one.supplies, other.demands, one.demands, next + 1)

  harmless_rival_is_no_help(one, next, rival)
}

proof fn harmless_rival_is_no_help(plan: Plan, order: Size, rival: [List<Count>]) {
  require order < plan.orders.size, is_possible(rival, plan.supplies, plan.demands)
  require every at in 0..order {
    costs_nothing(rival[at], plan.demands[at], plan.ledger.bookings[at], plan.supplies)
  }

  claim not helps(rival[order], plan.demands[order], plan.ledger.bookings[order], plan.supplies)
}

spec fn padded(grid: [List<Count>], supplies: [Supply], size: Int) -> [List<Count>] {
  grid + range_list(grid.size, size).map(_ => supplies.map(_ => Count(0)))
}

proof fn later_orders_can_be_left_out(
  grid: [List<Count>],
  supplies: [Supply],
  demands: [Demand],
  others: [Demand],
  count: Size,
) {
  require is_possible(grid, supplies, demands), count <= demands.size, count <= others.size
  require every at in 0..count { others[at] == demands[at] }
  claim is_possible(padded(grid[..count], supplies, others.size), supplies, others)
}

proof fn next_order_keeps_the_same(one: Plan, other: Plan, next: Size) {
  require one.supplies == other.supplies, next < one.orders.size, next < other.orders.size
  require every at in 0..=next { one.orders[at] == other.orders[at] }
  require every at in 0..next { one.keeps_the_same(at, other) }
  claim one.keeps_the_same(next, other)

  prove every at in 0..=next { one.demands[at] == other.demands[at] } by {
    order_has_one_demand(one.orders[at], one.demands[at], other.demands[at])
  }

  next_order_gets_no_less(one, other, next)
  next_order_gets_no_less(other, one, next)
  own_row_is_allowed(one.ledger, one.supplies, one.demands, next)
  own_row_is_allowed(other.ledger, other.supplies, other.demands, next)
  (ours, theirs) = (one.ledger.bookings[next], other.ledger.bookings[next])
  quotas = one.demands[next].quotas
  prove every at, quota in quotas {
    ours.kept_in(at) <= quota.goal and theirs.kept_in(at) <= quota.goal
  }

  // The first week to differ would be helped by the plan that gives it more.
  prove range_list(0, quotas.size).find_where(at => ours.kept_in(at) != theirs.kept_in(at)) is none
}

proof fn shares_are_of_their_orders(plan: Plan, slice: Size, shares: [Share]) {
  spec entries = plan.ledger.allocation.stocks[slice].held.entry_list()

  require slice < plan.supplies.size, shares.size == entries.size
  require every at, share in shares {
    plan.ledger.owners.get(entries[at].key) == share.order and entries[at].value == share.plays
  }

  claim every order: Size { plays_for(order, shares) == plan.ledger.row(order)[slice] }
  claim shares.sum(share => share.plays) <= plan.supplies[slice].plays
  claim every later, share in shares {
    share.plays > 0 and every earlier in 0..later { shares[earlier].order != share.order }
  }

  claim every share in shares {
    share.order < plan.orders.size
      and plan.orders[share.order].target.includes(plan.supplies[slice].slice)
  }

  holders_are_legs(plan.ledger, slice)
  prove every at, share in shares {
    share.order < plan.orders.size
      and plan.ledger.bookings[share.order].reaches(
        entries[at].key - plan.ledger.bookings[share.order].first_line,
        slice,
      )
  }

  prove every share in shares {
    plan.demands[share.order].target.includes(plan.supplies[slice].slice)
  } by {
    legs_cover_target(
      plan.ledger.bookings[share.order],
      plan.demands[share.order],
      plan.supplies,
      slice,
    )
  }
}

spec fn Plan.is_delivered_in(self, order: Int, deliveries: [Delivery]) -> Bool {
  0 <= order < @orders.size
    and deliveries.sum(delivery => plays_for(order, delivery.shares)) == @planned[order]
    and is_allowed(@ledger.row(order), @demands[order], @supplies)
    and every week: Week {
      delivered_in(week, order, deliveries) == plays_in(week, @ledger.row(order), @supplies)
    }
}

proof fn deliveries_add_up(plan: Plan, order: Size, deliveries: [Delivery]) {
  require order < plan.orders.size, deliveries.size == plan.supplies.size
  require every slice, delivery in deliveries {
    delivery.slice == plan.supplies[slice].slice
      and plays_for(order, delivery.shares) == plan.ledger.row(order)[slice]
  }

  claim plan.is_delivered_in(order, deliveries)

  own_row_is_allowed(plan.ledger, plan.supplies, plan.demands, order)
}

// If a week that's behind had gained since, the plan itself would be a rival that helps it.
proof fn week_keeps_what_it_has_of_its_goal(plan: Plan, order: Size, at: Size) {
  spec booking = plan.ledger.bookings[order]
  spec quota = plan.demands[order].quotas[at]
  spec row = plan.ledger.row(order)

  require order < plan.orders.size, at < plan.demands[order].quotas.size

  claim at < booking.legs.size
    and booking.given(at, row) == plays_in(quota.week, row, plan.supplies)
  claim min(booking.given(at, row), quota.goal) == booking.kept_in(at)

  own_grid_is_possible(plan.ledger, plan.supplies, plan.demands)
  harmless_rival_is_no_help(plan, order, plan.ledger.grid())
  legs_are_weeks(booking, plan.demands[order], plan.supplies, row)
}
