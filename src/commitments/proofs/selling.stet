// The lemmas behind the claims about what's sellable.
part of plan

proof fn trial_admits_newcomer(plan: Plan, trial: Ledger, demand: Demand) {
  spec row = trial.grid()[plan.orders.size]

  require has_served(trial, plan.ledger, demand, plan.supplies)

  claim plan.admits_newcomer(trial.grid(), demand.target)
  claim row.sum() == trial.bookings[plan.orders.size].total
    and is_allowed(row, demand, plan.supplies)

  demands = plan.demands + [demand]
  own_grid_is_possible(trial, plan.supplies, demands)
  own_row_is_allowed(trial, plan.supplies, demands, plan.orders.size)
}

proof fn newcomer_is_admitted(plan: Plan, target: Target, rival: [List<Count>]) {
  spec demand = Demand { target, plays: Int.max_value() }

  require plan.admits_newcomer(rival, target)

  claim plan.ledger.admits(rival, plan.orders.size)
  claim is_allowed(rival[plan.orders.size], demand, plan.supplies)
  claim rival[plan.orders.size].sum() <= Int.max_value()

  harmless_rival_is_admitted(plan.ledger, plan.supplies, plan.demands + [demand], rival)
  no_order_exceeds_forecast(rival, plan.supplies, plan.demands + [demand], plan.orders.size)
}

proof fn newcomer_has_its_most(plan: Plan, trial: Ledger, target: Target, rival: [List<Count>]) {
  require has_served(trial, plan.ledger, Demand { target, plays: Int.max_value() }, plan.supplies)
  require plan.admits_newcomer(rival, target)
  claim rival[plan.orders.size].sum() <= trial.bookings[plan.orders.size].total

  newcomer_is_admitted(plan, target, rival)
}

proof fn trial_sells_the_most(plan: Plan, trial: Ledger, target: Target) {
  require has_served(trial, plan.ledger, Demand { target, plays: Int.max_value() }, plan.supplies)
  claim plan.is_most_sellable(trial.bookings[plan.orders.size].total, target)

  trial_admits_newcomer(plan, trial, Demand { target, plays: Int.max_value() })
  prove every rival: List<List<Count>> {
    if plan.admits_newcomer(rival, target) {
      rival[plan.orders.size].sum() <= trial.bookings[plan.orders.size].total
    }
  } by {
    newcomer_has_its_most(plan, trial, target, rival)
  }
}

proof fn full_trial_can_be_sold(plan: Plan, trial: Ledger, demand: Demand, flight: [Week]) {
  spec booking = trial.bookings[plan.orders.size]

  require has_served(trial, plan.ledger, demand, plan.supplies)
  require flight.size > 0, Pacing {}.divides(demand.plays, flight, demand.quotas)

  claim booking.legs.size == flight.size and every leg in booking.legs { leg.goal == leg.ceiling }
  claim booking.total <= demand.plays and booking.legs.sum(leg => leg.goal) == demand.plays
  claim if booking.total == demand.plays {
    plan.can_sell_evenly(demand.plays, demand.target, flight)
  }

  prove booking.legs.sum(leg => leg.goal) == demand.quotas.sum(quota => quota.goal)
  if booking.total == demand.plays {
    row = trial.grid()[plan.orders.size]
    trial_admits_newcomer(plan, trial, demand)
    legs_are_weeks(booking, demand, plan.supplies, row)
    full_order_meets_its_goals(trial, plan.orders.size)
    prove every at, week in flight {
      plays_in(week, row, plan.supplies) == even_share(demand.plays, flight.size, at)
    }
  }
}

proof fn bottleneck_limits_even_orders(
  plan: Plan,
  trial: Ledger,
  demand: Demand,
  flight: [Week],
  full_weeks: [Size],
  given: Count,
) {
  spec booking = trial.bookings[plan.orders.size]

  require has_served(trial, plan.ledger, demand, plan.supplies)
  require flight.size > 0, Pacing {}.divides(demand.plays, flight, demand.quotas)
  require every at in full_weeks { at < flight.size }
  require full_weeks.sum(leg => booking.legs.get(leg)?.goal else 0) > given
  require every rival: List<List<Count>> {
    if trial.admits(rival, plan.orders.size) {
      full_weeks.sum(leg => booking.given(leg, rival[plan.orders.size])) <= given
    }
  }

  claim full_weeks.size > 0
    and full_weeks.sum(at => even_share(demand.plays, flight.size, at)) > given
  claim every plays: Count {
    if plan.can_sell_evenly(plays, demand.target, flight) {
      full_weeks.sum(at => even_share(plays, flight.size, at)) <= given
    }
  }

  sum_same(
    full_weeks,
    leg => booking.legs.get(leg)?.goal else 0,
    at => even_share(demand.plays, flight.size, at),
  )
  prove every plays: Count, rival: List<List<Count>> {
    if plan.admits_newcomer(rival, demand.target) and every at, week in flight {
      plays_in(week, rival[plan.orders.size], plan.supplies) == even_share(plays, flight.size, at)
    } {
      full_weeks.sum(at => even_share(plays, flight.size, at)) <= given
    }
  } by {
    newcomer_is_admitted(plan, demand.target, rival)
    legs_are_weeks(booking, demand, plan.supplies, rival[plan.orders.size])
    sum_same(
      full_weeks,
      leg => booking.given(leg, rival[plan.orders.size]),
      at => even_share(plays, flight.size, at),
    )
  }
}
