// Says how much can still be sold, by serving a made-up order last in a trial, which is a copy of
// the plan's ledger.
part of plan

// The rival has one more order, for `target`, and costs every signed one nothing.
spec fn Plan.admits_newcomer(self, rival: [List<Count>], target: Target) -> Bool {
  is_possible(rival, @supplies, @demands + [Demand { target, plays: Int.max_value() }])
    and every order, demand in @demands {
      costs_nothing(rival[order], demand, @ledger.bookings[order], @supplies)
    }
}

// A newcomer can be given that many plays, and no more.
spec fn Plan.is_most_sellable(self, plays: Count, target: Target) -> Bool {
  (any rival: List<List<Count>> {
    @admits_newcomer(rival, target) and rival[@orders.size].sum() == plays
  })
    and every rival: List<List<Count>> {
      if @admits_newcomer(rival, target) { rival[@orders.size].sum() <= plays }
    }
}

// A newcomer can be given that many plays, with exactly its goal in each week of the flight.
spec fn Plan.can_sell_evenly(self, plays: Count, target: Target, flight: [Week]) -> Bool {
  any rival: List<List<Count>> {
    @admits_newcomer(rival, target)
      and rival[@orders.size].sum() == plays
      and every at, week in flight {
        plays_in(week, rival[@orders.size], @supplies) == even_share(plays, flight.size, at)
      }
  }
}

// The most plays that a new order for `target` could get at no signed order's cost.
// Targets compete for the same plays, so the answers for several of them can't be added up.
pub fn Plan.sellable(self, target: Target) -> Count {
  claim terminates
  claim never panics
  claim @is_most_sellable(result, target)

  var trial = copy @ledger
  @sell_most(target, edit trial)
}

pub data SellableWeek { week: Week, plays: Count }

// `total` is what can be sold over all of the weeks together. That's less than their sum if they
// compete for the room that other orders can make.
pub data SellableByWeek { weeks: List<SellableWeek>, total: Count }

// What's sellable to `target` in each of its weeks alone, earliest first. A week is listed if the
// forecast has it for any show or country.
pub fn Plan.sellable_by_week(self, target: Target) -> SellableByWeek {
  claim terminates
  claim never panics
  claim lists_forecast_weeks(result.weeks.map(row => row.week), @supplies, target.weeks)
  claim every row in result.weeks { row.plays == @sellable(target.only_in(row.week)) }
  claim result.total == @sellable(target)

  // Quoting the total never costs a signed order anything.
  claim @is_most_sellable(result.total, target)

  // Gathering spare plays from many small slices can take as long as planning. So one trial is kept
  // for the whole sheet, and each week starts with the room that was made for the one before.
  var trial = copy @ledger, weeks = List<SellableWeek>()
  listed = forecast_weeks(@supplies, target.weeks)
  for at, week in listed {
    invariant trial.rearranges(@ledger) and weeks.map(row => row.week) == listed[..at]
    invariant every row in weeks { @is_most_sellable(row.plays, target.only_in(row.week)) }

    weeks.push(SellableWeek { week, plays: @sell_most(target.only_in(week), edit trial) })
    trial.cancel_latest(@ledger)
  }

  SellableByWeek { weeks, total: @sell_most(target, edit trial) }
}

fn forecast_weeks(supplies: [Supply], asked: Weeks?) -> List<Week> {
  proved require are_by_week(supplies)
  claim lists_forecast_weeks(result, supplies, asked)

  var weeks = List<Week>()
  for at, supply in supplies {
    invariant lists_forecast_weeks(weeks, supplies[..at], asked)

    week = supply.slice.week
    if asked is some(run) and not (run.first <= week <= run.last) { continue }
    if weeks.last() != week { weeks.push(week) }
  }

  weeks
}

// The list has each week that's forecast and asked for, once and earliest first, and no others.
spec fn lists_forecast_weeks(list: [Week], supplies: [Supply], asked: Weeks?) -> Bool {
  are_rising(list) and every week: Week {
    list.has(week)
      == ((any supply in supplies { supply.slice.week == week })
        and if asked is some(run) { run.covers(week) })
  }
}

pub data UnpaceableTarget {}

pub UnpaceableTarget is Shown {
  fn text(self) -> Text { "an even order needs from 1 to {max_flight_weeks} weeks" }
}

// The largest order for `target`, paced over its weeks with no leeway, that would be filled
// completely if it were served last.
pub fn Plan.sellable_evenly(self, target: Target) -> Count {
  claim terminates
  claim never panics
  claim fails == (flight_of(target.weeks) is none)
  claim if succeeds and flight_of(target.weeks) is some(weeks) {
    @can_sell_evenly(result, target, weeks) and every plays: Count {
      if @can_sell_evenly(plays, target, weeks) { plays <= result }
    }
  }

  flight = flight_of(target.weeks) else fail UnpaceableTarget {}

  // The weeks compete for the room that other orders can make, so they have to be tried together.
  // An order that's too large fills some of them, and the next to try is the largest that asks no
  // more of those than they gave. That takes far fewer tries than halving, and each can be slow.
  var demand = Demand { target, plays: Int.max_value() }
  loop {
    // No try skips past an order that could be sold.
    invariant every plays: Count {
      if @can_sell_evenly(plays, target, flight) { plays <= demand.plays }
    }

    decreases demand.plays

    demand.quotas = Pacing {}.quotas(demand.plays, flight)
    proof paced_demand_is_valid(demand, Pacing {}, flight)
    var trial = copy @ledger
    sold = @serve_last(demand, edit trial)
    proof full_trial_can_be_sold(self, trial, demand, flight)
    if sold == demand.plays { return demand.plays }
    (full_weeks, given) = trial.bottleneck(@orders.size)
    proof bottleneck_limits_even_orders(self, trial, demand, flight, full_weeks, given)
    largest = largest_even_order(flight.size, full_weeks, given)
    prove largest < demand.plays
    demand.plays = Count(largest)
  }
}

// Sells all that it can to `target` in the trial, and returns how many plays that is.
fn Plan.sell_most(self, target: Target, edit trial: Ledger) -> Count {
  proved require trial.rearranges(@ledger)
  claim terminates
  claim never panics
  claim @is_most_sellable(result, target) and trial.can_go_back_to(@ledger)

  plays = @serve_last(Demand { target, plays: Int.max_value() }, edit trial)
  proof trial_sells_the_most(self, trial, target)
  plays
}

// Serves one more order in the trial, and returns its total. The signed orders' plays may lie
// anywhere beforehand, since the rivals that a ledger admits depend only on its promises.
fn Plan.serve_last(self, demand: Demand, edit trial: Ledger) -> Count {
  proved require demand.is_valid() and trial.rearranges(@ledger)
  claim terminates
  claim never panics
  claim has_served(trial, @ledger, demand, @supplies)
  claim result == trial.bookings[@orders.size].total
  claim if demand.quotas.is_empty() { trial.can_go_back_to(@ledger) }

  var reaches = Reaches()
  serve(edit trial, demand, @supplies, edit reaches, :in_bulk)
}
