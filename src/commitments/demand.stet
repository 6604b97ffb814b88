// What an order asks of a plan, and how that's put to a ledger, which knows slices only by number.
import ./allocation { Reach, is_well_formed }
import ./audience { Count, Target }
import ./forecast { Supply }
import ./booking { Leg, are_legs }
import ./pacing { Quota }
import ./weeks { Week, Weeks }

// A paced order has a quota for each week of its flight, and an unpaced one has none.
pub data Demand { target: Target, plays: Count, quotas: List<Quota> = [] }

pub spec fn Demand.is_valid(self) -> Bool {
  @quotas.is_empty()
    or (@target.weeks is some(weeks)
      and weeks.are_listed_in(@quotas.map(quota => quota.week))
      and @quotas.sum(quota => quota.goal) == @plays
      and every quota in @quotas { quota.goal <= quota.ceiling })
}

pub spec fn Demand.has_legs(self, legs: [Leg], supplies: [Supply]) -> Bool {
  if @quotas.is_empty() {
    return legs is [leg]
      and is_reach_of(leg.reach, @target, supplies)
      and leg.goal == @plays
      and leg.ceiling == @plays
  }

  legs.size == @quotas.size
    and every at, leg in legs { is_leg_for(leg, @quotas[at], @target, supplies) }
}

spec fn is_leg_for(leg: Leg, quota: Quota, target: Target, supplies: [Supply]) -> Bool {
  leg.goal == quota.goal
    and leg.ceiling == quota.ceiling
    and is_well_formed(leg.reach, supplies.size)
    and every slice, supply in supplies {
      leg.reach.has(slice) == (supply.slice.week == quota.week and target.includes(supply.slice))
    }
}

// The reaches that have been found so far, so that legs with the same target can share one.
pub type Reaches = Map<Target, Reach>

pub spec fn are_reaches_of(reaches: Reaches, supplies: [Supply]) -> Bool {
  every target, reach in reaches { is_reach_of(reach, target, supplies) }
}

pub fn Demand.legs(self, supplies: [Supply], edit reaches: Reaches) -> List<Leg> {
  proved require @is_valid() and are_by_week(supplies) and are_reaches_of(reaches, supplies)
  claim never panics
  claim are_reaches_of(reaches, supplies) and @has_legs(result, supplies)
  claim are_legs(result, supplies.size) and result.sum(leg => leg.goal) == @plays

  if @quotas.is_empty() {
    reach = shared_reach(@target, supplies, edit reaches)
    return [Leg { reach, goal: @plays, ceiling: @plays }]
  }

  var legs = List<Leg>(), target = copy @target
  for at, quota in @quotas {
    invariant are_reaches_of(reaches, supplies)
    invariant target.shows == @target.shows and target.countries == @target.countries
    invariant legs.size == at
      and every done, leg in legs { is_leg_for(leg, @quotas[done], @target, supplies) }

    prove @quotas.map(each => each.week)[at] == quota.week
    prove @target.weeks is some(weeks) and weeks.covers(quota.week)
    target.weeks = Weeks { first: quota.week, last: quota.week }
    reach = shared_reach(target, supplies, edit reaches)
    legs.push(Leg { reach, goal: quota.goal, ceiling: quota.ceiling })
  }

  prove every later, quota in @quotas {
    every earlier in 0..later { @quotas[earlier].week != quota.week }
  }

  legs
}

fn shared_reach(target: Target, supplies: [Supply], edit reaches: Reaches) -> Reach {
  proved require are_by_week(supplies) and are_reaches_of(reaches, supplies)
  claim are_reaches_of(reaches, supplies) and is_reach_of(result, target, supplies)

  if not reaches.has(target) { reaches[target] = reach_of(target, supplies) }
  reaches[target]
}

pub spec fn is_reach_of(reach: Reach, target: Target, supplies: [Supply]) -> Bool {
  is_well_formed(reach, supplies.size)
    and every slice, supply in supplies { reach.has(slice) == target.includes(supply.slice) }
}

pub spec fn are_by_week(supplies: [Supply]) -> Bool {
  every later, supply in supplies {
    every earlier in 0..later {
      supplies[earlier].slice.week.serial() <= supply.slice.week.serial()
    }
  }
}

fn reach_of(target: Target, supplies: [Supply]) -> Reach {
  proved require are_by_week(supplies)
  claim is_reach_of(result, target, supplies)

  var start: Size = 0, end = supplies.size
  if target.weeks is some(weeks) {
    start = supplies.partition_point(supply => supply.slice.week < weeks.first)
    end = supplies.partition_point(supply => supply.slice.week <= weeks.last)
  }

  (shows, countries) = (Allowed(target.shows), Allowed(target.countries))
  var reach = List<Size>()
  for at in start..end {
    slice = supplies[at].slice
    is_included = shows.has(slice.show) and countries.has(slice.country)
    prove is_included == target.includes(slice)
    if is_included { reach.push(at) }
  }

  Frozen.of(reach)
}

// A target's shows or countries. It may list thousands, which mustn't be read through for every
// slice, but a few are quicker to read than to hash.
type Allowed = all | few([Text]) | many(Set<Text>)

fn Allowed.new(names: [Text]) -> Allowed {
  claim every name: Text { result.has(name) == (names.is_empty() or names.has(name)) }

  if names.is_empty() { :all } else if names.size <= 4 { :few(names) } else { :many(Set.of(names)) }
}

inline fn Allowed.has(self, name: Str) -> Bool {
  match self {
    :all => true
    :few(names) => names.has(name)
    :many(names) => names.has(name)
  }
}
