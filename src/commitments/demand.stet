// What an order asks of a plan, and how that's put to a ledger, which knows slices only by number.
import ./allocation { Reach, is_well_formed }
import ./audience { Count, Target }
import ./forecast { Supply }
import ./ledger { Leg }
import ./pacing { Quota }
import ./weeks { Week, Weeks }

// A paced order has a quota for each week of its flight, and an unpaced one has none.
pub data Demand { target: Target, plays: Count, quotas: List<Quota> = [] }

// The reaches that have been found so far, so that legs with the same target can share one.
pub type Reaches = Map<Target, Reach>

pub fn Demand.legs(self, supplies: [Supply], edit reaches: Reaches) -> List<Leg> {
  if @quotas.is_empty() {
    reach = shared_reach(@target, supplies, edit reaches)
    return [Leg { reach, goal: @plays, ceiling: @plays }]
  }

  var legs = List<Leg>(), target = copy @target
  for quota in @quotas {
    target.weeks = Weeks { first: quota.week, last: quota.week }
    reach = shared_reach(target, supplies, edit reaches)
    legs.push(Leg { reach, goal: quota.goal, ceiling: quota.ceiling })
  }

  legs
}

fn shared_reach(target: Target, supplies: [Supply], edit reaches: Reaches) -> Reach {
  if not reaches.has(target) { reaches[target] = reach_of(target, supplies) }
  reaches[target]
}

pub spec fn is_reach_of(reach: Reach, target: Target, supplies: [Supply]) -> Bool {
  is_well_formed(reach, supplies.size)
    and every slice, supply in supplies { reach.has(slice) == target.includes(supply.slice) }
}

pub spec fn are_by_week(supplies: [Supply]) -> Bool {
  every later, supply in supplies {
    every earlier in 0..later {
      supplies[earlier].slice.week.serial() <= supply.slice.week.serial()
    }
  }
}

fn reach_of(target: Target, supplies: [Supply]) -> Reach {
  proved require are_by_week(supplies)
  claim is_reach_of(result, target, supplies)

  var start: Size = 0, end = supplies.size
  if target.weeks is some(weeks) {
    start = supplies.partition_point(supply => supply.slice.week < weeks.first)
    end = supplies.partition_point(supply => supply.slice.week <= weeks.last)
  }

  var reach = List<Size>()
  for slice in start..end {
    if target.includes(supplies[slice].slice) { reach.push(slice) }
  }

  Frozen.of(reach)
}
