// The terms that a plan's claims are stated in. A rival is any way at all to deliver the orders, in
// which an order gets `rival[order][slice]` plays of a slice.
import ./allocation { Allocation, Reach, is_well_formed, stuck_order_gains_only_from_others }
import ./audience { Count, Target }
import ./forecast { Supply }

// The rival keeps every order within its target, and every slice within its forecast.
pub spec fn is_possible(rival: [List<Count>], supplies: [Supply], targets: [Target]) -> Bool {
  rival.size == targets.size
    and (every row in rival { row.size == supplies.size })
    and (every order, row in rival {
      every slice, plays in row { plays == 0 or targets[order].includes(supplies[slice].slice) }
    })
    and every slice, supply in supplies { rival.sum(row => row.get(slice) else 0) <= supply.plays }
}

pub spec fn is_reach_of(reach: Reach, target: Target, supplies: [Supply]) -> Bool {
  is_well_formed(reach, supplies.size)
    and every slice, supply in supplies { reach.has(slice) == target.includes(supply.slice) }
}

// The allocation's numbers stand for these slices, and for as many of the targets as it has orders.
pub spec fn stands_for(allocation: Allocation, supplies: [Supply], targets: [Target]) -> Bool {
  allocation.stocks.size == supplies.size
    and allocation.reaches.size <= targets.size
    and (every slice, stock in allocation.stocks { stock.capacity == supplies[slice].plays })
    and every order, reach in allocation.reaches { is_reach_of(reach, targets[order], supplies) }
}

// If the latest order is stuck, a rival that gives it more gives an earlier one less.
pub proof fn latest_order_has_its_most(
  allocation: Allocation,
  supplies: [Supply],
  targets: [Target],
  latest: Size,
  rival: [List<Count>],
) {
  require stands_for(allocation, supplies, targets)
  require latest + 1 == allocation.reaches.size
  claim if allocation.is_stuck[latest]
      and is_possible(rival, supplies, targets)
      and rival[latest].sum() > allocation.total(latest) {
    any earlier in 0..latest { rival[earlier].sum() < allocation.total(earlier) }
  }

  if allocation.is_stuck[latest]
      and is_possible(rival, supplies, targets)
      and every earlier in 0..latest { rival[earlier].sum() >= allocation.total(earlier) } {
    // Leaving out the later orders keeps a rival possible.
    stuck_order_gains_only_from_others(allocation, latest, rival[..latest + 1])
  }
}

pub proof fn no_order_exceeds_forecast(
  rival: [List<Count>],
  supplies: [Supply],
  targets: [Target],
  order: Size,
) {
  require is_possible(rival, supplies, targets), order < rival.size
  claim rival[order].sum() <= supplies.sum(supply => supply.plays)
}
