// Shares the slices' plays among orders, one order at a time. Slices and orders are known by
// number.
import ./audience { Count }
import ./stock { Stock }

// The slices that an order may use. Orders with the same target can share one list.
pub type Reach = Frozen<List<Size>>

pub type Allocation {
  pub readonly stocks: List<Stock>,        // by slice
  pub readonly reaches: List<Reach> = [],  // by order
}

pub fn Allocation.new(capacities: [Count]) -> Allocation {
  Allocation { stocks: capacities.map(capacity => Stock(capacity)) }
}

// Adds an order, and returns how many of the plays that it wants it gets.
pub fn Allocation.add(edit self, take reach: Reach, wanted: Count) -> Count {
  order = @reaches.size
  @reaches.push(reach)
  @take_spare(order, wanted)
}

// Gives an order up to `wanted` of the plays in its reach that nobody holds, and returns how many.
fn Allocation.take_spare(edit self, order: Size, wanted: Count) -> Count {
  var taken: Count = 0
  for slice in @reaches[order] {
    if taken == wanted { break }
    plays = min(wanted - taken, @stocks[slice].spare)
    @stocks[slice].assign(order, plays)
    taken += plays
  }

  taken
}
