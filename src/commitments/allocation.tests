import random

fn reach(take slices: List<Size>) -> Reach { Frozen.of(slices) }

fn Allocation.row(self, order: Size) -> List<Count> { @stocks.map(stock => stock.plays_of(order)) }

test "an order takes the spare plays in its reach, up to what it wants" {
  var allocation = Allocation([10, 10, 10])
  expect allocation.add(reach([0, 2]), 15, :one_by_one) == 15
  expect allocation.add(reach([2]), 8, :one_by_one) == 5
  expect allocation.add(reach([]), 8, :one_by_one) == 0
  expect allocation.row(0) == [10, 0, 5] and allocation.row(1) == [0, 0, 5]
}

test "a broad order moves aside for a narrow one, no further than it has to" {
  var allocation = Allocation([10, 10])
  expect allocation.add(reach([0, 1]), 10, :one_by_one) == 10
  expect allocation.add(reach([0]), 7, :one_by_one) == 7
  expect allocation.row(0) == [3, 7] and allocation.row(1) == [7, 0]
}

test "an order that was stuck only behind the latest can move again once that's removed" {
  var allocation = Allocation([10, 10])
  expect allocation.add(reach([0, 1]), 12, :one_by_one) == 12
  was_stuck = copy allocation.is_stuck
  expect allocation.add(reach([0]), 99, :one_by_one) == 8
  allocation.remove_latest(was_stuck)
  expect allocation.row(0) == [2, 10] and allocation.add(reach([1]), 99, :one_by_one) == 8
}

test "moves in bulk can pass over spare plays, so a plan can't use them" {
  moves = each(Moves.all)
  var allocation = Allocation([200, 100, 200, 100])
  expect allocation.add(reach([0, 1, 2]), 100, moves) == 100
  expect allocation.add(reach([1, 2, 3]), 150, moves) == 150
  expect allocation.add(reach([0]), 150, moves) == 150
  expect allocation.row(1) == match moves {
    :one_by_one => [0, 100, 50, 0]
    :in_bulk => [0, 50, 50, 50]
  }
}

test "a long line of orders each move over by one" {
  length = 50_000
  var allocation = Allocation(List.filled(length + 1, Count(5)))
  for slice in 0..length {
    expect allocation.add(reach([slice, slice + 1]), 5, :one_by_one) == 5
  }

  expect allocation.add(reach([0]), 9, each(Moves.all)) == 5
  expect allocation.stocks[length].plays_of(length - 1) == 5
}

test "the largest counts move in one step" {
  most = Int.max_value()
  var allocation = Allocation([most, most])
  expect allocation.add(reach([0, 1]), most, :one_by_one) == most
  expect allocation.add(reach([0]), most, each(Moves.all)) == most
}

// The model moves nothing. By Hall's theorem, totals can be delivered exactly if no group of slices
// owes more than its capacity to the orders that are confined to it. Groups are bit masks.
fn most_possible(capacities: [Count], promised: [(Int, Int)], mask: Int) -> Int {
  var most = Int.max_value()
  for group in 0..1 << capacities.size {
    if (mask & group) != mask { continue }
    capacity = members(group).sum(slice => capacities[slice])
    owed = promised.sum(((other, plays)) => if (other & group) == other { plays } else { 0 })
    most = min(most, capacity - owed)
  }

  most
}

const slice_count = 7

fn members(mask: Int) -> List<Size> {
  List.filled_by(slice_count, slice => Size(slice)).filter(slice => ((mask >> slice) & 1) == 1)
}

test "each order gets the most that Hall's theorem allows, and keeps it" (seed: u64, moves: Moves) {
  var rng = random.new(seed)
  capacities = List.filled_by(slice_count, _ => Count(rng.below(16)))
  var allocation = Allocation(capacities), promised = List<(Int, Int)>()
  for _ in 0..16 {
    var mask = 0
    for _ in 0..=rng.below(3) { mask |= 1 << rng.below(slice_count) }
    wanted = Count(rng.below(12))
    given = allocation.add(reach(members(mask)), wanted, moves)
    expect given == min(wanted, most_possible(capacities, promised, mask))
    promised.push((mask, given))

    for order, (allowed, plays) in promised {
      row = allocation.row(order)
      expect row.sum() == plays and members(allowed).sum(slice => row[slice]) == plays
    }

    for slice, stock in allocation.stocks { expect stock.held.values().sum() <= capacities[slice] }
  }
}

test "after any moves, no order has plays past a slice of its reach that has some spare" (
  seed: u64,
) {
  var rng = random.new(seed)
  var allocation = Allocation(List.filled_by(slice_count, _ => Count(rng.below(16))))
  for _ in 0..16 {
    _ = allocation.add(
      reach(members(rng.below(128) & rng.below(128))),
      Count(rng.below(12)),
      :one_by_one,
    )
    for order, slices in allocation.reaches {
      first_spare = slices.find_where(slice => allocation.stocks[slice].spare > 0) else continue
      expect slices[first_spare + 1..].all(slice => allocation.stocks[slice].plays_of(order) == 0)
    }
  }
}

test "an order is moved out of a slice that was added for it, as out of any other" {
  var allocation = Allocation([10])
  expect allocation.add(reach([0]), 6, :one_by_one) == 6
  allocation.add_slice(0, 7)
  expect allocation.row(0) == [6, 7]
  expect allocation.add(reach([1]), 5, :one_by_one) == 4
  expect allocation.row(0) == [10, 3]
}

// If they missed some, the answers would be the same, but the rest would be slow to find.
test "moves in bulk alone find all the room that moves one by one do" (seed: u64) {
  var rng = random.new(seed)
  var one_by_one = Allocation(List.filled_by(40, _ => Count(rng.below(16))))
  var in_bulk = copy one_by_one
  for order in 0..60 {
    slices = reach(Set.of(List.filled_by(3, _ => Size(rng.below(40)))).keys().sorted())
    wanted = Count(rng.below(12))
    _ = in_bulk.add(slices, 0, :one_by_one)
    expect in_bulk.take_in_bulk(order, wanted) == one_by_one.add(slices, wanted, :one_by_one)
  }
}
