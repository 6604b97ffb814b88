fn reach(take slices: List<Size>) -> Reach { Frozen.of(slices) }

fn Allocation.row(self, order: Size) -> List<Count> { @stocks.map(stock => stock.plays_of(order)) }

test "an order takes the spare plays in its reach, up to what it wants" {
  var allocation = Allocation([10, 10, 10])
  expect allocation.add(reach([0, 2]), 15) == 15
  expect allocation.add(reach([2]), 8) == 5
  expect allocation.add(reach([]), 8) == 0
  expect allocation.row(0) == [10, 0, 5] and allocation.row(1) == [0, 0, 5]
}
