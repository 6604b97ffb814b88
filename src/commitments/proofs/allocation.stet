// The counting behind `stuck_order_gains_only_from_others`. In every slice, the stuck orders hold
// as many plays as any rival could give them, so between them they can't gain.
part of allocation

// The plays that an order has in a slice, or in all slices, if it's one of the group.
spec fn group_cell(group: [Bool], grid: [List<Count>], order: Int, slice: Int) -> Int {
  if group.get(order) == true and grid.get(order) is some(row) { row.get(slice) else 0 } else { 0 }
}

spec fn group_row(group: [Bool], grid: [List<Count>], order: Int) -> Int {
  if group.get(order) == true and grid.get(order) is some(row) { row.sum() } else { 0 }
}

// The plays that the whole group has in a slice, or in all slices.
spec fn group_column(group: [Bool], grid: [List<Count>], slice: Int) -> Int {
  range_list(0, group.size).sum(order => group_cell(group, grid, order, slice))
}

spec fn group_total(group: [Bool], grid: [List<Count>]) -> Int {
  range_list(0, group.size).sum(order => group_row(group, grid, order))
}

proof fn total_is_sum_of_columns(group: [Bool], grid: [List<Count>], width: Size) {
  require every row in grid { row.size == width }
  claim group_total(group, grid)
    == range_list(0, width).sum(slice => group_column(group, grid, slice))

  sum_by_rows_or_columns(
    range_list(0, group.size),
    range_list(0, width),
    (order, slice) => group_cell(group, grid, order, slice),
    order => group_row(group, grid, order),
    slice => group_column(group, grid, slice),
  )
}

proof fn stuck_orders_cannot_gain_in(allocation: Allocation, rival: [List<Count>], slice: Size) {
  require allocation.allows(rival), slice < allocation.stocks.size
  claim group_column(allocation.is_stuck, rival, slice)
    <= group_column(allocation.is_stuck, allocation.grid(), slice)

  group = allocation.is_stuck
  stock = allocation.stocks[slice]
  orders = range_list(0, group.size)
  if is_sold_out_to(group, stock) {
    holdings_add_up(stock, group.size)
    sum_same(
      orders,
      order => group_cell(group, allocation.grid(), order, slice),
      order => stock.plays_of(order),
    )
    prove group_column(group, rival, slice) <= rival.sum(row => row.get(slice) else 0)
  } else {
    sum_le(
      orders,
      order => group_cell(group, rival, order, slice),
      order => group_cell(group, allocation.grid(), order, slice),
    )
  }
}

proof fn stuck_orders_cannot_gain(allocation: Allocation, rival: [List<Count>]) {
  require allocation.allows(rival)
  claim group_total(allocation.is_stuck, rival)
    <= group_total(allocation.is_stuck, allocation.grid())

  group = allocation.is_stuck
  width = allocation.stocks.size
  total_is_sum_of_columns(group, rival, width)
  total_is_sum_of_columns(group, allocation.grid(), width)
  prove every slice in 0..width {
    group_column(group, rival, slice) <= group_column(group, allocation.grid(), slice)
  } by {
    stuck_orders_cannot_gain_in(allocation, rival, slice)
  }
}

// No slice is counted twice, so adding up a holder's plays over a reach can't overflow.
proof fn reach_holds_at_most_total(stocks: [Stock], reach: [Size], holder: Size) {
  require every later, slice in reach {
    slice < stocks.size and every earlier in 0..later { reach[earlier] < slice }
  }

  claim reach.sum(slice => stocks[slice].plays_of(holder))
    <= stocks.sum(stock => stock.plays_of(holder))

  if reach.last() is some(last) {
    reach_holds_at_most_total(stocks[..last], reach[..reach.size - 1], holder)
  }
}
