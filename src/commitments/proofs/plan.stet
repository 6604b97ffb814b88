// The lemmas behind a plan's claims.
part of plan

// Otherwise the other plan, without its later orders, would be a rival that helps the next order at
// nobody's cost.
proof fn next_order_gets_no_less(one: Plan, other: Plan, next: Size) {
  require one.supplies == other.supplies, next < one.orders.size, next < other.orders.size
  require every at in 0..=next { one.orders[at] == other.orders[at] }
  require every at in 0..next { one.keeps_the_same(at, other) }
  claim not helps(
    other.ledger.row(next),
    one.demands[next],
    one.ledger.bookings[next],
    one.supplies,
  )

  grid = other.ledger.grid()
  nothing = one.supplies.map(_ => Count(0))
  padding = range_list(next + 1, one.orders.size).map(_ => nothing)
  rival = grid[..next + 1] + padding
  prove every slice, supply in one.supplies {
    rival.sum(row => row.get(slice) else 0) <= supply.plays
  } by {
    prove grid[..next + 1].sum(row => row.get(slice) else 0)
      <= grid.sum(row => row.get(slice) else 0)
  }

  prove is_possible(rival, one.supplies, one.demands)
}
