fn leg(take slices: List<Size>, goal: Count, ceiling: Count) -> Leg {
  Leg { reach: Frozen.of(slices), goal, ceiling }
}

// Each of three slices is a week.
fn three_weeks(goal: Count, ceiling: Count) -> List<Leg> {
  List.filled_by(3, slice => leg([slice], goal, ceiling))
}

fn Ledger.by_leg(self, order: Size) -> List<Count> {
  List.filled_by(@bookings[order].legs.size, at => @plays_in_leg(order, at))
}

test "with no leeway, a thin week's loss isn't made up" {
  var ledger = Ledger([200, 40, 200])
  expect ledger.book(three_weeks(100, 100), 300, :one_by_one) == 240
  expect ledger.by_leg(0) == [100, 40, 100]
}

test "catch-up plays fill the earliest week to its ceiling first" {
  var ledger = Ledger([200, 40, 200])
  expect ledger.book(three_weeks(100, 150), 300, :one_by_one) == 300
  expect ledger.by_leg(0) == [150, 40, 110]
}

test "catch-up plays change weeks for a later order, as far as the ceilings allow" {
  var ledger = Ledger([200, 40, 200])
  expect ledger.book(three_weeks(100, 150), 300, :one_by_one) == 300
  expect ledger.book([leg([0], 100, 100)], 100, :one_by_one) == 90
  expect ledger.by_leg(0) == [110, 40, 150]
}

test "a week never drops below its goal for a later order" {
  var ledger = Ledger([200, 40, 900])
  expect ledger.book(three_weeks(100, 300), 300, :one_by_one) == 300
  expect ledger.book([leg([0], 200, 200)], 200, :one_by_one) == 100
  expect ledger.by_leg(0) == [100, 40, 160]
}

test "catch-up plays take what's spare in a later week before they move anyone aside" {
  var ledger = Ledger([150, 40, 145, 50])
  expect ledger.book([leg([0, 3], 50, 50)], 50, :one_by_one) == 50
  expect ledger.book(three_weeks(100, 150), 300, :one_by_one) == 300
  expect ledger.by_leg(1) == [115, 40, 145]
}
