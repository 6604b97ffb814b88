// What a ledger has promised one order. A row is any way to deliver that order, in which it gets
// `row[slice]` plays of a slice.
import ./allocation { Reach, is_well_formed }
import ./audience { Count }

// One week of a paced order, or the whole of an unpaced one.
pub data Leg { reach: Reach, goal: Count, ceiling: Count }

// No slice is in two of them.
pub spec fn are_legs(legs: [Leg], slice_count: Int) -> Bool {
  every later, leg in legs {
    is_well_formed(leg.reach, slice_count)
      and leg.goal <= leg.ceiling
      and every earlier in 0..later {
        every slice in leg.reach { not legs[earlier].reach.has(slice) }
      }
  }
}

pub data Booking {
  wanted: Count,
  first_line: Size,             // The legs' lines run on from here, and then the catch-up line.
  first_reserve: Size? = none,  // The legs' reserves do too, if the order had to catch up.
  legs: List<Leg> = [],
  kept: List<Count> = [],  // what each leg got toward its goal
  total: Count = 0,
}

pub spec fn Booking.kept_in(self, leg: Int) -> Count { @kept.get(leg) else 0 }

pub spec fn Booking.reaches(self, leg: Int, slice: Int) -> Bool {
  0 <= leg < @legs.size and any reached in @legs[leg].reach { reached == slice }
}

pub spec fn Booking.cell(self, leg: Int, slice: Int, row: [Count]) -> Int {
  if @reaches(leg, slice) { row.get(slice) else 0 } else { 0 }
}

// The plays that a row gives one leg.
pub spec fn Booking.given(self, leg: Int, row: [Count]) -> Int {
  claim result >= 0

  range_list(0, row.size).sum(slice => @cell(leg, slice, row))
}

// The plays that a row gives all the legs of a group.
pub spec fn Booking.given_to(self, group: [Bool], row: [Count]) -> Int {
  range_list(0, @legs.size).sum(leg => if group.get(leg) == true { @given(leg, row) } else { 0 })
}

pub spec fn Booking.spans(self, row: [Count]) -> Bool {
  every slice, plays in row {
    plays == 0 or any leg in 0..@legs.size { @reaches(leg, slice) }
  }
}

// A ceiling of all that the order wants is no ceiling.
pub spec fn Booking.allows(self, row: [Count]) -> Bool {
  @spans(row)
    and every at, leg in @legs { @given(at, row) <= leg.ceiling or leg.ceiling >= @wanted }
}

pub spec fn Booking.is_kept_by(self, row: [Count]) -> Bool {
  @allows(row)
    and row.sum() >= @total
    and every leg in 0..@legs.size { @given(leg, row) >= @kept_in(leg) }
}

// The row gives more to a leg that's behind, and no less to those before it.
pub spec fn Booking.is_helped_in(self, leg: Int, row: [Count]) -> Bool {
  0 <= leg < @legs.size
    and @kept_in(leg) < @legs[leg].goal
    and @given(leg, row) > @kept_in(leg)
    and every earlier in 0..leg { @given(earlier, row) >= @kept_in(earlier) }
}

pub spec fn Booking.group_cell(self, group: [Bool], slice: Int, row: [Count]) -> Int {
  is_reached = any leg in 0..@legs.size { group.get(leg) == true and @reaches(leg, slice) }
  if is_reached { row.get(slice) else 0 } else { 0 }
}

pub proof fn no_slice_is_counted_twice(booking: Booking, group: [Bool], row: [Count]) {
  require are_legs(booking.legs, row.size)
  claim booking.given_to(group, row)
    == range_list(0, row.size).sum(slice => booking.group_cell(group, slice, row))

  legs = range_list(0, booking.legs.size)
  prove every slice in 0..row.size {
    booking.group_cell(group, slice, row)
      == legs.sum(leg => if group.get(leg) == true { booking.cell(leg, slice, row) } else { 0 })
  } by {
    slice_is_counted_once(booking, group, row, slice)
  }

  sum_by_rows_or_columns(
    legs,
    range_list(0, row.size),
    (leg, slice) => if group.get(leg) == true { booking.cell(leg, slice, row) } else { 0 },
    leg => if group.get(leg) == true { booking.given(leg, row) } else { 0 },
    slice => booking.group_cell(group, slice, row),
  )
}

proof fn slice_is_counted_once(booking: Booking, group: [Bool], row: [Count], slice: Int) {
  require are_legs(booking.legs, row.size)
  claim booking.group_cell(group, slice, row)
    == range_list(0, booking.legs.size)
      .sum(leg => if group.get(leg) == true { booking.cell(leg, slice, row) } else { 0 })

  legs = range_list(0, booking.legs.size)
  if legs.find_where(leg => booking.reaches(leg, slice)) is some(only) {
    sum_differs_at(
      legs,
      only,
      leg => if group.get(leg) == true { booking.cell(leg, slice, row) } else { 0 },
      _ => 0,
    )
  }
}

pub proof fn legs_add_up(booking: Booking, row: [Count]) {
  require are_legs(booking.legs, row.size), booking.spans(row)
  claim row.sum() == range_list(0, booking.legs.size).sum(leg => booking.given(leg, row))

  all = booking.legs.map(_ => true)
  no_slice_is_counted_twice(booking, all, row)
  sum_same(
    range_list(0, row.size),
    slice => booking.group_cell(all, slice, row),
    slice => row.get(slice) else 0,
  )
}

pub proof fn same_leg_is_given_the_same(one: Booking, other: Booking, leg: Int, row: [Count]) {
  require 0 <= leg < one.legs.size, leg < other.legs.size, identical(one.legs[leg], other.legs[leg])
  claim one.given(leg, row) == other.given(leg, row)
}
