// Books orders into an allocation, with a goal and a ceiling for each of their weeks. Slices and
// orders are known by number.
//
// An allocation only keeps totals, so each leg of an order is booked there as an order of its own,
// which is called a line here. If the lines fall short, each gets a reserve: a made-up slice, where
// it holds as many plays as lie between its goal and its ceiling. A catch-up line then takes what's
// lacking from the reserves. Each play that it takes moves a leg's line to one more real play, and
// when it moves from one reserve to another, that real play changes weeks.
import ./allocation { Allocation, Reach }
import ./audience { Count }

// One week of a paced order, or the whole of an unpaced one.
pub data Leg { reach: Reach, goal: Count, ceiling: Count }

pub data Booking {
  wanted: Count,
  first_line: Size,             // The legs' lines run on from here, and then the catch-up line.
  first_reserve: Size? = none,  // The legs' reserves do too, if the order had to catch up.
  legs: List<Leg> = [],
  kept: List<Count> = [],  // what each leg got toward its goal
  total: Count = 0,
}

pub spec fn Booking.kept_in(self, leg: Int) -> Count { @kept.get(leg) else 0 }

pub type Ledger {
  pub readonly slice_count: Size,  // the real slices, which the reserves come after
  pub readonly allocation: Allocation,
  pub readonly bookings: List<Booking> = [],  // by order
  pub readonly owners: List<Size> = [],       // the order that each line belongs to
}

// The plays that an order has in each real slice.
pub spec fn Ledger.row(self, order: Int) -> [Count] {
  @allocation.stocks[..@slice_count].map(stock => stock.plays_owned(order, @owners))
}

pub spec fn Ledger.grid(self) -> [List<Count>] {
  range_list(0, @bookings.size).map(order => @row(order))
}

pub fn Ledger.new(capacities: [Count]) -> Ledger {
  Ledger { slice_count: capacities.size, allocation: Allocation(capacities) }
}

// Adds an order, and returns its total. It gets what it can of each goal in turn, and then catches
// up. Earlier orders may be moved, but keep their totals and their plays toward each goal.
pub fn Ledger.book(edit self, legs: [Leg], wanted: Count) -> Count {
  order = @bookings.size
  @bookings.push(Booking { wanted, first_line: @owners.size })
  for leg in legs { @add_leg(order, leg) }
  if @bookings[order].total < wanted and legs.any(leg => leg.goal < leg.ceiling) {
    @catch_up(order)
  }

  @bookings[order].total
}

fn Ledger.add_leg(edit self, order: Size, leg: Leg) {
  plays = @allocation.add(leg.reach, leg.goal)
  @owners.push(order)
  edit booking = @bookings[order]
  booking.legs.push(leg)
  booking.kept.push(plays)
  booking.total += plays
}

fn Ledger.catch_up(edit self, order: Size) {
  edit booking = @bookings[order]
  first_reserve = @allocation.stocks.size
  for at, leg in booking.legs {
    @allocation.add_slice(booking.first_line + at, leg.ceiling - leg.goal)
  }

  reserves = List.filled_by(booking.legs.size, at => Size(first_reserve + at))
  booking.total += @allocation.add(Frozen.of(reserves), booking.wanted - booking.total)
  booking.first_reserve = first_reserve
  @owners.push(order)
}

// The plays that an order now has in one of its legs.
pub fn Ledger.plays_in_leg(self, order: Size, leg: Size) -> Count {
  booking = @bookings[order]
  first_reserve = booking.first_reserve else return booking.kept[leg]
  catch_up_line = booking.first_line + booking.legs.size
  booking.kept[leg] + @allocation.stocks[first_reserve + leg].plays_of(catch_up_line)
}

// The positions of an order's legs that no more room can be made for, and what they got between
// them toward their goals.
pub fn Ledger.bottleneck(self, order: Size) -> (List<Size>, Count) {
  booking = @bookings[order]
  var legs = List<Size>(), plays: Count = 0
  for at, kept in booking.kept {
    if not @allocation.is_stuck[booking.first_line + at] { continue }
    legs.push(at)
    plays += kept
  }

  (legs, plays)
}
