// Spreads an order's plays evenly over its weeks, as a goal and a ceiling for each.
import ./audience { Count }
import ./weeks { Week, Weeks, are_rising }

// How far a week may go over its goal to make up for others, as a percentage of the goal.
pub type Leeway = Int where 0 <= it <= 1000

// It's written as `even`, or with a leeway as `even+25%`.
pub data Pacing { leeway: Leeway = 0 }

pub Pacing is Shown {
  fn text(self) -> Text {
    if @leeway == 0 { "even" } else { "even+{@leeway}%" }
  }
}

pub Pacing is FromText {
  misfit = "must be empty, even, or even with a whole leeway from 0% to 1000%, such as even+25%"

  fn read(text: Str) -> Pacing? {
    if text == "even" { return Pacing {} }
    percentage = try text.strip_prefix("even+")
    digits = try percentage.strip_suffix("%")
    Pacing { leeway: try Leeway.of(try digits.parse_digits(10)) }
  }
}

pub const max_flight_weeks = 104

// Every calendar week that plays are paced over, or none if there are no weeks or too many.
pub fn flight_of(weeks: Weeks?) -> List<Week>? {
  claim terminates
  claim never panics
  claim if result is some(flight) {
    weeks is some(run) and run.are_listed_in(flight) and 0 < flight.size <= max_flight_weeks
  }

  claim if result is none and weeks is some(run) {
    any list: List<Week> {
      list.size > max_flight_weeks and are_rising(list) and every week in list { run.covers(week) }
    }
  }

  listed = (try weeks).first_weeks(max_flight_weeks + 1)
  if listed.size <= max_flight_weeks { listed } else { none }
}

// The plays that an order aims for in one week, and the most that it may get there.
pub data Quota { week: Week, goal: Count, ceiling: Count }

// The odd plays go one each to the earliest weeks.
pub spec fn even_share(plays: Int, week_count: Int, position: Int) -> Int {
  if week_count <= 0 { return 0 }
  plays / week_count + if position < plays % week_count { 1 } else { 0 }
}

pub proof fn shares_add_up(plays: Count, week_count: Size, count: Size) {
  require 0 < week_count, count <= week_count
  claim range_list(0, count).sum(at => even_share(plays, week_count, at))
    == plays / week_count * count + min(count, plays % week_count)

  if count > 0 { shares_add_up(plays, week_count, count - 1) }
}

// No week can get more than the whole order, so a ceiling stops there, where it still fits a Count.
pub spec fn Pacing.divides(self, plays: Count, flight: [Week], quotas: [Quota]) -> Bool {
  quotas.size == flight.size and every at, quota in quotas {
    quota.week == flight[at]
      and quota.goal == even_share(plays, flight.size, at)
      and quota.ceiling == min(plays, quota.goal + quota.goal * @leeway / 100)
  }
}

pub fn Pacing.quotas(self, plays: Count, flight: [Week]) -> List<Quota> {
  claim terminates
  claim never panics
  claim @divides(plays, flight, result)

  List.filled_by(flight.size, at => {
    goal = plays / flight.size + if at < plays % flight.size { 1 } else { 0 }
    ceiling = min(i128(plays), i128(goal) + i128(goal) * @leeway / 100)
    Quota { week: flight[at], goal, ceiling: Count(ceiling) }
  })
}

// The largest order whose goals at these rising `positions` in its flight add up to at most
// `limit`.
pub fn largest_even_order(week_count: Size, positions: [Size], limit: Count) -> i128 {
  proved require positions.size > 0 and are_positions_in(positions, week_count)
  claim never panics
  claim result >= 0
  claim every plays: Count {
    (plays <= result) == (positions.sum(at => even_share(plays, week_count, at)) <= limit)
  }

  prove every plays: Count {
    (plays <= limit / positions.size * week_count + positions[limit % positions.size])
      == (positions.sum(at => even_share(plays, week_count, at)) <= limit)
  } by {
    limit_is_passed_in_turn(plays, week_count, positions, limit)
  }

  // Plays are dealt to the weeks in rounds, until the next would go over the limit.
  i128(limit / positions.size) * week_count + positions[limit % positions.size]
}

spec fn are_positions_in(positions: [Size], week_count: Size) -> Bool {
  every later, at in positions {
    at < week_count and every earlier in 0..later { positions[earlier] < at }
  }
}

proof fn limit_is_passed_in_turn(plays: Count, week_count: Size, positions: [Size], limit: Count) {
  require positions.size > 0, are_positions_in(positions, week_count)
  claim (plays <= limit / positions.size * week_count + positions[limit % positions.size])
    == (positions.sum(at => even_share(plays, week_count, at)) <= limit)

  shares_are_whole_rounds_and_odd_plays(plays, week_count, positions)
  odd_plays_come_first(week_count, positions, plays % week_count, limit % positions.size)
}

proof fn shares_are_whole_rounds_and_odd_plays(plays: Count, week_count: Size, positions: [Size]) {
  require week_count > 0
  claim positions.sum(at => even_share(plays, week_count, at))
    == plays / week_count * positions.size + positions.count(at => at < plays % week_count)

  if positions.size > 0 {
    shares_are_whole_rounds_and_odd_plays(plays, week_count, positions[..positions.size - 1])
  }
}

proof fn odd_plays_come_first(week_count: Size, positions: [Size], odd: Int, turn: Int) {
  require 0 <= turn < positions.size, are_positions_in(positions, week_count)
  claim (positions.count(at => at < odd) <= turn) == (odd <= positions[turn])
}
