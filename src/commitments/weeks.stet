// Calendar weeks, which forecasts and orders are dated by.
import time

// An ISO 8601 week, which runs from Monday to Sunday and is written as 2027-W03.
pub data Week { year: time.Year, number: Int } where 1 <= number <= weeks_in(year)

pub Week is Ordered

pub Week is Shown {
  fn text(self) -> Text { "{@year.zero_pad(4)}-W{@number.zero_pad(2)}" }
}

pub Week is FromText {
  misfit = "must be an ISO week, such as 2027-W03"

  fn read(text: Str) -> Week? {
    (year_digits, some(week_digits)) = text.cut_text("-W") else return none
    if year_digits.size != 4 or week_digits.size > 2 { return none }
    year = try time.Year.of(try year_digits.parse_digits(10))
    number = Int(try week_digits.parse_digits(10))
    if 1 <= number <= weeks_in(year) { Week { year, number } } else { none }
  }
}

// December 28 is always in the last week of its year.
fn weeks_in(year: time.Year) -> Int { time.Date { year, month: 12, day: 28 }.iso_week().1 }

// A run of weeks that includes both ends. It's written as 2027-W03..2027-W06, or as a single week.
pub data Weeks { first: Week, last: Week } where first <= last

pub spec fn Weeks.covers(self, week: Week) -> Bool {
  @first.serial() <= week.serial() <= @last.serial()
}

pub spec fn Week.serial(self) -> Int { @year * 100 + @number }

// The list has each of these weeks, earliest first, and no others.
pub spec fn Weeks.are_listed_in(self, list: [Week]) -> Bool {
  are_rising(list) and every week: Week { list.has(week) == @covers(week) }
}

pub spec fn are_rising(list: [Week]) -> Bool {
  every later, week in list {
    every earlier in 0..later { list[earlier].serial() < week.serial() }
  }
}

// Lists the weeks, and stops early if it reaches `limit`.
pub fn Weeks.first_weeks(self, limit: u8) -> List<Week> {
  proved require limit > 0
  claim terminates
  claim never panics
  claim 0 < result.size <= limit and are_rising(result)
  claim every week in result { @covers(week) }
  claim result.size == limit or @are_listed_in(result)

  var week = @first, list: List<Week> = [@first]
  while week < @last and list.size < limit {
    invariant list.last() == week and @covers(week) and are_rising(list) and list.size <= limit
    invariant every other: Week {
      list.has(other) == (@first.serial() <= other.serial() <= week.serial())
    }

    week = if week.number < weeks_in(week.year) {
      Week { year: week.year, number: week.number + 1 }
    } else {
      Week { year: week.year + 1, number: 1 }
    }

    list.push(week)
  }

  list
}

pub Weeks is Shown {
  fn text(self) -> Text {
    if @first == @last { "{@first}" } else { "{@first}..{@last}" }
  }
}

pub Weeks is FromText {
  misfit = "must be an ISO week or a rising range, such as 2027-W03..2027-W06"

  fn read(text: Str) -> Weeks? {
    (start, end) = text.cut_text("..")
    first = try Week.read(start.trim())
    last = try Week.read((end else start).trim())
    if first <= last { Weeks { first, last } } else { none }
  }
}
