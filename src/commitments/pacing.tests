import time
import ./samples { week }

test "pacing reads back as it's written" (pacing: Pacing) {
  expect Pacing.read("{pacing}") == pacing
}

test "a leeway is a whole percentage from 0 to 1000" {
  expect Pacing.read(each("even", "even+0%")) == Pacing { leeway: 0 }
  expect Pacing.read(each("even+25%", "even+025%")) == Pacing { leeway: 25 }
  expect Pacing.read("even+1000%") == Pacing { leeway: 1000 }
}

test "other text isn't pacing" {
  for text in ["evenly", "even+25", "even+2.5%", "even+-5%", "even+1001%", "Even", "even+%"] {
    expect Pacing.read(text) is none
  }

  for leeway in ["+5", "-0", " 5", "5 ", "5%", "1_0", "1e2", "18446744073709551617"] {
    expect Pacing.read("even+{leeway}%") is none
  }
}

fn flight(text: Str) -> List<Week>? { flight_of(Weeks.read(text) else panic("those aren't weeks")) }

test "a flight has every calendar week, including a long year's 53rd" {
  expect flight("2026-W52..2027-W01")
    == [Week { year: 2026, number: 52 }, Week { year: 2026, number: 53 }, week(1)]
  expect flight("2027-W52..2028-W01") == [week(52), Week { year: 2028, number: 1 }]
  expect flight("9999-W52") == [Week { year: 9999, number: 52 }]
}

test "a flight has the weeks of dates that are seven days apart" (start: u16, length: u8) {
  weeks = List.filled_by(1 + Int(length) % 104, at => {
    (year, number) = time.Date.from_day_number(Int(start) + 7 * at).iso_week()
    Week { year, number }
  })

  expect flight_of(Weeks { first: weeks[0], last: weeks[weeks.size - 1] }) == weeks
}

test "a flight has from 1 to 104 weeks" {
  expect flight_of(none) is none
  expect flight("2027-W01..2028-W52")?.size == 104
  expect flight(each("2027-W01..2029-W01", "2026-W01..2027-W52", "0001-W01..9999-W52")) is none
}

fn over_three_weeks(plays: Count, leeway: Leeway) -> List<(Count, Count)> {
  Pacing { leeway }.quotas(plays, [week(1), week(2), week(3)])
    .map(quota => (quota.goal, quota.ceiling))
}

test "the odd plays go to the earliest goals, and a ceiling is rounded down" {
  expect over_three_weeks(200, 0) == [(67, 67), (67, 67), (66, 66)]
  expect over_three_weeks(301, 25) == [(101, 126), (100, 125), (100, 125)]
  expect over_three_weeks(2, 99) == [(1, 1), (1, 1), (0, 0)]
}

test "the largest order can have the largest leeway" {
  most = Int.max_value()
  expect over_three_weeks(most, 1000) == [(most / 3 + 1, most), (most / 3, most), (most / 3, most)]
  expect over_three_weeks(most, 100)[1] == (most / 3, most / 3 * 2)
}

test "the largest even order stops just before the play that would go over a limit" {
  expect largest_even_order(3, [1], 40) == 121
  expect largest_even_order(4, [0, 2], 0) == 0
  expect largest_even_order(4, [0, 2], 5) == 10
}
