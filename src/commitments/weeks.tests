test "a week reads back as it's written" (year: time.Year, number: u8) {
  week = Week { year, number: 1 + Int(number) % 52 }
  expect Week.read("{week}") == week
}

test "only a long year has a week 53" {
  expect Week.read("2026-W53") == Week { year: 2026, number: 53 }
  expect Week.read("2027-W53") is none
}

test "other text isn't a week" {
  expect Week.read(each("", "2027", "2027-W", "2027-W00", "27-W03", "2027-W-1", "2027-01-04"))
    is none
}

test "a range may be one week or cross a new year, but can't be open or run backward" {
  for text in ["2027-W03", "2026-W52..2027-W02"] {
    expect Weeks.read(text).map(weeks => "{weeks}") == text
  }

  expect Weeks.read(each("2027-W10..2027-W09", "2027-W03..", "..2027-W03")) is none
}
