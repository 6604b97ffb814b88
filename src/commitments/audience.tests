import ./samples { slice_of, weeks_from }

test "an empty target includes everyone" (show: Text, country: Text) {
  expect Target {}.includes(slice_of(show, country))
}

test "a slice has to match every part of a target" {
  target = Target { shows: ["News"], countries: ["US", "CA"], weeks: weeks_from(2, 4) }
  expect target.includes(slice_of("News", each("US", "CA"), each(2, 3, 4)))
  expect not target.includes(slice_of("Sport", "US", 3))
  expect not target.includes(slice_of("News", "GB", 3))
  expect not target.includes(slice_of("News", "US", 1))
  expect not target.includes(slice_of("News", "US", 5))
}

test "the same week of another year is outside a target" {
  slice = Slice { week: Week { year: 2028, number: 3 }, show: "News", country: "US" }
  expect not Target { weeks: weeks_from(2, 4) }.includes(slice)
}
