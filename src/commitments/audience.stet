// Slices of the audience, and the targets that pick some of them.
import ./weeks { Week, Weeks }

// A whole number of plays, downloads or breaks.
pub type Count = Int where it >= 0

// The listeners of one show in one country during one week. No target can split a slice.
pub data Slice { week: Week, show: Text, country: Text }

pub Slice is Ordered

// This spells out what `<` has to mean, which otherwise depends on the order of the fields.
pub spec fn Slice.comes_before(self, other: Slice) -> Bool {
  if @week != other.week { return @week.serial() < other.week.serial() }
  if @show != other.show { @show < other.show } else { @country < other.country }
}

pub proof fn slices_sort_as_stated(first: Slice, second: Slice) {
  claim first.comes_before(second) == (first != second and not (second < first))
}

// The listeners that an advertiser wants. A part that's left out allows anyone, so `Target {}` is
// the whole audience.
pub data Target { shows: List<Text> = [], countries: List<Text> = [], weeks: Weeks? = none }

pub fn Target.includes(self, slice: Slice) -> Bool {
  claim result
    == ((@shows.size == 0 or any show in @shows { show == slice.show })
      and (@countries.size == 0 or any country in @countries { country == slice.country })
      and if @weeks is some(weeks) { weeks.covers(slice.week) })

  if @weeks is some(weeks) and not (weeks.first <= slice.week <= weeks.last) { return false }
  allows(@shows, slice.show) and allows(@countries, slice.country)
}

// The same shows and countries, in this week instead of the target's own.
pub fn Target.only_in(self, week: Week) -> Target {
  claim result.shows == @shows and result.countries == @countries
  claim result.weeks is some(weeks) and weeks.first == week and weeks.last == week

  Target { ..self, weeks: Weeks { first: week, last: week } }
}

fn allows(names: [Text], name: Str) -> Bool { names.is_empty() or names.has(name) }
