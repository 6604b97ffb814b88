// Short ways for the tests to write their inputs.
import ./audience { Slice }
import ./weeks { Week, Weeks }

pub fn week(number: Int) -> Week { Week { year: 2027, number } }

pub fn weeks_from(first: Int, last: Int) -> Weeks { Weeks { first: week(first), last: week(last) } }

pub fn slice_of(show: Str, country: Str, number: Int = 1) -> Slice {
  Slice { week: week(number), show, country }
}
