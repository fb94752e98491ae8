// The kinds of input that several routes share.
import error
import time { Date }
import server/owned
import ./coverage { Period }

pub type Name = Text
  where not it.is_blank() and it.char_count() <= 200, "must have 1 to 200 characters"

pub type Remark = Text where it.char_count() <= 2000, "must have at most 2000 characters"

// Reads a list's `after` and `limit` from the query string.
pub type Paging = owned.Wanted<100>

pub type Day = Date where it.year >= 1, "can't be in the year 0, which the database doesn't have"

pub fn check_days(field: Str, first_day: Date, last_day: Date) {
  if last_day < first_day { fail invalid(field, "can't be before first_day") }
}

// The days must have passed `check_days`, as any that are stored have.
pub fn period(first_day: Date, last_day: Date) -> Period {
  Period { first: first_day.day_number(), last: last_day.day_number() }
}

pub fn invalid(field: Str, take reason: error.Sentence) -> error.Error {
  error.with_field(error.bad_request(reason), field)
}
