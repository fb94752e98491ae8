// The kinds of input that several routes share.
import error
import time { Date }
import unicode
import server/owned
import ./coverage { Period }

// Unique indexes compare names, so one is put in its plain spelling as it's read.
pub type Name = distinct Text where 1 <= it.char_count() <= 200

pub Name is Shown {
  fn text(self) -> Text { Text(self) }
}

pub Name is FromText {
  misfit = "must have 1 to 200 characters"
  fn read(text: Str) -> Name? { Name.of(plain_spelling(text)) }
}

// Invisible characters are kept inside a word, where Urdu and other scripts need them.
fn plain_spelling(text: Str) -> Text {
  words =
    unicode.words(text).map(word => unicode.trim_where(word, c => unicode.is_default_ignorable(c)))
  unicode.nfc(words.filter(word => not word.is_empty()).join(" "))
}

pub type Remark = Text where it.char_count() <= 2000, "must have at most 2000 characters"

// Reads a list's `after` and `limit` from the query string.
pub type Paging = owned.Wanted<100>

pub type Day = Date where it.year >= 1, "can't be in the year 0, which the database doesn't have"

pub fn check_days(field: Str, first_day: Date, last_day: Date) {
  if last_day < first_day { fail invalid(field, "can't be before first_day") }
}

// The days must have passed `check_days`, as any that are stored have.
pub fn period(first_day: Date, last_day: Date) -> Period {
  Period { first: first_day.day_number(), last: last_day.day_number() }
}

pub fn invalid(field: Str, take reason: error.Sentence) -> error.Error {
  error.with_field(error.bad_request(reason), field)
}
