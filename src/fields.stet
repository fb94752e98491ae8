// The kinds of input that several routes share.
import server/owned

pub type Name = Text
  where not it.is_blank() and it.char_count() <= 200, "must have 1 to 200 characters"

pub type Remark = Text where it.char_count() <= 2000, "must have at most 2000 characters"

// Reads a list's `after` and `limit` from the query string.
pub type Paging = owned.Wanted<100>
