// The kinds of value that several routes read from a request.
import unicode
import server/owned

// Reads a list's `after` and `limit` from the query string.
pub type Paging = owned.Wanted<100>

// Names are compared, so a stray space mustn't make one look like another.
pub type Name = Text
  where 1 <= it.char_count() <= 100 and unicode.trim(it) == it,
    "must have 1 to 100 characters, with no space at either end"

pub type Note = Text where it.char_count() <= 4000, "must have at most 4000 characters"
