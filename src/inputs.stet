// The kinds of value that several routes read from a request.
import error
import sql
import time
import unicode
import server/owned

// Reads a list's `after` and `limit` from the query string.
pub type Paging = owned.Wanted<100>

// Names are compared, so a stray space mustn't make one look like another.
pub type Name = Text
  where 1 <= it.char_count() <= 100 and unicode.trim(it) == it,
    "must have 1 to 100 characters, with no space at either end"

pub type Note = Text where it.char_count() <= 4000, "must have at most 4000 characters"

const first_time = time.parse("0000-01-01T00:00:00Z") else panic("it's a valid time")
const last_time = time.parse("9999-12-31T23:59:59.999999Z") else panic("it's a valid time")

// Replies give times in UTC and in RFC 3339, which has no other years.
pub type Deadline = Moment
  where first_time <= it <= last_time, "must be in the years 0 to 9999, in UTC"

// The first release stored times outside those years, so a statement reads a Deadline's column
// through this. It moves such a time to the nearer end, and leaves a null as it is.
pub fn as_deadline<T: sql.Named>(column: sql.Fragment<T>) -> sql.Fragment<T> {
  """
    case when {column} < {first_time} then {first_time}
      when {column} > {last_time} then {last_time} else {column} end
    """
}

// A waiver's `until` and readiness's have the same limits. Each route passes its own clock's `now`.
pub fn check_until(until: Moment, now: Moment) {
  if now < until <= now + 168h { return }
  fail error.bad_request("until has to be in the future, by at most 168 hours.")
}
