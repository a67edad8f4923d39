// The kinds of value that requests carry. Their ranges are tested as a request is read.
import server/http
import server/owned
import ./words { is_blank }

pub const max_body = 65_536

// This is the usual time limit. But unless a route states one, only two requests on a core may
// compute for over 250 ms while they hold a connection, and a third gets 500.
pub const long_computation = http.Options { time_limit: 30s }

const max_cents = 100_000_000_000  // A billion dollars, so that totals are far from overflowing.

pub type Cents = Int where 0 <= it <= max_cents
pub type PositiveCents = Int where 1 <= it <= max_cents

const max_chars = 300

// This is for requests alone, since earlier releases saved texts that don't fit it.
pub type Words = Text
  where it.char_count() <= max_chars and not is_blank(it),
    "must have 1 to 300 characters, and not be blank"

pub type SearchText = Text where it.char_count() <= max_chars, "must have at most 300 characters"

// Reads a list's `after` and `limit` from the query string.
pub type Paging = owned.Wanted<500>
