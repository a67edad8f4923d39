// The dates that a request may have. The register records what has happened, so they can't be in
// the future, and one that's long ago has a mistyped year.
import error
import time { Date }

// This is for requests alone, since earlier releases saved dates that don't fit it.
pub type Day = Date where it.year >= 2000, "must be 2000-01-01 or later"

// For a date that's held to its gift's, which gets `before_gift` however early it is.
pub fn refuse_before_any_gift(field: Literal, day: Date) {
  if Day.of(day) is none {
    fail error.bad_request("{field} must be 2000-01-01 or later.", code: "before_gift")
  }
}

// The campaign's time zone isn't known, so a day counts once it has begun anywhere.
const earliest_zone = 14h

pub fn refuse_future(field: Literal, day: Date) {
  if day > time.date(Clock.now() + earliest_zone) {
    fail error.bad_request("{field} is in the future.", code: "future_date")
  }
}
