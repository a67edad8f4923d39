// The register records what has happened, so its dates can't be in the future.
import error
import time { Date }

// The campaign's time zone isn't known, so a day counts once it has begun anywhere.
const earliest_zone = 14h

pub fn refuse_future(field: Literal, day: Date) {
  if day > time.date(Clock.now() + earliest_zone) {
    fail error.bad_request("{field} is in the future.", code: "future_date")
  }
}
