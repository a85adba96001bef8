import calls
import time

// The server doesn't know where its users are, so a date counts once it has begun in the earliest
// time zone.
const earliest_zone_lead = 14h

pub fn check_has_begun(date: time.Date, now: Moment, field: Str) {
  if date > time.date(now + earliest_zone_lead) {
    fail calls.invalid("That date hasn't come yet.", field: field)
  }
}
