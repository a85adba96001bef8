// Today is the bank's day, wherever the reader is.
import calls
import settings
import time
import tzdata
import server/backend { Now, User }
import server/rules
import ./state { State, database }

pub fn zone_from_settings() -> Text {
  settings.parsed(
    "TIME_ZONE",
    name => tzdata.load(name).map(_ => Text(name)),
    "a time zone, such as Europe/London",
  ) else "UTC"
}

pub fn save_zone(name: Str) {
  if database.state().time_zone == name { return }
  database.change(rules.no_caller(), (db, _) => db.time_zone = name)
}

export query today(_: User, db: State, now: Now) -> time.Date { db.day_at(now) }

pub fn check_has_begun(db: State, date: time.Date, now: Moment, field: Str) {
  if date > db.day_at(now) {
    fail calls.invalid("That date hasn't come yet.", field: field)
  }
}
