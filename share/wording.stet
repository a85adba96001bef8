// How figures are put into words, by the page and in the server's messages.
import time

pub fn customers(count: Int) -> Text {
  if count == 1 { "1 customer" } else { "{count.with_commas()} customers" }
}

expect [0, 1, 12_400].map(customers) == ["0 customers", "1 customer", "12,400 customers"]

// A few customers are never rounded to none of them, or nearly all to all.
pub fn share(part: Int, whole: Int) -> Text {
  if part == 0 or whole == 0 { return "0%" }
  if part == whole { return "100%" }
  tenths = (part * 1_000 + whole / 2) / whole
  if tenths == 0 { return "under 0.1%" }
  if tenths == 1_000 { "over 99.9%" } else { "{tenths / 10}.{tenths % 10}%" }
}

expect [0, 4, 125, 9_996, 10_000].map(part => share(part, 10_000))
  == ["0%", "under 0.1%", "1.3%", "over 99.9%", "100%"]

// For the server's own sentences, which can't use the reader's locale.
pub fn day_name(day: time.Date) -> Text { "{day.day} {time.month_names[day.month - 1]} {day.year}" }

expect day_name(time.date(Moment.epoch())) == "1 January 1970"

pub const minimum_has_changed = "The minimum has changed since you looked."
pub const schedule_has_changed = "The schedule has changed since you looked."

pub type Decision = approval | putting_off

// What a manager is told when `news` that she had missed stops her.
pub fn Decision.stopped_by(self, news: Str) -> Text {
  match self {
    :approval =>
      "Nothing was approved. {news} Check the figures, and approve again if they still suit you."
    :putting_off =>
      "Nothing was put off. {news} Check the figures, and try again if they still suit you."
  }
}
