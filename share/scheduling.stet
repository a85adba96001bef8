// What the page and the server both know about scheduled raises.
import time
import ./wording { customers }

// How far ahead a raise may be scheduled.
pub const max_days_ahead = 365

// How far all of a platform's raises may be put off at once.
pub type Delay = Int where 1 <= it <= 90, "Enter a whole number of days, from 1 to 90."

pub type HoldReason =
  | no_counts
  | over_limit(stranded: Int, excess: Int)
  | old_counts(date: time.Date, days_allowed: Int)

// `name_day` writes a date as the words around these do.
pub fn explain_hold(reasons: [HoldReason], name_day: fn(time.Date) -> Text) -> Text {
  var sentences = List<Text>()
  for reason in reasons {
    sentences.push(match reason {
      :no_counts => "There were no counts to go by."
      :over_limit(stranded, excess) =>
        "It would have stranded {customers(stranded)}, over the limit by {excess.with_commas()}."
      :old_counts(date, days) => "The counts of {name_day(date)} were over {days} days old."
    })
  }

  sentences.join(" ")
}
