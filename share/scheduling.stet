// How far ahead a raise may be scheduled.
pub const max_days_ahead = 365

// How far all of a platform's raises may be put off at once.
pub type Delay = Int where 1 <= it <= 90, "Enter a whole number of days, from 1 to 90."
