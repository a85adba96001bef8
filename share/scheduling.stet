// How far ahead a raise may be scheduled.
pub const max_days_ahead = 365
