// The raises that are waiting or held, as the page lists them.
import time
import ../share/platforms { Platform }
import ../share/scheduling { HoldReason }
import ../share/versions { AppVersion }
import ./account
import ./counts
import ./due_raises { why_held }
import ./state { Count, Raise, State }

// What it strands now is in the plan's choice of the same minimum.
pub data PlannedRaise {
  key minimum: AppVersion,
  day: time.Date,
  approved_by: Text,
  stranded_when_approved: Int,
  needs_counts_from: time.Date?,  // if it's waiting, and the counts in use won't do
  why_held: List<HoldReason>?,
}

// The soonest comes first.
pub fn list_for(db: State, platform: Platform) -> List<PlannedRaise> {
  in_use = db.count_in_use(platform)
  db.raises_of(platform).sorted_by(raise => raise.day).map(raise => PlannedRaise {
    minimum: raise.approval.minimum,
    day: raise.day,
    approved_by: account.name_of(db, raise.approval.by),
    stranded_when_approved: raise.approval.split.stranded,
    needs_counts_from: counts_needed(raise, in_use),
    why_held: why_held(raise),
  })
}

fn counts_needed(raise: Raise, in_use: Count?) -> time.Date? {
  if raise.status is not :waiting { return none }
  if in_use is some(count) and not counts.are_stale(count, raise.day) { return none }
  raise.day.plus_days(-counts.days_until_stale)
}
