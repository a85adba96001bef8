// Raises that a manager has approved for a later day.
import calls { Seen }
import time
import server/backend { Tx }
import ../share/platforms { Platform }
import ../share/versions { AppVersion }
import ../share/wording { day_name }
import ./account
import ./approvals { Basis }
import ./state { Raise, State, version_key }

const max_days_ahead = 365

// What it strands now is in the plan's choice of the same minimum.
pub data PlannedRaise {
  key minimum: AppVersion,
  day: time.Date,
  approved_by: Text,
  stranded_when_approved: Int,
}

// The soonest comes first.
pub fn planned(db: State, platform: Platform) -> List<PlannedRaise> {
  db.raises_of(platform).sorted_by(raise => raise.day).map(raise => PlannedRaise {
    minimum: raise.approval.minimum,
    day: raise.day,
    approved_by: account.name_of(db, raise.approval.by),
    stranded_when_approved: raise.approval.split.stranded,
  })
}

// An approval for today is `approvals.approve`. This refuses a day that has begun, even while she
// was being asked, since she hasn't been told what starting at once would do.
export mutation schedule(
  edit db: State,
  edit tx: Tx,
  platform: Platform,
  minimum: AppVersion,
  day: time.Date,
  seen: Seen<Basis>,
) {
  approval = approvals.prepare(db, tx, platform, minimum, seen)
  if approval.was is some(current) and minimum < current {
    fail calls.invalid("Lowering the minimum is always immediate, so it can't be scheduled.")
  }

  check_day(db.day_at(tx.now), day)
  if db.raises.has(version_key(platform, minimum)) {
    fail calls.invalid("{minimum} is already scheduled.")
  }

  approvals.check_limit(approval)
  check_order(db.raises_of(platform), minimum, day)

  raise = Raise { day, approval }
  db.raises.put(version_key(platform, minimum), raise)
  db.record(edit tx, platform, :scheduled(raise))
  db.note_schedule_change(platform)
  approvals.close_proposals_through(edit db, platform, minimum)
}

fn check_day(today: time.Date, day: time.Date) {
  if day <= today {
    fail calls.invalid("{day_name(day)} has already begun. Approve it for today, or a later day.")
  }

  if time.days_between(today, day) > max_days_ahead {
    fail calls.invalid("Choose a day that's at most {max_days_ahead} days ahead.")
  }
}

fn check_order(raises: [Raise], minimum: AppVersion, day: time.Date) {
  in_the_way = raises.first_where(other => {
    (other.approval.minimum < minimum and other.day >= day)
      or (other.approval.minimum > minimum and other.day <= day)
  })

  if in_the_way is some(other) {
    fail calls.invalid(
      "The raise to {other.approval.minimum} is waiting for {day_name(other.day)}, and a higher release must have a later day."
    )
  }
}
