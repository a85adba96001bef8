// Raises that a manager has approved for a later day.
import calls { Seen }
import time
import server/backend { Tx }
import ../share/platforms { Platform }
import ../share/scheduling { max_days_ahead }
import ../share/versions { AppVersion }
import ../share/wording { day_name }
import ./access
import ./account
import ./approvals { Basis }
import ./counts
import ./schedule { why_held }
import ./state { Count, Raise, Reason, State, version_key }

// What it strands now is in the plan's choice of the same minimum.
pub data PlannedRaise {
  key minimum: AppVersion,
  day: time.Date,
  approved_by: Text,
  stranded_when_approved: Int,
  needs_counts_from: time.Date?,  // if it's waiting, and the counts in use won't do
  why_held: Text?,
}

// The soonest comes first.
pub fn planned(db: State, platform: Platform) -> List<PlannedRaise> {
  in_use = db.count_in_use(platform)
  db.raises_of(platform).sorted_by(raise => raise.day).map(raise => PlannedRaise {
    minimum: raise.approval.minimum,
    day: raise.day,
    approved_by: account.name_of(db, raise.approval.by),
    stranded_when_approved: raise.approval.split.stranded,
    needs_counts_from: counts_needed(raise, in_use),
    why_held: why_held(raise),
  })
}

fn counts_needed(raise: Raise, in_use: Count?) -> time.Date? {
  if raise.status is not :waiting { return none }
  if in_use is some(count) and not counts.are_stale(count, raise.day) { return none }
  raise.day.plus_days(-counts.days_until_stale)
}

// If the release is already waiting or held, this moves it. An approval for today is
// `approvals.approve`. So this refuses a day that has begun, even while she was being asked, since
// she hasn't been told what starting at once would do.
export mutation schedule(
  edit db: State,
  edit tx: Tx,
  platform: Platform,
  minimum: AppVersion,
  day: time.Date,
  seen: Seen<Basis>,
) {
  approval = approvals.prepare(db, tx, platform, minimum, seen)
  if approval.is_lowering() {
    fail calls.invalid("Lowering the minimum is always immediate, so it can't be scheduled.")
  }

  check_day(db.day_at(tx.now), day)
  former_day = db.raises.get(version_key(platform, minimum))?.day
  if former_day == day {
    fail calls.invalid("{minimum} is already waiting for {day_name(day)}.")
  }

  // A raise that's put off will be checked on its new day.
  is_put_off = former_day is some(sooner) and sooner < day
  if not is_put_off { approvals.check_limit(approval) }
  check_order(db.raises_of(platform), minimum, day)

  raise = Raise { day, approval }
  db.raises.put(version_key(platform, minimum), raise)
  db.record(
    edit tx,
    platform,
    if former_day is some(was) { :moved(was, raise) } else { :scheduled(raise) },
  )
  db.note_schedule_change(platform)
  approvals.close_proposals_through(edit db, platform, minimum)
}

fn check_day(today: time.Date, day: time.Date) {
  if day <= today {
    fail calls.invalid("{day_name(day)} has already begun. Approve it for today, or a later day.")
  }

  if time.days_between(today, day) > max_days_ahead {
    fail calls.invalid("Choose a day that's at most {max_days_ahead} days ahead.")
  }
}

fn check_order(raises: [Raise], minimum: AppVersion, day: time.Date) {
  in_the_way = raises.first_where(other => {
    other.status is :waiting
      and ((other.approval.minimum < minimum and other.day >= day)
        or (other.approval.minimum > minimum and other.day <= day))
  })

  if in_the_way is some(other) {
    fail calls.invalid(
      "The raise to {other.approval.minimum} is waiting for {day_name(other.day)}, and a higher release must have a later day."
    )
  }
}

// `day` is the raise's day as she saw it.
export mutation call_off(
  edit db: State,
  edit tx: Tx,
  platform: Platform,
  minimum: AppVersion,
  day: time.Date,
  reason: Reason,
) {
  access.permit(tx, :call_off)
  raise = db.raises.get(version_key(platform, minimum)) else fail calls.invalid(
    if db.minimum_of(platform) == minimum {
      "The raise to {minimum} has already started. To undo it, lower the minimum."
    } else {
      "The raise to {minimum} is no longer waiting or held. The history says what became of it."
    }
  )

  if raise.day != day {
    fail calls.invalid(
      "The raise to {minimum} has been moved to {day_name(raise.day)} since you looked. To call it off all the same, cancel and begin again."
    )
  }

  db.raises.remove(version_key(platform, minimum))
  db.record(edit tx, platform, :called_off(raise, reason))
  db.note_schedule_change(platform)
}
