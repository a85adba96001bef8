// Approving a raise for a later day, or moving one.
part of raises

// Whether the manager may approve this for that day, once she has seen the plan as it is.
spec fn may_wait(
  db: State,
  platform: Platform,
  minimum: AppVersion,
  today: time.Date,
  day: time.Date,
) -> Bool {
  count = db.count_in_use(platform) else return false
  limit = db.limits.row(platform.name) else return false
  own = db.raises.row(version_key(platform, minimum))
  stranded =
    groups.size_of(:stranded, db.lines_of(platform, count), db.releases_of(platform), minimum)
  db.releases.row(version_key(platform, minimum)) is not none
    and (if db.approvals.row(platform.name) is some(current) { current.minimum < minimum })
    and today < day
    and time.days_between(today, day) <= 365
    and own?.day != day
    and (stranded <= limit or (own is some(sooner) and sooner.day < day))
    and every other in db.raises_of(platform) {
      if other.status is :waiting {
        (if other.approval.minimum < minimum { other.day < day })
          and (if minimum < other.approval.minimum { day < other.day })
      }
    }
}

// If the release is already waiting or held, this moves it. An approval for today is
// `approvals.approve`. So this refuses a day that has begun, even while she was being asked, since
// she hasn't been told what starting at once would do.
export mutation schedule(
  edit db: State,
  edit tx: Tx,
  platform: Platform,
  minimum: AppVersion,
  day: time.Date,
  seen: Seen<Basis>,
) {
  claim succeeds
    == (tx.role == Role.manager.rank()
      and seen.value.is_current(old db, platform)
      and may_wait(old db, platform, minimum, (old db).day_at(tx.now), day))

  // It waits for the day that she chose, and the minimum stays.
  claim if succeeds {
    db.raises.row(version_key(platform, minimum)) is some(saved)
      and saved.status is :waiting
      and (saved.approval.minimum, saved.day) == (minimum, day)
      and db.approvals.row(platform.name) == (old db).approvals.row(platform.name)
  }

  // It changes only this platform's plan, which gets an entry in its history.
  claim if succeeds {
    db.history.count_in(:under(platform.name)) > (old db).history.count_in(:under(platform.name))
      and every key: VersionKey {
        (key == version_key(platform, minimum) or db.raises.row(key) == (old db).raises.row(key))
          and (key.0 == platform.name or db.proposals.row(key) == (old db).proposals.row(key))
      }
  }

  // Of two raises that wait, the higher has the later day.
  claim if succeeds {
    every key: VersionKey {
      if key.0 == platform.name and db.raises.row(key) is some(other) and other.status is :waiting {
        (if other.approval.minimum < minimum { other.day < day })
          and (if minimum < other.approval.minimum { day < other.day })
      }
    }
  }

  approval = approvals.prepare(db, tx, platform, minimum, seen)
  if approval.is_lowering() {
    fail calls.invalid("Lowering the minimum is always immediate, so it can't be scheduled.")
  }

  check_day(db.day_at(tx.now), day)
  former_day = db.raises.get(version_key(platform, minimum))?.day
  if former_day == day {
    fail calls.invalid("{minimum} is already waiting for {day_name(day)}.")
  }

  // A raise that's moved later will be checked on its new day.
  is_moved_later = former_day is some(sooner) and sooner < day
  if not is_moved_later { approvals.check_limit(approval) }
  raise = Raise { day, approval }
  check_order_once_scheduled(db.raises_of(platform), raise)

  db.raises.put(version_key(platform, minimum), raise)
  db.record(
    edit tx,
    platform,
    if former_day is some(was) { :moved(was, raise) } else { :scheduled(raise) },
  )
  db.note_schedule_change(platform)
  approvals.close_proposals_through(edit db, platform, minimum)
}

fn check_day(today: time.Date, day: time.Date) {
  if day <= today {
    fail calls.invalid("{day_name(day)} has already begun. Approve it for today, or a later day.")
  }

  if time.days_between(today, day) > max_days_ahead {
    fail calls.invalid("Choose a day that's at most {max_days_ahead} days ahead.")
  }
}

fn check_order_once_scheduled(raises: [Raise], raise: Raise) {
  in_the_way = raises.first_where(other => {
    other.status is :waiting and (are_out_of_order(other, raise) or are_out_of_order(raise, other))
  })

  if in_the_way is some(other) {
    fail calls.invalid(
      "The raise to {other.approval.minimum} is waiting for {day_name(other.day)}, and a higher release must have a later day."
    )
  }
}
