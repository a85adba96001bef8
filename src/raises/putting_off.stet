// "Put off all", which moves each of a platform's raises later by the same number of days.
part of raises

// Whether the manager may put off all of these raises, once she has seen the plan as it is. They
// may be over the limit.
spec fn may_put_off(db: State, platform: Platform, today: time.Date, days: Int) -> Bool {
  db.count_in_use(platform) is not none
    and db.limits.row(platform.name) is not none
    and (any key: VersionKey { key.0 == platform.name and db.raises.row(key) is not none })
    and every key: VersionKey {
      if key.0 == platform.name and db.raises.row(key) is some(raise) {
        1 <= time.days_between(today, raise.day) + days <= 365 and every other: VersionKey {
          if other.0 == platform.name and db.raises.row(other) is some(higher) {
            if raise.approval.minimum < higher.approval.minimum { raise.day < higher.day }
          }
        }
      }
    }
}

// Moves each of the platform's raises, whether it's waiting or held.
export mutation put_off_all(
  edit db: State,
  edit tx: Tx,
  platform: Platform,
  days: Delay,
  seen: Seen<Basis>,
) {
  claim if (old db).is_valid() {
    succeeds
      == (tx.role == Role.manager.rank()
        and seen.value.is_current(old db, platform)
        and may_put_off(old db, platform, (old db).day_at(tx.now), days))
  }

  // Either all of the platform's raises are put off by those days, in her name, or none is.
  claim every key: VersionKey {
    if succeeds and key.0 == platform.name and (old db).raises.row(key) is some(was) {
      db.raises.row(key) is some(now)
        and now.status is :waiting
        and (now.approval.minimum, now.approval.by) == (was.approval.minimum, tx.user_id)
        and time.days_between(was.day, now.day) == days
    } else {
      db.raises.row(key) == (old db).raises.row(key)
    }
  }

  // No minimum changes, and no raise is left to start today.
  claim every name: Text { db.approvals.row(name) == (old db).approvals.row(name) }
  claim if succeeds {
    every key: VersionKey {
      if key.0 == platform.name and db.raises.row(key) is some(now) {
        (old db).day_at(tx.now) < now.day
      }
    }
  }

  // They all wait now, even one that was held, and the higher of two has the later day.
  claim if succeeds {
    every key: VersionKey {
      every other: VersionKey {
        if key.0 == other.0 == platform.name
            and (db.raises.row(key), db.raises.row(other)) is (some(low), some(high)) {
          if low.approval.minimum < high.approval.minimum { low.day < high.day }
        }
      }
    }
  }

  access.permit(tx, :put_off)
  approvals.check_seen(db, platform, seen, :putting_off)
  moves = moves_for(db, tx, platform, days, seen)
  highest = moves.last() else fail calls.invalid("There are no raises to put off.")
  check_order_once_put_off(moves)

  save_moves(edit db, moves)
  record_moves(edit db, edit tx, platform, moves)
  db.note_schedule_change(platform)
  approvals.close_proposals_through(edit db, platform, highest.now.approval.minimum)
}

data Move { key: VersionKey, was: Raise, now: Raise }

// The lowest comes first.
fn moves_for(db: State, tx: Tx, platform: Platform, days: Delay, seen: Seen<Basis>) -> List<Move> {
  claim if succeeds {
    every key: VersionKey {
      result.any(it => it.key == key) == (key.0 == platform.name and db.raises.row(key) is not none)
    }
  }

  claim if succeeds {
    every move in result { move.is_true(db, tx, platform, days) }
  }

  claim if fails
      and db.is_valid()
      and tx.role == Role.manager.rank()
      and seen.value.is_current(db, platform) {
    not may_put_off(db, platform, db.day_at(tx.now), days)
  }

  var moves = List<Move>()
  keys = db.raises.keys_in(:under(platform.name))
  for done, key in keys {
    invariant moves.map(it => it.key) == keys[..done]
    invariant every move in moves { move.is_true(db, tx, platform, days) }

    was = db.raises.get(key) else panic("its key was just read")
    prove key.0 == platform.name and db.raises.row(key) == was
    prove if db.is_valid() {
      db.releases.row(version_key(platform, was.approval.minimum)) is not none
        and db.approvals.row(platform.name)?.minimum != was.approval.minimum
    }

    approval = approvals.prepare(db, tx, platform, was.approval.minimum, seen)
    day = day_once_put_off(was, days, db.day_at(tx.now))
    moves.push(Move { key, was, now: Raise { day, approval } })
  }

  moves
}

// All that rules.stet and the claims above need to know of a move.
spec fn Move.is_true(self, db: State, tx: Tx, platform: Platform, days: Int) -> Bool {
  Raise { day, approval, status } = @now
  today = db.day_at(tx.now)
  db.raises.row(@key) == @was
    and status is :waiting
    and time.days_between(@was.day, day) == days
    and @was.day < day
    and today < day
    and 1 <= time.days_between(today, @was.day) + days <= 365
    and time.days_between(today, day) <= 365
    and (approval.minimum, approval.by, approval.at) == (@was.approval.minimum, tx.user_id, tx.now)
    and approval.counts_seen == db.counts.count_under(platform.name)
    and db.gives_figures(platform, approval)
}

fn day_once_put_off(raise: Raise, days: Delay, today: time.Date) -> time.Date {
  claim succeeds == (1 <= time.days_between(today, raise.day) + days <= 365)
  claim if succeeds {
    time.days_between(raise.day, result) == days
      and raise.day < result
      and today < result
      and time.days_between(today, result) <= 365
  }

  day = raise.day.plus_days(days) else panic("a raise is at most a year ahead")
  proof time.date_round_trip_from_day(time.epoch_day(raise.day) + days)
  proof time.epoch_day_is_monotonic(raise.day, day)
  proof time.epoch_day_is_monotonic(today, day)

  name: Text = "The raise to {raise.approval.minimum} would be put off to {day_name(day)}"
  if day <= today { fail calls.invalid("{name}, which has already begun.") }
  if time.days_between(today, day) > max_days_ahead {
    fail calls.invalid("{name}, which is over {max_days_ahead} days ahead.")
  }

  day
}

// A held raise may have an earlier day than a lower one, but not once they both wait.
fn check_order_once_put_off(moves: [Move]) {
  claim succeeds == every low in moves {
    every high in moves {
      if low.now.approval.minimum < high.now.approval.minimum { low.now.day < high.now.day }
    }
  }

  for move in moves {
    low = move.now
    high = moves.first_where(it => are_out_of_order(low, it.now))?.now else continue
    fail calls.invalid(
      "The raise to {high.approval.minimum} would wait for {day_name(high.day)} and the raise to {low.approval.minimum} for {day_name(low.day)}, but a higher release must have a later day. Move or call off one of them first."
    )
  }
}

fn save_moves(edit db: State, moves: [Move]) {
  claim every key: VersionKey {
    if moves.any(it => it.key == key) {
      moves.any(it => it.key == key and db.raises.row(key) == it.now)
    } else {
      db.raises.row(key) == (old db).raises.row(key)
    }
  }

  for done, move in moves {
    invariant every key: VersionKey {
      if moves[..done].any(it => it.key == key) {
        moves[..done].any(it => it.key == key and db.raises.row(key) == it.now)
      } else {
        db.raises.row(key) == (old db).raises.row(key)
      }
    }

    db.raises.put(move.key, move.now)
  }
}

// Since they're in order, the lowest is the soonest.
fn record_moves(edit db: State, edit tx: Tx, platform: Platform, moves: [Move]) {
  for done, move in moves {
    invariant db.history.count_in(:under(platform.name))
      == (old db).history.count_in(:under(platform.name)) + done

    db.record(edit tx, platform, :moved(move.was.day, move.now))
  }
}
