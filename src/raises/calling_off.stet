// Ending a raise before it starts.
part of raises

// `day` is the raise's day as she saw it.
export mutation call_off(
  edit db: State,
  edit tx: Tx,
  platform: Platform,
  minimum: AppVersion,
  day: time.Date,
  reason: Reason,
) {
  claim succeeds
    == (tx.role == Role.manager.rank()
      and (old db).raises.row(version_key(platform, minimum))?.day == day)
  claim if succeeds { db.raises.row(version_key(platform, minimum)) is none }

  access.permit(tx, :call_off)
  raise = db.raises.get(version_key(platform, minimum)) else fail calls.invalid(
    if db.minimum_of(platform) == minimum {
      "The raise to {minimum} has already started. To undo it, lower the minimum."
    } else {
      "The raise to {minimum} is no longer waiting or held. The history says what became of it."
    }
  )

  if raise.day != day {
    fail calls.invalid(
      "The raise to {minimum} has been moved to {day_name(raise.day)} since you looked. To call it off all the same, cancel and begin again."
    )
  }

  db.raises.remove(version_key(platform, minimum))
  db.record(edit tx, platform, :called_off(raise, reason))
  db.note_schedule_change(platform)
}
