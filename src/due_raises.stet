// What happens by itself: as its day begins, a raise starts or is held. The history credits this to
// "the schedule".
//
// Each check is a change of its own, with no caller. rules.stet lets nothing else change the plan
// while one is due, so a late check sees the plan just as it was when the day began.
import tasks
import server/backend { Tx }
import server/jobs
import server/rules
import ../share/platforms { Platform }
import ../share/scheduling { HoldReason }
import ./approvals
import ./counts
import ./groups
import ./state { Approval, Check, Raise, State, database, version_key }

// Runs until the server stops.
pub fn run() {
  jobs.when_due(database, db => db.schedules.times(it => it.checks), check_named)
}

fn check_named(edit db: State, edit tx: Tx, name: Str) {
  check_next(edit db, edit tx, Platform.from_name(name) else panic("a schedule is a platform's"))
}

// For a start, which may follow days off, or a change of the bank's zone or of its clocks.
pub fn catch_up() {
  for platform in Platform.all {
    saved = database.state().schedules.get(platform.name) else continue
    if saved.next_check != database.state().next_check(platform) {
      database.change(rules.no_caller(), (db, _) => db.note_schedule_change(platform))
    }

    while database.change(rules.no_caller(), (db, tx) => check_next(edit db, edit tx, platform)) {}
  }
}

// Holds a request for the moment that `run` takes, so that it isn't refused for coming first. It
// gives up if the check can't be saved, so that the plan can still be read.
pub fn wait_for_checks() {
  for _ in 0..60 {
    now = Clock.now()
    schedules = database.state().schedules.all().values()
    is_due = schedules.any(it => it.next_check is some(at) and at <= now)
    if not is_due or tasks.sleep(50ms) is not :woke { return }
  }
}

// Returns whether a raise was due.
fn check_next(edit db: State, edit tx: Tx, platform: Platform) -> ignorable Bool {
  raise = db.next_raise(platform) else return false
  if raise.day > db.day_at(tx.now) { return false }

  key = version_key(platform, raise.approval.minimum)
  if db.raises.get(key) != raise { panic("a raise is filed under its own version") }
  if db.minimum_of(platform) is some(current) and raise.approval.minimum <= current {
    panic("a raise is above the minimum")
  }

  found = check_of(db, platform, raise)
  if found is some(check)
      and check.split.stranded <= check.limit
      and not counts.are_stale(check.count, raise.day) {
    approvals.take_effect(edit db, edit tx, platform, Approval {
      ..raise.approval,
      number: db.last_approval(platform) + 1,
      was: db.minimum_of(platform),
      count: check.count,
      split: check.split,
      limit: check.limit,
      started_on: raise.day,
    })
  } else {
    held = Raise { ..raise, status: :held(found) }
    db.raises.put(key, held)
    db.record(edit tx, platform, :held(held))
    db.note_schedule_change(platform)
  }

  true
}

// Returns none if no counts stand.
fn check_of(db: State, platform: Platform, raise: Raise) -> Check? {
  count = try db.count_in_use(platform)
  lines = db.lines_of(platform, count)
  Check {
    count,
    split: groups.split(lines, db.releases_of(platform), raise.approval.minimum),
    limit: db.limit_of(platform) else panic("a raise needs a limit, which can't be taken away"),
  }
}

// Returns none for a raise that's waiting.
pub fn why_held(raise: Raise) -> List<HoldReason>? {
  :held(found) = raise.status else return none
  Check { count, split, limit } = found else return [:no_counts]
  var reasons = List<HoldReason>()
  if split.stranded > limit {
    reasons.push(:over_limit(split.stranded, split.stranded - limit))
  }

  if counts.are_stale(count, raise.day) {
    reasons.push(:old_counts(count.date, counts.days_until_stale))
  }

  reasons
}
