// These tests break each rule and invariant in rules.stet on purpose. The mutations never do, so
// nothing else would notice if a rule were weakened or removed.
import ../share/versions { app, os }

fn put_release(edit db: State, version: Str, oldest_system: Str, platform: Platform = :android) {
  release = Release {
    version: app(version),
    oldest_system: os(oldest_system),
    released_on: time.date(Moment.epoch()),
  }

  db.releases.put(version_key(platform, release.version), release)
}

fn put_event(edit db: State, id: Str, by: Str) {
  action = Action.listed(copy db.releases_of(:android)[0])
  db.history.put(("android", id), Event { action, by, at: Moment.epoch() })
}

fn put_team_event(edit db: State, id: Str, by: Str, at: Moment = Moment.epoch()) {
  person = Named { id: by, name: by }
  db.team_history.put(id, TeamEvent { action: :enabled, by: person, whom: person, at })
}

fn put_count(edit db: State, number: Int, customers: Customers, status: CountStatus = :standing) {
  at = Moment.epoch()
  key = ("android", number)
  date = time.date(at - 24h * (3 - number))
  db.counts.put(key, Count { number, date, total: customers, by: "ann", at, status })
  db.lines.put(key, [Line { release: app("4.0"), system: os("8"), customers }])
}

fn put_proposal(edit db: State, minimum: Str, by: Str) {
  proposal = Proposal {
    id: minimum,
    minimum: app(minimum),
    reason: "Fixes",
    by,
    at: Moment.epoch(),
  }

  db.proposals.put(version_key(:android, proposal.minimum), proposal)
}

// With the true figures.
fn approval_of(db: State, minimum: Str) -> Approval {
  Approval {
    number: db.last_approval(:android) + 1,
    minimum: app(minimum),
    was: db.minimum_of(:android),
    count: db.count_in_use(:android) else panic("there are counts"),
    counts_seen: 2,
    split: groups.split(db.lines_in_use(:android), db.releases_of(:android), app(minimum)),
    limit: 9,
    by: "ann",
    at: Moment.epoch(),
  }
}

fn record_approval(edit db: State, approval: Approval, platform: Platform = :android) {
  event = Event { action: :approved(approval), by: "ann", at: Moment.epoch() }
  db.history.put((platform.name, "approved {approval.minimum}"), event)
}

fn save_approval(edit db: State, approval: Approval) {
  db.approvals.put("android", approval)
  record_approval(edit db, approval)
}

fn put_approval(edit db: State, minimum: Str) { save_approval(edit db, approval_of(db, minimum)) }

const only_on_ios = "7.0"

// A minimum of 5.0 would strand ten Android customers here, which is one too many. It wouldn't by
// iOS's release or its limit.
fn starting_state() -> State {
  var db = State {}
  put_release(edit db, "4.0", "7")
  put_release(edit db, "5.0", "9")
  put_count(edit db, 1, 5, :withdrawn)
  put_count(edit db, 2, 10)
  put_release(edit db, "4.5", "8")
  db.limits.put("android", 9)
  put_release(edit db, only_on_ios, "1", :ios)
  db.limits.put("ios", 99)
  put_proposal(edit db, "5.0", "bo")
  put_event(edit db, "1", "bo")
  put_team_event(edit db, "1", "bo")
  db
}

// Returns the name of the rule that stops Ann from making this edit, if any does. The edit is given
// an entry in Android's history, and in the team's.
fn broken_rule(role: Role, make_edit: fn(edit State)) -> Text? {
  broken_from(starting_state(), role, make_edit)
}

fn broken_from(before: State, role: Role, make_edit: fn(edit State)) -> Text? {
  broken_unrecorded(before, role, db => {
    make_edit(edit db)
    put_event(edit db, "this edit", "ann")
    put_team_event(edit db, "this edit", "ann")
  })
}

fn broken_unrecorded(before: State, role: Role, make_edit: fn(edit State)) -> Text? {
  var after = copy before, tx = saved_state.fake_tx("ann", Moment.epoch(), role.rank())
  make_edit(edit after)
  saved_state.run_rules(before, after, edit tx)
  tx.broken_rule.map(error => "{error.text()}")
}

fn expect_only(allowed: Role, rule: Str, make_edit: fn(edit State)) {
  for role in Role.all {
    expect broken_rule(role, make_edit) == if role == allowed { none } else { some(Text(rule)) }
  }
}

test "only an admin can set someone else's name" {
  expect broken_rule(:viewer, db => db.names.put("ann", "Ann")) is none
  expect_only(:admin, "only an admin can set someone else's name", db => db.names.put("bo", "Bo"))
}

test "the server itself may change only a name that's repeated" {
  var before = starting_state()
  for (id, name) in [("bo", "Bo"), ("mia", "Mia"), ("other", "mia")] { before.names.put(id, name) }
  (caller, id) = (each("", "ann"), each("bo", "other"))
  var after = copy before, tx = saved_state.fake_tx(caller, Moment.epoch())
  after.names.put(id, "Mia 2")
  saved_state.run_rules(before, after, edit tx)
  expect (tx.broken_rule is none) == (caller == "" and id == "other")
}

test "no account is given another's name" {
  var before = starting_state()
  before.names.put("mia", "Mia Park")
  rule = "no account is given another's name"
  expect broken_from(before, :admin, db => db.names.put("bo", " mia  PARK ")) == rule
  expect broken_from(before, :viewer, db => db.names.put("ann", "Mia Park")) == rule
  expect broken_from(before, :admin, db => db.names.put("mia", "MIA PARK")) is none
  expect broken_from(before, :admin, db => db.names.put("bo", "MiaPark")) is none
}

test "the team history is only added to, in one's own name and at the true time" {
  is_false = "the team history says who acted, and when"
  expect broken_rule(:admin, db => put_team_event(edit db, "2", "bo")) == is_false
  expect broken_rule(:admin, db => put_team_event(edit db, "2", "ann", Moment.epoch() + 1s))
    == is_false
  is_rewritten = "the team history is never rewritten"
  expect broken_rule(:admin, db => put_team_event(edit db, "1", "ann")) == is_rewritten
  expect broken_rule(:admin, db => db.team_history.remove("1")) == is_rewritten
}

test "an admin's change to the team gets an entry in its history" {
  expect broken_unrecorded(starting_state(), :admin, db => db.names.put("bo", "Bo"))
    == "an admin's change to the team gets an entry in its history"
}

test "only a developer changes releases" {
  rule = "only a developer changes releases"
  expect_only(:developer, rule, db => put_release(edit db, "6.0", "10"))
  expect_only(:developer, rule, db => put_release(edit db, "5.0", "8"))
  expect_only(:developer, rule, db => db.releases.remove(version_key(:android, app("5.0"))))
}

test "only an analyst changes counts" {
  rule = "only an analyst changes counts"
  expect_only(:analyst, rule, db => put_count(edit db, 3, 7))
  expect_only(:analyst, rule, db => put_count(edit db, 2, 10, :withdrawn))
}

test "saved counts are never rewritten" {
  rule = "saved counts are never rewritten"
  expect broken_rule(:analyst, db => put_count(edit db, 2, 11)) == rule
  expect broken_rule(:analyst, db => put_count(edit db, 1, 5, :standing)) == rule
  expect broken_rule(:analyst, db => db.counts.remove(("android", 2))) == rule
  expect broken_rule(:analyst, db => db.lines.put(("android", 2), [])) == rule
}

test "no phone system of 100 or more is saved" {
  rule = "no phone system of 100 or more is saved"
  expect broken_rule(:developer, db => put_release(edit db, each("5.0", "6.0"), "100")) == rule
  expect broken_by_new_count((_, lines) => { lines[0].system = os("100") }) == rule
}

test "no date is saved before it has begun at the bank" {
  rule = "no date is saved before it has begun at the bank"
  var before = starting_state()
  before.time_zone = "America/New_York"  // It's still the day before there.
  expect broken_from(before, :developer, db => put_release(edit db, each("5.0", "6.0"), "8"))
    == rule
  expect broken_from(before, :analyst, db => put_count(edit db, 3, 7)) == rule
}

test "no user changes the time zone" {
  expect broken_rule(each(Role.all), db => { db.time_zone = "Asia/Tokyo" })
    == "no user changes the time zone"
}

test "only the manager sets the limit" {
  expect_only(:manager, "only the manager sets the limit", db => db.limits.put("android", 99))
}

test "a developer proposes, and only they, the manager or a start close it" {
  rule = "a developer proposes, and only they, the manager or a start close it"
  expect_only(:developer, rule, db => put_proposal(edit db, "4.5", "ann"))
  expect_only(:manager, rule, db => db.proposals.remove(version_key(:android, app("5.0"))))
  expect broken_rule(:developer, db => put_proposal(edit db, "4.5", "bo")) == rule
  expect broken_rule(:developer, db => put_proposal(edit db, "5.0", "ann")) == rule
}

test "only the manager approves" {
  expect_only(:manager, "only the manager approves", db => put_approval(edit db, "4.5"))
}

test "no counts have arrived since the manager looked" {
  expect broken_rule(:manager, db => save_approval(edit db, Approval {
    ..approval_of(db, "4.5"),
    counts_seen: 1,
  })) == "no counts have arrived since the manager looked"
}

test "each approval takes the next number" {
  var before = starting_state()
  put_approval(edit before, "4.5")
  misnumbered = Approval { ..approval_of(before, "4.0"), number: each(0, 1, 3) }
  expect broken_from(before, :manager, db => save_approval(edit db, misnumbered))
    == "each approval takes the next number"
}

test "the minimum is never raised past the limit, even if the limit goes up with it" {
  rule = "the minimum is never raised past the limit"
  expect broken_rule(:manager, db => put_approval(edit db, "5.0")) == rule
  expect broken_rule(:manager, db => {
    db.limits.put("android", 10)
    put_approval(edit db, "5.0")
  }) == rule
}

test "a minimum that's over the limit can be lowered, but not approved again" {
  var before = starting_state()
  put_release(edit before, "6.0", "9")
  put_approval(edit before, "6.0")
  expect broken_from(before, :manager, db => put_approval(edit db, "5.0")) is none
  expect broken_from(before, :manager, db => put_approval(edit db, "6.0"))
    == "the minimum is never raised past the limit"
}

test "an approval is saved with the true figures" {
  db = starting_state()
  honest = approval_of(db, "4.5")
  expect honest.split == Split { can_update: 10 }
  for untrue in [
    Approval { ..honest, count: copy db.counts_of(:android)[0] },
    Approval { ..honest, count: Count { ..honest.count, total: 11 } },
    Approval { ..honest, split: Split { unaffected: 10 } },
    Approval { ..honest, limit: 99 },
    Approval { ..honest, was: app("4.0") },
    Approval { ..honest, by: "bo" },
    Approval { ..honest, at: honest.at + 1s },
  ] {
    expect broken_rule(:manager, after => save_approval(edit after, untrue))
      == "an approval is saved with the true figures"
  }
}

test "the history has every approval, just as it was saved, and no other" {
  approval = approval_of(starting_state(), "4.5")
  is_missing = "every approval is in the history"
  expect broken_rule(:manager, db => db.approvals.put("android", approval)) == is_missing
  expect broken_rule(:manager, db => {
    db.approvals.put("android", approval)
    record_approval(edit db, Approval { ..approval, limit: 99 })
  }) == is_missing

  is_made_up = "the history has no approval that wasn't made"
  expect broken_rule(each(Role.all), db => record_approval(edit db, approval)) == is_made_up
  expect broken_rule(:manager, db => {
    db.approvals.put("android", approval)
    record_approval(edit db, approval, :ios)
  }) == is_made_up

  var approved = starting_state()
  approved.approvals.put("android", approval)
  expect broken_from(approved, :manager, db => record_approval(edit db, approval)) == is_made_up
}

test "each change to a plan gets an entry in its own platform's history" {
  (before, rule) = (starting_state(), "each change to a plan gets an entry in its history")
  expect broken_unrecorded(before, :developer, db => put_release(edit db, "6.0", "9")) == rule
  expect broken_unrecorded(before, :analyst, db => put_count(edit db, 3, 7)) == rule
  expect broken_unrecorded(before, :manager, db => db.limits.put("android", 1)) == rule
  expect broken_unrecorded(before, :developer, db => put_proposal(edit db, "4.5", "ann")) == rule
  expect broken_rule(:manager, db => db.limits.put("ios", 1)) == rule
}

test "the history is only added to, in one's own name" {
  role = each(Role.all)
  expect broken_rule(role, db => put_event(edit db, "2", "ann")) is none
  expect broken_rule(role, db => put_event(edit db, "2", "bo")) == "the history names whoever acted"
  rule = "the history is never rewritten"
  expect broken_rule(role, db => put_event(edit db, "1", "ann")) == rule
  expect broken_rule(role, db => db.history.remove(("android", "1"))) == rule
}

// ## Scheduled raises

// With the true figures. Today is day 0.
fn raise_of(db: State, minimum: Str, day: Int) -> Raise {
  approval = Approval { ..approval_of(db, minimum), number: 0 }
  Raise { day: time.date(Moment.epoch() + 24h * day), approval }
}

fn save_raise(edit db: State, raise: Raise) {
  db.raises.put(version_key(:android, raise.approval.minimum), raise)
  db.note_schedule_change(:android)
}

fn put_raise(edit db: State, minimum: Str, day: Int) {
  save_raise(edit db, raise_of(db, minimum, day))
}

test "only the manager changes a raise, until its day's check" {
  expect_only(:manager, "only the manager changes a raise, until its day's check", db => {
    put_raise(edit db, "4.5", each(1, 365))
  })
}

test "a raise is scheduled 1 to 365 days ahead" {
  expect broken_rule(:manager, db => put_raise(edit db, "4.5", each(0, 366)))
    == "a raise is scheduled 1 to 365 days ahead"
}

test "a raise is scheduled on the true figures, as she saw them" {
  db = starting_state()
  honest = raise_of(db, "4.5", 5)
  for untrue in [
    Raise { ..honest, approval: Approval { ..honest.approval, counts_seen: 1 } },
    Raise { ..honest, approval: Approval { ..honest.approval, limit: 99 } },
    Raise { ..honest, approval: Approval { ..honest.approval, by: "bo" } },
  ] {
    expect broken_rule(:manager, after => save_raise(edit after, untrue))
      == "a raise is scheduled on the true figures, as she saw them"
  }
}

test "a raise is scheduled over the limit only to put it off" {
  rule = "a raise is scheduled over the limit only to put it off"
  expect broken_rule(:manager, db => put_raise(edit db, "5.0", 5)) == rule

  var before = starting_state()
  put_raise(edit before, "5.0", 5)
  expect broken_from(before, :manager, db => put_raise(edit db, "5.0", 6)) is none
  expect broken_from(before, :manager, db => put_raise(edit db, "5.0", 4)) == rule
}

test "each change to the schedule is counted, and gets an entry" {
  rule = "each change to the schedule is counted"
  expect broken_rule(:manager, db => {
    put_raise(edit db, "4.5", 5)
    db.schedules.remove("android")
  }) == rule

  var before = starting_state()
  put_raise(edit before, "4.5", 5)
  expect broken_from(before, :manager, db => db.schedules.remove("android")) == rule
  expect broken_unrecorded(starting_state(), :manager, db => put_raise(edit db, "4.5", 5))
    == "each change to a plan gets an entry in its history"
}

// This raise's day has begun.
fn state_with_raise_due(minimum: Str, day: Int = 0) -> State {
  var db = starting_state()
  put_raise(edit db, minimum, day)
  db
}

fn broken_by_schedule(before: State, make_edit: fn(edit State)) -> Text? {
  var after = copy before, tx = saved_state.fake_tx("", Moment.epoch())
  make_edit(edit after)
  after.note_schedule_change(:android)
  put_event(edit after, "this edit", "")
  saved_state.run_rules(before, after, edit tx)
  tx.broken_rule.map(error => "{error.text()}")
}

fn start_of(db: State, minimum: Str, day: Int = 0) -> Approval {
  Approval { ..approval_of(db, minimum), started_on: time.date(Moment.epoch() + 24h * day) }
}

fn save_start(edit db: State, start: Approval) {
  db.approvals.put("android", start)
  db.raises.remove(version_key(:android, start.minimum))
  db.history.put(("android", "start"), Event { action: :approved(start), by: "", at: start.at })
}

fn hold(edit db: State, minimum: Str) {
  Approval { count, split, limit, .. } = approval_of(db, minimum)
  hold_on(edit db, minimum, Check { count, split, limit })
}

fn hold_on(edit db: State, minimum: Str, found: Check?) {
  _ = db.raises.update(version_key(:android, app(minimum)), raise => {
    raise.status = :held(found)
  })
}

test "a raise starts only as it was approved, once its day has begun" {
  rule = "a raise starts only as it was approved, once its day has begun"
  due = state_with_raise_due("4.5")
  honest = start_of(due, "4.5")
  expect broken_by_schedule(due, db => save_start(edit db, honest)) is none
  expect broken_from(due, each(Role.all), db => save_start(edit db, honest)) == rule
  for untrue in [start_of(due, "4.0"), start_of(due, "4.5", -1), Approval { ..honest, by: "bo" }] {
    expect broken_by_schedule(due, db => save_start(edit db, untrue)) == rule
  }

  var held = copy due
  hold(edit held, "4.5")
  expect broken_by_schedule(held, db => save_start(edit db, honest)) == rule
  expect broken_by_schedule(starting_state(), db => save_start(edit db, honest)) == rule
  early = state_with_raise_due("4.5", 1)
  expect broken_by_schedule(early, db => save_start(edit db, start_of(db, "4.5", 1))) == rule
  expect broken_by_schedule(due, db => put_approval(edit db, "4.5")) == "only the manager approves"
}

test "no raise starts by itself over the limit, or on old counts" {
  rule = "no raise starts by itself over the limit, or on old counts"
  over = state_with_raise_due("5.0")
  expect broken_by_schedule(over, db => save_start(edit db, start_of(db, "5.0"))) == rule

  var due = state_with_raise_due("4.5")
  age = each(30, 31)
  _ = due.counts.update(("android", 2), count => {
    count.date = time.date(Moment.epoch() - 24h * age)
  })

  expect broken_by_schedule(due, db => save_start(edit db, start_of(db, "4.5")))
    == if age == 30 { none } else { some(Text(rule)) }
}

test "the schedule holds only a raise that's due, and ends only what a start passes" {
  rule = "only the manager changes a raise, until its day's check"
  (due, key) = (state_with_raise_due("4.5"), version_key(:android, app("4.5")))
  expect broken_by_schedule(state_with_raise_due("5.0"), db => hold(edit db, "5.0")) is none
  expect broken_by_schedule(state_with_raise_due("5.0", 1), db => hold(edit db, "5.0")) == rule
  expect broken_by_schedule(due, db => db.raises.remove(key)) == rule
  expect broken_by_schedule(due, db => put_raise(edit db, "4.5", 9)) == rule
  expect broken_by_schedule(due, db => {
    save_start(edit db, start_of(db, "4.5"))
    db.proposals.remove(version_key(:android, app("5.0")))
  }) == "a developer proposes, and only they, the manager or a start close it"
}

test "a raise is held only if it fails its check, on the true figures" {
  rule = "a raise is held only if it fails its check, on the true figures"
  due = state_with_raise_due("4.5")
  Approval { count, limit, .. } = approval_of(due, "4.5")
  expect broken_by_schedule(due, db => hold(edit db, "4.5")) == rule
  untrue = each(none, some(Check { count, split: Split { stranded: 10 }, limit }))
  expect broken_by_schedule(due, db => hold_on(edit db, "4.5", untrue)) == rule
}

test "nothing changes a plan between the start of a raise's day and its check" {
  var before = state_with_raise_due("4.5")
  is_checked = each(false, true)
  if is_checked { hold(edit before, "4.5") }
  for broken in [
    broken_from(before, :analyst, db => put_count(edit db, 3, 7)),
    broken_from(before, :manager, db => db.limits.put("android", 99)),
    broken_from(before, :developer, db => put_release(edit db, "4.5", "9")),
  ] {
    expect broken.map(it => it.contains("a raise is being checked"))
      == if is_checked { none } else { some(true) }
  }
}

// ## How the rows agree

// Adds a third set of counts, after spoiling it.
fn broken_by_new_count(spoil: fn(edit Count, edit List<Line>)) -> Text? {
  broken_rule(:analyst, db => {
    put_count(edit db, 3, 7)
    key = ("android", 3)
    var count = db.counts.get(key) else panic("it was just put")
    var lines = db.lines_of(:android, count)
    spoil(edit count, edit lines)
    db.counts.put(key, count)
    db.lines.put(key, lines)
  })
}

test "a release is filed under its own version" {
  expect broken_rule(:developer, db => {
    db.releases.put(version_key(:android, app("6.0")), copy db.releases_of(:android)[0])
  }) == "a release is filed under its own version"
}

test "a set of counts has its number, its lines and their total" {
  rule = "a set of counts has its number, its lines and their total"
  expect broken_by_new_count((count, _) => { count.total = 8 }) == rule
  expect broken_by_new_count((count, _) => { count.number = 2 }) == rule
  expect broken_by_new_count((_, lines) => lines.clear()) == rule
  expect broken_rule(:analyst, db => {
    put_count(edit db, 3, 7)
    db.lines.remove(("android", 3))
  }) == rule
}

test "counts that stand name only their own platform's listed releases" {
  rule = "counts that stand name only listed releases"
  expect broken_by_new_count((_, lines) => { lines[0].release = app("4.5") }) is none
  expect broken_by_new_count((_, lines) => { lines[0].release = app("40.0") }) == rule
  expect broken_by_new_count((_, lines) => { lines[0].release = app(only_on_ios) }) == rule
  expect broken_rule(:developer, db => db.releases.remove(version_key(:android, app("4.0"))))
    == "a release in counts that stand isn't removed"
}

test "a date has one set of counts that stands" {
  [withdrawn, standing] = starting_state().counts_of(:android) else panic("there are two")
  expect broken_by_new_count((count, _) => { count.date = withdrawn.date }) is none
  expect broken_by_new_count((count, _) => { count.date = standing.date })
    == "a date has one set of counts that stands"
}

test "the minimum is a listed release" {
  expect broken_rule(:manager, db => put_approval(edit db, "4.2"))
    == "the minimum is a listed release"

  var before = starting_state()
  put_approval(edit before, "4.5")
  removal = version_key(:android, app("4.5"))
  expect broken_rule(:developer, db => db.releases.remove(removal)) is none
  expect broken_from(before, :developer, db => db.releases.remove(removal))
    == "the minimum's release isn't removed"
}

test "a raise is to a listed release above the minimum" {
  rule = "a raise is to a listed release above the minimum"
  expect broken_rule(:manager, db => put_raise(edit db, "4.2", 5)) == rule
  expect broken_rule(:manager, db => {
    put_raise(edit db, "4.5", 5)
    db.raises.put(version_key(:android, app("4.0")), raise_of(db, "4.5", 4))
  }) == rule

  var approved = starting_state()
  put_approval(edit approved, "4.5")
  expect broken_from(approved, :manager, db => put_raise(edit db, each("4.0", "4.5"), 5)) == rule

  var waiting = starting_state()
  put_raise(edit waiting, "4.5", 5)
  expect broken_from(
    waiting,
    :developer,
    db => db.releases.remove(version_key(:android, app("4.5"))),
  ) == "a raise's release isn't removed"
  expect broken_from(waiting, :manager, db => put_approval(edit db, "4.5"))
    == "the raises that the minimum reaches end"
}

test "of two raises that wait, the higher has the later day" {
  var before = starting_state()
  (first, second, is_higher) = each(("4.0", "4.5", true), ("4.5", "4.0", false))
  put_raise(edit before, first, 5)
  day = each(4, 5, 6)
  is_in_order = if is_higher { day > 5 } else { day < 5 }
  expect broken_from(before, :manager, db => put_raise(edit db, second, day))
    == if is_in_order {
      none
    } else {
      some(Text("of two raises that wait, the higher has the later day"))
    }
}
