// These run after every change, whichever mutation made it. If one is broken, nothing is saved.
// Each `proved require` also has it proved that no mutation can break that rule.
//
// They name each role themselves, and don't ask access.stet, so that a slip there can't hide here.
part of state

pub State is saved_state.Stored {
  keeps_members = true
  keeps_jobs = true
  staff_role = Role.admin.rank()  // The lowest rank for an export that takes `Staff`.

  fn rules(before: State, after: State, edit tx: saved_state.Tx) {
    // A new table won't compile until it's listed here. Give it a function below.
    State {
      names: _,
      releases: _,
      counts: _,
      lines: _,
      limits: _,
      proposals: _,
      approvals: _,
      raises: _,
      schedules: _,
      history: _,
      team_history: _,
      time_zone: _,
    } = after

    rules_for_names(before, after, edit tx)
    rules_for_team_history(before, after, edit tx)
    rules_for_releases(before, after, edit tx)
    rules_for_counts(before, after, edit tx)             // and lines
    rules_for_systems_and_dates(before, after, edit tx)  // in releases and counts, and time_zone
    rules_for_limits(before, after, edit tx)
    rules_for_proposals(before, after, edit tx)
    rules_for_starts(before, after, edit tx)  // in approvals
    rules_for_approvals(before, after, edit tx)
    rules_for_raises(before, after, edit tx)  // and schedules
    rules_for_history(before, after, edit tx)

    // Only the tests that break a rule on purpose skip this. Keep it here, since it's what passes
    // those functions' `proved require` lines on to the mutations.
    if not tx.skips_proof {
      proved require if before.is_valid() { after.is_valid() }
    }
  }

  // A rule that ties two tables together can be broken from either side, so it has two guards.
  // Each `proved require` says that the guards above it are enough, even for rows that another
  // build saved. Keep it straight after them, and have it assume only the parts of `is_valid` that
  // it needs, or its proof may not be found.
  fn invariants(before: State, after: State, edit checks: saved_state.Checks) {
    State { releases, counts, lines, approvals, raises, .. } = after

    is_filed = releases.all_changes(before.releases, (key, _, now) => {
      now is not some(release) or key == key_under(key.0, release.version)
    })

    checks.guard_rule("a release is filed under its own version", is_filed)
    proved require if before.releases_are_filed_by_version() and checks.have_passed() {
      after.releases_are_filed_by_version()
    }

    totals_add_up = counts.all_changes(before.counts, (key, _, _) => after.adds_up(key))
    checks.guard_rule("a set of counts has its number, its lines and their total", totals_add_up)
    lines_add_up = lines.all_changes(before.lines, (key, _, _) => after.adds_up(key))
    checks.guard_rule("lines add up to their set's total", lines_add_up)
    proved require if before.counts_add_up() and checks.have_passed() { after.counts_add_up() }

    are_listed = counts.all_changes(before.counts, (key, _, _) => after.names_listed_releases(key))
    checks.guard_rule("counts that stand name only listed releases", are_listed)
    counted_stay = releases.all_changes(before.releases, (key, _, now) => {
      now is not none or not after.is_counted(key)
    })

    checks.guard_rule("a release in counts that stand isn't removed", counted_stay)
    proved require if before.counts_name_listed_releases()
        and before.releases_are_filed_by_version()
        and before.counts_add_up()
        and checks.have_passed() {
      after.counts_name_listed_releases()
    }

    dates_differ = counts.all_changes(before.counts, (key, _, _) => not after.repeats_a_date(key))
    checks.guard_rule("a date has one set of counts that stands", dates_differ)
    proved require if before.dates_have_one_set()
        and before.counts_add_up()
        and checks.have_passed() {
      after.dates_have_one_set()
    }

    is_listed = approvals.all_changes(before.approvals, (name, _, _) => after.lists_minimum(name))
    checks.guard_rule("the minimum is a listed release", is_listed)
    minimum_stays = releases.all_changes(before.releases, (key, _, _) => after.lists_minimum(key.0))
    checks.guard_rule("the minimum's release isn't removed", minimum_stays)
    proved require if before.minimums_are_listed()
        and before.raises_are_sound()
        and checks.have_passed() {
      after.minimums_are_listed()
    }

    are_raises = raises.all_changes(before.raises, (key, _, _) => after.is_sound_raise(key))
    checks.guard_rule("a raise is to a listed release above the minimum", are_raises)
    raised_stay = releases.all_changes(before.releases, (key, _, _) => after.is_sound_raise(key))
    checks.guard_rule("a raise's release isn't removed", raised_stay)
    passed_end = approvals.all_changes(before.approvals, (name, _, _) => {
      raises.keys_in(:under(name)).all(key => after.is_sound_raise(key))
    })

    checks.guard_rule("the raises that the minimum reaches end", passed_end)
    proved require if before.raises_are_sound() and checks.have_passed() {
      after.raises_are_sound()
    }

    // No other proof rests on this, so it isn't a part of `is_valid`.
    in_order = raises.all_changes(before.raises, (key, _, _) => {
      raises.keys_in(:under(key.0))
        .all(other => after.are_in_order(key, other) and after.are_in_order(other, key))
    })

    kept_in_order =
      checks.keeps_rule("of two raises that wait, the higher has the later day", in_order)
    proved require kept_in_order
  }
}

// ## The team

fn rules_for_names(before: State, after: State, edit tx: saved_state.Tx) {
  State { names, .. } = after

  only_own_name = names.all_changes(before.names, (member_id, was, now) => {
    // As it starts, the server itself numbers the names that an earlier build let repeat.
    is_repeated = was is some(name) and before.accounts_named(name) > 1
    member_id == tx.user_id or (tx.user_id == "" and is_repeated and now is not none)
  })

  tx.guard_rule(
    "only an admin can set someone else's name",
    only_own_name or tx.role == Role.admin.rank(),
  )

  // This isn't an invariant, since an earlier build's names may repeat until main numbers them.
  names_differ = names.all_changes(before.names, (_, _, now) => {
    now is not some(name) or after.accounts_named(name) == 1
  })

  kept_names_differ = tx.keeps_rule("no account is given another's name", names_differ)
  proved require kept_names_differ
}

fn rules_for_team_history(before: State, after: State, edit tx: saved_state.Tx) {
  State { names, team_history, .. } = after

  team_history_is_fixed = team_history.all_old_rows(before.team_history, _ => false)
  kept_team_history_is_fixed =
    tx.keeps_rule("the team history is never rewritten", team_history_is_fixed)
  proved require kept_team_history_is_fixed

  is_signed = team_history.all_changes(before.team_history, (_, _, now) => {
    now is not some(event) or (event.by.id == tx.user_id and event.at == tx.now)
  })

  kept_is_signed = tx.keeps_rule("the team history says who acted, and when", is_signed)
  proved require kept_is_signed

  // A rule can see the roles that were set, but not who was disabled or enabled.
  is_same_team =
    tx.members.new_roles().is_empty() and names.all_changes(before.names, (_, _, _) => false)
  has_team_entry = team_history.size() > before.team_history.size()
  tx.guard_rule(
    "an admin's change to the team gets an entry in its history",
    tx.role != Role.admin.rank() or is_same_team or has_team_entry,
  )
}

// ## Releases and counts

fn rules_for_releases(before: State, after: State, edit tx: saved_state.Tx) {
  State { releases, .. } = after
  is_developer = tx.role == Role.developer.rank()

  releases_by_developer = releases.all_changes(before.releases, (_, _, _) => is_developer)
  kept_releases_by_developer =
    tx.keeps_rule("only a developer changes releases", releases_by_developer)
  proved require kept_releases_by_developer
}

fn rules_for_counts(before: State, after: State, edit tx: saved_state.Tx) {
  State { counts, lines, .. } = after
  is_analyst = tx.role == Role.analyst.rank()

  counts_by_analyst = counts.all_changes(before.counts, (_, _, _) => is_analyst)
    and lines.all_changes(before.lines, (_, _, _) => is_analyst)
  kept_counts_by_analyst = tx.keeps_rule("only an analyst changes counts", counts_by_analyst)
  proved require kept_counts_by_analyst

  counts_are_fixed = lines.all_old_rows(before.lines, _ => false)
    and counts.all_changes(before.counts, (_, was, now) => keeps_figures(was, now))
  kept_counts_are_fixed = tx.keeps_rule("saved counts are never rewritten", counts_are_fixed)
  proved require kept_counts_are_fixed
}

// All that can happen to saved counts is that they stop standing.
fn keeps_figures(was: Count?, now: Count?) -> Bool {
  saved = was else return true
  saved.status is :standing and now is some(count) and Count { ..count, status: :standing } == saved
}

fn rules_for_systems_and_dates(before: State, after: State, edit tx: saved_state.Tx) {
  State { releases, counts, lines, time_zone, .. } = after

  // This isn't an invariant or a `where`, since an earlier build's Android 1200 has to open.
  systems_are_real = lines.all_changes(before.lines, (_, _, now) => {
    now is not some(saved) or saved.all(line => line.system.major < 100)
  })
    and releases.all_changes(before.releases, (_, _, now) => {
      now is not some(release) or release.oldest_system.major < 100
    })

  kept_systems_are_real = tx.keeps_rule("no phone system of 100 or more is saved", systems_are_real)
  proved require kept_systems_are_real

  tx.guard_rule("no user changes the time zone", time_zone == before.time_zone or tx.user_id == "")

  dates_have_begun = counts.all_changes(before.counts, (_, was, now) => {
    was is not none or now is not some(count) or count.date <= before.day_at(tx.now)
  })
    and releases.all_changes(before.releases, (_, _, now) => {
      now is not some(release) or release.released_on <= before.day_at(tx.now)
    })

  kept_dates_have_begun =
    tx.keeps_rule("no date is saved before it has begun at the bank", dates_have_begun)
  proved require kept_dates_have_begun
}

// ## Limits and proposals

fn rules_for_limits(before: State, after: State, edit tx: saved_state.Tx) {
  State { limits, .. } = after
  is_manager = tx.role == Role.manager.rank()

  limits_by_manager = limits.all_changes(before.limits, (_, _, _) => is_manager)
  kept_limits_by_manager = tx.keeps_rule("only the manager sets the limit", limits_by_manager)
  proved require kept_limits_by_manager
}

fn rules_for_proposals(before: State, after: State, edit tx: saved_state.Tx) {
  State { proposals, .. } = after
  is_developer = tx.role == Role.developer.rank()
  is_manager = tx.role == Role.manager.rank()

  own_proposals = proposals.all_changes(before.proposals, (key, was, now) => match now {
    some(proposal) => was is none and is_developer and proposal.by == tx.user_id
    none => is_manager or was?.by == tx.user_id or after.has_started_through(before, key)
  })

  kept_own_proposals = tx.keeps_rule(
    "a developer proposes, and only they, the manager or a start close it",
    own_proposals,
  )
  proved require kept_own_proposals
}

// ## Approvals
// A raise that the schedule starts is saved as an approval too, so it has to pass both of these.

fn rules_for_starts(before: State, after: State, edit tx: saved_state.Tx) {
  State { approvals, .. } = after
  is_schedule = tx.user_id == ""

  starts_as_approved = approvals.all_changes(before.approvals, (name, _, now) => {
    now is not some(start)
      or start.started_on is not some(day)
      or (is_schedule
        and before.is_due(key_under(name, start.minimum), tx.now)
        and before.has_approved(name, start, day))
  })

  kept_starts_as_approved = tx.keeps_rule(
    "a raise starts only as it was approved, once its day has begun",
    starts_as_approved,
  )
  proved require kept_starts_as_approved

  starts_safely = approvals.all_changes(before.approvals, (_, _, now) => {
    now is not some(start)
      or start.started_on is not some(day)
      or (start.split.stranded <= start.limit and time.days_between(start.count.date, day) <= 30)
  })

  kept_starts_safely =
    tx.keeps_rule("no raise starts by itself over the limit, or on old counts", starts_safely)
  proved require kept_starts_safely
}

fn rules_for_approvals(before: State, after: State, edit tx: saved_state.Tx) {
  State { approvals, history, .. } = after
  is_manager = tx.role == Role.manager.rank()

  approvals_by_manager =
    approvals.all_changes(before.approvals, (_, _, now) => is_manager or is_start(now))
  kept_approvals_by_manager = tx.keeps_rule("only the manager approves", approvals_by_manager)
  proved require kept_approvals_by_manager

  on_newest_counts = approvals.all_changes(before.approvals, (platform, _, approval) => {
    is_start(approval) or approval?.counts_seen == before.counts.count_under(platform)
  })

  kept_on_newest_counts =
    tx.keeps_rule("no counts have arrived since the manager looked", on_newest_counts)
  proved require kept_on_newest_counts

  in_sequence = approvals.all_changes(before.approvals, (_, was, now) => {
    now is some(approval) and i128(approval.number) == i128(was?.number else 0) + 1
  })

  kept_in_sequence = tx.keeps_rule("each approval takes the next number", in_sequence)
  proved require kept_in_sequence

  within_limit =
    approvals.all_changes(before.approvals, (name, was, now) => before.allows(name, was, now))
  kept_within_limit = tx.keeps_rule("the minimum is never raised past the limit", within_limit)
  proved require kept_within_limit

  true_figures = approvals.all_changes(before.approvals, (name, was, now) => {
    now is some(approval)
      and approval.was == was?.minimum
      and (is_start(now) or (approval.by, approval.at) == (tx.user_id, tx.now))
      and Platform.all.any(it => it.name == name and before.gives_figures(it, approval))
  })

  kept_true_figures = tx.keeps_rule("an approval is saved with the true figures", true_figures)
  proved require kept_true_figures

  approvals_recorded = approvals.all_changes(before.approvals, (_, _, now) => {
    after.times_recorded(before, now) == 1
  })

  kept_approvals_recorded = tx.keeps_rule("every approval is in the history", approvals_recorded)
  proved require kept_approvals_recorded

  records_are_real = history.all_changes(before.history, ((name, _), _, event) => {
    event?.approval() is not some(approval)
      or (approvals.get(name) == approval and before.approvals.get(name) != approval)
  })

  kept_records_are_real =
    tx.keeps_rule("the history has no approval that wasn't made", records_are_real)
  proved require kept_records_are_real
}

fn is_start(approval: Approval?) -> Bool { approval?.started_on is not none }

// Whether the named platform has the raise that this start says it is.
fn State.has_approved(self, name: Str, start: Approval, day: time.Date) -> Bool {
  raise = @raises.get(key_under(name, start.minimum)) else return false
  raise.day == day and (raise.approval.by, raise.approval.at) == (start.by, start.at)
}

// Whether the schedule has just started a raise to this release, or to a higher one.
fn State.has_started_through(self, before: State, key: VersionKey) -> Bool {
  start = @approvals.get(key.0) else return false
  is_start(start)
    and before.approvals.get(key.0) != start
    and key <= key_under(key.0, start.minimum)
}

// Whether the limit lets the named platform's minimum move from one approval to the next.
fn State.allows(self, name: Str, was: Approval?, now: Approval?) -> Bool {
  approval = now else return true
  (was is some(higher) and approval.minimum < higher.minimum)
    or Platform.all.any(it => it.name == name and @is_within_limit(it, approval.minimum))
}

fn State.is_within_limit(self, platform: Platform, minimum: AppVersion) -> Bool {
  count = @count_in_use(platform) else return false
  limit = @limit_of(platform) else return false
  groups.split(@lines_of(platform, count), @releases_of(platform), minimum).stranded <= limit
}

pub fn State.gives_figures(self, platform: Platform, approval: Approval) -> Bool {
  @count_in_use(platform) == approval.count
    and @limit_of(platform) == approval.limit
    and groups.split(@lines_of(platform, approval.count), @releases_of(platform), approval.minimum)
      == approval.split
}

pub fn State.times_recorded(self, before: State, approval: Approval?) -> i128 {
  @history.total_change(before.history, event => Int(event.approval() == approval))
}

fn Event.approval(self) -> Approval? {
  if @action is :approved(approval) { approval } else { none }
}

// ## Raises

fn rules_for_raises(before: State, after: State, edit tx: saved_state.Tx) {
  State { raises, schedules, .. } = after
  is_manager = tx.role == Role.manager.rank()
  is_schedule = tx.user_id == ""

  raises_by_manager = raises.all_changes(before.raises, (key, was, now) => match now {
    some(raise) if raise.status is :held(_) => is_schedule
      and before.is_due(key, tx.now)
      and was == Raise { ..raise, status: :waiting }
    some(_) => is_manager
    none => is_manager or after.has_started_through(before, key)
  })

  kept_raises_by_manager =
    tx.keeps_rule("only the manager changes a raise, until its day's check", raises_by_manager)
  proved require kept_raises_by_manager

  raises_are_true = raises.all_changes(before.raises, (key, _, now) => {
    now is not some(raise)
      or raise.status is not :waiting
      or ((raise.approval.by, raise.approval.at) == (tx.user_id, tx.now)
        and raise.approval.counts_seen == before.counts.count_under(key.0)
        and Platform.all.any(it => it.name == key.0 and before.gives_figures(it, raise.approval)))
  })

  kept_raises_are_true =
    tx.keeps_rule("a raise is scheduled on the true figures, as she saw them", raises_are_true)
  proved require kept_raises_are_true

  // That's any move to a later day, whether of one raise or by "Put off all".
  raises_within_limit = raises.all_changes(before.raises, (_, was, now) => {
    now is not some(raise)
      or raise.status is not :waiting
      or raise.approval.split.stranded <= raise.approval.limit
      or (was is some(sooner) and sooner.day < raise.day)
  })

  kept_raises_within_limit =
    tx.keeps_rule("a raise is scheduled over the limit only to put it off", raises_within_limit)
  proved require kept_raises_within_limit

  within_a_year = raises.all_changes(before.raises, (_, _, now) => {
    now is not some(raise)
      or raise.status is not :waiting
      or (before.day_at(tx.now) < raise.day
        and time.days_between(before.day_at(tx.now), raise.day) <= 365)
  })

  kept_within_a_year = tx.keeps_rule("a raise is scheduled 1 to 365 days ahead", within_a_year)
  proved require kept_within_a_year

  // Without this, the rules would all hold if every raise were held.
  holds_are_true = raises.all_changes(before.raises, (key, _, now) => {
    now is not some(raise)
      or raise.status is not :held(found)
      or Platform.all.any(it => it.name == key.0 and before.is_reason_to_hold(it, raise, found))
  })

  kept_holds_are_true =
    tx.keeps_rule("a raise is held only if it fails its check, on the true figures", holds_are_true)
  proved require kept_holds_are_true

  changes_are_counted = raises.all_changes(before.raises, (key, _, _) => {
    (schedules.get(key.0)?.changes else 0) > (before.schedules.get(key.0)?.changes else 0)
  })
    and schedules.all_changes(before.schedules, (_, was, now) => {
      (now?.changes else 0) >= (was?.changes else 0)
    })

  kept_changes_are_counted =
    tx.keeps_rule("each change to the schedule is counted", changes_are_counted)
  proved require kept_changes_are_counted
}

fn State.is_due(self, key: VersionKey, now: Moment) -> Bool {
  @raises.get(key) is some(raise) and raise.status is :waiting and raise.day <= @day_at(now)
}

fn State.is_reason_to_hold(self, platform: Platform, raise: Raise, found: Check?) -> Bool {
  Check { count, split, limit } = found else return @count_in_use(platform) is none
  @gives_figures(platform, Approval { ..raise.approval, count, split, limit })
    and (split.stranded > limit or time.days_between(count.date, raise.day) > 30)
}

// ## A platform's history

fn rules_for_history(before: State, after: State, edit tx: saved_state.Tx) {
  State { releases, counts, limits, proposals, raises, history, .. } = after
  is_schedule = tx.user_id == ""

  history_is_fixed = history.all_old_rows(before.history, _ => false)
  kept_history_is_fixed = tx.keeps_rule("the history is never rewritten", history_is_fixed)
  proved require kept_history_is_fixed

  in_own_name = history.all_new_values(before.history, event => event.by, id => id == tx.user_id)
  kept_in_own_name = tx.keeps_rule("the history names whoever acted", in_own_name)
  proved require kept_in_own_name

  // The rules above say more of an approval's entry.
  all_recorded = counts.all_changes(before.counts, (key, _, _) => after.has_entry(before, key.0))
    and releases.all_changes(before.releases, (key, _, _) => after.has_entry(before, key.0))
    and limits.all_changes(before.limits, (name, _, _) => after.has_entry(before, name))
    and proposals.all_changes(before.proposals, (key, _, _) => after.has_entry(before, key.0))
    and raises.all_changes(before.raises, (key, _, _) => after.has_entry(before, key.0))
  kept_all_recorded =
    tx.keeps_rule("each change to a plan gets an entry in its history", all_recorded)
  proved require kept_all_recorded

  // Every change to a plan has an entry. A request waits for a check that's due, so this refuses
  // only one that arrived just before midnight, or while the check couldn't be saved.
  checks_come_first = history.all_changes(before.history, ((name, _), _, _) => {
    is_schedule or not before.raises.keys_in(:under(name)).any(key => before.is_due(key, tx.now))
  })

  tx.guard_rule(
    "nothing changes a plan between the start of a raise's day and its check",
    checks_come_first,
    message: "Nothing was saved, since a raise is being checked for today. Try again in a moment.",
  )
}

// Whether the named platform's history has grown.
fn State.has_entry(self, before: State, name: Str) -> Bool {
  @history.count_under(name) > before.history.count_under(name)
}
