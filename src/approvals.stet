// The service manager's approval of a minimum.
import calls { Seen }
import server/backend { Tx }
import ../share/platforms { Platform }
import ../share/roles { Role }
import ../share/versions { AppVersion, SystemVersion }
import ../share/wording { Decision, customers, minimum_has_changed, schedule_has_changed }
import ./access
import ./groups
import ./releases
import ./state { Action, Approval, Customers, Raise, State, VersionKey, version_key }

// ## What she has seen
// This is the server's check. site/src/looking.stet follows the rule from start to end.

// Everything that the manager's decision rests on. Her screen is sent this with the figures, and
// sends it back with her approval.
pub data Basis {
  counts_received: Int,
  count_in_use: Int?,
  releases: List<(AppVersion, SystemVersion)>,
  limit: Customers?,
  minimum: AppVersion?,
  last_approval: Int,  // This shows an approval that was undone, which `minimum` doesn't.
  schedule_changes: Int,
  proposal_ids: List<Text>,
}

// Whether this is what a screen would be sent now.
pub spec fn Basis.is_current(self, db: State, platform: Platform) -> Bool {
  @counts_received == db.counts.count_in(:under(platform.name))
    and @count_in_use == db.count_in_use(platform)?.number
    and @releases == db.releases_of(platform).map(it => (it.version, it.oldest_system))
    and @limit == db.limits.row(platform.name)
    and @minimum == db.approvals.row(platform.name)?.minimum
    and @last_approval == (db.approvals.row(platform.name)?.number else 0)
    and @schedule_changes == (db.schedules.row(platform.name)?.changes else 0)
    and @proposal_ids == db.proposals_of(platform).map(it => it.id)
}

pub fn basis_of(db: State, platform: Platform) -> Basis {
  claim result.is_current(db, platform)

  Basis {
    counts_received: db.counts_received(platform),
    count_in_use: db.count_in_use(platform)?.number,
    releases: db.releases_of(platform).map(release => (release.version, release.oldest_system)),
    limit: db.limit_of(platform),
    minimum: db.minimum_of(platform),
    last_approval: db.last_approval(platform),
    schedule_changes: db.schedule_changes(platform),
    proposal_ids: db.proposals_of(platform).map(proposal => proposal.id),
  }
}

pub fn check_seen(db: State, platform: Platform, seen: Seen<Basis>, decision: Decision) {
  current = basis_of(db, platform)
  seen.check_unchanged(current, decision.stopped_by(what_changed(seen.value, current)))
}

// She's always told of another approval or a change to the schedule, whatever else has changed.
// The page's `what_was_missed` is vaguer, and says why.
fn what_changed(seen: Basis, current: Basis) -> Text {
  var news = List<Text>()
  if changed_figures(seen, current) is some(figures) { news.push(figures) }
  if seen.last_approval != current.last_approval { news.push(minimum_has_changed) }
  if seen.schedule_changes != current.schedule_changes { news.push(schedule_has_changed) }
  if news.is_empty() { "The proposals have changed since you looked." } else { news.join(" ") }
}

fn changed_figures(seen: Basis, current: Basis) -> Text? {
  if seen.counts_received != current.counts_received {
    return "New counts have arrived since you looked."
  }

  if seen.count_in_use != current.count_in_use {
    return "The counts that you saw have been withdrawn."
  }

  if seen.releases != current.releases { return "The releases have changed since you looked." }
  if seen.limit != current.limit { return "The limit has changed since you looked." }
  none
}

// ## Approving

// Whether the manager may make this the minimum, once she has seen the plan as it is.
pub spec fn may_become_minimum(db: State, platform: Platform, minimum: AppVersion) -> Bool {
  count = db.count_in_use(platform) else return false
  limit = db.limits.row(platform.name) else return false
  today = db.approvals.row(platform.name)?.minimum
  stranded =
    groups.size_of(:stranded, db.lines_of(platform, count), db.releases_of(platform), minimum)
  db.releases.row(version_key(platform, minimum)) is not none
    and today != minimum
    and (stranded <= limit or (today is some(higher) and minimum < higher))
}

export mutation approve(
  edit db: State,
  edit tx: Tx,
  platform: Platform,
  minimum: AppVersion,
  seen: Seen<Basis>,
) {
  // The rules would all hold if every approval were refused, so this says just when one goes
  // through.
  claim succeeds
    == (tx.role == Role.manager.rank()
      and seen.value.is_current(old db, platform)
      and may_become_minimum(old db, platform, minimum))

  // What's saved is what she asked for, on the counts that she saw.
  claim if succeeds {
    seen.value.counts_received == (old db).counts.count_under(platform.name)
      and seen.value.count_in_use == (old db).count_in_use(platform)?.number
      and db.approvals.row(platform.name)?.minimum == minimum
  }

  // No other approval came between the last that she saw and hers.
  claim if succeeds {
    db.approvals.row(platform.name) is some(saved) and saved.number == seen.value.last_approval + 1
  }

  // No raise outlasts a lower minimum.
  claim if succeeds and (old db).minimum_of(platform) is some(higher) and minimum < higher {
    every key: VersionKey {
      if key.0 == platform.name { db.raises.row(key) is none }
    }
  }

  approval = Approval {
    ..prepare(db, tx, platform, minimum, seen),
    number: db.last_approval(platform) + 1,
  }

  prove seen.value.counts_received == db.counts.count_under(platform.name)
  prove approval.number == seen.value.last_approval + 1

  // Lowering the minimum strands nobody new, so the limit doesn't stand in its way.
  if not approval.is_lowering() { check_limit(approval) }

  if db.raises.get(version_key(platform, minimum)) is some(raise) {
    db.record(edit tx, platform, :moved_to_today(raise))
  }

  take_effect(edit db, edit tx, platform, approval)
}

pub fn take_effect(edit db: State, edit tx: Tx, platform: Platform, approval: Approval) {
  // The proof that a start is in the history isn't found without this.
  claim db.approvals.row(platform.name) == approval and db.times_recorded(old db, approval) == 1

  db.approvals.put(platform.name, approval)
  db.record(edit tx, platform, :approved(approval))
  close_proposals_through(edit db, platform, approval.minimum)

  ended = end_raises(edit db, platform, approval.minimum, approval.is_lowering())
  if not ended.is_empty() { db.note_schedule_change(platform) }
  record_endings(edit db, edit tx, platform, ended, approval)
}

// A higher minimum ends the raises up to it, and a lower one ends them all.
fn end_raises(
  edit db: State,
  platform: Platform,
  minimum: AppVersion,
  is_lowering: Bool,
) -> List<Raise> {
  claim every key: VersionKey {
    is_ended = key.0 == platform.name and (is_lowering or key <= version_key(platform, minimum))
    db.raises.row(key) == if is_ended { none } else { (old db).raises.row(key) }
  }

  claim if result.is_empty() {
    every key: VersionKey { db.raises.row(key) == (old db).raises.row(key) }
  }

  keys = db.raises.keys_in(:under(platform.name))
    .filter(key => is_lowering or key <= version_key(platform, minimum))
  ended = keys.map(key => db.raises.get(key) else panic("its key was just read"))
  for done, key in keys {
    invariant every other: VersionKey {
      db.raises.row(other)
        == if keys[..done].has(other) { none } else { (old db).raises.row(other) }
    }

    db.raises.remove(key)
  }

  ended
}

fn record_endings(
  edit db: State,
  edit tx: Tx,
  platform: Platform,
  ended: [Raise],
  approval: Approval,
) {
  for raise in ended {
    invariant db.history.count_in(:under(platform.name))
      >= (old db).history.count_in(:under(platform.name))

    if raise.approval.minimum == approval.minimum { continue }
    action: Action = if approval.is_lowering() {
      :called_off_by_lowering(raise, approval.minimum)
    } else {
      :overtaken(raise, approval.minimum)
    }

    db.record(edit tx, platform, action)
  }
}

// Makes the checks that every approval has, whatever its day, and works out its figures.
pub fn prepare(
  db: State,
  tx: Tx,
  platform: Platform,
  minimum: AppVersion,
  seen: Seen<Basis>,
) -> Approval {
  claim if succeeds {
    seen.value.counts_received == db.counts.count_under(platform.name)
  }

  claim if succeeds { seen.value.last_approval == db.last_approval(platform) }

  access.permit(tx, :approve)
  check_seen(db, platform, seen, :approval)
  count = db.count_in_use(platform) else fail calls.invalid("There are no counts to go by yet.")
  limit =
    db.limit_of(platform) else fail calls.invalid("Set your limit on stranded customers first.")
  _ = releases.find(db, platform, minimum)
  was = db.minimum_of(platform)
  if was == minimum { fail calls.invalid("{minimum} is already the minimum.") }

  Approval {
    minimum,
    was,
    count,
    counts_seen: seen.value.counts_received,
    split: groups.split(db.lines_of(platform, count), db.releases_of(platform), minimum),
    limit,
    by: tx.user_id,
    at: tx.now,
  }
}

pub fn close_proposals_through(edit db: State, platform: Platform, minimum: AppVersion) {
  claim every key: VersionKey {
    is_met = key.0 == platform.name and key <= version_key(platform, minimum)
    db.proposals.row(key) == if is_met { none } else { (old db).proposals.row(key) }
  }

  open = db.proposals.keys_in(:under(platform.name))
  met = open.filter(key => key <= version_key(platform, minimum))
  for done, key in met {
    invariant every other: VersionKey {
      db.proposals.row(other)
        == if met[..done].has(other) { none } else { (old db).proposals.row(other) }
    }

    db.proposals.remove(key)
  }
}

pub fn check_limit(approval: Approval) {
  Approval { minimum, split, limit, .. } = approval
  if split.stranded > limit {
    fail calls.invalid(
      "{minimum} would strand {customers(split.stranded)}, and your limit is {limit.with_commas()}."
    )
  }
}
