// What the server saves. Rows are held in memory, and each change is synced to a log on disk before
// the reply is sent. rules.stet has the rules that every change has to follow, and invariants.stet
// says how the rows agree with one another.
part invariants
part rules

import json { Json }
import time
import tzdata
import unicode
import zone
import server/members
import server/saved_state
import server/store
import ../share/platforms { Platform }
import ../share/roles { Role }
import ../share/versions { AppVersion, SystemVersion }
import ./groups { Split }

// A form shows the message that follows each `where`.
pub type UserName = Text
  where not it.is_blank() and it.char_count() <= 100, "Enter a name of up to 100 characters."

// Two names are the same if they differ only in letter case, or in leading, trailing and repeated
// spaces.
pub fn name_key(name: Str) -> Text { unicode.name_key(unicode.words(name).join(" ")) }

// This isn't a unique index, since the store has to open on names that an earlier build let repeat.
pub data NameIndexes { name: store.Index<Text> }

pub NameIndexes is store.Indexes<Text, UserName> {
  fn add_keys(edit self, _id: Text, name: UserName) { @name.add(name_key(name)) }
}

pub type Note = Text where it.char_count() <= 500, "Keep it to 500 characters."

pub type Reason = Text
  where not it.is_blank() and it.char_count() <= 500, "Give a reason, in up to 500 characters."

pub data Release {
  version: AppVersion,
  oldest_system: SystemVersion,
  released_on: time.Date,
  note: Note = "",
}

pub type Customers = Int where 0 <= it <= 1_000_000_000, "Enter a number from 0 to a billion."

// How many customers have one release on one phone system.
pub data Line { release: AppVersion, system: SystemVersion, customers: Customers }

// The whole of a line is meant for the page, and comes from it.
pub Line is Json

pub type CountStatus = standing | replaced | withdrawn

// One set of counts, without its lines. A platform's are numbered from 1, as they arrive.
pub data Count {
  number: Int,
  date: time.Date,
  total: Int,
  by: Text,
  at: Moment,
  status: CountStatus = :standing,
}

pub data Proposal { id: Text, minimum: AppVersion, reason: Reason, by: Text, at: Moment }

// A minimum, with the figures that it was approved on. `counts_seen` is how many sets of counts had
// arrived when the manager looked, as her screen reported it. A platform's approvals are numbered
// from 1 as they take effect. One that hasn't yet has 0, as do those from before they were
// numbered.
//
// If the schedule started it, `started_on` is its day, and the figures are those of that day.
pub data Approval {
  number: Int = 0,
  minimum: AppVersion,
  was: AppVersion?,
  count: Count,
  counts_seen: Int,
  split: Split,
  limit: Customers,
  by: Text,
  at: Moment,
  started_on: time.Date? = none,
}

pub fn Approval.is_lowering(self) -> Bool { @was is some(higher) and @minimum < higher }

// The figures that a raise was checked against on its day.
pub data Check { count: Count, split: Split, limit: Customers }

pub type RaiseStatus = waiting | held(Check?)  // with none if no counts stood

// An approval that's for a later day.
pub data Raise { day: time.Date, approval: Approval, status: RaiseStatus = :waiting }

// `changes` counts the changes to a platform's raises, so that even one that was undone shows.
// `next_check` is when the next one's day begins.
pub data Schedule { changes: Int, next_check: Moment? }

pub data ScheduleIndexes { checks: store.Due }

pub ScheduleIndexes is store.Indexes<Text, Schedule> {
  fn add_keys(edit self, _platform: Text, schedule: Schedule) { @checks.add(schedule.next_check) }
}

pub type Action =
  | listed(Release)
  | edited(was: Release, now: Release)
  | removed(Release)
  | counted(Count)
  | corrected(was: Count, now: Count)
  | withdrew_count(Count)
  | set_limit(was: Customers?, now: Customers)
  | proposed(Proposal)
  | withdrew_proposal(Proposal)
  | declined(proposal: Proposal, reason: Reason)
  | approved(Approval)
  | scheduled(Raise)
  | moved(was: time.Date, now: Raise)
  | moved_to_today(Raise)  // Its approval is the next entry.
  | held(Raise)
  | called_off(raise: Raise, reason: Reason)
  | called_off_by_lowering(raise: Raise, minimum: AppVersion)
  | overtaken(raise: Raise, minimum: AppVersion)

// `by` is "" for what the schedule did.
pub data Event { action: Action, by: Text, at: Moment }

pub type TeamAction =
  | added_by_settings
  | invited(Role)
  | invited_again(former_name: Text, was: Role, now: Role)
  | withdrew_invitation
  | changed_role(was: Role, now: Role)
  | disabled
  | enabled

// An account, with the name that it had at the time.
pub data Named { id: Text, name: Text }

// An admin whom the settings add is both `by` and `whom`.
pub data TeamEvent { action: TeamAction, by: Named, whom: Named, at: Moment }

// A platform's name and a version's numbers, which keeps each platform's rows in order.
pub type VersionKey = (Text, Int, Int, Int)

pub fn version_key(platform: Platform, version: AppVersion) -> VersionKey {
  (platform.name, version.major, version.minor, version.patch)
}

// No two releases share a row, and a platform's rows are in the order of their versions.
pub proof fn keys_follow_versions(one: Platform, a: AppVersion, other: Platform, b: AppVersion) {
  claim version_key(one, a).0 == one.name
  claim (version_key(one, a) == version_key(other, b)) == (one == other and a == b)
  claim (version_key(one, a) < version_key(one, b)) == (a < b)
}

// Everyone who has been invited may see all of these rows.
pub type State {
  // By user id. Show these to others, and not email addresses.
  pub names: store.Table<Text, UserName, store.InMemory, NameIndexes> = store.Table(),
  pub releases: store.Table<VersionKey, Release> = store.Table(),
  pub counts: store.Table<(Text, Int), Count> = store.Table(),  // by platform and number
  pub lines: store.Table<(Text, Int), List<Line>> = store.Table(),  // by their count's key
  pub limits: store.Table<Text, Customers> = store.Table(),  // by platform
  pub proposals: store.Table<VersionKey, Proposal> = store.Table(),  // only the open ones
  pub approvals: store.Table<Text, Approval> = store.Table(),  // each platform's latest
  pub raises: store.Table<VersionKey, Raise> = store.Table(),  // only the waiting and the held
  pub history: store.Table<(Text, Text), Event> = store.Table(),  // by platform and id
  pub team_history: store.Table<Text, TeamEvent> = store.Table(),  // by id

  // By platform.
  pub schedules: store.Table<Text, Schedule, store.InMemory, ScheduleIndexes> = store.Table(),

  // main copies the setting TIME_ZONE here at each start, since the rules can't read a setting.
  pub time_zone: Text = "UTC",
}

pub State is store.Tables

pub const database = saved_state.Database<State>.new()

// Users sign in with an email address that they've shown is theirs. Their session is in a cookie.
pub const store_options: saved_state.Options = saved_state.Options {
  members: members.Options {
    token_transport: :cookie,
    names: :confirmed_emails,
    top_role: Role.admin.rank(),  // so that an admin who leaves can be removed by another
  },
}

pub fn State.accounts_named(self, name: Str) -> Int {
  @names.count_by(it => it.name, name_key(name))
}

// The date at the bank.
pub fn State.day_at(self, moment: Moment) -> time.Date { day_in(@time_zone, moment) }

fn day_in(zone_name: Str, moment: Moment) -> time.Date {
  zone_named(zone_name).to_local(moment).date
}

fn zone_named(name: Str) -> zone.Zone {
  tzdata.load(name) else panic("main saves only a zone that it knows")
}

// ## One platform's rows
// The mutations, the rules and the other claims all fetch their rows by these. A slip here would be
// in all of them alike, so each claims just which rows it gives.

// The oldest comes first.
pub fn State.releases_of(self, platform: Platform) -> List<Release> {
  claim every release in result {
    any key: VersionKey { key.0 == platform.name and @releases.row(key) == release }
  }

  claim every key: VersionKey {
    if key.0 == platform.name and @releases.row(key) is some(release) { result.has(release) }
  }

  @releases.all().under(platform.name).values()
}

pub fn State.counts_of(self, platform: Platform) -> List<Count> {
  claim every count in result {
    any key: (Text, Int) { key.0 == platform.name and @counts.row(key) == count }
  }

  claim every key: (Text, Int) {
    if key.0 == platform.name and @counts.row(key) is some(count) { result.has(count) }
  }

  @counts.all().under(platform.name).values()
}

// This only goes up, since counts are never removed.
pub fn State.counts_received(self, platform: Platform) -> Int {
  claim result == @counts.count_in(:under(platform.name))

  @counts.count_under(platform.name)
}

pub fn State.count_in_use(self, platform: Platform) -> Count? {
  claim if result is some(found) {
    found.status is :standing
      and any key: (Text, Int) { key.0 == platform.name and @counts.row(key) == found }
  }

  claim every key: (Text, Int) {
    if key.0 == platform.name and @counts.row(key) is some(count) and count.status is :standing {
      result is some(found) and count.date <= found.date
    }
  }

  latest(@counts_of(platform))
}

fn latest(counts: [Count]) -> Count? {
  claim if result is some(found) { counts.has(found) and found.status is :standing }
  claim every count in counts {
    if count.status is :standing { result is some(found) and count.date <= found.date }
  }

  counts.filter(count => count.status is :standing).max_by(count => count.date)
}

pub fn State.lines_of(self, platform: Platform, count: Count) -> List<Line> {
  claim @lines.row((platform.name, count.number)) == result

  @lines.get((platform.name, count.number)) else panic("a count is saved with its lines")
}

pub fn State.lines_in_use(self, platform: Platform) -> List<Line> {
  claim match @count_in_use(platform) {
    some(count) => @lines.row((platform.name, count.number)) == result
    none => result.is_empty()
  }

  @lines_of(platform, @count_in_use(platform) else return [])
}

pub fn State.limit_of(self, platform: Platform) -> Customers? {
  claim result == @limits.row(platform.name)

  @limits.get(platform.name)
}

pub fn State.proposals_of(self, platform: Platform) -> List<Proposal> {
  claim every proposal in result {
    any key: VersionKey { key.0 == platform.name and @proposals.row(key) == proposal }
  }

  claim every key: VersionKey {
    if key.0 == platform.name and @proposals.row(key) is some(proposal) { result.has(proposal) }
  }

  @proposals.all().under(platform.name).values()
}

pub fn State.minimum_of(self, platform: Platform) -> AppVersion? {
  claim result == @approvals.row(platform.name)?.minimum

  @approvals.get(platform.name)?.minimum
}

pub fn State.last_approval(self, platform: Platform) -> Int {
  claim result == (@approvals.row(platform.name)?.number else 0)

  @approvals.get(platform.name)?.number else 0
}

// The lowest comes first.
pub fn State.raises_of(self, platform: Platform) -> List<Raise> {
  claim every raise in result {
    any key: VersionKey { key.0 == platform.name and @raises.row(key) == raise }
  }

  claim every key: VersionKey {
    if key.0 == platform.name and @raises.row(key) is some(raise) { result.has(raise) }
  }

  @raises.all().under(platform.name).values()
}

pub fn State.schedule_changes(self, platform: Platform) -> Int {
  claim result == (@schedules.row(platform.name)?.changes else 0)

  @schedules.get(platform.name)?.changes else 0
}

pub fn State.next_raise(self, platform: Platform) -> Raise? {
  claim if result is some(next) { next.status is :waiting and @raises_of(platform).has(next) }
  claim every raise in @raises_of(platform) {
    if raise.status is :waiting { result is some(next) and next.day <= raise.day }
  }

  @raises_of(platform).filter(raise => raise.status is :waiting).min_by(raise => raise.day)
}

pub fn State.next_check(self, platform: Platform) -> Moment? {
  @next_raise(platform).map(raise => zone_named(@time_zone).start_of_day(raise.day))
}

// Call this once, after editing a platform's raises.
pub fn State.note_schedule_change(edit self, platform: Platform) {
  @schedules.put(platform.name, Schedule {
    changes: @schedule_changes(platform) + 1,
    next_check: @next_check(platform),
  })
}

pub fn State.record(edit self, edit tx: saved_state.Tx, platform: Platform, take action: Action) {
  @history.insert((platform.name, tx.new_id()), Event { action, by: tx.user_id, at: tx.now })
}
