// What the tests share: values, a team, and plans that are small enough to work out by hand.
import calls { Edit, ExportCall, Seen }
import time
import server/scenarios { TestClient, checkpoint, move_clock, start }
import ../share/platforms { Platform }
import ../share/scheduling { Delay }
import ../share/versions { app, os }
import ./account { signed_in }
import ./approvals
import ./counts
import ./history { Entry }
import ./limits
import ./people { invited }
import ./plan { Plan }
import ./proposals
import ./raises
import ./releases { Details }
import ./state { Customers, Line }

// ## Values, from how they're written

pub fn day(text: Str) -> time.Date { time.Date.parse(text) else panic("not a date") }

pub fn line(release: Str, system: Str, customers: Customers) -> Line {
  Line { release: app(release), system: os(system), customers }
}

pub fn needing(oldest_system: Str) -> Details {
  Details { oldest_system: os(oldest_system), released_on: day("2026-06-01") }
}

// ## The team

// Its methods work on `platform`.
pub data Team {
  developer: TestClient,
  analyst: TestClient,
  manager: TestClient,
  platform: Platform = :android,
}

pub fn Team.on(self, platform: Platform) -> Team { Team { ..self, platform } }

pub fn Team.list(self, version: Str, oldest_system: Str) {
  @developer.send(Server.releases.add(@platform, app(version), needing(oldest_system)))
}

pub fn team_with_no_releases() -> Team {
  Team {
    developer: invited("dev", :developer).0,
    analyst: invited("ana", :analyst).0,
    manager: invited("mia", :manager).0,
  }
}

// The developer has listed four Android releases. 5.0 and 5.1 need the same system.
pub fn team_with_releases() -> Team {
  team = team_with_no_releases()
  for (version, system) in [("4.0", "7"), ("5.0", "9"), ("5.1", "9"), ("6.0", "11")] {
    team.list(version, system)
  }

  team
}

// These 10,000 customers divide as follows.
//
//     Minimum   Unaffected   Can update   Stranded
//     4.0           10,000            0          0
//     5.0            9,500          380        120
//     5.1            8,000        1,880        120
//     6.0            5,000        3,500      1,500
pub fn february_lines() -> List<Line> {
  [
    line("4.0", "7", 20),
    line("4.0", "8", 100),
    line("4.0", "9", 80),
    line("4.0", "12", 300),
    line("5.0", "9", 500),
    line("5.0", "12", 1_000),
    line("5.1", "9", 800),
    line("5.1", "12", 2_200),
    line("6.0", "12", 5_000),
  ]
}

pub fn Team.count(self, date: Str, lines: List<Line>) {
  _ = @analyst.send(Server.counts.add(@platform, day(date), lines))
}

pub fn Team.saved_lines(self, number: Int) -> List<Line> {
  copy @analyst.send(Server.counts.one(@platform, number)).lines
}

pub fn team_with_counts() -> Team {
  team = team_with_releases()
  team.count("2027-02-20", february_lines())
  team
}

pub fn Team.plan(self) -> Plan {
  copy @manager.send(Server.plan.explore(@platform, none)).plan
}

pub fn Team.set_limit(self, limit: Customers) {
  _ = @manager.send(Server.limits.set(@platform, Edit.of(@plan().limit, some(limit))))
}

pub fn team_with_limit(limit: Customers) -> Team {
  team = team_with_counts()
  team.set_limit(limit)
  team
}

// The call that the manager's screen would make, as of now.
pub fn Team.approving(self, minimum: Str) -> ExportCall<()> {
  Server.approvals.approve(@platform, app(minimum), Seen.of(@plan().basis))
}

pub fn Team.approve(self, minimum: Str) { @manager.send(@approving(minimum)) }

// Returns why the manager's call was refused, after checking that it changed nothing.
pub fn Team.refusal(self, call: ExportCall<()>) -> Text {
  before = (@plan(), @entries())
  @manager.send(call) catch error {
    expect error.kind is :invalid and (@plan(), @entries()) == before
    return copy error.message
  }

  panic("it went through")
}

pub fn Team.propose(self, minimum: Str) {
  @developer.send(Server.proposals.propose(@platform, app(minimum), "It has the security fix."))
}

// Android is as above, with a limit of 1,000. iOS has the same versions and the same date, so that
// a row from the wrong platform would fit, but gives other answers. Its limit is 40, and its 1,000
// customers divide as follows.
//
//     Minimum   Unaffected   Can update   Stranded
//     4.0            1,000            0          0
//     5.0              900           60         40
//     5.1              600          160        240
//     6.0              600          160        240
pub fn teams_on_both_platforms() -> (Team, Team) {
  android = team_with_limit(1_000)
  ios = android.on(:ios)
  for (version, system) in [("4.0", "12"), ("5.0", "14"), ("5.1", "16"), ("6.0", "15.4")] {
    ios.list(version, system)
  }

  ios.count("2027-02-20", [
    line("4.0", "12", 40),
    line("4.0", "16", 60),
    line("5.0", "15", 200),
    line("5.0", "15.4", 100),
    line("6.0", "17", 600),
  ])

  ios.set_limit(40)
  (android, ios)
}

// ## Scheduled raises

// With 200 customers on Android 9, 5.0 strands 100, 6.0 strands 300 and 7.0 strands 600.
pub fn march_lines(on_android_9: Customers = 200) -> List<Line> {
  [
    line("4.0", "8", 100),
    line("4.0", "9", on_android_9),
    line("5.0", "10", 300),
    line("7.0", "12", 400),
  ]
}

// It's 1 March 2027, and that's the date of the counts. The limit is 300, and the minimum is 4.0.
pub fn team_in_london() -> Team {
  start(["TIME_ZONE=Europe/London"])
  team = team_with_no_releases()
  team.set_up_march()
  team
}

pub fn Team.set_up_march(self) {
  for (version, system) in [("4.0", "8"), ("5.0", "9"), ("6.0", "10"), ("7.0", "11")] {
    @list(version, system)
  }

  @count("2027-03-01", march_lines())
  @set_limit(300)
  @approve("4.0")
}

pub fn Team.scheduling(self, minimum: Str, date: Str) -> ExportCall<()> {
  Server.raises.schedule(@platform, app(minimum), day(date), Seen.of(@plan().basis))
}

pub fn Team.schedule(self, minimum: Str, date: Str) { @manager.send(@scheduling(minimum, date)) }

pub fn Team.putting_off(self, days: Delay) -> ExportCall<()> {
  Server.raises.put_off_all(@platform, days, Seen.of(@plan().basis))
}

pub fn Team.put_off(self, days: Delay) { @manager.send(@putting_off(days)) }

pub fn Team.calling_off(self, minimum: Str, date: Str) -> ExportCall<()> {
  Server.raises.call_off(@platform, app(minimum), day(date), "Too soon")
}

pub fn Team.minimum(self) -> Text { @plan().minimum.map(it => "{it.version}") else "none" }

pub fn Team.raises(self) -> List<Text> { @plan().raises.map(it => "{it.minimum} {it.day}") }

// The newest comes first.
pub fn Team.entries(self) -> List<Entry> {
  copy @manager.send(Server.history.page(@platform, none)).entries
}

// The newest few, in the order that they happened.
pub fn Team.last_deeds(self, count: Int) -> List<Text> {
  @entries()[..count].reversed().map(entry => "{entry.by} {entry.deed}")
}

// The same team, with a second manager in Mia's place.
pub fn Team.with_noor(self) -> Team { Team { ..self, manager: invited("noor", :manager).0 } }

// ## Time

pub fn set_clock(to: Str) {
  moment = time.parse(to) else panic("not a time")
  move_clock(Duration.from_ms(moment.ms() - checkpoint().at))
}

// A session lasts 30 days, so everyone signs in again.
pub fn Team.at(self, moment: Str) -> Team {
  set_clock(moment)
  Team { ..self, developer: signed_in("dev"), analyst: signed_in("ana"), manager: signed_in("mia") }
}

pub fn Team.on_day(self, date: Str) -> Team { @at("{date}T09:00:00Z") }
