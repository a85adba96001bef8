// Plays generated steps on both platforms, on the real server and on a plain model of SPEC.md and
// NOTES.md. The model calls none of the server's helpers, and holds its versions as places in a
// list.
import calls { Edit, ExportCall, Seen }
import random
import time
import server/scenarios { TestClient, kill, start }
import ../share/platforms { Platform }
import ../share/scheduling { Delay }
import ../share/versions { AppVersion, SystemVersion, app, os }
import ./approvals { Basis }
import ./counts
import ./fixtures { Team, day, needing, set_clock, team_with_no_releases }
import ./groups { Group, Split }
import ./history
import ./limits
import ./main { play }
import ./plan
import ./proposals
import ./raises
import ./releases { Listing }
import ./state { Customers, Line }

// These are in order, which they wouldn't be as text.
const version_names: [Str] = ["4.0", "5.9", "5.10", "5.10.1", "10.0"]
const system_names: [Str] = ["7", "9", "15", "15.4"]
const count_ages: [Int] = [60, 29, 28, 1]
const notices: [Int] = [-1, 0, 1, 1, 2, 2, 3, 4, 365, 366]
const delays: [Delay] = [1, 1, 2, 4, 90]

fn version_at(place: Int) -> AppVersion { app(version_names[place]) }
fn system_at(place: Int) -> SystemVersion { os(system_names[place]) }

// Days are numbered from the scene's first.
fn date_at(number: Int) -> time.Date { day("2027-03-01").plus_days(number) else panic("a date") }

// ## The model

data Cell { release: Int, system: Int, customers: Customers }
data Tally { date: Int, cells: List<Cell>, stands: Bool = true }
data Pending { day: Int, stranded_when_approved: Int, is_held: Bool = false }

data Model {
  today: Int = 0,
  oldest_systems: List<Int?> = List.filled(version_names.size, none),  // none if it isn't listed
  tallies: List<Tally> = [],
  limit: Customers? = none,
  minimum: Int? = none,
  approvals: Int = 0,
  proposed: Map<Int, Int> = Map(),  // the entry in the history that made each open proposal
  raises: Map<Int, Pending> = Map(),
  schedule_news: Int = 0,
  entries: Int = 0,
}

type Step =
  | list(release: Int, system: Int)
  | change(release: Int, system: Int)
  | unlist(release: Int)
  | count(Tally)
  | correct(index: Int, Tally)
  | withdraw_counts(index: Int)
  | set_limit(Customers)
  | propose(release: Int)
  | withdraw_proposal(release: Int)
  | decline(release: Int)
  | approve(release: Int)
  | schedule(release: Int, day: Int)
  | put_off_all(days: Delay)
  | call_off(release: Int)

fn Model.is_listed(self, release: Int) -> Bool { @oldest_systems[release] is not none }

fn Model.listed(self) -> List<Int> {
  range_of(version_names.size).filter(release => @is_listed(release))
}

fn range_of(size: Int) -> List<Int> { List.filled_by(size, i => i) }

fn Model.stands(self, index: Int) -> Bool { @tallies.get(index)?.stands == true }

fn Model.in_use(self) -> Int? {
  range_of(@tallies.size).filter(index => @stands(index)).max_by(index => @tallies[index].date)
}

fn Model.group(self, cell: Cell, minimum: Int) -> Group {
  if cell.release >= minimum { return :unaffected }
  for release in minimum..version_names.size {
    if @oldest_systems[release] is some(oldest) and oldest <= cell.system { return :can_update }
  }

  :stranded
}

fn Model.size(self, group: Group, index: Int, minimum: Int) -> Int {
  @tallies[index].cells.filter(it => @group(it, minimum) == group).sum(it => Int(it.customers))
}

fn Model.split(self, index: Int, minimum: Int) -> Split {
  Split {
    unaffected: @size(:unaffected, index, minimum),
    can_update: @size(:can_update, index, minimum),
    stranded: @size(:stranded, index, minimum),
  }
}

fn Model.is_within_limit(self, minimum: Int) -> Bool {
  @in_use() is some(index) and @limit is some(limit) and @size(:stranded, index, minimum) <= limit
}

fn Model.can_add(self, tally: Tally) -> Bool {
  tally.cells.all(cell => @is_listed(cell.release))
    and tally.cells.any(cell => cell.customers > 0)
    and not @tallies.any(other => other.stands and other.date == tally.date)
}

fn Model.has_customers_on(self, release: Int) -> Bool {
  @tallies.any(
    it => it.stands and it.cells.any(cell => cell.release == release and cell.customers > 0)
  )
}

// Whether the manager, who last looked at `seen`, has missed anything.
fn Model.differs_from(self, seen: Model) -> Bool {
  @tallies.size != seen.tallies.size
    or @in_use() != seen.in_use()
    or @oldest_systems != seen.oldest_systems
    or @limit != seen.limit
    or @approvals != seen.approvals
    or @proposed != seen.proposed
    or @schedule_news != seen.schedule_news
}

fn Model.has_recent_counts(self, on: Int) -> Bool {
  @in_use() is some(index) and on - @tallies[index].date <= 30
}

fn Model.waits_in_order(self) -> Bool {
  days = range_of(version_names.size)
    .filter_map(it => @raises.get(it))
    .filter(it => not it.is_held)
    .map(it => it.day)
  days == Set.of(days).keys().sorted()
}

// Each raise that this ends gets an entry, but for its own.
fn Model.set_minimum(edit self, release: Int) {
  is_lower = @minimum is some(minimum) and release < minimum
  @minimum = release
  @approvals += 1
  @proposed.retain((proposed, _) => proposed > release)
  _ = @raises.swap_remove(release)
  @entries += @raises.count((other, _) => is_lower or other < release)
  @raises.retain((other, _) => not is_lower and other > release)
}

fn Model.begin_next_day(edit self) {
  @today += 1
  for release in 0..version_names.size {
    raise = @raises.get(release) else continue
    if raise.is_held or raise.day != @today { continue }
    @entries += 1
    @schedule_news += 1
    if @is_within_limit(release) and @has_recent_counts(@today) {
      @set_minimum(release)
    } else {
      @raises[release] = Pending { ..raise, is_held: true }
    }
  }
}

// Returns the plan after the step, or none if the step should be refused.
fn Model.after(self, step: Step, seen: Model) -> Model? {
  var next = Model { ..self, entries: @entries + 1 }
  match step {
    :list(release, system) => {
      if @is_listed(release) { return none }
      next.oldest_systems[release] = system
    }
    :change(release, system) => {
      if (try @oldest_systems[release]) == system { return self }
      next.oldest_systems[release] = system
    }
    :unlist(release) => {
      if not @is_listed(release) or @minimum == release { return none }
      if @proposed.has(release) or @raises.has(release) { return none }
      if @has_customers_on(release) { return none }
      next.oldest_systems[release] = none
    }
    :count(tally) => {
      if not @can_add(tally) { return none }
      next.tallies.push(tally)
    }
    :correct(index, tally) => {
      if not @stands(index) { return none }
      next.tallies[index].stands = false
      if not next.can_add(tally) { return none }
      next.tallies.push(tally)
    }
    :withdraw_counts(index) => {
      if not @stands(index) { return none }
      next.tallies[index].stands = false
    }
    :set_limit(limit) => {
      if @limit == limit { return self }
      next.limit = limit
    }
    :propose(release) => {
      if not @is_listed(release) or @proposed.has(release) or @raises.has(release) { return none }
      if @minimum is some(minimum) and release <= minimum { return none }
      next.proposed[release] = next.entries
    }
    :withdraw_proposal(release) | :decline(release) => _ = try next.proposed.swap_remove(release)
    :approve(release) => {
      if @differs_from(seen) or @in_use() is none or @limit is none { return none }
      if not @is_listed(release) or @minimum == release { return none }
      is_lower = @minimum is some(minimum) and release < minimum
      if not is_lower and not @is_within_limit(release) { return none }
      if @raises.has(release) { next.entries += 1 }  // It's moved to today.
      next.set_minimum(release)
    }
    :schedule(release, day) => {
      if @differs_from(seen) or @limit is none or not @is_listed(release) { return none }
      if @minimum is some(minimum) and release <= minimum { return none }
      if day <= @today or day > @today + 365 { return none }
      former_day = @raises.get(release)?.day
      if former_day == day { return none }
      if day <= (former_day else day) and not @is_within_limit(release) { return none }
      stranded_when_approved = @size(:stranded, try @in_use(), release)
      next.raises[release] = Pending { day, stranded_when_approved }
      if not next.waits_in_order() { return none }
      next.schedule_news += 1
      next.proposed.retain((proposed, _) => proposed > release)
    }
    :put_off_all(days) => {
      if @differs_from(seen) or @raises.is_empty() { return none }
      for release, raise in @raises {
        day = raise.day + days
        if day <= @today or day > @today + 365 { return none }
        stranded_when_approved = @size(:stranded, try @in_use(), release)
        next.raises[release] = Pending { day, stranded_when_approved }
        next.proposed.retain((proposed, _) => proposed > release)
      }

      if not next.waits_in_order() { return none }
      next.entries = @entries + @raises.size
      next.schedule_news += 1
    }
    :call_off(release) => {
      _ = try next.raises.swap_remove(release)
      next.schedule_news += 1
    }
  }

  next
}

// ## Choosing steps

// Few of anything, so that steps often meet, and a limit is often hit exactly.
fn draw_step(edit dice: random.Rng, model: Model) -> Step {
  (release, system) = (dice.below(version_names.size), dice.below(system_names.size))
  index = model.tallies.size - dice.below(3)
  match dice.below(33) {
    0..=2 => :list(release, system)
    3 => :change(release, system)
    4 | 5 => :unlist(release)
    6 | 7 => :count(draw_tally(edit dice, model))
    8 => :correct(index, draw_tally(edit dice, model))
    9 => :withdraw_counts(index)
    10 | 11 => :set_limit(dice.below(6))
    12 | 13 => :propose(release)
    14 => if dice.below(2) == 0 { :withdraw_proposal(release) } else { :decline(release) }
    15..=19 => :approve(release)
    20 => :call_off(release)
    21..=23 => :put_off_all(delays[dice.below(delays.size)])
    else => :schedule(release, model.today + notices[dice.below(notices.size)])
  }
}

fn draw_tally(edit dice: random.Rng, model: Model) -> Tally {
  var cells = List<Cell>()
  for release in 0..version_names.size {
    for system in 0..system_names.size {
      if dice.below(if model.is_listed(release) { 3 } else { 40 }) == 0 {
        cells.push(Cell { release, system, customers: dice.below(4) })
      }
    }
  }

  Tally { date: model.today - count_ages[dice.below(count_ages.size)], cells }
}

// ## The server

fn lines_in(tally: Tally) -> List<Line> {
  tally.cells.map(cell => Line {
    release: version_at(cell.release),
    system: system_at(cell.system),
    customers: cell.customers,
  })
}

// A refusal is a 4xx. A 500 would mean that a mutation let through what a rule then had to stop.
fn is_accepted<T: Owned>(client: TestClient, call: ExportCall<T>) -> Bool {
  status = client.post_call(call).status()
  expect status == 200 or 400 <= status < 500
  status == 200
}

fn send(team: Team, step: Step, model: Model, seen: Basis) -> Bool {
  Team { developer, analyst, manager, platform } = team
  match step {
    :list(release, system) => is_accepted(
      developer,
      Server.releases.add(platform, version_at(release), needing(system_names[system])),
    )
    :change(release, system) => {
      details = Edit.of(listing(model, release).details, needing(system_names[system]))
      is_accepted(developer, Server.releases.change(platform, version_at(release), details))
    }
    :unlist(release) =>
      is_accepted(developer, Server.releases.remove(platform, Seen.of(listing(model, release))))
    :count(tally) =>
      is_accepted(analyst, Server.counts.add(platform, date_at(tally.date), lines_in(tally)))
    :correct(index, tally) => is_accepted(
      analyst,
      Server.counts.correct(platform, index + 1, date_at(tally.date), lines_in(tally)),
    )
    :withdraw_counts(index) => is_accepted(analyst, Server.counts.withdraw(platform, index + 1))
    :set_limit(limit) =>
      is_accepted(manager, Server.limits.set(platform, Edit.of(model.limit, some(limit))))
    :propose(release) =>
      is_accepted(developer, Server.proposals.propose(platform, version_at(release), "Fixes"))
    :withdraw_proposal(release) =>
      is_accepted(developer, Server.proposals.withdraw(platform, proposal_id(team, release)))
    :decline(release) =>
      is_accepted(manager, Server.proposals.decline(platform, proposal_id(team, release), "No"))
    :approve(release) =>
      is_accepted(manager, Server.approvals.approve(platform, version_at(release), Seen.of(seen)))
    :schedule(release, number) => is_accepted(
      manager,
      Server.raises.schedule(platform, version_at(release), date_at(number), Seen.of(seen)),
    )
    :put_off_all(days) =>
      is_accepted(manager, Server.raises.put_off_all(platform, days, Seen.of(seen)))
    :call_off(release) => {
      date = date_at(model.raises.get(release)?.day else model.today)
      is_accepted(manager, Server.raises.call_off(platform, version_at(release), date, "No"))
    }
  }
}

fn listing(model: Model, release: Int) -> Listing {
  system = model.oldest_systems[release] else 0
  Listing { version: version_at(release), details: needing(system_names[system]) }
}

fn proposal_id(team: Team, release: Int) -> Text {
  team.plan().proposals.first_where(it => it.minimum == version_at(release))?.id else "not open"
}

fn expect_same_plan(team: Team, model: Model, tried: Int) {
  planner = team.manager.send(Server.plan.explore(team.platform, version_at(tried)))
  shown = planner.plan
  expect shown.limit == model.limit and shown.minimum?.version == model.minimum.map(version_at)
  expect shown.proposals.map(it => it.minimum)
    == model.proposed.keys().sorted().reversed().map(version_at)
  expect shown.highest == model.listed().last_where(it => model.is_within_limit(it)).map(version_at)
  expect shown.counts?.number == model.in_use().map(index => index + 1)
  expect_same_raises(shown, model)
  index = model.in_use() else {
    expect shown.choices.is_empty() and planner.impact is none and not shown.is_minimum_over_limit
    return
  }

  expect shown.counts?.total == model.tallies[index].cells.sum(cell => Int(cell.customers))
  expect shown.is_minimum_over_limit
    == (model.minimum is some(minimum) and not model.is_within_limit(minimum))
  expect shown.choices.map(it => (it.minimum, it.split, it.over_limit_by))
    == model.listed().reversed().map(release => {
      split = model.split(index, release)
      (version_at(release), split, max(0, split.stranded - (model.limit else split.stranded)))
    })

  if model.is_listed(tried) {
    expect_same_impact(planner.impact else panic("there are counts"), model, index, tried)
  }
}

fn expect_same_raises(shown: plan.Plan, model: Model) {
  soonest_first =
    model.raises.map((release, raise) => (release, raise)).sorted_by(it => (it.1.day, it.0))
  expect shown.raises.map(
    it => (it.minimum, it.day, it.stranded_when_approved, it.why_held is not none)
  )
    == soonest_first.map(
      ((release, it)) => (
        version_at(release),
        date_at(it.day),
        it.stranded_when_approved,
        it.is_held,
      )
    )
  expect shown.raises.map(it => it.needs_counts_from) == soonest_first.map(((_, it)) => {
    if it.is_held or model.has_recent_counts(it.day) { none } else { some(date_at(it.day - 30)) }
  })
}

fn expect_same_impact(impact: plan.Impact, model: Model, index: Int, minimum: Int) {
  expect impact.choice.minimum == version_at(minimum)
  expect impact.choice.needs
    == model.oldest_systems[minimum..].filter_map(oldest => oldest).min().map(system_at)
  expect impact.squares.map(it => (it.release, it.system, it.customers, it.group))
    == model.tallies[index].cells
      .filter(cell => cell.customers > 0)
      .map(
        cell => (
          version_at(cell.release),
          system_at(cell.system),
          Int(cell.customers),
          model.group(cell, minimum),
        )
      )

  standing = range_of(model.tallies.size)
    .filter(it => model.stands(it))
    .sorted_by(it => model.tallies[it].date)
  expect impact.trend.map(it => (it.date, it.stranded))
    == standing[max(0, standing.size - 12)..].map(
      it => (date_at(model.tallies[it].date), model.size(:stranded, it, minimum))
    )
}

// The bank's record of an approval, which was made on the plan `model`.
fn expect_recorded(team: Team, model: Model, minimum: Int) {
  // The raises that it ends come after it.
  ended =
    model.raises.count((it, _) => it < minimum or (model.minimum is some(was) and minimum < was))
  entry = copy team.entries()[ended]
  (index, limit) = (model.in_use() else panic("no counts"), model.limit else panic("no limit"))
  Split { unaffected, can_update, stranded } = model.split(index, minimum)
  move: Text = match model.minimum {
    some(was) => ", {if was < minimum { "up" } else { "down" }} from {version_names[was]}"
    none => ""
  }

  expect entry.by == "mia" and entry.counts?.number == index + 1
  expect entry.deed == "approved {version_names[minimum]} as the minimum{move}"
  expect entry.remark
    == "{unaffected} unaffected, {can_update} could update and {stranded} stranded, against a limit of {limit}."
}

fn history_size(team: Team) -> Int {
  var page = team.manager.send(Server.history.page(team.platform, none))
  var size: Int = page.entries.size
  while page.next is not none {
    page = team.manager.send(Server.history.page(team.platform, page.next))
    size += page.entries.size
  }

  size
}

fn go_to_day(team: Team, number: Int, is_down: Bool = false) -> List<Team> {
  if is_down { kill() }
  set_clock("{date_at(number)}T09:00:00Z")
  if is_down { start([]) }
  signed_in = team.on_day("{date_at(number)}")
  Platform.all.map(platform => signed_in.on(platform))
}

fn play_steps(seed: Int, step_count: Int) {
  team = team_with_no_releases()
  var teams = Platform.all.map(platform => team.on(platform))
  var dice = random.new(seed)
  var models = teams.map(_ => Model {})
  var last_looks = teams.map(it => (Model {}, copy it.plan().basis))
  for _ in 0..step_count {
    side = dice.below(teams.size)
    if dice.below(2) == 0 {
      last_looks[side] = (copy models[side], copy teams[side].plan().basis)
    }

    step = draw_step(edit dice, models[side])
    expected = models[side].after(step, last_looks[side].0)
    expect (step, send(teams[side], step, models[side], last_looks[side].1))
      == (step, expected is not none)
    if expected is some(next) {
      if step is :approve(minimum) { expect_recorded(teams[side], models[side], minimum) }
      models[side] = next
    }

    if dice.below(100) == 0 {
      kill()
      start([])
    }

    if dice.below(12) == 0 {
      for _ in 0..=dice.below(3) {
        for edit model in models { model.begin_next_day() }
      }

      teams = go_to_day(team, models[0].today, is_down: dice.below(4) == 0)
    }

    for i, model in models {
      expect_same_plan(teams[i], model, dice.below(version_names.size))
    }
  }

  expect teams.map(history_size) == models.map(model => model.entries)
}

test "the server agrees with a plain model, on both platforms at once" (seed: u16) with scenarios {
  set_time_limit(5m)
  play(() => play_steps(seed, 400))
}
