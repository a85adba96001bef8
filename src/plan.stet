// What each possible minimum would do to a platform's customers.
part plan_claims

import fields
import time
import server/backend { Now, User }
import ../share/platforms { Platform }
import ../share/versions { AppVersion, SystemVersion }
import ./account
import ./approvals { Basis }
import ./counts { Summary }
import ./groups { Group, Split }
import ./planned_raises { PlannedRaise }
import ./proposals { OpenProposal }
import ./state { Count, Customers, Line, Release, State }

const trend_length = 12

// A listed release, as a minimum. Whoever is behind it can update if their phone has `needs` or
// later.
pub data Choice { key minimum: AppVersion, needs: SystemVersion, split: Split, over_limit_by: Int }

pub Choice is fields.Fields

// `started_on` is its day, if the schedule started it.
pub data Minimum {
  version: AppVersion,
  approved_by: Text,
  approved_at: Moment,
  started_on: time.Date?,
}

// `choices` has the newest first, and is empty until there are counts. `highest` is the highest
// minimum within the limit.
pub data Plan {
  platform: Platform,
  today: time.Date,
  basis: Basis,
  minimum: Minimum?,
  is_minimum_over_limit: Bool = false,
  counts: Summary? = none,
  are_counts_stale: Bool = false,
  limit: Customers?,
  highest: AppVersion? = none,
  choices: List<Choice> = [],
  proposals: List<OpenProposal>,
  raises: List<PlannedRaise>,
}

pub data Square { release: AppVersion, system: SystemVersion, customers: Int, group: Group }

pub data TrendPoint { key date: time.Date, stranded: Int }

// One choice in detail. The trend has the earliest date first.
pub data Impact { choice: Choice, squares: List<Square>, trend: List<TrendPoint> }

// These come in one reply, so that a screen never mixes figures from before and after a change.
pub data Planner { plan: Plan, impact: Impact? }

export query overview(user: User, db: State, now: Now) -> List<Plan> {
  claim succeeds and result.map(plan => plan.platform) == Platform.all
  claim succeeds and every plan in result { plan.is_true(db) }
  claim succeeds and every plan in result {
    if db.is_valid() { plan.adds_up() and plan.warns_truly(db) }
  }

  Platform.all.map(platform => plan_of(db, user, now, platform))
}

// If `minimum` is none or isn't listed, the impact is that of the highest proposal, or else the
// highest minimum within the limit, or else the newest release.
export query explore(
  user: User,
  db: State,
  now: Now,
  platform: Platform,
  minimum: AppVersion?,
) -> Planner {
  claim succeeds and result.plan.platform == platform and result.plan.is_true(db)
  claim if succeeds and db.is_valid() { result.plan.adds_up() and result.plan.warns_truly(db) }
  claim if succeeds and result.plan.choices.any(choice => choice.minimum == minimum) {
    result.impact?.choice.minimum == minimum
  }

  claim if succeeds and result.impact is some(impact) {
    result.plan.choices.has(impact.choice)
      and impact.has_true_squares(db.lines_in_use(platform), db.releases_of(platform))
      and every point in impact.trend { point.is_true(db, platform, impact.choice.minimum) }
  }

  plan = plan_of(db, user, now, platform)
  chosen = plan.choice(minimum)
    else plan.choice(plan.proposals.first()?.minimum)
    else plan.choice(plan.highest)
    else plan.choices.first()
  impact = chosen.map(choice => impact_of(db, platform, choice))
  Planner { plan, impact }
}

fn Plan.choice(self, minimum: AppVersion?) -> Choice? {
  @choices.first_where(choice => choice.minimum == minimum)
}

fn plan_of(db: State, user: User, now: Moment, platform: Platform) -> Plan {
  claim result.platform == platform and result.is_true(db)
  claim if db.is_valid() { result.adds_up() }
  claim if db.is_valid() { result.warns_truly(db) }

  releases = db.releases_of(platform)
  in_use = db.count_in_use(platform)
  limit = db.limit_of(platform)
  var plan = Plan {
    platform,
    today: db.day_at(now),
    basis: approvals.basis_of(db, platform),
    minimum: db.approvals.get(platform.name).map(approval => Minimum {
      version: approval.minimum,
      approved_by: account.name_of(db, approval.by),
      approved_at: approval.at,
      started_on: approval.started_on,
    }),
    limit,
    proposals: proposals.open_for(db, user, platform),
    raises: planned_raises.list_for(db, platform),
  }

  count = in_use else return plan
  lines = db.lines_of(platform, count)
  plan.counts = counts.summary(db, count, in_use)
  plan.are_counts_stale = counts.are_stale(count, plan.today)
  plan.choices = releases.reversed().map(it => choice_of(it.version, lines, releases, limit))
  plan.is_minimum_over_limit =
    plan.choice(plan.minimum?.version) is some(today) and today.over_limit_by > 0
  if limit is some(most) { plan.highest = groups.highest_within(most, lines, releases) }
  plan
}

fn choice_of(minimum: AppVersion, lines: [Line], releases: [Release], limit: Customers?) -> Choice {
  claim result.minimum == minimum and result.is_true(lines, releases, limit)

  split = groups.split(lines, releases, minimum)
  Choice {
    minimum,
    needs: groups.cutoff(releases, minimum).oldest_served else panic("the minimum is listed"),
    split,
    over_limit_by: if limit is some(most) { max(0, split.stranded - most) } else { 0 },
  }
}

fn impact_of(db: State, platform: Platform, choice: Choice) -> Impact {
  claim result.choice == choice
  claim result.has_true_squares(db.lines_in_use(platform), db.releases_of(platform))
  claim every point in result.trend { point.is_true(db, platform, choice.minimum) }

  cutoff = groups.cutoff(db.releases_of(platform), choice.minimum)
  squares = db.lines_in_use(platform).map(line => Square {
    release: line.release,
    system: line.system,
    customers: line.customers,
    group: cutoff.group_of(line),
  })

  Impact { choice, squares, trend: trend_of(db, platform, choice.minimum) }
}

fn trend_of(db: State, platform: Platform, minimum: AppVersion) -> List<TrendPoint> {
  claim every point in result { point.is_true(db, platform, minimum) }

  releases = db.releases_of(platform)
  standing = db.counts_of(platform).filter(it => it.status is :standing).sorted_by(it => it.date)
  standing[max(0, standing.size - trend_length)..].map(count => TrendPoint {
    date: count.date,
    stranded: groups.split(db.lines_of(platform, count), releases, minimum).stranded,
  })
}
