// What the figures that plan.stet sends have to be, by the saved rows and the brief's own words in
// groups.stet. Both queries claim it of their replies.
part of plan

spec fn Plan.is_true(self, db: State) -> Bool {
  @basis.is_current(db, @platform)
    and @limit == db.limits.row(@platform.name)
    and @minimum?.version == db.approvals.row(@platform.name)?.minimum
    and match db.count_in_use(@platform) {
      some(count) =>
        @has_true_figures(count, db.lines_of(@platform, count), db.releases_of(@platform))
      none =>
        @counts is none and @choices.is_empty() and @highest is none and not @is_minimum_over_limit
    }
}

spec fn Plan.has_true_figures(self, count: Count, lines: [Line], releases: [Release]) -> Bool {
  @counts is some(shown)
    and (shown.number, shown.date, shown.total) == (count.number, count.date, count.total)
    and @choices.map(choice => choice.minimum)
      == releases.reversed().map(release => release.version)
    and (every choice in @choices { choice.is_true(lines, releases, @limit) })
    and is_highest(@highest, lines, releases, @limit)
}

spec fn Choice.is_true(self, lines: [Line], releases: [Release], limit: Customers?) -> Bool {
  stranded = groups.size_of(:stranded, lines, releases, @minimum)
  excess = if limit is some(most) and stranded > most { stranded - most } else { 0 }
  @split.unaffected == groups.size_of(:unaffected, lines, releases, @minimum)
    and @split.can_update == groups.size_of(:can_update, lines, releases, @minimum)
    and @split.stranded == stranded
    and @over_limit_by == excess
    and every system: SystemVersion {
      groups.is_supported(system, releases, @minimum) == (system >= @needs)
    }
}

spec fn is_highest(
  highest: AppVersion?,
  lines: [Line],
  releases: [Release],
  limit: Customers?,
) -> Bool {
  most = limit else return highest is none
  is_within = if highest is some(minimum) {
    releases.any(release => release.version == minimum)
      and groups.size_of(:stranded, lines, releases, minimum) <= most
  }

  is_within and every release in releases {
    if groups.size_of(:stranded, lines, releases, release.version) <= most {
      highest is some(found) and release.version <= found
    }
  }
}

// "Customers counted" is the sum of the three groups, whichever minimum is tried.
spec fn Plan.adds_up(self) -> Bool {
  every choice in @choices {
    @counts?.total == choice.split.unaffected + choice.split.can_update + choice.split.stranded
  }
}

// The warning about today's minimum is given just when that strands more than the limit.
spec fn Plan.warns_truly(self, db: State) -> Bool {
  (some(today), some(most), some(count)) =
    (@minimum, @limit, db.count_in_use(@platform)) else return not @is_minimum_over_limit
  (lines, releases) = (db.lines_of(@platform, count), db.releases_of(@platform))
  @is_minimum_over_limit == (groups.size_of(:stranded, lines, releases, today.version) > most)
}

spec fn Impact.has_true_squares(self, lines: [Line], releases: [Release]) -> Bool {
  @squares.size == lines.size and every i, square in @squares {
    line = lines[i]
    (square.release, square.system) == (line.release, line.system)
      and square.customers == line.customers
      and square.group == groups.true_group(line, releases, @choice.minimum)
  }
}

spec fn TrendPoint.is_true(self, db: State, platform: Platform, minimum: AppVersion) -> Bool {
  any count in db.counts_of(platform) {
    count.status is :standing
      and count.date == @date
      and db.lines.row((platform.name, count.number)) is some(lines)
      and @stranded == groups.size_of(:stranded, lines, db.releases_of(platform), minimum)
  }
}

// ## The harm that must never happen

// The manager is never offered a minimum that she would then be refused, and one that's marked as
// over her limit is never let through as a raise.
pub proof fn screen_agrees_with_approval(plan: Plan, db: State) {
  require db.is_valid() and plan.is_true(db)

  spec today = plan.minimum?.version
  claim if plan.highest is some(highest) and highest != today {
    approvals.may_become_minimum(db, plan.platform, highest)
  }

  claim every choice in plan.choices {
    if plan.limit is not none and (today is not some(lower) or lower < choice.minimum) {
      approvals.may_become_minimum(db, plan.platform, choice.minimum) == (choice.over_limit_by == 0)
    }
  }
}
