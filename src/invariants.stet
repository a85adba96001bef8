// What's true of the saved rows at all times. The three groups rest on it, and so do the claims in
// plan.stet. rules.stet has it proved that no mutation can make `is_valid` false, and runs the
// checks below on each change, and on all the rows when a new build starts.
//
// These read the tables themselves, and use none of the mutations' helpers.
part of state

// ## What's meant

pub spec fn State.is_valid(self) -> Bool {
  @releases_are_filed_by_version()
    and @counts_add_up()
    and @counts_name_listed_releases()
    and @dates_have_one_set()
    and @minimums_are_listed()
    and @raises_are_sound()
}

pub proof fn new_state_is_valid() { claim State {}.is_valid() }

spec fn State.releases_are_filed_by_version(self) -> Bool {
  every key: VersionKey {
    if @releases.row(key) is some(release) { key == key_under(key.0, release.version) }
  }
}

spec fn State.counts_add_up(self) -> Bool {
  every key: (Text, Int) {
    if @counts.row(key) is some(count) {
      1 <= count.number == key.1
        and @lines.row(key) is some(lines)
        and count.total == lines.sum(line => Int(line.customers))
    }
  }
}

spec fn State.counts_name_listed_releases(self) -> Bool {
  every key: (Text, Int) {
    if @counts.row(key)?.status == :standing and @lines.row(key) is some(lines) {
      every line in lines { @releases.row(key_under(key.0, line.release)) is not none }
    }
  }
}

pub spec fn State.dates_have_one_set(self) -> Bool {
  every key: (Text, Int) {
    if @counts.row(key) is not none { @is_first_for_its_date(key) }
  }
}

spec fn State.is_first_for_its_date(self, key: (Text, Int)) -> Bool {
  opaque

  every number in 1..key.1 {
    if @counts.row(key) is some(count) and @counts.row((key.0, number)) is some(earlier) {
      not (count.status is :standing and earlier.status is :standing and earlier.date == count.date)
    }
  }
}

spec fn State.minimums_are_listed(self) -> Bool {
  every name: Text {
    if @approvals.row(name) is some(approval) {
      @releases.row(key_under(name, approval.minimum)) is not none
    }
  }
}

spec fn State.raises_are_sound(self) -> Bool {
  every key: VersionKey {
    if @raises.row(key) is some(raise) {
      key == key_under(key.0, raise.approval.minimum)
        and @releases.row(key) is not none
        and if @approvals.row(key.0) is some(today) { today.minimum < raise.approval.minimum }
    }
  }
}

fn key_under(name: Str, version: AppVersion) -> VersionKey {
  (name, version.major, version.minor, version.patch)
}

// ## Checking the rows that changed

fn State.adds_up(self, key: (Text, Int)) -> Bool {
  count = @counts.get(key) else return true
  lines = @lines.get(key) else return false
  1 <= count.number == key.1 and i128(count.total) == lines.sum(line => i128(line.customers))
}

fn State.standing_lines(self, key: (Text, Int)) -> List<Line> {
  if @counts.get(key)?.status == :standing { @lines.get(key) else [] } else { [] }
}

fn State.names_listed_releases(self, key: (Text, Int)) -> Bool {
  @standing_lines(key).all(line => @releases.has(key_under(key.0, line.release)))
}

fn State.is_counted(self, release: VersionKey) -> Bool {
  @counts.keys_in(:under(release.0)).any(key => {
    @standing_lines(key).any(line => key_under(key.0, line.release) == release)
  })
}

// Of two sets that share a date, this finds the one that arrived later.
fn State.repeats_a_date(self, key: (Text, Int)) -> Bool {
  claim result != @is_first_for_its_date(key)
  claim never panics

  for number in 1..key.1 {
    if @share_a_date(key, (key.0, number)) { return true }
  }

  false
}

fn State.share_a_date(self, key: (Text, Int), other: (Text, Int)) -> Bool {
  (some(a), some(b)) = (@counts.get(key), @counts.get(other)) else return false
  a.status is :standing and b.status is :standing and a.date == b.date
}

fn State.lists_minimum(self, name: Str) -> Bool {
  approval = @approvals.get(name) else return true
  @releases.has(key_under(name, approval.minimum))
}

fn State.is_sound_raise(self, key: VersionKey) -> Bool {
  raise = @raises.get(key) else return true
  key == key_under(key.0, raise.approval.minimum)
    and @releases.has(key)
    and (@approvals.get(key.0) is not some(today) or today.minimum < raise.approval.minimum)
}

fn State.are_in_order(self, low_key: VersionKey, high_key: VersionKey) -> Bool {
  (some(low), some(high)) = (@raises.get(low_key), @raises.get(high_key)) else return true
  are_waiting = low.status is :waiting and high.status is :waiting
  not are_waiting or low.approval.minimum >= high.approval.minimum or low.day < high.day
}
