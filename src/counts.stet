// The analyst's dated counts of customers, by release and phone system.
import calls
import fields
import time
import server/backend { Now, Tx, User }
import ../share/platforms { Platform }
import ../share/versions { AppVersion, SystemVersion }
import ./access
import ./account
import ./dates
import ./releases { Listing }
import ./state { Count, CountStatus, Line, State, version_key }

pub const days_until_stale = 30

pub fn are_stale(count: Count, day: time.Date) -> Bool {
  time.days_between(count.date, day) > days_until_stale
}

pub data Summary {
  key number: Int,
  date: time.Date,
  total: Int,
  by: Text,
  at: Moment,
  status: CountStatus,
  is_in_use: Bool,
}

pub Summary is fields.Fields

pub data Figures { summary: Summary, lines: List<Line> }

pub fn summary(db: State, count: Count, in_use: Count?) -> Summary {
  Count { number, date, total, by, at, status } = count
  is_in_use = in_use?.number == number
  Summary { number, date, total, by: account.name_of(db, by), at, status, is_in_use }
}

// The latest date comes first.
export query list(_: User, db: State, platform: Platform) -> List<Summary> {
  in_use = db.count_in_use(platform)
  by_date = db.counts_of(platform).sorted_by(count => (count.date, count.number))
  by_date.reversed().map(count => summary(db, count, in_use))
}

export query one(_: User, db: State, platform: Platform, number: Int) -> Figures {
  count = find(db, platform, number)
  Figures {
    summary: summary(db, count, db.count_in_use(platform)),
    lines: db.lines_of(platform, count),
  }
}

// What an empty grid is drawn from.
pub data BlankGrid { releases: List<Listing>, systems: List<SystemVersion> }

// What the form compares the analyst's figures with.
pub data CountsInUse { total: Int, oldest_system: SystemVersion? }

pub data BlankForm { today: time.Date, grid: BlankGrid, in_use: CountsInUse? }

export query blank(user: User, db: State, now: Now, platform: Platform) -> BlankForm {
  access.check_allowed(user, :enter_counts)
  listed = db.releases_of(platform)
  counted = db.lines_in_use(platform).map(line => line.system)
  BlankForm {
    today: db.day_at(now),
    grid: BlankGrid {
      releases: listed.map(release => Listing(release)),
      systems: Set.of(listed.map(release => release.oldest_system) + counted).keys(),
    },
    in_use: db.count_in_use(platform)
      .map(count => CountsInUse { total: count.total, oldest_system: counted.min() }),
  }
}

// Whether the set with this number is just what the analyst sent, apart from lines with nobody in
// them, and counts as one more arrival. That's what stops an approval that didn't see it.
spec fn has_arrived(
  was: State,
  now: State,
  platform: Platform,
  number: Int,
  date: time.Date,
  lines: [Line],
) -> Bool {
  now.counts.row((platform.name, number)) is some(count)
    and count.status is :standing
    and count.date == date
    and count.total == lines.sum(line => Int(line.customers))
    and now.lines.row((platform.name, number)) == lines.filter(line => line.customers > 0)
    and now.counts.count_in(:under(platform.name)) == was.counts.count_in(:under(platform.name)) + 1
}

// Returns the new counts' number.
// allow(mass-assignment): an analyst gives every field of a line.
export mutation add(
  edit db: State,
  edit tx: Tx,
  platform: Platform,
  date: time.Date,
  lines: List<Line>,
) -> Int {
  claim if succeeds { has_arrived(old db, db, platform, result, date, lines) }

  access.permit(tx, :enter_counts)
  count = save(edit db, tx, platform, date, lines)
  db.record(edit tx, platform, :counted(count))
  count.number
}

// Figures never change, so their number alone says what the analyst saw.
// allow(mass-assignment): an analyst gives every field of a line.
export mutation correct(
  edit db: State,
  edit tx: Tx,
  platform: Platform,
  number: Int,
  date: time.Date,
  lines: List<Line>,
) -> Int {
  claim if succeeds { has_arrived(old db, db, platform, result, date, lines) }
  claim if succeeds { db.counts.row((platform.name, number))?.status == :replaced }

  // The proof of `State.invariants` isn't found without this.
  claim if succeeds and (old db).dates_have_one_set() { db.dates_have_one_set() }

  access.permit(tx, :enter_counts)
  replaced = set_aside(edit db, platform, number, :replaced)
  count = save(edit db, tx, platform, date, lines)
  db.record(edit tx, platform, :corrected(replaced, count))
  count.number
}

export mutation withdraw(edit db: State, edit tx: Tx, platform: Platform, number: Int) {
  claim if succeeds { db.counts.row((platform.name, number))?.status == :withdrawn }

  access.permit(tx, :enter_counts)
  withdrawn = set_aside(edit db, platform, number, :withdrawn)
  db.record(edit tx, platform, :withdrew_count(withdrawn))
}

fn find(db: State, platform: Platform, number: Int) -> Count {
  db.counts.get((platform.name, number)) else fail calls.not_found("There are no such counts.")
}

fn set_aside(edit db: State, platform: Platform, number: Int, status: CountStatus) -> Count {
  var count = find(db, platform, number)
  match count.status {
    :standing => count.status = status
    :replaced => fail calls.invalid("Someone has already corrected these counts.")
    :withdrawn => fail calls.invalid("Someone has already withdrawn these counts.")
  }

  db.counts.put((platform.name, number), count)
  count
}

fn save(edit db: State, tx: Tx, platform: Platform, date: time.Date, lines: [Line]) -> Count {
  dates.check_has_begun(db, date, tx.now, "date")
  if db.counts_of(platform).any(count => count.status is :standing and count.date == date) {
    fail calls.invalid("That date already has counts. Open them to correct them.", field: "date")
  }

  check_lines(db, platform, lines)
  for line in lines { platform.check_system(line.system) }

  // Empty counts would make every minimum look safe.
  total = lines.sum(line => Int(line.customers))
  if total == 0 { fail calls.invalid("Count at least one customer.") }

  count = Count {
    number: db.counts_received(platform) + 1,
    date,
    total,
    by: tx.user_id,
    at: tx.now,
  }

  db.counts.insert((platform.name, count.number), count)
  db.lines.insert((platform.name, count.number), lines.filter(line => line.customers > 0))
  count
}

fn check_lines(db: State, platform: Platform, lines: [Line]) {
  // The page's map has one square for each pair, so it would drop the customers of a second line.
  claim succeeds
    == (lines.all_distinct(line => (line.release, line.system)) and every line in lines {
      db.releases.row(version_key(platform, line.release)) is not none
    })

  var pairs = Set<(AppVersion, SystemVersion)>()
  for done, line in lines {
    invariant every pair in pairs { lines[..done].any(it => (it.release, it.system) == pair) }

    if not db.releases.has(version_key(platform, line.release)) {
      fail calls.invalid("Release {line.release} isn't listed. Ask a developer to add it.")
    }

    if pairs.has((line.release, line.system)) {
      fail calls.invalid(
        "Release {line.release} on {platform.system_name(line.system)} is counted twice."
      )
    }

    pairs.add((line.release, line.system))
  }
}
