import time
import ../share/versions { app, os }
import ./fixtures { line }

fn listed(pairs: [(Str, Str)]) -> List<Release> {
  pairs.map(((version, oldest_system)) => Release {
    version: app(version),
    oldest_system: os(oldest_system),
    released_on: time.date(Moment.epoch()),
  })
}

test "each group gets the customers that belong in it" {
  releases = listed([("4.0", "7"), ("5.0", "9"), ("5.10", "10")])
  lines = [line("4.0", "8.1", 1), line("4.0", "9", 20), line("5.0", "9", 300)]
  expect split(lines, releases, app("4.0")) == Split { unaffected: 321 }
  expect split(lines, releases, app("5.0"))
    == Split { unaffected: 300, can_update: 20, stranded: 1 }
  expect split(lines, releases, app("5.10")) == Split { stranded: 321 }
}

test "a later release that supports older phones rescues them" {
  releases = listed([("5.1", "8"), ("4.0", "7"), ("5.0", "9")])
  lines = [line("4.0", "7", 1), line("4.0", "8", 20)]
  expect split(lines, releases, app("5.0")) == Split { can_update: 20, stranded: 1 }
}

test "a customer on an allowed release is unaffected, however old their phone" {
  expect split([line("5.0", "6", 7)], listed([("5.0", "9")]), app("5.0")) == Split { unaffected: 7 }
}

test "with no allowed release, everyone who is behind is stranded" {
  expect split([line("4.0", "15", 7)], [], app("5.0")) == Split { stranded: 7 }
}

test "the highest minimum may strand exactly the limit, and wins a tie" {
  releases = listed([("5.1", "9"), ("4.0", "7"), ("6.0", "11"), ("5.0", "9")])
  lines = [line("4.0", "8", 10), line("5.0", "10", 5)]
  expect highest_within(9, lines, releases) == app("4.0")
  expect highest_within(10, lines, releases) == app("5.1")
  expect highest_within(14, lines, releases) == app("5.1")
  expect highest_within(15, lines, releases) == app("6.0")
}

test "there may be no minimum within the limit" {
  expect highest_within(0, [], []) is none
  expect highest_within(0, [line("3.0", "6", 1)], listed([("4.0", "7")])) is none
}
