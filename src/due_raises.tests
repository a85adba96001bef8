// What happens on a raise's day.
import calls { Edit }
import time
import server/scenarios { kill, start, wait }
import ../share/scheduling { explain_hold }
import ../share/versions { app }
import ../share/wording { day_name }
import ./fixtures { Team, day, march_lines, needing, set_clock, team_in_london }
import ./main { play }
import ./releases
import ./limits

with scenarios

fn Team.reasons(self) -> List<Text?> {
  @plan().raises.map(it => it.why_held.map(reasons => explain_hold(reasons, day_name)))
}

test "a raise starts as the bank's day begins, with nobody there, and closes proposals" {
  play(() => {
    var team = team_in_london()
    team.schedule("6.0", "2027-03-31")
    for version in ["5.0", "7.0"] { team.propose(version) }
    team = team.at("2027-03-30T22:59:00Z")
    expect team.minimum() == "4.0"
    wait(1h)
    expect team.minimum() == "6.0" and team.raises().is_empty()
    expect team.plan().proposals.map(it => it.minimum) == [app("7.0")]
    midnight = time.parse("2027-03-30T23:00:00Z") else panic("a time")
    expect midnight <= team.entries()[0].at < midnight + 3s
  })
}

test "a raise is held on old counts, and a later one overtakes it" {
  play(() => {
    var team = team_in_london()
    team.schedule("5.0", "2027-04-01")
    team.schedule("6.0", "2027-04-20")
    expect team.plan().raises.map(it => it.needs_counts_from)
      == [some(day("2027-03-02")), some(day("2027-03-21"))]

    team = team.on_day("2027-04-01")
    too_old = Text("The counts of 1 March 2027 were over 30 days old.")
    expect team.minimum() == "4.0" and team.reasons() == [some(too_old), none]
    if each(false, true) {
      team.approve("5.0")
      expect team.minimum() == "5.0" and team.raises() == ["6.0 2027-04-20"]
      return
    }

    team = team.on_day("2027-04-10")
    team.count("2027-04-10", march_lines())
    team = team.on_day("2027-04-19")
    expect team.minimum() == "4.0" and team.reasons() == [some(too_old), none]
    expect team.plan().raises.all(it => it.needs_counts_from is none)

    team = team.on_day("2027-04-20")
    expect team.minimum() == "6.0" and team.raises().is_empty()
    expect team.last_deeds(2) == [
      "The schedule started the raise to 6.0 for 20 April 2027, up from 4.0, approved by mia",
      "The schedule ended the raise to 5.0 for 1 April 2027 as overtaken",
    ]
  })
}

test "missed days are decided in order, before anything that's sent" {
  play(() => {
    var team = team_in_london()
    team.schedule("5.0", "2027-03-15")
    team.schedule("6.0", "2027-04-01")
    team = team.on_day("2027-03-14")
    is_down = each(true, false)  // If it isn't, it has been asleep.
    if is_down { kill() }
    set_clock("2027-04-05T09:00:00Z")
    if is_down { start([]) }
    team.count("2027-03-31", march_lines())
    expect team.last_deeds(3) == [
      "The schedule started the raise to 5.0 for 15 March 2027, up from 4.0, approved by mia",
      "The schedule held the raise to 6.0 for 1 April 2027, approved by mia",
      "ana entered counts of 1,000 customers",
    ]

    entries = team.entries()
    expect entries[1..3].all(it => it.counts?.date == day("2027-03-01") and it.is_by_schedule)
    expect entries[1].remark
      == "The counts of 1 March 2027 were over 30 days old. 400 unaffected, 300 could update and 300 stranded, against a limit of 300."
    start([])
    wait(1m)
    expect team.minimum() == "5.0" and team.entries() == entries
  })
}

test "a change that's sent just as the day begins comes after the check" {
  play(() => {
    team = team_in_london()
    team.schedule("6.0", "2027-03-15")
    stricter = Edit.of(needing("10"), needing("11"))
    set_clock("2027-03-15T00:00:00Z")
    match each(0..4) {
      0 => team.count("2027-03-15", march_lines(201))
      1 => team.analyst.send(Server.counts.withdraw(:android, 1))
      2 => _ = team.manager.send(Server.limits.set(:android, Edit.of(some(300), some(0))))
      else => _ = team.developer.send(Server.releases.change(:android, app("6.0"), stricter))
    }

    expect team.minimum() == "6.0" and team.entries()[1].deed.starts_with("started")
  })
}

test "a raise is held if no counts stand, and a lower one can wait beneath it" {
  play(() => {
    var team = team_in_london()
    team.schedule("6.0", "2027-03-15")
    team.analyst.send(Server.counts.withdraw(:android, 1))
    expect team.plan().raises[0].needs_counts_from == day("2027-02-13")
    team = team.on_day("2027-03-15")
    expect team.reasons() == [some(Text("There were no counts to go by."))]
    expect team.entries()[0].remark == "There were no counts to go by."

    team.count("2027-03-15", march_lines())
    team.schedule("5.0", "2027-03-20")
    expect team.raises() == ["6.0 2027-03-15", "5.0 2027-03-20"]
    expect team.schedule("6.0", "2027-03-16") fails e and e.message.contains("The raise to 5.0")
    team = team.on_day("2027-03-20")
    expect team.minimum() == "5.0" and team.raises() == ["6.0 2027-03-15"]
  })
}

test "a held raise that's moved later waits again, even over the limit" {
  play(() => {
    var team = team_in_london()
    team.schedule("6.0", "2027-03-15")
    team.set_limit(299)
    team = team.on_day("2027-03-15")
    team.schedule("6.0", "2027-03-16")
    expect team.reasons() == [none]
    team.set_limit(300)
    expect team.on_day("2027-03-16").minimum() == "6.0"
  })
}

test "a raise keeps its date if the bank's zone is changed" {
  (zone, last_minute) =
    each(("Asia/Tokyo", "2027-03-14T14:59:00Z"), ("America/Havana", "2027-03-15T03:59:00Z"))
  play(() => {
    team = team_in_london()
    team.schedule("5.0", "2027-03-15")
    start(["TIME_ZONE={zone}"])
    set_clock(last_minute)
    wait(5s)
    expect team.minimum() == "4.0"
    wait(1m)
    expect team.minimum() == "5.0"
  })
}

test "a calling off that races the start either stops it or is refused" {
  play(() => {
    team = team_in_london()
    team.schedule("5.0", "2027-03-15")
    calls = [team.calling_off("5.0", "2027-03-15"), team.scheduling("5.0", "2027-03-20")]
    set_clock("2027-03-14T23:59:58Z")
    wait(each(1990ms, 1999ms, 2s))
    simulate(only: [], () => {
      statuses = tasks.map_index(2, i => team.manager.post_call(calls[i]).status())
      expect statuses.all(it => it < 500) and statuses.count(it => it == 200) <= 1
      wait(5s)
      expect team.minimum() == if statuses.has(200) { "4.0" } else { "5.0" }
    })
  })
}

test "a raise starts once, even if the server crashes or its disk fails" {
  set_time_limit(2m)
  play(() => {
    team = team_in_london()
    team.schedule("5.0", "2027-03-15")
    set_clock("2027-03-14T23:59:58Z")
    simulate(() => wait(5s))
    wait(2m)
    expect team.minimum() == "5.0"
    expect team.entries().count(it => it.is_by_schedule) == 1
  })
}
