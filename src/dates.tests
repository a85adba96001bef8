import calls { Edit }
import test_tabs { BrowserTab, css, open_blank_tab }
import server/scenarios { checkpoint, move_clock, start, wait }
import ../share/versions { app }
import ./account { sign_in_by_form }
import ./counts
import ./fixtures { Team, day, line, needing, set_clock, team_with_counts, team_with_releases }
import ./main { play }
import ./releases { Details }

with scenarios

test "tomorrow's release can't be listed, however late it is" {
  play(() => {
    team = team_with_releases()
    set_clock("2027-03-01T22:30:00Z")
    details = Details { ..needing("9"), released_on: day("2027-03-02") }
    expect team.developer.send(Server.releases.add(:android, app("7.0"), details)) fails e
      and e.message == "That date hasn't come yet."
  })
}

// Tries each way of saving this date.
fn statuses_for(team: Team, date: time.Date) -> List<Int> {
  (details, lines) = (Details { ..needing("7"), released_on: date }, [line("4.0", "8", 1)])
  change = Edit.of(needing("7"), details)
  [
    team.developer.post_call(Server.releases.add(:android, app("7.0"), details)).status(),
    team.developer.post_call(Server.releases.change(:android, app("4.0"), change)).status(),
    team.analyst.post_call(Server.counts.correct(:android, 1, date, lines)).status(),
    team.analyst.post_call(Server.counts.add(:ios, date, lines)).status(),
  ]
}

test "a date is accepted from the bank's midnight, and no sooner" {
  (zone, last_minute) = each(
    ("", "2027-07-01T23:59:00Z"),
    ("Europe/London", "2027-07-01T22:59:00Z"),
    ("Asia/Kathmandu", "2027-07-01T18:14:00Z"),
    ("Pacific/Kiritimati", "2027-07-01T09:59:00Z"),
    ("America/Los_Angeles", "2027-07-02T06:59:00Z"),
  )

  play(() => {
    if zone != "" { start(["TIME_ZONE={zone}"]) }
    set_clock("2027-07-01T00:00:00Z")
    team = team_with_counts()
    team.on(:ios).list("4.0", "7")
    set_clock(last_minute)
    expect statuses_for(team, day("2027-07-02")) == [400, 400, 400, 400]
    move_clock(1m)
    expect statuses_for(team, day("2027-07-02")) == [200, 200, 200, 200]
  })
}

test "an unknown zone stops the server from starting" {
  scenarios.run(main.main, autostart: false, () => {
    since = checkpoint()
    start(["TIME_ZONE=Mars/Olympus"])
    wait(1s)
    expect since.exit_codes() == [2] and since.was_logged("TIME_ZONE")
  })
}

fn open_in_tokyo(name: Str, address: Str) -> BrowserTab {
  tab = open_blank_tab(browser: name)
  tab.set_time_zone("Asia/Tokyo")
  tab.visit(address)
  sign_in_by_form(tab, name, "a-password")
  tab
}

// It's a minute to midnight on 3 March at the bank, and 4 March in UTC and in Tokyo.
fn team_in_los_angeles() -> Team {
  start(["TIME_ZONE=America/Los_Angeles"])
  team = team_with_releases()
  set_clock("2027-03-04T07:59:00Z")
  team
}

test "new counts are offered the bank's day, and can be saved with it" with test_tabs {
  play(() => {
    team = team_in_los_angeles()
    tab = open_in_tokyo("ana", "/android/counts/new")
    expect tab.value("Counted on") == "2027-03-03"
    tab.type("5.0 on Android 9", "42")
    tab.click("Save counts")
    expect team.plan().counts?.date == day("2027-03-03")
    wait(1m)
    tab.click("Counts")
    tab.click("Enter counts")
    expect tab.value("Counted on") == "2027-03-04"
  })
}

test "a new release is offered the bank's day, even on a screen from the day before"
    with test_tabs {
  play(() => {
    _ = team_in_los_angeles()
    tab = open_in_tokyo("dev", "/android/releases")
    for date in ["2027-03-03", "2027-03-04"] {
      tab.click("Add a release")
      expect tab.value("Released on") == date
      tab.click("Cancel")
      wait(1m)
    }
  })
}

test "unfinished counts wait to be asked for once the bank's day has ended" with test_tabs {
  play(() => {
    _ = team_in_los_angeles()
    tab = open_in_tokyo("ana", "/android/counts/new")
    tab.type("5.0 on Android 9", "42")
    wait(2s)
    tab.reload()
    expect tab.value("5.0 on Android 9") == "42"
    wait(1m)
    tab.reload()
    wait(2s)
    tab.click("Continue here")
    expect tab.value("5.0 on Android 9") == "42" and tab.value("Counted on") == "2027-03-03"
  })
}

test "counts are over 30 days old from the bank's midnight" with test_tabs {
  play(() => {
    team_in_los_angeles().count("2027-02-01", [line("4.0", "8", 1)])
    tab = open_in_tokyo("ana", "/android")
    expect tab.is_visible("On Feb 1, 2027") and not tab.has_text(css("main"), "over 30 days old")
    wait(1m)
    tab.reload()
    expect tab.has_text(css("main"), "over 30 days old")
  })
}
