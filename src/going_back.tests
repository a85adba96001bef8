// Back shows the plan as the manager left it, and Stet starts the screen over if the server then
// has other figures. That mustn't count as her having looked at those.
import test_tabs { BrowserTab, css }
import server/scenarios { kill, start, wait }
import ./counts
import ./fixtures { Team, day, line, march_lines, team_in_london }
import ./main { play }
import ./on_screen { approve_on, put_off_on }

with scenarios

type Outage = connection | server

// She opens the plan with 5.0 chosen and goes to History. The outage has begun when she comes back.
fn back_during(outage: Outage, team: Team, path: Str = "/android") -> BrowserTab {
  tab = team.manager.open_tab("{path}?minimum=5.0")
  tab.click("History")
  if outage is :connection { tab.set_network(:offline) } else { kill() }
  tab.back()
  wait(20s)
  expect stranded(tab) == "100"
  tab
}

fn end_outage(outage: Outage, tab: BrowserTab, meanwhile: fn()) {
  if outage is :server { start(["TIME_ZONE=Europe/London"]) }
  meanwhile()
  tab.set_network(:ok)
  wait(1m)
}

fn stranded(tab: BrowserTab) -> Text { tab.texts(css(".impact .group-stranded .size")).join(" ") }

fn strand_290(team: Team) {
  lines = [line("4.0", "8", 290), line("4.0", "9", 10)] + march_lines()[2..]
  _ = team.analyst.send(Server.counts.correct(:android, 1, day("2027-03-01"), lines))
}

test "counts that arrive after Back in an outage stop her once" with test_tabs {
  play(() => {
    (team, outage) = (team_in_london(), each(Outage.all))
    tab = back_during(outage, team)
    end_outage(outage, tab, () => strand_290(team))
    expect stranded(tab) == "290"
    approve_on(tab, "5.0")
    expect team.minimum() == "4.0"
    expect tab.has_text(css("body"), "Nothing was approved. New counts")
    approve_on(tab, "5.0")
    expect team.minimum() == "5.0"
    expect team.entries()[0].remark.contains("290 stranded")
  })
}

test "an outage in which nothing changes doesn't stop her" with test_tabs {
  play(() => {
    (team, outage) = (team_in_london(), each(Outage.all))
    tab = back_during(outage, team)
    end_outage(outage, tab, () => {})
    approve_on(tab, "5.0")
    expect team.minimum() == "5.0"
  })
}

test "raises that Noor puts off after Mia's Back aren't put off twice" with test_tabs {
  play(() => {
    team = team_in_london()
    noor = team.with_noor()
    team.schedule("5.0", "2027-03-15")
    tab = back_during(:connection, team)
    end_outage(:connection, tab, () => noor.put_off(14))
    put_off_on(tab, 14)
    expect team.raises() == ["5.0 2027-03-29"]
    expect tab.has_text(css("body"), "Nothing was put off. The schedule has changed")
  })
}

test "an approval that Noor undoes after Mia's Back stops Mia once" with test_tabs {
  play(() => {
    team = team_in_london()
    noor = team.with_noor()
    tab = back_during(:connection, team)
    end_outage(:connection, tab, () => for minimum in ["5.0", "4.0"] { noor.approve(minimum) })
    approve_on(tab, "5.0")
    expect team.minimum() == "4.0"
    expect tab.has_text(css("body"), "The minimum has changed since you looked.")
    approve_on(tab, "5.0")
    expect team.minimum() == "5.0"
  })
}

// ## Every way to the plan

// `shows_old_figures` says that the plan first appears as she left it.
table Way            | shows_old_figures: Bool {
  link               | false
  link_after_back    | false
  reload             | false
  back_after_a_while | false
  back               | true
  forward            | true
  back_from_ios      | true
  back_from_overview | true
  back_within_plan   | true
}

fn leave_plan(way: Way, tab: BrowserTab) {
  match way {
    :link | :back | :back_after_a_while => tab.click("History")
    :link_after_back => {
      tab.click("History")
      tab.back()
      tab.click("History")
    }
    :reload => {}
    :forward => {
      tab.click("History")
      tab.click("Plan")
      tab.back()
    }
    :back_from_ios => tab.click("iOS")
    :back_from_overview => tab.click("Overview")
    :back_within_plan => tab.click("Plan")
  }

  wait(if way is :back_after_a_while { 6m } else { 1s })
}

fn reach_plan(way: Way, tab: BrowserTab) {
  match way {
    :link | :link_after_back => tab.click("Plan")
    :reload => tab.reload()
    :forward => tab.forward()
    else => tab.back()
  }
}

type Change = counts | undone_approval
type Timing = not_at_all | before_she_comes | after_she_comes

fn make(change: Change, team: Team) {
  match change {
    :counts => strand_290(team)
    :undone_approval => for minimum in ["6.0", "4.0"] { team.approve(minimum) }
  }

  wait(5s)
}

test "just what has changed since the figures that she was first shown stops her" with test_tabs {
  set_time_limit(3m)
  play(() => {
    team = team_in_london()
    (way, timing, has_outage) = (each(Way.all), each(Timing.all), each(false, true))
    change = if timing is :not_at_all { Change.counts } else { each(Change.all) }
    tab = team.manager.open_tab("/android?minimum=5.0")
    leave_plan(way, tab)
    if timing is :before_she_comes { make(change, team) }

    // Fresh figures need a connection, so for those the outage begins once they've come.
    if has_outage and way.shows_old_figures { tab.set_network(:offline) }
    reach_plan(way, tab)
    if has_outage { tab.set_network(:offline) }
    wait(10s)
    if timing is :after_she_comes { make(change, team) }
    tab.set_network(:ok)
    wait(15s)

    tab.click("Try 5.0")
    approve_on(tab, "5.0")
    is_missed =
      timing is :after_she_comes or (timing is :before_she_comes and way.shows_old_figures)
    expect team.minimum() == if is_missed { "4.0" } else { "5.0" }
    expect tab.has_text(css("body"), "Nothing was approved.") == is_missed
    if is_missed { approve_on(tab, "5.0") }
    expect team.minimum() == "5.0"
  })
}

type Activity = trying_minimums | trying_a_link | being_asked | confirming | in_another_tab

test "whatever she does after Back in an outage, new counts stop her just once" with test_tabs {
  play(() => {
    (team, activity) = (team_in_london(), each(Activity.all))
    tab = back_during(:connection, team, path: each("/android", "/android/"))
    strand_290(team)
    match activity {
      :trying_minimums => for minimum in ["6.0", "5.0"] { tab.click("Try {minimum}") }
      :trying_a_link => {
        tab.click("Releases")
        tab.back()
      }
      :being_asked => tab.click("Approve this minimum")
      :confirming => approve_on(tab, "5.0")
      :in_another_tab => tab.hide()
    }

    tab.set_network(:ok)
    wait(1m)
    tab.show()
    if tab.is_visible("Approve 5.0") {
      tab.click("Approve 5.0")
    } else if activity is not :confirming {
      approve_on(tab, "5.0")
    }

    expect team.minimum() == "4.0" and tab.has_text(css("body"), "Nothing was approved. New counts")
    approve_on(tab, "5.0")
    expect team.minimum() == "5.0"
  })
}
