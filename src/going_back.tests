// Back shows the plan as the manager left it, and Stet starts the screen over if the server then
// has other figures. That mustn't count as her having looked at those.
import test_tabs { BrowserTab, css }
import server/scenarios { kill, start, wait }
import ./counts
import ./fixtures { Team, march_lines, team_in_london }
import ./groups { line }
import ./main { play }
import ./releases { day }

with scenarios

type Outage = connection | server

// She opens the plan with 5.0 chosen and goes to History. The outage has begun when she comes back.
fn back_during(outage: Outage, team: Team) -> BrowserTab {
  tab = team.manager.open_tab("/android?minimum=5.0")
  tab.click("History")
  if outage is :connection { tab.set_network(:offline) } else { kill() }
  tab.back()
  wait(20s)
  expect stranded(tab) == "100"
  tab
}

fn end_outage(outage: Outage, tab: BrowserTab, meanwhile: fn()) {
  if outage is :server { start(["TIME_ZONE=Europe/London"]) }
  meanwhile()
  tab.set_network(:ok)
  wait(1m)
}

fn stranded(tab: BrowserTab) -> Text { tab.texts(css(".impact .group-stranded .size")).join(" ") }

fn strand_290(team: Team) {
  lines = [line("4.0", "8", 290), line("4.0", "9", 10)] + march_lines()[2..]
  _ = team.analyst.send(Server.counts.correct(:android, 1, day("2027-03-01"), lines))
}

fn approve(tab: BrowserTab) {
  tab.click("Approve this minimum")
  tab.click("Approve 5.0")
  wait(1s)
}

test "counts that arrive after Back in an outage stop her once" with test_tabs {
  play(() => {
    (team, outage) = (team_in_london(), each(Outage.all))
    tab = back_during(outage, team)
    end_outage(outage, tab, () => strand_290(team))
    expect stranded(tab) == "290"
    approve(tab)
    expect team.minimum() == "4.0"
    expect tab.has_text(css("body"), "Nothing was approved. New counts")
    approve(tab)
    expect team.minimum() == "5.0"
    expect team.entries()[0].remark.contains("290 stranded")
  })
}

test "an outage in which nothing changes doesn't stop her" with test_tabs {
  play(() => {
    (team, outage) = (team_in_london(), each(Outage.all))
    tab = back_during(outage, team)
    end_outage(outage, tab, () => {})
    approve(tab)
    expect team.minimum() == "5.0"
  })
}

test "raises that Noor puts off after Mia's Back aren't put off twice" with test_tabs {
  play(() => {
    team = team_in_london()
    noor = team.with_noor()
    team.schedule("5.0", "2027-03-15")
    tab = back_during(:connection, team)
    end_outage(:connection, tab, () => noor.put_off(14))
    tab.type("Days to put off by", "14")
    tab.click("Put off all")
    tab.click("Put off by 14 days")
    expect team.raises() == ["5.0 2027-03-29"]
    expect tab.has_text(css("body"), "Nothing was put off. The schedule has changed")
  })
}

test "an approval that Noor undoes after Mia's Back stops Mia once" with test_tabs {
  play(() => {
    team = team_in_london()
    noor = team.with_noor()
    tab = back_during(:connection, team)
    end_outage(:connection, tab, () => for minimum in ["5.0", "4.0"] { noor.approve(minimum) })
    approve(tab)
    expect team.minimum() == "4.0"
    expect tab.has_text(css("body"), "The minimum has changed since you looked.")
    approve(tab)
    expect team.minimum() == "5.0"
  })
}
