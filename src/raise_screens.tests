// Scheduled raises, through the page. The numbered cases are the ticket's.
import calls { Edit }
import test_tabs { BrowserTab, css }
import server/scenarios { wait }
import ../share/versions { app }
import ./account { signed_in }
import ./dates { set_clock }
import ./fixtures { Team, march_lines, team_in_london }
import ./main { play }
import ./people { invited }
import ./releases { needing }
import ./counts

with scenarios

fn raises_on(tab: BrowserTab) -> List<Text> {
  tab.texts(css(".raise a, .raise .figures, .raise .problem"))
}

// A viewer's plan and overview.
fn open_screens() -> List<BrowserTab> {
  (viewer, _) = invited("vic")
  [viewer.open_tab("/android"), viewer.open_tab("/")]
}

// Checks what they show, once they've had time to keep up.
fn expect_shown(tabs: [BrowserTab], lines: List<Text>) {
  wait(15s)
  for tab in tabs { expect raises_on(tab) == lines }
}

test "case 1: a raise starts at the bank's midnight, though its approver has gone" with test_tabs {
  play(() => {
    team = team_in_london()
    team.propose("5.0")
    team.schedule("5.0", "2027-03-31")
    expect team.plan().proposals.is_empty()
    expect team.propose("5.0") fails _
    expect not team.developer.open_tab("/android?minimum=5.0").is_visible("Propose this minimum")

    admin = signed_in("admin")
    mia = copy admin.send(Server.people.list()).first_where(it => it.name == "mia")?.id else ""
    admin.send(each(Server.people.set_disabled(mia, true), Server.people.set_role(mia, :viewer)))

    set_clock("2027-03-30T22:59:00Z")
    tab = invited("vic").0.open_tab("/android")
    wait(55s)
    expect tab.texts(css(".facts a"))[0] == "4.0"
    expect tab.texts(css(".raise .muted")) == ["Approved by mia"]
    wait(10s)
    expect tab.texts(css(".facts a"))[0] == "5.0" and raises_on(tab).is_empty()
    expect tab.is_visible("Approved by mia on Mar 1, 2027, for Mar 31, 2027")

    tab.click("History")
    expect tab.texts(css(".history li:has(.by-schedule) :is(.what, .remark, a)")) == [
      "The schedule started the raise to 5.0 for 31 March 2027, approved by mia",
      "700 unaffected, 200 could update and 100 stranded, against a limit of 300.",
      "Counts of Mar 1, 2027",
    ]
  })
}

test "case 3: open screens show a raise go over the limit, and then held" with test_tabs {
  play(() => {
    var team = team_in_london()
    tabs = open_screens()
    team.schedule("6.0", "2027-03-15")
    waiting = "6.0 is waiting for Mar 15, 2027"
    expect_shown(tabs, [waiting, "Strands 300 now, against 300 when approved."])

    team = team.on_day("2027-03-10")
    team.count("2027-03-10", march_lines(201))
    figures = "Strands 301 now, against 300 when approved."
    expect_shown(tabs, [waiting, figures, "Over the limit by 1 customer."])

    team = team.on_day("2027-03-15")
    held: List<Text> = [
      "6.0 was held on Mar 15, 2027",
      figures,
      "It would have stranded 301 customers, over the limit by 1. It won't start by itself.",
    ]

    expect_shown(tabs, held)
    expect team.minimum() == "4.0" and tabs.all(tab => tab.count(css(".raises .held")) == 1)

    team.on_day("2027-03-16").set_limit(301)
    team = team.on_day("2027-03-17")
    expect_shown(tabs, held)
    team.approve("6.0")
    expect_shown(tabs, [])
    expect team.minimum() == "6.0"
  })
}

test "case 4: each raise gives the earliest counts that will do, soonest first" with test_tabs {
  play(() => {
    team = team_in_london()
    team.schedule("6.0", "2027-04-20")
    team.schedule("5.0", "2027-04-01")
    tabs = open_screens()
    expect_shown(tabs, [
      "5.0 is waiting for Apr 1, 2027",
      "Strands 100 now, against 100 when approved.",
      "Needs counts dated Mar 2, 2027 or later.",
      "6.0 is waiting for Apr 20, 2027",
      "Strands 300 now, against 300 when approved.",
      "Needs counts dated Mar 21, 2027 or later.",
    ])

    team.analyst.send(Server.counts.withdraw(:android, 1))
    wait(15s)
    expect tabs.all(tab => tab.is_visible("No counts now, against 100 when approved."))
  })
}
