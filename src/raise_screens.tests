// Scheduled raises, through the page.
import calls { Edit }
import test_tabs { BrowserTab, css }
import server/scenarios { wait }
import ../share/versions { app }
import ./account { signed_in }
import ./fixtures { march_lines, needing, set_clock, team_in_london }
import ./main { play }
import ./on_screen { ask_to_schedule, call_off_on, lower_on, schedule_on }
import ./people { invited }
import ./releases
import ./counts

with scenarios

fn raises_on(tab: BrowserTab) -> List<Text> {
  tab.texts(css(".raise a, .raise .figures, .raise .problem"))
}

// A viewer's plan and overview.
fn open_screens() -> List<BrowserTab> {
  (viewer, _) = invited("vic")
  [viewer.open_tab("/android"), viewer.open_tab("/")]
}

// Checks what they show, once they've had time to keep up.
fn expect_shown(tabs: [BrowserTab], lines: List<Text>) {
  wait(15s)
  for tab in tabs { expect raises_on(tab) == lines }
}

test "a raise starts at the bank's midnight, though its approver has gone" with test_tabs {
  play(() => {
    team = team_in_london()
    team.propose("5.0")
    team.schedule("5.0", "2027-03-31")
    expect team.plan().proposals.is_empty()
    expect team.propose("5.0") fails _
    expect not team.developer.open_tab("/android?minimum=5.0").is_visible("Propose this minimum")

    admin = signed_in("admin")
    mia = copy admin.send(Server.people.list()).first_where(it => it.name == "mia")?.id else ""
    admin.send(each(Server.people.set_disabled(mia, true), Server.people.set_role(mia, :viewer)))

    set_clock("2027-03-30T22:59:00Z")
    tab = invited("vic").0.open_tab("/android")
    wait(55s)
    expect tab.texts(css(".facts a"))[0] == "4.0"
    expect tab.texts(css(".raise .muted")) == ["Approved by mia"]
    wait(10s)
    expect tab.texts(css(".facts a"))[0] == "5.0" and raises_on(tab).is_empty()
    expect tab.is_visible("Approved by mia on Mar 1, 2027, for Mar 31, 2027")

    tab.click("History")
    expect tab.texts(css(".history li:has(.by-schedule) :is(.what, .remark, a)")) == [
      "The schedule started the raise to 5.0 for 31 March 2027, up from 4.0, approved by mia",
      "700 unaffected, 200 could update and 100 stranded, against a limit of 300.",
      "Counts of Mar 1, 2027",
    ]
  })
}

test "open screens show a raise go over the limit, and then held" with test_tabs {
  play(() => {
    var team = team_in_london()
    tabs = open_screens()
    team.schedule("6.0", "2027-03-15")
    waiting = "6.0 is waiting for Mar 15, 2027"
    expect_shown(tabs, [waiting, "Strands 300 now, against 300 when approved."])

    team = team.on_day("2027-03-10")
    team.count("2027-03-10", march_lines(201))
    figures = "Strands 301 now, against 300 when approved."
    expect_shown(tabs, [waiting, figures, "Over the limit by 1 customer."])

    team = team.on_day("2027-03-15")
    held: List<Text> = [
      "6.0 was held on Mar 15, 2027",
      figures,
      "It would have stranded 301 customers, over the limit by 1. It won't start by itself.",
    ]

    expect_shown(tabs, held)
    expect team.minimum() == "4.0" and tabs.all(tab => tab.count(css(".raises .held")) == 1)

    team.on_day("2027-03-16").set_limit(301)
    team = team.on_day("2027-03-17")
    expect_shown(tabs, held)
    team.approve("6.0")
    expect_shown(tabs, [])
    expect team.minimum() == "6.0"
  })
}

test "each raise gives the earliest counts that will do, soonest first" with test_tabs {
  play(() => {
    team = team_in_london()
    team.schedule("6.0", "2027-04-20")
    team.schedule("5.0", "2027-04-01")
    tabs = open_screens()
    expect_shown(tabs, [
      "5.0 is waiting for Apr 1, 2027",
      "Strands 100 now, against 100 when approved.",
      "Needs counts dated Mar 2, 2027 or later.",
      "6.0 is waiting for Apr 20, 2027",
      "Strands 300 now, against 300 when approved.",
      "Needs counts dated Mar 21, 2027 or later.",
    ])

    team.analyst.send(Server.counts.withdraw(:android, 1))
    wait(15s)
    expect tabs.all(tab => tab.is_visible("No counts now, against 100 when approved."))
  })
}

// ## The manager's screen

test "the bank's day is offered, even on a screen from the day before" with test_tabs {
  play(() => {
    team = team_in_london()
    set_clock("2027-03-30T22:59:00Z")
    tab = team.manager.open_tab("/android?minimum=5.0")
    expect tab.value("Takes effect on") == "2027-03-30"
    is_already_asked = each(false, true)
    if is_already_asked { tab.click("Approve this minimum") }
    wait(2m)
    if not is_already_asked {
      expect tab.value("Takes effect on") == "2027-03-31"
      tab.click("Approve this minimum")
    }

    tab.click("Approve 5.0")
    expect team.minimum() == "5.0"
  })
}

test "a blank day, or one that begins while she's asked, starts nothing" with test_tabs {
  play(() => {
    team = team_in_london()
    set_clock("2027-03-01T23:59:00Z")
    tab = team.manager.open_tab("/android?minimum=5.0")
    tab.type("Takes effect on", "")
    expect tab.is_disabled("Approve this minimum")
    expect ask_to_schedule(tab, "5.0", "2027-03-02")
      .contains("Raise the Android minimum to 5.0 on Mar 2, 2027?")
    wait(2m)
    tab.click("Schedule 5.0")
    expect tab.has_text(css("body"), "2 March 2027 has already begun.")
    expect team.minimum() == "4.0" and team.raises().is_empty()
  })
}

test "a day that's out of range is refused, and isn't taken for today" with test_tabs {
  play(() => {
    team = team_in_london()
    tab = team.manager.open_tab("/android")
    (date, reason) = each(("2027-02-28", "has already begun"), ("2028-03-01", "at most 365 days"))
    schedule_on(tab, "5.0", date)
    expect tab.has_text(css("body"), reason)
    expect team.minimum() == "4.0" and team.raises().is_empty()
  })
}

test "her own changes to the schedule don't stop her" with test_tabs {
  play(() => {
    team = team_in_london()
    team.propose("5.0")
    tab = team.manager.open_tab("/android")
    schedule_on(tab, "5.0", "2027-03-15")
    expect tab.is_visible("5.0 is scheduled for Mar 15, 2027.")
    expect tab.value("Takes effect on") == "2027-03-01"
    schedule_on(tab, "6.0", "2027-03-10")
    expect tab.has_text(css("body"), "The raise to 5.0 is waiting for 15 March 2027")
    schedule_on(tab, "6.0", "2027-03-25")
    schedule_on(tab, "5.0", "2027-03-20", verb: "Move")
    call_off_on(tab, "6.0")
    expect team.raises() == ["5.0 2027-03-20"]

    tab.click("Try 6.0")
    tab.type("Takes effect on", "2027-03-01")
    tab.click("Approve this minimum")
    expect tab.has_text(css("dialog"), "This ends the raise to 5.0 for Mar 20, 2027, as overtaken.")
    tab.click("Approve 6.0")
    tab.click("Try 4.0")
    lower_on(tab, "4.0")
    schedule_on(tab, "5.0", "2027-04-01")
    expect team.minimum() == "4.0" and team.raises() == ["5.0 2027-04-01"]
  })
}

test "a raise that's over the limit can only be moved later" with test_tabs {
  play(() => {
    team = team_in_london()
    team.schedule("6.0", "2027-03-15")
    team.set_limit(299)
    tab = team.manager.open_tab("/android?minimum=4.0")
    tab.click("Move the raise to 6.0")
    expect tab.is_focused("Takes effect on") and tab.is_disabled("Approve this minimum")
    tab.type("Takes effect on", "2027-03-12")
    expect tab.is_disabled("Move this raise")
    schedule_on(tab, "6.0", "2027-03-25", verb: "Move")
    expect team.raises() == ["6.0 2027-03-25"]
  })
}

test "she's told that lowering the minimum calls off what waits" with test_tabs {
  play(() => {
    team = team_in_london()
    ios = team.on(:ios)
    ios.set_up_march()
    ios.schedule("5.0", "2027-03-26")
    team.schedule("5.0", "2027-03-15")
    team.schedule("6.0", "2027-03-25")
    tab = team.manager.open_tab("/android?minimum=5.0")
    tab.click("Approve this minimum")
    expect tab.has_text(css("dialog"), "This starts the raise to 5.0 for Mar 15, 2027 now.")
    expect not tab.has_text(css("dialog"), "6.0")
    tab.click("Approve 5.0")
    expect team.minimum() == "5.0" and team.raises() == ["6.0 2027-03-25"]
    expect team.schedule("4.0", "2027-03-10") fails _

    tab.click("Try 4.0")
    expect not tab.is_visible("Takes effect on")
    tab.click("Lower the minimum to this")
    expect tab.has_text(css("dialog"), "This calls off the raise to 6.0 for Mar 25, 2027.")
    tab.click("Approve 4.0")
    expect team.on_day("2027-03-25").minimum() == "4.0" and team.raises().is_empty()
    expect ios.minimum() == "4.0" and ios.raises() == ["5.0 2027-03-26"]
    expect ios.last_deeds(1) == ["mia scheduled a raise to 5.0 for 26 March 2027"]
  })
}

test "an undone scheduling stops her once, and a start can't be called off" with test_tabs {
  play(() => {
    team = team_in_london()
    noor = team.with_noor().manager.open_tab("/android")
    mia = team.manager.open_tab("/android")
    schedule_on(mia, "5.0", "2027-03-20")
    mia.click("Call off 5.0")
    mia.click("Call off raise")
    expect mia.is_visible("Give a reason, in up to 500 characters.") and team.raises().size == 1
    mia.type("Why are you calling it off?", "Too soon")
    mia.click("Call off raise")
    wait(15s)

    schedule_on(noor, "5.0", "2027-03-15")
    expect noor.has_text(css("body"), "The schedule has changed since you looked.")
    expect team.raises().is_empty()
    schedule_on(noor, "5.0", "2027-03-15")
    expect team.raises() == ["5.0 2027-03-15"]

    set_clock("2027-03-14T23:59:00Z")
    wait(15s)
    mia.click("Call off 5.0")
    mia.type("Why are you calling it off?", "Not yet")
    wait(1m)
    mia.click("Call off raise")
    expect mia.has_text(css("dialog"), "The raise to 5.0 has already started.")
    expect team.minimum() == "5.0"
  })
}

test "an edited release holds a raise, and new counts don't stop its end" with test_tabs {
  play(() => {
    var team = team_in_london()
    team.schedule("5.0", "2027-03-15")
    tabs = open_screens()
    team.set_limit(250)
    waiting: Text = "5.0 is waiting for Mar 15, 2027"
    expect_shown(tabs, [waiting, "Strands 100 now, against 100 when approved."])
    stricter = Edit.of(needing("9"), needing("10"))
    _ = team.developer.send(Server.releases.change(:android, app("5.0"), stricter))
    expect_shown(tabs, [
      waiting,
      "Strands 300 now, against 100 when approved.",
      "Over the limit by 50 customers.",
    ])

    team = team.on_day("2027-03-15")
    noor = team.with_noor().manager.open_tab("/android")
    expect noor.is_visible("5.0 was held on Mar 15, 2027")
    team.count("2027-03-15", march_lines())
    call_off_on(noor, "5.0")
    expect team.raises().is_empty() and team.minimum() == "4.0"
    team.propose("5.0")
  })
}

test "a start or a hold that's drawn on her screen stops her once" with test_tabs {
  play(() => {
    team = team_in_london()
    (date, is_held) = each(("2027-03-31", false), ("2027-04-01", true))
    team.schedule("5.0", date)
    tab = team.on_day("2027-03-30").manager.open_tab("/android")
    set_clock("{date}T09:00:00Z")
    wait(15s)
    question = ask_to_schedule(tab, "6.0", "2027-05-01")
    expect question.contains("it will end the raise to 5.0 for Apr 1, 2027, which is held")
      == is_held
    tab.click("Schedule 6.0")
    expect tab.has_text(css("body"), "The schedule has changed since you looked.")
    schedule_on(tab, "6.0", "2027-05-01")
    expect tab.is_visible("6.0 is waiting for May 1, 2027")
  })
}
