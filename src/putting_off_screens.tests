// Putting off all of a platform's raises, through the page.
import test_tabs { BrowserTab, css }
import server/scenarios { wait }
import ../share/roles { Role }
import ../share/versions { app }
import ./counts
import ./fixtures { Team, march_lines, set_clock, team_in_london }
import ./main { play }
import ./on_screen { approve_on, ask_to_put_off, put_off_on }
import ./people { invited }

with scenarios

fn team_with_two_raises() -> Team {
  team = team_in_london()
  team.schedule("5.0", "2027-03-15")
  team.schedule("6.0", "2027-03-25")
  team
}

test "she sees each old day and new day, and becomes the approver" with test_tabs {
  play(() => {
    team = team_with_two_raises()
    tab = team.with_noor().manager.open_tab("/android")
    ask_to_put_off(tab, "14")
    expect tab.has_text(css("dialog"), "Put off all Android raises by 14 days?")
    expect tab.has_text(css("dialog"), "5.0 goes from Mar 15, 2027 to Mar 29, 2027.")
    expect tab.has_text(css("dialog"), "6.0 goes from Mar 25, 2027 to Apr 8, 2027.")
    tab.click("Put off by 14 days")
    expect tab.is_visible("The Android raises are put off by 14 days.")
    expect tab.value("Days to put off by") == ""
    expect tab.texts(css(".raise a, .raise .muted, .raise .problem")) == [
      "5.0 is waiting for Mar 29, 2027",
      "Approved by noor",
      "6.0 is waiting for Apr 8, 2027",
      "Approved by noor",
      "Needs counts dated Mar 9, 2027 or later.",
    ]

    expect team.last_deeds(2) == [
      "noor moved the raise to 5.0 from 15 March 2027 to 29 March 2027",
      "noor moved the raise to 6.0 from 25 March 2027 to 8 April 2027",
    ]
    expect team.entries()[..2].reversed().map(it => it.remark) == [
      "700 unaffected, 200 could update and 100 stranded, against a limit of 300.",
      "400 unaffected, 300 could update and 300 stranded, against a limit of 300.",
    ]

    later = team.at("2027-03-28T22:59:00Z")
    wait(55s)
    expect later.minimum() == "4.0"
    wait(5s)
    expect later.minimum() == "5.0"
  })
}

test "only 1 to 90 whole days will do, and her own change doesn't stop her" with test_tabs {
  play(() => {
    team = team_with_two_raises()
    before = (team.plan(), team.entries())
    tab = team.manager.open_tab("/android?minimum=5.0")
    out_of_range = "Enter a whole number of days, from 1 to 90."
    for (days, message) in [
      ("", "This is required."),
      ("0", out_of_range),
      ("-1", out_of_range),
      ("1.5", "Enter a whole number."),
      ("91", out_of_range),
    ] {
      ask_to_put_off(tab, days)
      expect tab.is_visible(message) and tab.count(css("dialog[open]")) == 0
    }

    ask_to_put_off(tab, "14")
    tab.click("Cancel")
    expect (team.plan(), team.entries()) == before

    put_off_on(tab, 90)
    expect team.raises() == ["5.0 2027-06-13", "6.0 2027-06-23"]
    approve_on(tab, "5.0")
    expect team.minimum() == "5.0"
  })
}

fn marked(tab: BrowserTab) -> List<Text> { tab.texts(css(".choice-name")) }

test "held and waiting raises are marked, and start on their new days" with test_tabs {
  play(() => {
    var team = team_in_london()
    team.schedule("5.0", "2027-04-01")
    team.schedule("6.0", "2027-04-20")
    team = team.on_day("2027-04-01")
    for address in ["/android", "/"] {
      expect team.analyst.open_tab(address).texts(css(".held :is(a, .problem)")) == [
        "5.0 was held on Apr 1, 2027",
        "The counts of Mar 1, 2027 were over 30 days old. It won't start by itself.",
      ]
    }

    expect marked(team.analyst.open_tab("/android"))
      == ["7.0 Over limit", "6.0 Waiting Highest", "5.0 Held", "4.0 Today"]

    team = team.on_day("2027-04-02")
    tab = team.manager.open_tab("/android")
    put_off_on(tab, 7)
    expect team.raises() == ["5.0 2027-04-08", "6.0 2027-04-27"]
    expect marked(tab) == ["7.0 Over limit", "6.0 Waiting Highest", "5.0 Waiting", "4.0 Today"]

    team.on_day("2027-04-05").count("2027-04-05", march_lines())
    for (date, minimum) in [("07", "4.0"), ("08", "5.0"), ("26", "5.0"), ("27", "6.0")] {
      expect team.on_day("2027-04-{date}").minimum() == minimum
    }
  })
}

test "putting off is offered to managers if there's a raise, and leaves iOS alone" with test_tabs {
  play(() => {
    team = team_in_london()
    ios = team.on(:ios).with_noor()
    ios.set_up_march()
    ios.schedule("6.0", "2027-03-15")
    ios.propose("5.0")
    ios_before = (ios.plan(), ios.entries())
    expect not team.manager.open_tab("/android").is_visible("Put off all")

    team.schedule("6.0", "2027-03-15")
    for role in [Role.viewer, :developer, :analyst, :admin] {
      tab = invited("other-{role.name}", role).0.open_tab("/android")
      expect tab.is_visible("6.0 is waiting for Mar 15, 2027") and not tab.is_visible("Put off all")
    }

    for version in ["5.0", "7.0"] { team.propose(version) }
    tab = team.manager.open_tab("/android")
    put_off_on(tab, 1)
    expect team.raises() == ["6.0 2027-03-16"]
    expect team.plan().proposals.map(it => it.minimum) == [app("7.0")]
    expect (ios.plan(), ios.entries()) == ios_before

    // The proposal that she closed doesn't stop her.
    put_off_on(tab, 2)
    expect team.raises() == ["6.0 2027-03-18"]
  })
}

test "putting off is refused if no counts stand" with test_tabs {
  play(() => {
    team = team_in_london()
    team.schedule("5.0", "2027-03-15")
    team.analyst.send(Server.counts.withdraw(:android, 1))
    tab = team.manager.open_tab("/android")
    put_off_on(tab, 7)
    expect tab.is_visible("There are no counts to go by yet.")
    expect team.raises() == ["5.0 2027-03-15"]
  })
}

test "a change that she missed stops her once, before or while she's asked" with test_tabs {
  play(() => {
    team = team_with_two_raises()
    noor = team.with_noor()
    tab = team.manager.open_tab("/android")
    (is_already_asked, is_counts) = (each(false, true), each(false, true))
    if is_already_asked { ask_to_put_off(tab, "7") }
    if is_counts { team.count("2027-02-01", march_lines()) } else { noor.put_off(1) }
    before = team.raises()
    wait(15s)
    if not is_already_asked { ask_to_put_off(tab, "7") }
    tab.click("Put off by 7 days")
    news = if is_counts { "New counts" } else { "The schedule has changed since you looked." }
    expect tab.has_text(css("body"), "Nothing was put off. {news}") and team.raises() == before

    put_off_on(tab, 7)
    expect team.raises()[0] == if is_counts { "5.0 2027-03-22" } else { "5.0 2027-03-23" }
  })
}

test "a new limit that overtakes her on the way stops her once" with test_tabs {
  play(() => {
    team = team_in_london()
    team.schedule("5.0", "2027-03-15")
    (noor, tab) = (team.with_noor(), team.manager.open_tab("/android"))
    ask_to_put_off(tab, "7")
    tab.set_network(:late_request(5s))
    tab.click("Put off by 7 days")
    noor.set_limit(350)
    wait(30s)
    expect tab.is_visible(
      "Nothing was put off. The limit has changed since you looked. Check the figures, and try again if they still suit you."
    )
    expect team.raises() == ["5.0 2027-03-15"]
    put_off_on(tab, 7)
    expect team.raises() == ["5.0 2027-03-22"]
  })
}

test "she's told if a raise starts while she's being asked" with test_tabs {
  play(() => {
    team = team_with_two_raises()
    is_the_last = each(false, true)
    if is_the_last { team.manager.send(team.calling_off("6.0", "2027-03-25")) }
    set_clock("2027-03-14T23:59:00Z")
    tab = team.manager.open_tab("/android")
    ask_to_put_off(tab, "7")
    wait(2m)
    if is_the_last {
      expect tab.has_text(css("body"), "This page changed before you could answer")
    } else {
      tab.click("Put off by 7 days")
      expect tab.has_text(css("body"), "Nothing was put off. The minimum has changed since you")
      expect team.raises() == ["6.0 2027-03-25"]
    }

    expect team.minimum() == "5.0"
  })
}

test "they're put off once, even if the reply is lost" with test_tabs {
  play(() => {
    team = team_with_two_raises()
    tab = team.manager.open_tab("/android")
    ask_to_put_off(tab, "1")
    tab.set_network(:lost_reply(1))
    tab.click("Put off by 1 day")
    wait(1m)
    expect team.raises() == ["5.0 2027-03-16", "6.0 2027-03-26"]
    put_off_on(tab, 1)
    expect team.raises() == ["5.0 2027-03-17", "6.0 2027-03-27"]
  })
}
