import calls { Edit }
import test_tabs { css }
import server/scenarios { wait }
import ../share/roles { Role }
import ../share/versions { app }
import ./fixtures { Team, line, team_in_london, team_with_counts, team_with_releases }
import ./limits
import ./main { play }
import ./people { invited }

with scenarios

test "the plan divides the customers for every listed release" {
  play(() => {
    team = team_with_counts()
    team.set_limit(1_000)
    expect team.plan().choices.map(it => ("{it.minimum}", it.split, it.over_limit_by)) == [
      ("6.0", Split { unaffected: 5_000, can_update: 3_500, stranded: 1_500 }, 500),
      ("5.1", Split { unaffected: 8_000, can_update: 1_880, stranded: 120 }, 0),
      ("5.0", Split { unaffected: 9_500, can_update: 380, stranded: 120 }, 0),
      ("4.0", Split { unaffected: 10_000 }, 0),
    ]
  })
}

test "the highest minimum follows the limit and the latest counts" {
  play(() => {
    team = team_with_counts()
    expect team.plan().highest is none
    for (limit, highest) in [
      (0, "4.0"), (119, "4.0"), (120, "5.1"), (1_500, "6.0"), (1_499, "5.1"),
    ] {
      team.set_limit(limit)
      expect team.plan().highest == app(highest)
    }

    team.count("2027-02-27", [line("5.1", "9", 1_499)])
    expect team.plan().highest == app("6.0")
    expect team.manager.send(Server.plan.explore(:ios, none)).plan.limit is none
  })
}

test "with no counts there's no highest minimum, whatever the limit" {
  play(() => {
    team = team_with_releases()
    team.set_limit(100)
    expect team.plan().highest is none and team.plan().choices.is_empty()
  })
}

test "counts are stale once they're over 30 days old" {
  play(() => {
    team = team_with_releases()
    team.count("2027-01-30", [line("4.0", "8", 1)])
    expect not team.plan().are_counts_stale
    wait(24h)
    expect team.plan().are_counts_stale
  })
}

test "only the manager sets the limit, and not from a screen that's behind" {
  play(() => {
    team = team_with_counts()
    (other, _) = invited("other", each(Role.viewer, :developer, :analyst, :admin))
    setting = Server.limits.set(:android, Edit.of(none, some(500)))
    expect other.send(setting) fails e and e.kind is :forbidden
    team.set_limit(100)
    expect team.manager.send(setting) fails e and e.code == "changed_elsewhere"
    expect team.manager.send(Server.limits.set(:android, Edit.of(some(100), none))) fails _
    expect team.plan().limit == 100
  })
}

test "the trend has the last twelve sets of counts that stand, in order of date" {
  play(() => {
    team = team_with_releases()
    for day in reverse 1..=14 {
      team.count("2027-02-{day.zero_pad(2)}", [line("4.0", "8", day)])
    }

    team.analyst.send(Server.counts.withdraw(:android, 2))
    impact = team.manager.send(Server.plan.explore(:android, app("5.0"))).impact else panic("none")
    expect impact.trend.map(point => point.stranded) == [2, 3, 4, 5, 6, 7, 8, 9, 10, 11, 12, 14]
  })
}

// ## Through the page

test "the planner shows each minimum's figures, and which are over the limit" with test_tabs {
  play(() => {
    team = team_with_counts()
    team.set_limit(1_000)
    tab = team.analyst.open_tab("/android")
    expect tab.texts(css(".facts dd")) == [
      "None", "Every release is allowed",
      "5.1", "Strands 120 customers",
      "1,000", "10.0% of customers",
      "10,000", "On Feb 20, 2027",
    ]
    expect tab.texts(css(".choices .row-link")) == ["6.0", "5.1", "5.0", "4.0"]
    expect tab.texts(css(".choices .updating")) == ["3,500", "1,880", "380", "0"]
    expect tab.texts(css(".choices .stranded")) == ["1,500", "120", "120", "0"]
    expect tab.texts(css(".choices .badge")) == ["Over limit", "Highest"]
    expect tab.is_visible("If the minimum were 5.1")
    expect tab.is_visible("Within the limit, with 880 to spare.")
    expect not tab.is_visible("Set the Android limit")
  })
}

test "picking a minimum shows who is in each group" with test_tabs {
  play(() => {
    team = team_with_counts()
    team.set_limit(1_000)
    tab = team.developer.open_tab("/android")
    tab.click("Try 6.0")
    expect tab.address() == "/android?minimum=6.0"
    expect tab.texts(css(".impact .size")) == ["5,000", "3,500", "1,500"]
    expect tab.texts(css(".impact .share")) == ["50.0%", "35.0%", "15.0%"]
    expect tab.is_visible("On an older release, with a phone before Android 11")
    expect tab.texts(css(".stranded-phones .badge"))
      == ["20 on Android 7", "100 on Android 8", "1,380 on Android 9"]
    expect tab.is_visible("Over the limit by 500 customers.")
    expect tab.texts(css(".square")) == [
      "5,000 Unaffected",
      "800 Stranded", "2,200 Can update",
      "500 Stranded", "1,000 Can update",
      "20 Stranded", "100 Stranded", "80 Stranded", "300 Can update",
    ]
  })
}

test "an unlisted minimum gives way to a proposal, or else to the highest" with test_tabs {
  play(() => {
    team = team_in_london()
    address = "/android?minimum=9.9"
    expect team.manager.open_tab(address).is_visible("If the minimum were 6.0")
    team.propose("5.0")
    expect team.manager.open_tab(address).is_visible("If the minimum were 5.0")
  })
}

test "today's minimum is marked, and only a higher one can be proposed" with test_tabs {
  play(() => {
    team = team_with_counts()
    team.set_limit(1_500)
    team.approve("5.1")
    tab = team.developer.open_tab("/android")
    expect tab.texts(css(".choice-name:has(.primary) .row-link")) == ["5.1"]
    for (minimum, is_higher) in [("5.0", false), ("5.1", false), ("6.0", true)] {
      tab.click("Try {minimum}")
      expect tab.is_visible("Propose this minimum") == is_higher
      expect tab.has_text(css(".impact"), "already strands") == is_higher
    }
  })
}

test "the bar's parts are as wide as their groups are large" with test_tabs {
  play(() => {
    tab = team_with_counts().manager.open_tab("/android?minimum=6.0")
    widths = tab.bounding_boxes(css(".impact .split-bar span")).map(box => box.width)
    expect widths.map(width => (width * 100.0 / widths.sum()).round()) == [50.0, 35.0, 15.0]
  })
}

test "the trend's columns and its limit are drawn to one scale" with test_tabs {
  play(() => {
    team = team_with_counts()
    team.count("2027-01-20", [line("4.0", "8", 480), line("4.0", "9", 7)])
    team.set_limit(240)
    tab = team.manager.open_tab("/android?minimum=5.0")
    expect tab.texts(css(".trend time")) == ["Jan 20, 2027", "Feb 20, 2027"]
    expect tab.texts(css(".trend span")) == ["480", "120"]
    expect tab.texts(css(".trend .over-limit span")) == ["480"]

    [january, february] = tab.bounding_boxes(css(".trend li")) else panic("two columns")
    limit = tab.bounding_box(css(".limit-line"))
    expect (january.height / 4.0 - february.height).abs() < 1.0
    expect (january.y + january.height / 2.0 - (limit.y + limit.height)).abs() < 1.0
  })
}

test "the groups can be downloaded as a spreadsheet" with test_tabs {
  play(() => {
    team = team_with_releases()
    team.count("2027-02-20", [line("5.0", "9", 1_200), line("4.0", "9", 30), line("4.0", "8", 4)])
    tab = team.manager.open_tab("/android?minimum=5.0")
    tab.click("Download CSV")
    [file] = tab.downloads() else panic("one download")
    expect file.name == "android-minimum-5.0-counts-2027-02-20.csv"
    expect file.text().lines() == [
      "Release,Phone system,Customers,Group",
      "v4.0,Android 8,4,Stranded",
      "v4.0,Android 9,30,Can update",
      "v5.0,Android 9,1200,Unaffected",
    ]
  })
}

test "the manager sets her limit, and sees the highest minimum move" with test_tabs {
  play(() => {
    tab = team_with_counts().manager.open_tab("/android")
    expect tab.is_visible("Nothing can be approved until the service manager sets a limit.")
    tab.click("Set the Android limit")
    tab.type("Most customers to strand", "-1")
    tab.click("Save limit")
    expect tab.is_visible("Enter a number from 0 to a billion.")
    tab.type("Most customers to strand", "1500")
    tab.click("Save limit")
    expect tab.is_visible("Strands 1,500 customers") and tab.is_visible("If the minimum were 6.0")
    tab.click("History")
    expect tab.texts(css(".history .what"))[0] == "mia set the limit to 1,500 customers"
  })
}

test "a plan says what it's waiting for, and when its counts are old" with test_tabs {
  play(() => {
    team = team_with_releases()
    expect team.manager.open_tab("/ios").is_visible("lists the iOS releases")
    expect team.manager.open_tab("/android").is_visible("enters the Android counts")
    team.count("2026-12-01", [line("4.0", "8", 1)])
    expect team.manager.open_tab("/android").has_text(css("main"), "over 30 days old")
  })
}

test "the overview shows each platform's minimum and how far it could go" with test_tabs {
  play(() => {
    team = team_with_counts()
    team.set_limit(1_000)
    team.approve("5.0")
    tab = invited("vic").0.open_tab("/")
    expect tab.texts(css("#at-android .journey strong")) == ["5.0", "5.1"]
    expect tab.texts(css("#at-android .size")) == ["8,000", "1,880", "120"]
    expect tab.texts(css("#at-ios .journey strong")) == ["–", "–"]
    expect tab.is_visible("No iOS customers have been counted yet.")
    expect tab.count(css(".next-steps li")) == 0
  })
}

test "the overview tells each person what's waiting for them" with test_tabs {
  play(() => {
    team = team_with_releases()
    steps = css(".next-steps li")
    expect team.developer.open_tab("/").texts(css("#at-ios .next-steps li"))
      == ["List the releases"]
    expect team.analyst.open_tab("/").texts(steps) == ["Enter the first counts"]

    team.count("2026-12-01", [line("4.0", "8", 5)])
    team.set_limit(5)
    team.approve("5.0")
    team.set_limit(4)
    team.propose("6.0")
    expect team.analyst.open_tab("/").texts(steps) == ["Enter newer counts"]
    tab = team.manager.open_tab("/")
    expect tab.texts(steps)
      == ["Today's minimum is over your limit", "Decide on dev's proposal of 6.0", "Set your limit"]
    tab.click("Decide on dev's proposal of 6.0")
    expect tab.is_visible("If the minimum were 6.0")
  })
}
