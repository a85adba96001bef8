// What the server does with counts, and the screens that show the saved ones. The form that they're
// typed into is in entering_counts.tests.
import calls { Edit, Seen }
import tasks
import test_tabs { css }
import server/scenarios { TestClient }
import ../share/roles { Role }
import ../share/versions { app }
import ./fixtures { day, line, needing, team_with_counts, team_with_releases }
import ./main { play }
import ./people { invited }
import ./releases

with scenarios

fn total_in_use(client: TestClient) -> Int? {
  client.send(Server.counts.list(:android)).first_where(it => it.is_in_use)?.total
}

test "the counts with the latest date are used, whenever they arrived" {
  play(() => {
    team = team_with_counts()
    team.count("2027-01-20", [line("4.0", "8", 7)])
    expect total_in_use(team.manager) == 10_000
    team.count("2027-02-21", [line("4.0", "8", 9)])
    expect total_in_use(team.manager) == 9
    team.analyst.send(Server.counts.withdraw(:android, 3))
    expect total_in_use(team.manager) == 10_000
    expect team.manager.send(Server.counts.list(:ios)).is_empty()
  })
}

test "a correction replaces counts, which don't come back if it's withdrawn" {
  play(() => {
    team = team_with_counts()
    correction = Server.counts.correct(:android, 1, day("2027-02-19"), [line("4.0", "8", 7)])
    expect team.analyst.send(correction) == 2
    expect total_in_use(team.manager) == 7
    expect team.analyst.send(correction) fails e
      and e.message == "Someone has already corrected these counts."

    team.analyst.send(Server.counts.withdraw(:android, 2))
    expect total_in_use(team.manager) is none
    expect team.manager.send(Server.counts.one(:android, 1)).lines.size == 9
  })
}

test "counts that can't be right are refused, and so is a correction that has them" {
  play(() => {
    team = team_with_counts()
    team.count("2027-02-10", [line("4.0", "8", 7)])
    mistakes: List<(Text, List<Line>, Text)> = [
      ("2027-03-02", [line("4.0", "8", 1)], "That date hasn't come yet."),
      ("9999-12-31", [line("4.0", "8", 1)], "That date hasn't come yet."),
      (
        "2027-02-10",
        [line("4.0", "8", 1)],
        "That date already has counts. Open them to correct them.",
      ),
      ("2027-02-21", [], "Count at least one customer."),
      ("2027-02-21", [line("4.0", "8", 0)], "Count at least one customer."),
      ("2027-02-21", [line("40", "8", 1)], "Release 40.0 isn't listed. Ask a developer to add it."),
      (
        "2027-02-21",
        [line("4", "8", 1), line("4.0", "8.0", 2)],
        "Release 4.0 on Android 8 is counted twice.",
      ),
    ]

    for (date, lines, reason) in mistakes {
      expect team.analyst.send(Server.counts.add(:android, day(date), lines)) fails e
        and e.message == reason
      expect team.analyst.send(Server.counts.correct(:android, 1, day(date), lines)) fails e
        and e.message == reason
    }

    expect total_in_use(team.manager) == 10_000
  })
}

test "a misread phone system is refused wherever one is saved, from 100 up" {
  play(() => {
    team = team_with_counts()
    (system, is_real) = each(("1200", false), ("100", false), ("99.1", true), ("99.100.100", true))
    (lines, details) = ([line("5.0", "9", 1), line("4.0", system, 8)], needing(system))
    replies = [
      team.analyst.post_call(Server.counts.add(:android, day("2027-02-21"), lines)),
      team.analyst.post_call(Server.counts.correct(:android, 1, day("2027-02-20"), lines)),
      team.developer.post_call(Server.releases.add(:android, app("7.0"), details)),
      team.developer.post_call(
        Server.releases.change(:android, app("4.0"), Edit.of(needing("7"), details))
      ),
    ]

    for reply in replies {
      expect reply.status() == if is_real { 200 } else { 400 }
      expect reply.contains("first number is at most 99") != is_real
    }
  })
}

test "of three analysts who count the same date at once, one succeeds" {
  play(() => {
    _ = team_with_releases()
    analysts = ["al", "bo", "cy"].map(name => invited(name, :analyst).0)
    counting = Server.counts.add(:android, day("2027-02-20"), [line("4.0", "8", 1)])
    replies = tasks.map_index(analysts.size, i => analysts[i].post_call(counting))
    expect replies.count(reply => reply.status() == 200) == 1
  })
}

test "nobody but an analyst can change counts" {
  play(() => {
    _ = team_with_counts()
    (other, _) = invited("other", each(Role.viewer, :developer, :manager, :admin))
    (date, lines) = (day("2027-02-21"), [line("4.0", "8", 1)])
    refusal = "Only an analyst can change the counts."
    expect other.send(Server.counts.add(:android, date, lines)) fails e and e.message == refusal
    expect other.send(Server.counts.correct(:android, 1, date, lines)) fails e
      and e.message == refusal
    expect other.send(Server.counts.withdraw(:android, 1)) fails e and e.message == refusal
  })
}

test "a release can't be removed while counts that stand have customers on it" {
  play(() => {
    team = team_with_counts()
    newest = copy team.developer.send(Server.releases.list(:android))[0]
    removal = Server.releases.remove(:android, Seen.of(newest))
    expect team.developer.send(removal) fails e and e.message.contains("2027-02-20 have customers")
    team.analyst.send(Server.counts.withdraw(:android, 1))
    team.developer.send(removal)
  })
}

// ## Through the page

test "the list shows each set's total and standing, latest date first" with test_tabs {
  play(() => {
    team = team_with_counts()
    team.count("2027-01-20", [line("4.0", "8", 7)])
    _ = team.analyst.send(Server.counts.correct(:android, 2, day("2027-01-20"), [
      line("4.0", "8", 8),
    ]))
    tab = team.manager.open_tab("/android/counts")
    expect tab.texts(css("tbody .row-link")) == ["Feb 20, 2027", "Jan 20, 2027", "Jan 20, 2027"]
    expect tab.texts(css("tbody .total")) == ["10,000", "8", "7"]
    expect tab.texts(css("tbody .badge")) == ["In use", "Earlier", "Replaced"]
    tab.click("History")
    expect tab.texts(css(".history .what"))[..2]
      == ["ana corrected counts of 7 customers to 8", "ana entered counts of 7 customers"]
    tab.visit("/ios/counts")
    expect tab.is_visible("No iOS customers have been counted yet.")
  })
}

test "a set's figures are laid out by release and system" with test_tabs {
  play(() => {
    tab = team_with_counts().manager.open_tab("/android/counts")
    tab.click("Feb 20, 2027")
    expect tab.texts(css("thead th"))
      == ["Release", "Android 7", "Android 8", "Android 9", "Android 12"]
    expect tab.texts(css("tbody strong")) == ["6.0", "5.1", "5.0", "4.0"]
    expect tab.texts(css(".square")).join(" ")
      == "– – – 5,000 – – 800 2,200 – – 500 1,000 20 100 80 300"
    expect not tab.is_visible("Withdraw")
  })
}

test "an analyst withdraws a set of counts" with test_tabs {
  play(() => {
    team = team_with_counts()
    tab = team.analyst.open_tab("/android/counts/1")
    tab.click("Withdraw")
    tab.click("Withdraw counts")
    expect tab.is_visible("Withdrawn") and total_in_use(team.analyst) is none
  })
}
