import calls { Edit, Seen }
import tasks
import test_tabs { BrowserTab, css }
import server/scenarios { TestClient, wait }
import ../share/roles { Role }
import ../share/versions { app }
import ./fixtures { day, february_lines, line, needing, team_with_counts, team_with_releases }
import ./main { play }
import ./on_screen { fill_grid }
import ./people { invited }
import ./releases

with scenarios

fn total_in_use(client: TestClient) -> Int? {
  client.send(Server.counts.list(:android)).first_where(it => it.is_in_use)?.total
}

test "the counts with the latest date are used, whenever they arrived" {
  play(() => {
    team = team_with_counts()
    team.count("2027-01-20", [line("4.0", "8", 7)])
    expect total_in_use(team.manager) == 10_000
    team.count("2027-02-21", [line("4.0", "8", 9)])
    expect total_in_use(team.manager) == 9
    team.analyst.send(Server.counts.withdraw(:android, 3))
    expect total_in_use(team.manager) == 10_000
    expect team.manager.send(Server.counts.list(:ios)).is_empty()
  })
}

test "a correction replaces counts, which don't come back if it's withdrawn" {
  play(() => {
    team = team_with_counts()
    correction = Server.counts.correct(:android, 1, day("2027-02-19"), [line("4.0", "8", 7)])
    expect team.analyst.send(correction) == 2
    expect total_in_use(team.manager) == 7
    expect team.analyst.send(correction) fails e
      and e.message == "Someone has already corrected these counts."

    team.analyst.send(Server.counts.withdraw(:android, 2))
    expect total_in_use(team.manager) is none
    expect team.manager.send(Server.counts.one(:android, 1)).lines.size == 9
  })
}

test "counts that can't be right are refused, and so is a correction that has them" {
  play(() => {
    team = team_with_counts()
    team.count("2027-02-10", [line("4.0", "8", 7)])
    mistakes: List<(Text, List<Line>, Text)> = [
      ("2027-03-02", [line("4.0", "8", 1)], "That date hasn't come yet."),
      ("9999-12-31", [line("4.0", "8", 1)], "That date hasn't come yet."),
      (
        "2027-02-10",
        [line("4.0", "8", 1)],
        "That date already has counts. Open them to correct them.",
      ),
      ("2027-02-21", [], "Count at least one customer."),
      ("2027-02-21", [line("4.0", "8", 0)], "Count at least one customer."),
      ("2027-02-21", [line("40", "8", 1)], "Release 40.0 isn't listed. Ask a developer to add it."),
      (
        "2027-02-21",
        [line("4", "8", 1), line("4.0", "8.0", 2)],
        "Release 4.0 on Android 8 is counted twice.",
      ),
    ]

    for (date, lines, reason) in mistakes {
      expect team.analyst.send(Server.counts.add(:android, day(date), lines)) fails e
        and e.message == reason
      expect team.analyst.send(Server.counts.correct(:android, 1, day(date), lines)) fails e
        and e.message == reason
    }

    expect total_in_use(team.manager) == 10_000
  })
}

test "a misread phone system is refused wherever one is saved, from 100 up" {
  play(() => {
    team = team_with_counts()
    (system, is_real) = each(("1200", false), ("100", false), ("99.1", true), ("99.100.100", true))
    (lines, details) = ([line("5.0", "9", 1), line("4.0", system, 8)], needing(system))
    replies = [
      team.analyst.post_call(Server.counts.add(:android, day("2027-02-21"), lines)),
      team.analyst.post_call(Server.counts.correct(:android, 1, day("2027-02-20"), lines)),
      team.developer.post_call(Server.releases.add(:android, app("7.0"), details)),
      team.developer.post_call(
        Server.releases.change(:android, app("4.0"), Edit.of(needing("7"), details))
      ),
    ]

    for reply in replies {
      expect reply.status() == if is_real { 200 } else { 400 }
      expect reply.contains("first number is at most 99") != is_real
    }
  })
}

test "of three analysts who count the same date at once, one succeeds" {
  play(() => {
    _ = team_with_releases()
    analysts = ["al", "bo", "cy"].map(name => invited(name, :analyst).0)
    counting = Server.counts.add(:android, day("2027-02-20"), [line("4.0", "8", 1)])
    replies = tasks.map_index(analysts.size, i => analysts[i].post_call(counting))
    expect replies.count(reply => reply.status() == 200) == 1
  })
}

test "nobody but an analyst can change counts" {
  play(() => {
    _ = team_with_counts()
    (other, _) = invited("other", each(Role.viewer, :developer, :manager, :admin))
    (date, lines) = (day("2027-02-21"), [line("4.0", "8", 1)])
    refusal = "Only an analyst can change the counts."
    expect other.send(Server.counts.add(:android, date, lines)) fails e and e.message == refusal
    expect other.send(Server.counts.correct(:android, 1, date, lines)) fails e
      and e.message == refusal
    expect other.send(Server.counts.withdraw(:android, 1)) fails e and e.message == refusal
  })
}

test "a release can't be removed while counts that stand have customers on it" {
  play(() => {
    team = team_with_counts()
    newest = copy team.developer.send(Server.releases.list(:android))[0]
    removal = Server.releases.remove(:android, Seen.of(newest))
    expect team.developer.send(removal) fails e and e.message.contains("2027-02-20 have customers")
    team.analyst.send(Server.counts.withdraw(:android, 1))
    team.developer.send(removal)
  })
}

// ## Through the page

test "the list shows each set's total and standing, latest date first" with test_tabs {
  play(() => {
    team = team_with_counts()
    team.count("2027-01-20", [line("4.0", "8", 7)])
    _ = team.analyst.send(Server.counts.correct(:android, 2, day("2027-01-20"), [
      line("4.0", "8", 8),
    ]))
    tab = team.manager.open_tab("/android/counts")
    expect tab.texts(css("tbody .row-link")) == ["Feb 20, 2027", "Jan 20, 2027", "Jan 20, 2027"]
    expect tab.texts(css("tbody .total")) == ["10,000", "8", "7"]
    expect tab.texts(css("tbody .badge")) == ["In use", "Earlier", "Replaced"]
    tab.click("History")
    expect tab.texts(css(".history .what"))[..2]
      == ["ana corrected counts of 7 customers to 8", "ana entered counts of 7 customers"]
    tab.visit("/ios/counts")
    expect tab.is_visible("No iOS customers have been counted yet.")
  })
}

test "a set's figures are laid out by release and system" with test_tabs {
  play(() => {
    tab = team_with_counts().manager.open_tab("/android/counts")
    tab.click("Feb 20, 2027")
    expect tab.texts(css("thead th"))
      == ["Release", "Android 7", "Android 8", "Android 9", "Android 12"]
    expect tab.texts(css("tbody strong")) == ["6.0", "5.1", "5.0", "4.0"]
    expect tab.texts(css(".square")).join(" ")
      == "– – – 5,000 – – 800 2,200 – – 500 1,000 20 100 80 300"
    expect not tab.is_visible("Withdraw")
  })
}

test "an analyst withdraws a set of counts" with test_tabs {
  play(() => {
    team = team_with_counts()
    tab = team.analyst.open_tab("/android/counts/1")
    tab.click("Withdraw")
    tab.click("Withdraw counts")
    expect tab.is_visible("Withdrawn") and total_in_use(team.analyst) is none
  })
}

test "an analyst types in counts, with a column for a new system" with test_tabs {
  play(() => {
    team = team_with_releases()
    tab = team.analyst.open_tab("/android/counts")
    tab.click("Enter counts")
    tab.type("Counted on", "2027-02-28")
    tab.type("4.0 on Android 7", "1,200")
    tab.type("Another Android version", "140")
    tab.click("Add column")
    expect tab.has_text(css("body"), "There's no Android 140")
    expect not tab.texts(css("thead th")).has("Android 140")
    tab.type("Another Android version", "14")
    tab.click("Add column")
    tab.type("6.0 on Android 14", "3.5")
    tab.click("Save counts")
    expect tab.is_visible("“3.5” isn't a number of customers. Check release 6.0 on Android 14.")
    tab.type("6.0 on Android 14", "35")
    expect tab.texts(css(".running-total")) == ["1,235 customers"]
    tab.click("Save counts")

    expect tab.address() == "/android/counts/1"
    saved = team.manager.send(Server.counts.one(:android, 1))
    expect saved.summary.date == day("2027-02-28")
    expect saved.lines == [line("4.0", "7", 1_200), line("6.0", "14", 35)]
  })
}

test "a new grid has last time's systems, and hatches the unsupported ones" with test_tabs {
  play(() => {
    tab = team_with_counts().analyst.open_tab("/android/counts/new")
    expect tab.texts(css("thead th"))[1..]
      == ["Android 7", "Android 8", "Android 9", "Android 11", "Android 12"]
    hatched = [1, 2, 3, 4].map(row => tab.count(css("tbody tr:nth-child({row}) .unsupported")))
    expect hatched == [3, 2, 2, 0]
  })
}

test "typed counts outlast a reload, and are saved once if the reply is lost" with test_tabs {
  play(() => {
    team = team_with_releases()
    tab = team.analyst.open_tab("/android/counts/new")
    tab.type("5.0 on Android 9", "42")
    wait(2s)
    tab.reload()
    expect tab.value("5.0 on Android 9") == "42"
    tab.set_network(:lost_reply(1))
    tab.click("Save counts")
    wait(45s)
    expect tab.address() == "/android/counts/1"
    expect team.manager.send(Server.counts.list(:android)).map(it => it.total) == [42]
    tab.visit("/android/counts/new")
    expect tab.value("5.0 on Android 9") == ""
  })
}

// A draft from another day waits to be asked for.
fn continue_draft(tab: BrowserTab) {
  wait(2s)
  if tab.is_visible("Continue here") { tab.click("Continue here") }
}

test "counts that are finished days later don't displace newer ones" with test_tabs {
  play(() => {
    team = team_with_releases()
    monday = team.analyst.open_tab("/android/counts/new")
    monday.type("5.0 on Android 9", "42")
    wait(2s)
    monday.close()
    wait(72h)
    team.count("2027-03-03", [line("4.0", "8", 45)])

    thursday = team.analyst.open_tab("/android/counts/new")
    continue_draft(thursday)
    thursday.click("Save counts")
    thursday.click("Save anyway")  // Hers have nobody on Android 8.
    expect team.manager.send(Server.counts.list(:android)).map(it => (it.date, it.total))
      == [(day("2027-03-03"), 45), (day("2027-03-01"), 42)]
  })
}

type Interruption = reload | other_screen | closed_tab

test "unfinished counts are saved just as they were left, however and whenever" with test_tabs {
  set_time_limit(2m)
  play(() => {
    team = team_with_counts()
    wait(895m)  // It's now five minutes to midnight.
    is_correction = each(false, true)
    address = if is_correction { "/android/counts/1/correct" } else { "/android/counts/new" }
    var tab = team.analyst.open_tab(address)
    if each(false, true) { tab.type("Counted on", "2027-02-25") }
    tab.type("6.0 on Android 12", "4,200")
    date = day(tab.value("Counted on"))
    wait(2s)

    interruption = each(Interruption.all)
    if interruption is :other_screen { tab.click("History") }
    if interruption is :closed_tab { tab.close() } else { tab.hide() }
    wait(each(1m, 10m))
    if interruption is :closed_tab { tab = team.analyst.open_tab(address) } else { tab.show() }
    if interruption is :reload { tab.reload() }
    if interruption is :other_screen { tab.back() }

    continue_draft(tab)
    tab.click("Save counts")
    if tab.is_visible("Save anyway") { tab.click("Save anyway") }
    saved = team.manager.send(Server.counts.one(:android, 2))
    expect saved.summary.date == date
    untouched = february_lines().filter(it => is_correction and it.release != app("6.0"))
    expect saved.lines == untouched + [line("6.0", "12", 4_200)]
  })
}

test "a correction starts from the saved figures, and a big drop is queried" with test_tabs {
  play(() => {
    team = team_with_counts()
    tab = team.analyst.open_tab("/android/counts/1")
    tab.click("Correct")
    expect tab.value("6.0 on Android 12") == "5,000" and tab.value("Counted on") == "2027-02-20"
    tab.type("6.0 on Android 12", "500")
    tab.click("Save counts")
    expect tab.is_visible("You've entered 5,500 customers, and the counts in use have 10,000.")
    tab.click("Keep editing")
    expect total_in_use(team.manager) == 10_000
    tab.click("Save counts")
    tab.click("Save anyway")
    expect total_in_use(team.manager) == 5_500
  })
}

test "a correction of just the date keeps every figure" with test_tabs {
  play(() => {
    team = team_with_counts()
    tab = team.analyst.open_tab("/android/counts/1/correct")
    tab.type("Counted on", "2027-02-19")
    tab.click("Save counts")
    saved = team.manager.send(Server.counts.one(:android, 2))
    expect saved.summary.date == day("2027-02-19") and saved.lines == february_lines()
  })
}

test "clearing a correction's last figure doesn't bring the saved ones back" with test_tabs {
  play(() => {
    team = team_with_releases()
    team.count("2027-02-20", [line("4.0", "7", 20)])
    tab = team.analyst.open_tab("/android/counts/1/correct")
    tab.type("4.0 on Android 7", "")
    tab.click("Save counts")
    expect tab.is_visible("Count at least one customer.")
  })
}

test "pasted rows replace what's in the grid, once they can all be read" with test_tabs {
  play(() => {
    team = team_with_releases()
    tab = team.analyst.open_tab("/android/counts/new")
    tab.type("5.0 on Android 9", "42")
    fill_grid(tab, "4.0\t8\t100\n7.0\t15\t2,000")
    expect tab.is_visible("Row 2 has release 7.0, which a developer has to list first.")
    tab.type("Rows", "4.0\t8\t100\n6.0\t15\t2,000")
    tab.click("Fill the grid")
    expect tab.value("6.0 on Android 15") == "2,000"
    tab.click("Save counts")
    expect team.manager.send(Server.counts.one(:android, 1)).lines
      == [line("4.0", "8", 100), line("6.0", "15", 2_000)]
  })
}

test "only an analyst is offered the grid" with test_tabs {
  play(() => {
    tab = team_with_counts().manager.open_tab("/android/counts")
    expect not tab.is_visible("Enter counts")
    tab.visit("/android/counts/new")
    expect tab.is_visible("Only an analyst can change the counts.")
  })
}
