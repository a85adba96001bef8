// The analyst's form, for new counts and for corrections. large_counts.tests has it at full size.
import test_tabs { BrowserTab, css }
import server/scenarios { wait }
import ../share/versions { app }
import ../share/wording { customers }
import ./counts
import ./fixtures {
  Team, day, february_lines, line, march_lines, team_in_london, team_with_counts,
  team_with_releases,
}
import ./main { play }
import ./on_screen { fill_grid, rows_of }
import ./state { Customers, Line }

with scenarios

fn team_on_2_march() -> Team { team_in_london().on_day("2027-03-02") }

fn total(tab: BrowserTab) -> Text { tab.texts(css(".running-total strong")).join(" ") }

// ## Typing

test "only an analyst is offered the grid" with test_tabs {
  play(() => {
    tab = team_with_counts().manager.open_tab("/android/counts")
    expect not tab.is_visible("Enter counts")
    tab.visit("/android/counts/new")
    expect tab.is_visible("Only an analyst can change the counts.")
  })
}

test "a new grid has last time's systems, and hatches the unsupported ones" with test_tabs {
  play(() => {
    tab = team_with_counts().analyst.open_tab("/android/counts/new")
    expect tab.texts(css("thead th"))[1..]
      == ["Android 7", "Android 8", "Android 9", "Android 11", "Android 12"]
    hatched = [1, 2, 3, 4].map(row => tab.count(css("tbody tr:nth-child({row}) .unsupported")))
    expect hatched == [3, 2, 2, 0]
  })
}

test "an analyst types in counts, with a column for a new system" with test_tabs {
  play(() => {
    team = team_with_releases()
    tab = team.analyst.open_tab("/android/counts")
    tab.click("Enter counts")
    tab.type("Counted on", "2027-02-28")
    tab.type("4.0 on Android 7", "1,200")
    tab.type("Another Android version", "140")
    tab.click("Add column")
    expect tab.has_text(css("body"), "There's no Android 140")
    expect not tab.texts(css("thead th")).has("Android 140")
    tab.type("Another Android version", "14")
    tab.click("Add column")
    tab.type("6.0 on Android 14", "3.5")
    tab.click("Save counts")
    expect tab.is_visible("“3.5” isn't a number of customers. Check release 6.0 on Android 14.")
    tab.type("6.0 on Android 14", "35")
    expect tab.texts(css(".running-total")) == ["1,235 customers"]
    tab.click("Save counts")

    expect tab.address() == "/android/counts/1"
    saved = team.manager.send(Server.counts.one(:android, 1))
    expect saved.summary.date == day("2027-02-28")
    expect saved.lines == [line("4.0", "7", 1_200), line("6.0", "14", 35)]
  })
}

// ## Unfinished counts

test "typed counts outlast a reload, and are saved once if the reply is lost" with test_tabs {
  play(() => {
    team = team_with_releases()
    tab = team.analyst.open_tab("/android/counts/new")
    tab.type("5.0 on Android 9", "42")
    wait(2s)
    tab.reload()
    expect tab.value("5.0 on Android 9") == "42"
    tab.set_network(:lost_reply(1))
    tab.click("Save counts")
    wait(45s)
    expect tab.address() == "/android/counts/1"
    expect team.manager.send(Server.counts.list(:android)).map(it => it.total) == [42]
    tab.visit("/android/counts/new")
    expect tab.value("5.0 on Android 9") == ""
  })
}

// A draft from another day waits to be asked for.
fn continue_draft(tab: BrowserTab) {
  wait(2s)
  if tab.is_visible("Continue here") { tab.click("Continue here") }
}

test "counts that are finished days later don't displace newer ones" with test_tabs {
  play(() => {
    team = team_with_releases()
    monday = team.analyst.open_tab("/android/counts/new")
    monday.type("5.0 on Android 9", "42")
    wait(2s)
    monday.close()
    wait(72h)
    team.count("2027-03-03", [line("4.0", "8", 45)])

    thursday = team.analyst.open_tab("/android/counts/new")
    continue_draft(thursday)
    thursday.click("Save counts")
    thursday.click("Save anyway")  // Hers have nobody on Android 8.
    expect team.manager.send(Server.counts.list(:android)).map(it => (it.date, it.total))
      == [(day("2027-03-03"), 45), (day("2027-03-01"), 42)]
  })
}

type Interruption = reload | other_screen | closed_tab

test "unfinished counts are saved just as they were left, however and whenever" with test_tabs {
  set_time_limit(2m)
  play(() => {
    team = team_with_counts()
    wait(895m)  // It's now five minutes to midnight.
    is_correction = each(false, true)
    address = if is_correction { "/android/counts/1/correct" } else { "/android/counts/new" }
    var tab = team.analyst.open_tab(address)
    if each(false, true) { tab.type("Counted on", "2027-02-25") }
    tab.type("6.0 on Android 12", "4,200")
    date = day(tab.value("Counted on"))
    wait(2s)

    interruption = each(Interruption.all)
    if interruption is :other_screen { tab.click("History") }
    if interruption is :closed_tab { tab.close() } else { tab.hide() }
    wait(each(1m, 10m))
    if interruption is :closed_tab { tab = team.analyst.open_tab(address) } else { tab.show() }
    if interruption is :reload { tab.reload() }
    if interruption is :other_screen { tab.back() }

    continue_draft(tab)
    tab.click("Save counts")
    if tab.is_visible("Save anyway") { tab.click("Save anyway") }
    saved = team.manager.send(Server.counts.one(:android, 2))
    expect saved.summary.date == date
    untouched = february_lines().filter(it => is_correction and it.release != app("6.0"))
    expect saved.lines == untouched + [line("6.0", "12", 4_200)]
  })
}

// ## Correcting

test "a correction starts from the saved figures, and a big drop is queried" with test_tabs {
  play(() => {
    team = team_with_counts()
    tab = team.analyst.open_tab("/android/counts/1")
    tab.click("Correct")
    expect tab.value("6.0 on Android 12") == "5,000" and tab.value("Counted on") == "2027-02-20"
    tab.type("6.0 on Android 12", "500")
    tab.click("Save counts")
    expect tab.is_visible("You've entered 5,500 customers, and the counts in use have 10,000.")
    tab.click("Keep editing")
    expect team.plan().counts?.total == 10_000
    tab.click("Save counts")
    tab.click("Save anyway")
    expect team.plan().counts?.total == 5_500
  })
}

test "a correction of just the date keeps every figure" with test_tabs {
  play(() => {
    team = team_with_counts()
    tab = team.analyst.open_tab("/android/counts/1/correct")
    tab.type("Counted on", "2027-02-19")
    tab.click("Save counts")
    saved = team.manager.send(Server.counts.one(:android, 2))
    expect saved.summary.date == day("2027-02-19") and saved.lines == february_lines()
  })
}

test "a corrected date can put the plan back on earlier counts, with no question" with test_tabs {
  play(() => {
    team = team_in_london()
    team.count("2027-02-01", [line("4.0", "8", 40), line("7.0", "12", 960)])
    tab = team.analyst.open_tab("/android/counts/1/correct")
    tab.type("Counted on", "2026-03-01")
    tab.click("Save counts")
    expect tab.address() == "/android/counts/3" and tab.texts(css("h2 .badge")) == ["Earlier"]
    tab.visit("/android?minimum=5.0")
    expect tab.texts(css(".impact .size")) == ["960", "0", "40"]
  })
}

test "clearing a correction's last figure doesn't bring the saved ones back" with test_tabs {
  play(() => {
    team = team_with_releases()
    team.count("2027-02-20", [line("4.0", "7", 20)])
    tab = team.analyst.open_tab("/android/counts/1/correct")
    tab.type("4.0 on Android 7", "")
    tab.click("Save counts")
    expect tab.is_visible("Count at least one customer.")
  })
}

// ## Pasting rows

test "pasted rows replace what's in the grid, once they can all be read" with test_tabs {
  play(() => {
    team = team_with_releases()
    tab = team.analyst.open_tab("/android/counts/new")
    tab.type("5.0 on Android 9", "42")
    fill_grid(tab, "4.0\t8\t100\n7.0\t15\t2,000")
    expect tab.is_visible("Row 2 has release 7.0, which a developer has to list first.")
    tab.type("Rows", "4.0\t8\t100\n6.0\t15\t2,000")
    tab.click("Fill the grid")
    expect tab.value("6.0 on Android 15") == "2,000"
    tab.click("Save counts")
    expect team.saved_lines(1) == [line("4.0", "8", 100), line("6.0", "15", 2_000)]
  })
}

test "a paste fills the grid from under its headings" with test_tabs {
  play(() => {
    tab = team_in_london().analyst.open_tab("/android/counts/new")
    fill_grid(tab, "{each("", "\t\t\n")}Release\tAndroid\tActive users (30 days)\n4.0\t8\t100")
    expect tab.value("4.0 on Android 8") == "100" and total(tab) == "100 customers"
  })
}

// ## Pasting into one square

const square = "5.0 on Android 9"

fn is_pointed_to_dialog(tab: BrowserTab) -> Bool {
  tab.has_text(css("body"), "use “Paste from a spreadsheet”")
}

fn paste_over(tab: BrowserTab, text: Str) {
  tab.press_in(square, "ctrl+a")
  tab.paste(square, text)
}

test "two figures can't be pasted into one square, but one can" with test_tabs {
  play(() => {
    tab = team_on_2_march().analyst.open_tab("/android/counts/new")
    tab.type(square, "7")
    for figures in ["300\n100", "300\t100"] {
      paste_over(tab, figures)
      expect tab.value(square) == "7" and total(tab) == "7 customers" and is_pointed_to_dialog(tab)
    }

    (cell, figure) = each(("300\n", "300"), ("300 100", "300,100"))
    paste_over(tab, cell)
    expect total(tab) == "{figure} customers" and not is_pointed_to_dialog(tab)
  })
}

test "typing in any square brings back the hint that a refusal replaced" with test_tabs {
  play(() => {
    tab = team_in_london().analyst.open_tab("/android/counts/new")
    (refusal, hint) = ("A square takes one figure.", "A blank is nobody.")
    paste_over(tab, "300\n100")
    expect tab.has_text(css("form"), refusal) and not tab.has_text(css("form"), hint)
    tab.type("4.0 on Android 8", "1")
    expect tab.has_text(css("form"), hint) and not tab.has_text(css("form"), refusal)
  })
}

test "whatever is pasted, a square ends with a figure that she gave" with test_tabs {
  play(() => {
    address = each("/android/counts/new", "/android/counts/1/correct")
    tab = team_on_2_march().analyst.open_tab(address)
    others = if address.ends_with("new") { 0 } else { 1_000 }
    between = each("\n", "\r\n", "\r", "\t", "\n\n", "\t\r\n")
    for cells in pasted_cells {
      for end in ["", "\n", "\r\n"] {
        tab.type(square, "7")
        paste_over(tab, cells.map(it => copy it.0).join(between) + end)
        figures = cells.filter_map(it => it.1)
        expect total(tab) == customers(others + if figures is [only] { only } else { 7 })
        expect is_pointed_to_dialog(tab) == (figures.size > 1)
      }
    }
  })
}

// Each cell as it's written, and the figure that's meant.
const pasted_cells: List<List<(Text, Int?)>> = [
  [("300", 300)],
  [("300", 300), ("100", 100)],
  [("12 400", 12_400)],
  [("1", 1), ("200", 200), ("300", 300)],
  [("12\u{a0}400", 12_400)],
  [("1,200", 1_200), ("300", 300)],
  [("", none), ("300", 300)],
  [("300", 300), ("", none), ("10", 10)],
]

// ## The question before saving

fn question(tab: BrowserTab) -> Text { tab.texts(css("dialog[open] p")).join(" ") }

fn by_api_level() -> List<Line> {
  [line("4.0", "26", 100), line("4.0", "28", 200), line("5.0", "29", 300), line("7.0", "31", 400)]
}

fn later_than_8(system: Str) -> Text {
  "Your oldest phone system with customers is Android {system}, and the counts in use go back to Android 8."
}

test "counts by API level are only saved once she has been asked" with test_tabs {
  play(() => {
    team = team_on_2_march()
    tab = team.analyst.open_tab("/android/counts/new")
    fill_grid(tab, rows_of(by_api_level()))
    tab.click("Save counts")
    expect question(tab) == later_than_8("26")
    tab.click("Keep editing")
    expect team.plan().basis.counts_received == 1
    expect tab.value("4.0 on Android 26") == "100" and total(tab) == "1,000 customers"
    tab.click("Save counts")
    tab.click("Save anyway")
    expect team.saved_lines(2) == by_api_level()
  })
}

test "the question is about the phone systems if they're in doubt, and else the total"
    with test_tabs {
  play(() => {
    tab = team_on_2_march().analyst.open_tab("/android/counts/new")
    fill_grid(tab, "4.0|8|100\n7.0|12|400")
    tab.click("Save counts")
    expect tab.texts(css("dialog[open] h2")) == ["Are these all of the customers?"]
    expect question(tab) == "You've entered 500 customers, and the counts in use have 1,000."
    tab.click("Keep editing")
    tab.type("4.0 on Android 8", "")
    tab.click("Save counts")
    expect tab.texts(css("dialog[open] h2")) == ["Are these the right phone systems?"]
    expect question(tab)
      == "{later_than_8("12")} You've entered 400 customers, and the counts in use have 1,000."
  })
}

test "with no counts in use, she isn't asked" with test_tabs {
  play(() => {
    team = team_on_2_march()
    team.analyst.send(Server.counts.withdraw(:android, 1))
    tab = team.analyst.open_tab("/android/counts/new")
    fill_grid(tab, rows_of(by_api_level()))
    tab.click("Save counts")
    expect team.saved_lines(2) == by_api_level()
  })
}

test "she's asked if nobody is left on the oldest system, and told of the total too"
    with test_tabs {
  play(() => {
    team = team_on_2_march()
    is_correction = each(false, true)
    tab = team.analyst.open_tab("/android/counts/{if is_correction { "1/correct" } else { "new" }}")
    if not is_correction { fill_grid(tab, rows_of(march_lines())) }
    low_total = "You've entered 700 customers, and the counts in use have 1,000."
    variants: List<(List<(Text, Text)>, Text)> = [
      ([("8", "0")], later_than_8("9")),
      ([("8", "")], later_than_8("9")),
      ([("8", "1")], ""),
      ([("7", "5")], ""),
      ([("8", ""), ("9", "")], "{later_than_8("10")} {low_total}"),
    ]

    (edits, expected) = variants[each(0..5)]
    tab.type("Another Android version", "7")
    tab.click("Add column")
    for (system, typed) in edits { tab.type("4.0 on Android {system}", typed) }
    tab.click("Save counts")
    expect question(tab) == expected
    expect team.plan().basis.counts_received == if expected == "" { 2 } else { 1 }
  })
}

// Oldest first, which isn't their order as text.
const systems: List<Text> = ["9.2", "9.10", "10"]

// The total is always 1,200. The newest system comes first, and each has a line even for nobody.
fn spread_over(has_customers: [Bool]) -> List<Line> {
  share = Customers(1_200 / has_customers.count(it => it))
  [2, 1, 0].map(i => line("4.0", systems[i], if has_customers[i] { share } else { 0 }))
}

test "she's asked just when her counts leave out the oldest phones of those in use" with test_tabs {
  play(() => {
    oldest_in_use = each(0..3)
    entered = [each(false, true), each(false, true), each(false, true)]
    oldest = entered.find(true) else return

    // Sets 1 and 3 have older phones, but one is withdrawn and the other has an earlier date.
    team = team_in_london()
    team.analyst.send(Server.counts.withdraw(:android, 1))
    team.count("2027-02-20", spread_over([0, 1, 2].map(i => i >= oldest_in_use)))
    team.count("2027-02-10", [line("4.0", "7", 5)])

    tab = team.analyst.open_tab("/android/counts/{each("new", "2/correct", "3/correct")}")
    fill_grid(tab, rows_of(spread_over(entered)))
    tab.click("Save counts")
    is_held_back = team.plan().basis.counts_received == 3
    expect is_held_back == (oldest > oldest_in_use)
    if is_held_back {
      expect question(tab).contains("Android {systems[oldest]},")
      expect question(tab).contains("Android {systems[oldest_in_use]}.")
      tab.click("Save anyway")
    }

    expect team.saved_lines(4) == spread_over(entered).filter(it => it.customers > 0)
  })
}
