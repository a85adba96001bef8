// What keeps a slip in the analyst's form from being saved unnoticed.
import test_tabs { BrowserTab, css }
import server/scenarios
import ../share/wording { customers }
import ./counts
import ./fixtures { Team, line, march_lines, team_in_london }
import ./main { play }
import ./on_screen { fill_grid, rows_of }
import ./state { Customers, Line }

with scenarios

fn team_on_2_march() -> Team { team_in_london().on_day("2027-03-02") }

fn total(tab: BrowserTab) -> Text { tab.texts(css(".running-total strong")).join(" ") }

// ## Pasting into one square

const square = "5.0 on Android 9"

fn is_pointed_to_dialog(tab: BrowserTab) -> Bool {
  tab.has_text(css("body"), "use “Paste from a spreadsheet”")
}

fn paste_over(tab: BrowserTab, text: Str) {
  tab.press_in(square, "ctrl+a")
  tab.paste(square, text)
}

test "two figures can't be pasted into one square, but one can" with test_tabs {
  play(() => {
    tab = team_on_2_march().analyst.open_tab("/android/counts/new")
    tab.type(square, "7")
    for figures in ["300\n100", "300\t100"] {
      paste_over(tab, figures)
      expect tab.value(square) == "7" and total(tab) == "7 customers" and is_pointed_to_dialog(tab)
    }

    (cell, figure) = each(("300\n", "300"), ("300 100", "300,100"))
    paste_over(tab, cell)
    expect total(tab) == "{figure} customers" and not is_pointed_to_dialog(tab)
  })
}

test "whatever is pasted, a square ends with a figure that she gave" with test_tabs {
  play(() => {
    address = each("/android/counts/new", "/android/counts/1/correct")
    tab = team_on_2_march().analyst.open_tab(address)
    others = if address.ends_with("new") { 0 } else { 1_000 }
    between = each("\n", "\r\n", "\r", "\t", "\n\n", "\t\r\n")
    for cells in pasted_cells {
      for end in ["", "\n", "\r\n"] {
        tab.type(square, "7")
        paste_over(tab, cells.map(it => copy it.0).join(between) + end)
        figures = cells.filter_map(it => it.1)
        expect total(tab) == customers(others + if figures is [only] { only } else { 7 })
        expect is_pointed_to_dialog(tab) == (figures.size > 1)
      }
    }
  })
}

// Each cell as it's written, and the figure that's meant.
const pasted_cells: List<List<(Text, Int?)>> = [
  [("300", 300)],
  [("300", 300), ("100", 100)],
  [("12 400", 12_400)],
  [("1", 1), ("200", 200), ("300", 300)],
  [("12\u{a0}400", 12_400)],
  [("1,200", 1_200), ("300", 300)],
  [("", none), ("300", 300)],
  [("300", 300), ("", none), ("10", 10)],
]

// ## The oldest phone system

fn question(tab: BrowserTab) -> Text { tab.texts(css("dialog[open] p")).join(" ") }

fn by_api_level() -> List<Line> {
  [line("4.0", "26", 100), line("4.0", "28", 200), line("5.0", "29", 300), line("7.0", "31", 400)]
}

fn later_than_8(system: Str) -> Text {
  "Your oldest phone system with customers is Android {system}, and the counts in use go back to Android 8."
}

test "counts by API level are only saved once she has been asked" with test_tabs {
  play(() => {
    team = team_on_2_march()
    tab = team.analyst.open_tab("/android/counts/new")
    fill_grid(tab, rows_of(by_api_level()))
    tab.click("Save counts")
    expect question(tab) == later_than_8("26")
    tab.click("Keep editing")
    expect team.plan().basis.counts_received == 1
    expect tab.value("4.0 on Android 26") == "100" and total(tab) == "1,000 customers"
    tab.click("Save counts")
    tab.click("Save anyway")
    expect team.saved_lines(2) == by_api_level()
  })
}

test "with no counts in use, she isn't asked" with test_tabs {
  play(() => {
    team = team_on_2_march()
    team.analyst.send(Server.counts.withdraw(:android, 1))
    tab = team.analyst.open_tab("/android/counts/new")
    fill_grid(tab, rows_of(by_api_level()))
    tab.click("Save counts")
    expect team.saved_lines(2) == by_api_level()
  })
}

test "she's asked if nobody is left on the oldest system, and told of the total too"
    with test_tabs {
  play(() => {
    team = team_on_2_march()
    is_correction = each(false, true)
    tab = team.analyst.open_tab("/android/counts/{if is_correction { "1/correct" } else { "new" }}")
    if not is_correction { fill_grid(tab, rows_of(march_lines())) }
    low_total = "You've entered 700 customers, and the counts in use have 1,000."
    variants: List<(List<(Text, Text)>, Text)> = [
      ([("8", "0")], later_than_8("9")),
      ([("8", "")], later_than_8("9")),
      ([("8", "1")], ""),
      ([("7", "5")], ""),
      ([("8", ""), ("9", "")], "{later_than_8("10")} {low_total}"),
    ]

    (edits, expected) = variants[each(0..5)]
    tab.type("Another Android version", "7")
    tab.click("Add column")
    for (system, typed) in edits { tab.type("4.0 on Android {system}", typed) }
    tab.click("Save counts")
    expect question(tab) == expected
    expect team.plan().basis.counts_received == if expected == "" { 2 } else { 1 }
  })
}

// Oldest first, which isn't their order as text.
const systems: List<Text> = ["9.2", "9.10", "10"]

// The total is always 1,200. The newest system comes first, and each has a line even for nobody.
fn spread_over(has_customers: [Bool]) -> List<Line> {
  share = Customers(1_200 / has_customers.count(it => it))
  [2, 1, 0].map(i => line("4.0", systems[i], if has_customers[i] { share } else { 0 }))
}

test "she's asked just when her counts leave out the oldest phones of those in use" with test_tabs {
  play(() => {
    oldest_in_use = each(0..3)
    entered = [each(false, true), each(false, true), each(false, true)]
    oldest = entered.find(true) else return

    // Sets 1 and 3 have older phones, but one is withdrawn and the other has an earlier date.
    team = team_in_london()
    team.analyst.send(Server.counts.withdraw(:android, 1))
    team.count("2027-02-20", spread_over([0, 1, 2].map(i => i >= oldest_in_use)))
    team.count("2027-02-10", [line("4.0", "7", 5)])

    tab = team.analyst.open_tab("/android/counts/{each("new", "2/correct", "3/correct")}")
    fill_grid(tab, rows_of(spread_over(entered)))
    tab.click("Save counts")
    is_held_back = team.plan().basis.counts_received == 3
    expect is_held_back == (oldest > oldest_in_use)
    if is_held_back {
      expect question(tab).contains("Android {systems[oldest]},")
      expect question(tab).contains("Android {systems[oldest_in_use]}.")
      tab.click("Save anyway")
    }

    expect team.saved_lines(4) == spread_over(entered).filter(it => it.customers > 0)
  })
}

// ## Headings

test "a paste fills the grid from under its headings" with test_tabs {
  play(() => {
    tab = team_in_london().analyst.open_tab("/android/counts/new")
    fill_grid(tab, "{each("", "\t\t\n")}Release\tAndroid\tActive users (30 days)\n4.0\t8\t100")
    expect tab.value("4.0 on Android 8") == "100" and total(tab) == "100 customers"
  })
}
