// What keeps a slip in the analyst's form from being saved unnoticed.
import test_tabs { BrowserTab, css }
import server/scenarios
import ../share/wording { customers }
import ./counts
import ./fixtures { Team, march_lines, team_in_london }
import ./groups { line }
import ./main { play }
import ./state { Line }

with scenarios

fn team_on_2_march() -> Team { team_in_london().on_day("2027-03-02") }

fn Team.saved_lines(self, number: Int) -> List<Line> {
  copy @analyst.send(Server.counts.one(:android, number)).lines
}

fn total(tab: BrowserTab) -> Text { tab.texts(css(".running-total strong")).join(" ") }

// ## Pasting into one square

const square = "5.0 on Android 9"

fn is_pointed_to_dialog(tab: BrowserTab) -> Bool {
  tab.has_text(css("body"), "use “Paste from a spreadsheet”")
}

fn paste_over(tab: BrowserTab, text: Str) {
  tab.press_in(square, "ctrl+a")
  tab.paste(square, text)
}

test "two figures can't be pasted into one square, but one can" with test_tabs {
  play(() => {
    tab = team_on_2_march().analyst.open_tab("/android/counts/new")
    tab.type(square, "7")
    for figures in ["300\n100", "300\t100"] {
      paste_over(tab, figures)
      expect tab.value(square) == "7" and total(tab) == "7 customers" and is_pointed_to_dialog(tab)
    }

    (cell, figure) = each(("300\n", "300"), ("300 100", "300,100"))
    paste_over(tab, cell)
    expect total(tab) == "{figure} customers" and not is_pointed_to_dialog(tab)
  })
}

test "whatever is pasted, a square ends with a figure that she gave" with test_tabs {
  play(() => {
    address = each("/android/counts/new", "/android/counts/1/correct")
    tab = team_on_2_march().analyst.open_tab(address)
    others = if address.ends_with("new") { 0 } else { 1_000 }
    between = each("\n", "\r\n", "\r", "\t", "\n\n", "\t\r\n")
    for cells in pasted_cells {
      for end in ["", "\n", "\r\n"] {
        tab.type(square, "7")
        paste_over(tab, cells.map(it => copy it.0).join(between) + end)
        figures = cells.filter_map(it => it.1)
        expect total(tab) == customers(others + if figures is [only] { only } else { 7 })
        expect is_pointed_to_dialog(tab) == (figures.size > 1)
      }
    }
  })
}

// Each cell as it's written, and the figure that's meant.
const pasted_cells: List<List<(Text, Int?)>> = [
  [("300", 300)],
  [("300", 300), ("100", 100)],
  [("12 400", 12_400)],
  [("1", 1), ("200", 200), ("300", 300)],
  [("12\u{a0}400", 12_400)],
  [("1,200", 1_200), ("300", 300)],
  [("", none), ("300", 300)],
  [("300", 300), ("", none), ("10", 10)],
]
