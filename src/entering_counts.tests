// What keeps a slip in the analyst's form from being saved unnoticed.
import test_tabs { BrowserTab, css, role }
import server/scenarios
import ./counts
import ./fixtures { Team, march_lines, team_in_london }
import ./groups { line }
import ./main { play }
import ./state { Line }

with scenarios

fn team_on_2_march() -> Team { team_in_london().on_day("2027-03-02") }

fn Team.saved_lines(self, number: Int) -> List<Line> {
  copy @analyst.send(Server.counts.one(:android, number)).lines
}

fn total(tab: BrowserTab) -> Text { tab.texts(css(".running-total strong")).join(" ") }

// ## Pasting into one square

const square = "5.0 on Android 9"

fn is_pointed_to_dialog(tab: BrowserTab) -> Bool {
  tab.has_text(role(:alert), "use “Paste from a spreadsheet”")
}

fn paste_over(tab: BrowserTab, text: Str) {
  tab.press_in(square, "ctrl+a")
  tab.paste(square, text)
}

test "two figures can't be pasted into one square, but one can" with test_tabs {
  play(() => {
    tab = team_on_2_march().analyst.open_tab("/android/counts/new")
    tab.type(square, "7")
    for figures in ["300\n100", "300\t100"] {
      paste_over(tab, figures)
      expect tab.value(square) == "7" and total(tab) == "7 customers" and is_pointed_to_dialog(tab)
    }

    (cell, customers) = each(("300\n", "300"), ("300 100", "300,100"))
    paste_over(tab, cell)
    expect total(tab) == "{customers} customers" and not is_pointed_to_dialog(tab)
  })
}
