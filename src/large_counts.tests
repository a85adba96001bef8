// The form for counts, at the size that test/large_plan.py puts through the server. A test can't
// read the real time, so the time limit is what catches a form that has become slow.
import test_tabs { BrowserTab, css }
import server/scenarios { wait }
import ./counts
import ./fixtures { Team, line, team_with_no_releases }
import ./main { play }
import ./on_screen { fill_grid, rows_of }
import ./state { Line }

with scenarios

// There are 200 releases on 25 systems, with 10 customers in each square.
fn team_with_large_counts() -> Team {
  team = team_with_no_releases()
  for minor in 0..200 { team.list("1.{minor}", "1") }
  team.count("2027-02-20", List.filled_by(5_000, i => line("1.{i / 25}", "{i % 25 + 1}", 10)))
  team
}

fn change_a_few_then_reload_and_save(team: Team, tab: BrowserTab) {
  for system in 1..=5 {
    tab.type("1.199 on Android {system}", "7")
    wait(2s)
  }

  tab.reload()
  expect tab.texts(css(".running-total strong")) == ["49,985 customers"]
  tab.click("Save counts")
  expect team.manager.send(Server.counts.one(:android, 2)).summary.total == 49_985
}

test "a few of 5,000 figures are corrected without a long wait" with test_tabs {
  set_time_limit(2m)
  play(() => {
    team = team_with_large_counts()
    change_a_few_then_reload_and_save(team, team.analyst.open_tab("/android/counts/1/correct"))
  })
}

test "either form takes a paste of 5,000 figures, keeps it and saves it in time" with test_tabs {
  set_time_limit(2m)
  play(() => {
    team = team_with_large_counts()
    tab = team.analyst.open_tab(each("/android/counts/new", "/android/counts/1/correct"))
    rows = List.filled_by(5_000, i => Text("1.{i / 25}\t{i % 25 + 1}\t10"))
    fill_grid(tab, rows.join("\n"))
    change_a_few_then_reload_and_save(team, tab)
  })
}

// ## Many phone systems

fn ios_team_with(releases: Int) -> Team {
  team = team_with_no_releases().on(:ios)
  for minor in 0..releases { team.list("1.{minor}", "12") }
  team
}

// The first 126 go from 12.0.0 to 18.5.2.
fn exact_version(i: Int) -> Text { "{12 + i / 18}.{i / 3 % 6}.{i % 3}" }

fn in_order(lines: [Line]) -> List<Line> { lines.sorted_by(it => (it.release, it.system)) }

test "5,000 figures over 126 systems are pasted and corrected in time" with test_tabs {
  set_time_limit(2m)
  play(() => {
    team = ios_team_with(200)
    var lines = List.filled_by(5_000, i => line("1.{i / 25}", exact_version(i % 126), 10))
    tab = team.analyst.open_tab("/ios/counts/new")

    // Asking for a box moves the test to Chromium, which is where a large form is slow.
    expect tab.bounding_box("Save counts").width > 0.0
    fill_grid(tab, rows_of(lines))
    tab.click("Save counts")
    expect in_order(team.saved_lines(1)) == in_order(lines) and team.plan().counts?.total == 50_000

    tab.click("Correct")
    tab.type("1.199 on iOS {lines[4_999].system}", "7")
    tab.click("Save counts")
    lines[4_999].customers = 7
    expect in_order(team.saved_lines(2)) == in_order(lines) and team.plan().counts?.total == 49_997
  })
}

test "whatever the grid's shape, the form stays small and has every square" with test_tabs {
  set_time_limit(4m)
  play(() => {
    (releases, systems) = each((200, 26), (45, 126), (3, 1_700))
    team = ios_team_with(releases)
    var lines = List.filled_by(systems, i => line("1.{i % releases}", "12.{i}", 10))
    team.count("2027-02-20", lines)
    tab = team.analyst.open_tab("/ios/counts/1/correct")
    var shown = List<Text>()
    loop {
      rows = tab.texts(css(".matrix tbody strong"))
      squares = tab.count(css("form .figure"))

      // The tests above show that a form of 5,000 fields is saved in time.
      expect squares <= 5_000 and squares == rows.size * systems
      tab.type("{rows[0]} on iOS 12.1", "1")
      lines.retain(it => it != line(rows[0], "12.1", 10))
      lines.push(line(rows[0], "12.1", 1))
      shown.extend(rows)
      if shown.size >= releases { break }
      tab.click("Next page")
    }

    expect shown == List.filled_by(releases, i => Text("1.{i}")).reversed()
    tab.click("Save counts")
    expect in_order(team.saved_lines(2)) == in_order(lines)
  })
}
