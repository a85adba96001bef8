// What has to be in view on a laptop's screen.
import test_tabs { BrowserTab, css }
import server/scenarios { TestClient }
import ./fixtures { Team, line, team_with_no_releases }
import ./main { play }
import ./on_screen { ask_to_put_off }

with scenarios

fn team_with(releases: Int) -> Team {
  team = team_with_no_releases()
  for major in 1..=releases { team.list("{major}.0", "{6 + major / 2}") }
  team.count("2027-02-20", List.filled_by(releases, i => line("{i + 1}.0", "{6 + i % 9}", 1_000)))
  team.set_limit(3_000)
  team
}

fn open_on_laptop(person: TestClient, address: Str) -> BrowserTab {
  tab = person.open_tab(address)
  tab.resize(1280, 800)
  tab
}

fn bottom_of(tab: BrowserTab, target: Str) -> F64 {
  box = tab.bounding_box(target)
  box.y + box.height
}

test "every possible minimum is shown, or else the table says that there are more" with test_tabs {
  play(() => {
    releases = each(14, 20, 21)
    tab = open_on_laptop(team_with(releases).manager, "/android")
    is_cut_off = bottom_of(tab, "Try 1.0") > bottom_of(tab, css(".choices"))
    expect is_cut_off == (releases == 21)
    expect tab.is_visible("There are {releases}. Scroll the table for the older ones.")
      == is_cut_off
  })
}

test "the analyst's total and Save are in view, and cover none of the grid" with test_tabs {
  play(() => {
    address = each("/android/counts/new", "/android/counts/1/correct")
    (releases, is_paged) = each((14, false), (40, false), (40, true))
    team = team_with(releases)
    if is_paged {
      team.count("2027-02-21", List.filled_by(126, i => line("1.0", "6.{i}", 10)))
    }

    tab = open_on_laptop(team.analyst, address)
    expect tab.is_visible("Next page") == is_paged
    expect bottom_of(tab, "Save counts") <= 800.0 and bottom_of(tab, css(".running-total")) <= 800.0
    expect bottom_of(tab, css(".matrix")) < bottom_of(tab, "Add column")
    expect bottom_of(tab, "Add column") <= tab.bounding_box(css(".count-form > footer")).y
  })
}

test "the question and its answer are in view, however many raises are put off" with test_tabs {
  play(() => {
    team = team_with(40)
    team.set_limit(40_000)
    for major in 1..=40 {
      team.schedule("{major}.0", "2027-0{4 + major / 25}-{(1 + major % 25).zero_pad(2)}")
    }

    tab = open_on_laptop(team.manager, "/android")
    ask_to_put_off(tab, "7")
    expect tab.bounding_box(css("dialog[open] h2")).y >= 0.0
    expect bottom_of(tab, "Put off by 7 days") <= 800.0
  })
}
