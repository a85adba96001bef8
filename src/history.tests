import calls { Edit, Seen }
import test_tabs { css }
import server/scenarios
import ../share/versions { app }
import ./fixtures { needing, team_in_london }
import ./main { play }
import ./people { invited }
import ./releases

test "the history tells what was done to a platform's releases" with scenarios, test_tabs {
  play(() => {
    (dev, _) = invited("dev", :developer)
    dev.send(Server.releases.add(:ios, app("5.2"), needing("15")))
    dev.send(Server.releases.add(:android, app("5.2"), needing("9")))
    _ = dev.send(Server.releases.change(:ios, app("5.2"), Edit.of(needing("15"), needing("16"))))
    _ = dev.send(Server.releases.change(:ios, app("5.2"), Edit.of(needing("16"), needing("16"))))
    dev.send(Server.releases.remove(:ios, Seen.of(dev.send(Server.releases.list(:ios))[0])))
    expect dev.open_tab("/ios/history").texts(css(".history .what")) == [
      "dev removed release 5.2",
      "dev changed release 5.2 to need iOS 16, from iOS 15",
      "dev listed release 5.2, which needs iOS 15",
    ]
  })
}

test "the second page starts where the first one ends" with scenarios, test_tabs {
  play(() => {
    (dev, _) = invited("dev", :developer)
    for minor in 1..=41 {
      dev.send(Server.releases.add(:ios, app("1.{minor}"), needing("15")))
    }

    tab = dev.open_tab("/ios/history")
    expect tab.count(css(".history li")) == 40
    tab.click("Older")
    expect tab.texts(css(".history .what")) == ["dev listed release 1.1, which needs iOS 15"]
  })
}

test "each page of the history links only to the ones that there are" with scenarios, test_tabs {
  play(() => {
    team = team_in_london()
    for minor in 0..=40 { team.list("8.{minor}", "12") }
    tab = team.developer.open_tab("/android/history")
    (entries, links) = (css(".history .what"), css("nav[aria-label=Pages] a"))
    expect tab.count(entries) == 40 and tab.texts(links) == ["Older"]
    tab.click("Older")
    expect tab.count(entries) == 8 and tab.texts(links) == ["Newest"]
    tab.click("Newest")
    expect tab.count(entries) == 40 and tab.texts(links) == ["Older"]
    expect tab.texts(entries)[0] == "dev listed release 8.40, which needs Android 12"
  })
}
