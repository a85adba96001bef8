import calls { Edit, Seen }
import test_tabs { css }
import server/scenarios
import ../share/versions { app }
import ./fixtures { needing }
import ./main { play }
import ./people { invited }
import ./releases

test "the history tells what was done to a platform's releases" with scenarios, test_tabs {
  play(() => {
    (dev, _) = invited("dev", :developer)
    dev.send(Server.releases.add(:ios, app("5.2"), needing("15")))
    dev.send(Server.releases.add(:android, app("5.2"), needing("9")))
    _ = dev.send(Server.releases.change(:ios, app("5.2"), Edit.of(needing("15"), needing("16"))))
    _ = dev.send(Server.releases.change(:ios, app("5.2"), Edit.of(needing("16"), needing("16"))))
    dev.send(Server.releases.remove(:ios, Seen.of(dev.send(Server.releases.list(:ios))[0])))
    expect dev.open_tab("/ios/history").texts(css(".history .what")) == [
      "dev removed release 5.2",
      "dev changed release 5.2 to need iOS 16, from iOS 15",
      "dev listed release 5.2, which needs iOS 15",
    ]
  })
}

test "the second page starts where the first one ends" with scenarios, test_tabs {
  play(() => {
    (dev, _) = invited("dev", :developer)
    for minor in 1..=41 {
      dev.send(Server.releases.add(:ios, app("1.{minor}"), needing("15")))
    }

    tab = dev.open_tab("/ios/history")
    expect tab.count(css(".history li")) == 40
    tab.click("Older")
    expect tab.texts(css(".history .what")) == ["dev listed release 1.1, which needs iOS 15"]
  })
}
