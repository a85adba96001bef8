import test_tabs { css }
import server/scenarios { anonymous, kill, start, wait }
import ../share/roles { Role }
import ../share/versions { app }
import ./fixtures { needing }
import ./main { play }
import ./people { invited }

test "a developer lists releases, which are shown newest first" with scenarios, test_tabs {
  play(() => {
    tab = invited("dev", :developer).0.open_tab("/android/releases")
    expect tab.is_visible("No Android releases are listed yet.")
    for (version, system) in [("5.10", "9"), ("5.9", "8.1"), ("6", "10")] {
      tab.click("Add a release")
      tab.type("Release", version)
      tab.type("Oldest Android version it supports", system)
      tab.click("Add release")
    }

    expect tab.texts(css("tbody .version")) == ["6.0", "5.10", "5.9"]
    expect tab.texts(css("tbody .needs")) == ["Android 10", "Android 9", "Android 8.1"]
    tab.visit("/ios/releases")
    expect tab.is_visible("No iOS releases are listed yet.")
  })
}

test "a mistake in a new release is explained, and the typing stays" with scenarios, test_tabs {
  play(() => {
    (developer, _) = invited("dev", :developer)
    developer.send(Server.releases.add(:android, app("5.2"), needing("8")))
    tab = developer.open_tab("/android/releases")
    tab.click("Add a release")
    tab.type("Release", "five")
    tab.type("Oldest Android version it supports", "9")
    tab.click("Add release")
    expect tab.is_visible("This must be a release's number, such as 5.2 or 5.2.1.")
    tab.type("Release", "5.2.0")
    tab.click("Add release")
    expect tab.is_visible("Android release 5.2 is already listed.")
    tab.type("Release", "5.3")
    tab.type("Released on", "2027-03-02")
    tab.click("Add release")
    expect tab.is_visible("That date hasn't come yet.") and tab.value("Release") == "5.3"
  })
}

test "a release is added once, even if it's sent again after a crash" with scenarios {
  play(() => {
    (developer, _) = invited("dev", :developer)
    same_call = developer.with_header("idempotency-key", "k1")
    same_call.send(Server.releases.add(:android, app("5.2"), needing("8")))
    kill()
    start([])
    same_call.send(Server.releases.add(:android, app("5.2"), needing("8")))
    expect developer.send(Server.releases.list(:android)).size == 1
    expect anonymous().send(Server.releases.list(:android)) fails e and e.kind is :signed_out
  })
}

test "a developer edits a release, and then removes it" with scenarios, test_tabs {
  play(() => {
    (developer, _) = invited("dev", :developer)
    developer.send(Server.releases.add(:ios, app("5.2"), needing("15")))
    tab = developer.open_tab("/ios/releases")
    tab.click("Edit 5.2")
    tab.type("Oldest iOS version it supports", "15.4")
    tab.type("Released on", "2028-01-01")
    tab.click("Save")
    expect tab.is_visible("That date hasn't come yet.")
    tab.type("Released on", "2027-01-01")
    tab.click("Save")
    expect tab.texts(css("tbody .needs")) == ["iOS 15.4"] and tab.is_visible("Jan 1, 2027")
    tab.click("Remove 5.2")
    tab.click("Remove release")
    expect tab.is_visible("No iOS releases are listed yet.")
  })
}

test "a developer whose screen is behind can't undo another's edit" with scenarios {
  play(() => {
    ((ann, _), (bo, _)) = (invited("ann", :developer), invited("bo", :developer))
    ann.send(Server.releases.add(:ios, app("5.2"), needing("15")))
    seen = copy bo.send(Server.releases.list(:ios))[0]
    _ = ann.send(Server.releases.change(:ios, app("5.2"), Edit.of(seen.details, needing("16"))))
    late_edit = Server.releases.change(:ios, app("5.2"), Edit.of(seen.details, needing("14")))
    expect bo.send(late_edit) fails e and e.code == "changed_elsewhere"
    expect bo.send(Server.releases.remove(:ios, Seen.of(seen))) fails e
      and e.code == "changed_elsewhere"
    expect bo.send(Server.releases.list(:ios))[0].details == needing("16")
  })
}

test "an editor doesn't reopen when its release is listed again" with scenarios, test_tabs {
  play(() => {
    ((ann, _), (bo, _)) = (invited("ann", :developer), invited("bo", :developer))
    listing = Server.releases.add(:ios, app("5.2"), needing("15"))
    ann.send(listing)
    tab = bo.open_tab("/ios/releases")
    tab.click("Edit 5.2")
    ann.send(Server.releases.remove(:ios, Seen.of(ann.send(Server.releases.list(:ios))[0])))
    wait(15s)
    ann.send(listing)
    wait(15s)
    expect tab.is_visible("iOS 15") and not tab.is_visible("iOS release 5.2")
  })
}

test "nobody else is offered a way to change releases, or can" with scenarios, test_tabs {
  play(() => {
    invited("dev", :developer).0.send(Server.releases.add(:ios, app("5.2"), needing("15")))
    (other, _) = invited("other", each(Role.viewer, :analyst, :manager, :admin))
    tab = other.open_tab("/ios/releases")
    expect tab.is_visible("iOS 15")
    expect ["Add a release", "Edit 5.2", "Remove 5.2"].all(button => not tab.is_visible(button))

    seen = copy other.send(Server.releases.list(:ios))[0]
    refusal = "Only a developer can change the list of releases."
    change = Server.releases.change(:ios, app("5.2"), Edit.of(seen.details, needing("14")))
    expect other.send(Server.releases.add(:ios, app("6"), needing("9"))) fails e
      and e.message == refusal
    expect other.send(change) fails e and e.message == refusal
    expect other.send(Server.releases.remove(:ios, Seen.of(seen))) fails e and e.message == refusal
  })
}
