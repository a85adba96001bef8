// A whole plan on each platform at once. Nothing of one may show in the other, or decide for it.
import calls { Seen }
import tasks
import test_tabs { css }
import server/scenarios { kill, start }
import ../share/platforms { Platform }
import ../share/versions { app }
import ./approvals
import ./counts
import ./fixtures { Team, line, teams_on_both_platforms }
import ./groups { Split }
import ./history
import ./main { play }
import ./on_screen { approve_on }
import ./plan
import ./releases
import ./proposals

with scenarios

fn newest_entry(team: Team) -> history.Entry {
  copy team.manager.send(Server.history.page(team.platform, none)).entries[0]
}

test "each platform's plan comes from its own releases, counts and limit" {
  play(() => {
    (android, ios) = teams_on_both_platforms()
    expect ios.plan().choices.map(it => ("{it.minimum}", "{it.needs}", it.split, it.over_limit_by))
      == [
        ("6.0", "15.4", Split { unaffected: 600, can_update: 160, stranded: 240 }, 200),
        ("5.1", "15.4", Split { unaffected: 600, can_update: 160, stranded: 240 }, 200),
        ("5.0", "14", Split { unaffected: 900, can_update: 60, stranded: 40 }, 0),
        ("4.0", "12", Split { unaffected: 1_000 }, 0),
      ]
    expect android.plan().choices.map(it => it.split.stranded) == [1_500, 120, 120, 0]
    expect (android.plan().highest, ios.plan().highest) == (some(app("5.1")), some(app("5.0")))
    expect ios.manager.send(Server.plan.overview()) == [android.plan(), ios.plan()]
  })
}

test "an approval is judged and recorded by its own platform's figures" {
  play(() => {
    (android, ios) = teams_on_both_platforms()
    expect ios.approve("5.1") fails e
      and e.message == "5.1 would strand 240 customers, and your limit is 40."
    android.approve("5.1")
    expect ios.approve("5.1") fails e and e.message.contains("your limit is 40")
    expect ios.approve("6.0") fails e and e.message.contains("your limit is 40")
    ios.approve("5.0")  // This isn't a step down from Android's 5.1.

    kill()
    start([])
    expect android.plan().minimum?.version == app("5.1")
    expect ios.plan().minimum?.version == app("5.0")
    expect newest_entry(ios).deed == "approved 5.0 as the minimum"
    expect newest_entry(ios).remark
      == "900 unaffected, 60 could update and 40 stranded, against a limit of 40."
    expect newest_entry(android).remark
      == "8,000 unaffected, 1,880 could update and 120 stranded, against a limit of 1,000."
  })
}

test "nothing that's done on one platform changes the other, or stops its approval" {
  play(() => {
    (android, _) = teams_on_both_platforms()
    platform = each(Platform.all)
    (busy, quiet) =
      (android.on(platform), android.on(if platform is :ios { :android } else { :ios }))
    quiet.propose("5.0")
    (before, last_entry) = (quiet.plan(), newest_entry(quiet))

    busy.list("7.0", "1")
    busy.count("2027-02-21", [line("4.0", "6", 9)])
    busy.analyst.send(Server.counts.withdraw(platform, 1))
    busy.set_limit(0)
    busy.propose("5.0")
    busy.approve("6.0")
    expect busy.plan().proposals.is_empty()

    expect quiet.plan() == before and newest_entry(quiet) == last_entry
    quiet.manager.send(Server.approvals.approve(quiet.platform, app("5.0"), Seen.of(before.basis)))
  })
}

test "what was seen on one platform can't approve or decline on the other" {
  play(() => {
    (android, ios) = teams_on_both_platforms()
    android.propose("5.0")
    seen = android.plan()
    expect ios.manager.send(Server.approvals.approve(:ios, app("5.0"), Seen.of(seen.basis))) fails e
      and e.code == "changed_elsewhere"
    expect ios.manager.send(Server.proposals.decline(:ios, seen.proposals[0].id, "No")) fails e
      and e.message.contains("no longer open")
    expect android.plan() == seen and ios.plan().minimum is none
  })
}

test "a release is kept by its own platform's counts and minimum alone" {
  play(() => {
    (android, ios) = teams_on_both_platforms()
    android.approve("5.1")
    listings = ios.developer.send(Server.releases.list(:ios))
    ios.developer.send(Server.releases.remove(:ios, Seen.of(listings[1])))
    expect ios.plan().choices.map(it => "{it.minimum}") == ["6.0", "5.0", "4.0"]
    expect ios.count("2027-02-21", [line("5.1", "16", 1)]) fails e
      and e.message == "Release 5.1 isn't listed. Ask a developer to add it."
    expect ios.developer.send(Server.releases.remove(:ios, Seen.of(listings[0]))) fails e
      and e.message.contains("2027-02-20 have customers")
  })
}

test "approvals on both platforms at once both go through" {
  play(() => {
    (android, ios) = teams_on_both_platforms()
    approving = [android, ios].map(team => team.approving("5.0"))
    statuses = tasks.map_index(2, i => android.manager.post_call(approving[i]).status())
    expect statuses == [200, 200]
    expect [android, ios].all(team => team.plan().minimum?.version == app("5.0"))
  })
}

// ## Through the page

test "the team sets a limit, proposes and approves on the iOS screens" with test_tabs {
  play(() => {
    (android, ios) = teams_on_both_platforms()
    untouched = android.plan()
    tab = ios.developer.open_tab("/ios?minimum=5.1")
    tab.click("Propose this minimum")
    tab.type("Why should the older releases be retired?", "5.0 uses the old certificate.")
    tab.click("Propose 5.1")

    office = ios.manager.open_tab("/ios")
    expect office.texts(css(".impact .size")) == ["600", "160", "240"]
    expect office.texts(css(".stranded-phones .badge")) == ["40 on iOS 12", "200 on iOS 15"]
    expect office.is_visible("On an older release, with a phone before iOS 15.4")
    expect office.is_disabled("Approve this minimum")
    office.click("Set the iOS limit")
    office.type("Most customers to strand", "240")
    office.click("Save limit")
    office.reload()
    approve_on(office, "5.1")
    expect office.is_visible("5.1 is now the iOS minimum.")

    office.visit("/")
    expect office.texts(css("#at-ios .journey strong")) == ["5.1", "6.0"]
    expect office.texts(css("#at-android .journey strong")) == ["–", "5.1"]
    expect android.plan() == untouched
  })
}
