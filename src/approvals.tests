import calls { Edit }
import tasks
import test_tabs { css }
import server/scenarios { anonymous, becomes_true, kill, start, wait }
import ../share/roles { Role }
import ../share/versions { app }
import ./account { sign_in_by_form, signed_in }
import ./fixtures { Team, day, line, needing, team_with_limit, team_with_releases }
import ./main { play }
import ./on_screen { approve_on, lower_on }
import ./people { invited }
import ./releases
import ./plan
import ./counts

with scenarios

fn approvals_in_history(team: Team) -> Int {
  team.entries().count(entry => entry.deed.starts_with("approved"))
}

test "the manager approves a minimum that strands just as many as her limit" {
  play(() => {
    team = team_with_limit(119)
    expect team.refusal(team.approving("5.1"))
      == "5.1 would strand 120 customers, and your limit is 119."
    team.set_limit(120)
    team.approve("5.1")
    kill()
    start([])
    expect team.plan().minimum?.version == app("5.1")
    expect team.manager.send(Server.plan.explore(:ios, none)).plan.minimum is none
  })
}

test "an approval needs counts, a limit, and a listed release that isn't the minimum" {
  play(() => {
    team = team_with_releases()
    expect team.refusal(team.approving("5.0")) == "There are no counts to go by yet."
    team.count("2027-02-20", [line("6.0", "12", 1)])
    expect team.refusal(team.approving("5.0")) == "Set your limit on stranded customers first."
    team.set_limit(0)
    expect team.refusal(team.approving("5.5")) == "Android release 5.5 isn't listed."
    team.approve("5.0")
    expect team.refusal(team.approving("5.0")) == "5.0 is already the minimum."
  })
}

test "nobody but the manager approves" {
  play(() => {
    team = team_with_limit(1_000)
    (other, _) = invited("other", each(Role.viewer, :developer, :analyst, :admin))
    expect other.send(team.approving("5.0")) fails e
      and e.message == "Only the service manager can approve a minimum."
    expect anonymous().send(team.approving("5.0")) fails e and e.kind is :signed_out
    expect team.plan().minimum is none
  })
}

type Arrival = later_date | earlier_date | correction | since_withdrawn

test "an approval is refused if any counts have arrived since she looked" {
  play(() => {
    team = team_with_limit(1_000)
    approval = team.approving("5.0")
    lines = [line("6.0", "12", 1)]  // These strand nobody, so only their arrival is in the way.
    match each(Arrival.all) {
      :later_date => team.count("2027-02-21", lines)
      :earlier_date => team.count("2027-01-01", lines)
      :correction =>
        _ = team.analyst.send(Server.counts.correct(:android, 1, day("2027-02-20"), lines))
      :since_withdrawn => {
        team.count("2027-02-21", lines)
        team.analyst.send(Server.counts.withdraw(:android, 2))
      }
    }

    expect team.refusal(approval).contains("New counts have arrived since you looked.")
    team.approve("5.0")
  })
}

test "an approval is refused if anything else that it rests on has changed" {
  play(() => {
    team = team_with_limit(1_000)
    var approval = team.approving("5.1")
    _ = team.developer.send(
      Server.releases.change(:android, app("5.1"), Edit.of(needing("9"), needing("8")))
    )
    expect team.refusal(approval).contains("The releases have changed")

    approval = team.approving("5.1")
    team.set_limit(999)
    expect team.refusal(approval).contains("The limit has changed")

    approval = team.approving("5.0")
    team.approve("5.1")
    expect team.refusal(approval).contains("The minimum has changed")

    approval = team.approving("5.0")
    team.analyst.send(Server.counts.withdraw(:android, 1))
    expect team.refusal(approval).contains("The counts that you saw have been withdrawn.")
  })
}

test "the other platform's counts don't stop an approval" {
  play(() => {
    team = team_with_limit(1_000)
    approval = team.approving("5.0")
    team.developer.send(Server.releases.add(:ios, app("5.0"), needing("15")))
    _ = team.analyst.send(Server.counts.add(:ios, day("2027-02-21"), [line("5.0", "15", 1)]))
    team.manager.send(approval)
  })
}

test "a minimum can be lowered even while it's over the limit, but not raised" {
  play(() => {
    team = team_with_limit(1_500)
    team.approve("6.0")
    team.set_limit(10)
    team.approve("5.0")
    expect team.refusal(team.approving("5.1")).contains("your limit is 10")
  })
}

test "the minimum's release can't be removed" {
  play(() => {
    team = team_with_limit(1_000)
    team.approve("5.1")
    team.analyst.send(Server.counts.withdraw(:android, 1))
    listing = copy team.developer.send(Server.releases.list(:android))[1]
    expect team.developer.send(Server.releases.remove(:android, Seen.of(listing))) fails e
      and e.message == "Release 5.1 can't be removed while it's the minimum."
  })
}

test "when counts race an approval, it's either refused or saved before them" {
  play(() => {
    team = team_with_limit(1_000)
    approval = team.approving("5.1")
    counting = Server.counts.add(:android, day("2027-02-21"), [line("4.0", "7", 9_000)])
    simulate(only: [], () => {
      statuses = tasks.map_index(2, i => {
        if i == 0 {
          team.manager.post_call(approval).status()
        } else {
          team.analyst.post_call(counting).status()
        }
      })

      expect team.entries()[0].deed == "entered counts of 9,000 customers"
      expect (statuses[0] == 200) == (team.plan().minimum is not none)
    })
  })
}

test "of two managers who approve at once, one is refused" {
  play(() => {
    team = team_with_limit(1_000)
    managers = [copy team.manager, invited("max", :manager).0]
    approvals = [team.approving("5.0"), team.approving("5.1")]
    simulate(only: [], () => {
      replies = tasks.map_index(2, i => managers[i].post_call(approvals[i]))
      expect replies.count(reply => reply.status() == 200) == 1
      expect approvals_in_history(team) == 1
    })
  })
}

test "an approval is saved once, even if the server crashes or its disk fails" {
  set_time_limit(2m)
  play(() => {
    team = team_with_limit(1_000)
    approval = team.approving("5.1")
    same_call = team.manager.with_header("idempotency-key", "first-approval")
    _ = simulate(() => same_call.post_call(approval))
    same_call.send(approval)
    expect approvals_in_history(team) == 1
  })
}

// ## Through the page

test "the manager approves the highest minimum, and everyone sees it" with test_tabs {
  play(() => {
    team = team_with_limit(1_000)
    (tab, onlooker) = (team.manager.open_tab("/android"), team.developer.open_tab("/android"))
    expect not onlooker.is_visible("Approve this minimum")
    tab.click("Try 6.0")
    expect tab.is_disabled("Approve this minimum")
    tab.click("Try 5.1")
    tab.click("Approve this minimum")
    expect tab.is_visible(
      "This would strand 120 customers, and 1,880 would have to update, by the counts of Feb 20, 2027."
    )
    tab.set_network(each(:ok, :lost_reply(1)))
    tab.click("Approve 5.1")
    expect becomes_true(45s, () => tab.is_visible("5.1 is now the Android minimum."))
    expect becomes_true(15s, () => onlooker.is_visible("Approved by mia on Mar 1, 2027"))
    onlooker.click("Try 6.0")
    expect onlooker.is_visible("Today's minimum already strands 120 of them.")

    tab.click("History")
    expect tab.texts(css(".history .what"))[0] == "mia approved 5.1 as the minimum"
    expect tab.texts(css(".history .remark"))
      == ["8,000 unaffected, 1,880 could update and 120 stranded, against a limit of 1,000."]
  })
}

test "counts that are drawn before or while she's asked stop her once" with test_tabs {
  play(() => {
    team = team_with_limit(1_000)
    tab = team.manager.open_tab("/android?minimum=5.1")
    is_already_asked = each(true, false)
    if is_already_asked { tab.click("Approve this minimum") }
    team.count("2027-02-21", [line("4.0", "8", 900)])
    wait(15s)
    if not is_already_asked { tab.click("Approve this minimum") }
    tab.click("Approve 5.1")
    expect tab.has_text(css("body"), "Nothing was approved. New counts")
    expect team.plan().minimum is none and tab.texts(css(".impact .size")) == ["0", "0", "900"]

    approve_on(tab, "5.1")
    expect team.plan().minimum?.version == app("5.1")
  })
}

test "counts that arrive while her session has ended stop her too" with test_tabs {
  play(() => {
    team = team_with_limit(1_000)
    session = signed_in("mia")
    tab = session.open_tab("/android?minimum=5.1")
    expect session.post("/_calls/sign_out", "").status() == 204
    expect becomes_true(1m, () => tab.is_visible("Your session has ended."))
    team.count("2027-02-21", [line("4.0", "8", 900)])
    sign_in_by_form(tab, "mia", "a-password")
    wait(15s)
    approve_on(tab, "5.1")
    expect team.plan().minimum is none
    expect tab.has_text(css("body"), "Nothing was approved. New counts")
  })
}

test "a question that new counts have overtaken can't approve anything" with test_tabs {
  play(() => {
    team = team_with_limit(1_000)
    tab = team.manager.open_tab("/android")
    tab.click("Approve this minimum")
    team.count("2027-02-21", [line("6.0", "12", 900)])  // The screen behind moves on to 6.0.
    wait(15s)
    tab.click("Approve 5.1")
    expect tab.has_text(css("body"), "Nothing was approved.") and team.plan().minimum is none
  })
}

test "counts that overtake her approval on the way refuse it" with test_tabs {
  play(() => {
    team = team_with_limit(1_000)
    tab = team.manager.open_tab("/android")
    tab.click("Approve this minimum")
    tab.set_network(:late_request(5s))
    tab.click("Approve 5.1")
    team.count("2027-02-21", [line("4.0", "8", 900)])
    expect becomes_true(
      20s,
      () => tab.has_text(css("body"), "New counts have arrived since you looked."),
    )
    wait(10s)  // By then the late copy of her request has arrived too.
    expect team.plan().minimum is none

    approve_on(tab, "6.0")
    expect team.plan().minimum?.version == app("6.0")
  })
}

test "she's warned when today's minimum goes over the limit, and can lower it" with test_tabs {
  play(() => {
    team = team_with_limit(1_500)
    team.approve("6.0")
    team.set_limit(100)
    tab = team.manager.open_tab("/android?minimum=5.0")
    expect tab.is_visible("Today's minimum now strands more customers than the limit.")
    lower_on(tab, "5.0")
    tab.click("History")
    expect tab.texts(css(".history .what"))[0] == "mia approved 5.0 as the minimum, down from 6.0"
  })
}
