// The proofs take the page's word for what the manager has seen, so these test that word. Her
// screen is redrawn as the plan changes, and that mustn't count as her having looked.
import calls { Edit }
import test_tabs { BrowserTab, css }
import server/scenarios { TestClient, becomes_true, wait }
import ../share/versions { app }
import ./account { sign_in_by_form, signed_in }
import ./counts
import ./fixtures { Team, line, needing, team_in_london, team_with_limit, teams_on_both_platforms }
import ./main { play }
import ./on_screen { approve_on, lower_on }
import ./people { invited }
import ./releases

with scenarios

// What happens away from her screen. After any of these, 5.1 is still within the limit.
type Change =
  | nothing
  | new_counts
  | withdrawn_counts
  | no_counts_for_a_while
  | edited_release
  | new_limit
  | new_minimum
  | undone_approval
  | counts_and_undone_approval
  | new_proposal

fn make(team: Team, change: Change) {
  match change {
    :nothing => {}
    :new_counts => team.count("2027-02-21", [line("4.0", "8", 900)])
    :withdrawn_counts => team.analyst.send(Server.counts.withdraw(:android, 1))
    :no_counts_for_a_while => {
      for number in [1, 2] { team.analyst.send(Server.counts.withdraw(:android, number)) }
      wait(5s)
      team.count("2027-02-21", [line("4.0", "8", 900)])
    }
    :edited_release => _ = team.developer.send(
      Server.releases.change(:android, app("5.1"), Edit.of(needing("9"), needing("10")))
    )
    :new_limit => team.set_limit(1_600)
    :new_minimum => team.approve("5.0")
    :undone_approval => {
      former = team.plan().minimum else panic("the plan starts with a minimum")
      team.approve("5.0")
      team.approve("{former.version}")
    }
    :counts_and_undone_approval => {
      make(team, :new_counts)
      make(team, :undone_approval)
    }
    :new_proposal => team.propose("5.1")
  }
}

// What she's doing meanwhile. Her own saves are slow, so the change comes with their answers.
type Activity = watching | in_another_tab | signed_out | setting_limit | declining | approving

fn during(activity: Activity, session: TestClient, tab: BrowserTab, meanwhile: fn()) {
  match activity {
    :watching => {}
    :in_another_tab => tab.hide()
    :signed_out => {
      expect session.post("/_calls/sign_out", "").status() == 204
      expect becomes_true(1m, () => tab.is_visible("Your session has ended."))
    }
    :setting_limit => {
      tab.click("Set the Android limit")
      tab.type("Most customers to strand", "1700")
      save_slowly(tab, "Save limit")
    }
    :declining => {
      tab.click("Decline 6.0")
      tab.type("Why are you declining it?", "Too soon")
      save_slowly(tab, "Decline proposal")
    }
    :approving => {
      tab.click("Try 4.0")
      tab.click("Approve this minimum")
      save_slowly(tab, "Approve 4.0")
    }
  }

  meanwhile()
  if activity is :in_another_tab { tab.show() }
  if activity is :signed_out { sign_in_by_form(tab, "mia", "a-password") }
  wait(15s)
}

fn save_slowly(tab: BrowserTab, button: Str) {
  tab.set_network(:late_reply(3s))
  tab.click(button)
}

// Returns whether it was approved. If it wasn't, she has to have been told.
fn approves(team: Team, tab: BrowserTab, minimum: Str) -> Bool {
  approve_on(tab, minimum)
  wait(1s)
  is_approved = team.plan().minimum?.version == app(minimum)
  expect tab.has_text(css("body"), "Nothing was approved.") != is_approved
  is_approved
}

test "a change that she didn't make stops her just once, whatever she was doing" with test_tabs {
  set_time_limit(3m)
  play(() => {
    team = team_with_limit(1_500)
    team.count("2027-01-20", [line("4.0", "8", 700)])
    (change, activity) = (each(Change.all), each(Activity.all))
    is_undone = change is :undone_approval | :counts_and_undone_approval
    if is_undone {
      // There has to be a minimum to go back to, and no proposal whose closing would give it away.
      team.list("3.0", "7")
      team.approve("3.0")
    } else {
      team.propose("4.0")
    }

    team.propose("6.0")
    session = signed_in("mia")
    tab = session.open_tab("/android")
    during(activity, session, tab, () => make(team, change))

    tab.click("Try 5.1")
    if change is not :nothing { expect not approves(team, tab, "5.1") }
    expect tab.has_text(css("body"), "The minimum has changed since you looked.")
      == (is_undone or change is :new_minimum)
    expect approves(team, tab, "5.1")
  })
}

test "counts that bring the button with them stop her too" with test_tabs {
  play(() => {
    team = team_with_limit(1_000)
    team.approve("5.1")
    tab = team.manager.open_tab("/android")
    expect not tab.is_visible("Approve this minimum")
    team.count("2027-02-21", [line("4.0", "8", 900)])
    wait(15s)
    expect not approves(team, tab, "6.0")
    expect approves(team, tab, "6.0")
  })
}

test "figures that were only true while she was being asked approve nothing" with test_tabs {
  play(() => {
    team = team_with_limit(1_000)
    tab = team.manager.open_tab("/android?minimum=5.1")
    (right, mistyped) = (needing("9"), needing("7"))
    _ = team.developer.send(Server.releases.change(:android, app("5.1"), Edit.of(right, mistyped)))
    wait(15s)
    tab.click("Approve this minimum")
    expect tab.has_text(css("dialog"), "This would strand 0 customers")
    _ = team.developer.send(Server.releases.change(:android, app("5.1"), Edit.of(mistyped, right)))
    wait(15s)
    tab.click("Approve 5.1")
    expect team.plan().minimum is none
  })
}

test "an approval that was undone stops another manager once, on its own platform" with test_tabs {
  play(() => {
    (android, ios) = teams_on_both_platforms()
    android.approve("4.0")
    ios.approve("4.0")
    team = each(android, ios)
    mia = team.manager.open_tab("/{team.platform}?minimum=5.0")
    noor = invited("noor", :manager).0.open_tab("/android?minimum=5.0")
    is_already_asked = each(false, true)
    if is_already_asked { noor.click("Approve this minimum") }

    expect approves(team, mia, "5.0")
    mia.click("Try 4.0")
    lower_on(mia, "4.0")
    expect team.plan().minimum?.version == app("4.0")
    wait(15s)

    // A question about 5.0 closes when that becomes the minimum.
    is_still_asked = is_already_asked and team.platform is :ios
    expect noor.is_visible("Approve 5.0") == is_still_asked
    if not is_still_asked { noor.click("Approve this minimum") }
    noor.click("Approve 5.0")
    if team.platform is :android {
      expect android.plan().minimum?.version == app("4.0")
      expect noor.has_text(css("body"), "The minimum has changed since you looked.")
      expect approves(android, noor, "5.0")
    }

    expect android.plan().minimum?.approved_by == "noor"
  })
}

test "she's told of an approval that comes while she's asked, even with new counts" with test_tabs {
  play(() => {
    team = team_with_limit(1_000)
    team.approve("4.0")
    tab = team.manager.open_tab("/android?minimum=5.1")
    are_counts_first = each(true, false)
    if are_counts_first { make(team, :new_counts) }
    wait(15s)
    tab.click("Approve this minimum")
    make(team, if are_counts_first { :undone_approval } else { :counts_and_undone_approval })
    wait(15s)
    tab.click("Approve 5.1")
    expect tab.has_text(css("body"), "Nothing was approved. New counts")
    expect tab.has_text(css("body"), "The minimum has changed since you looked.")
    expect approves(team, tab, "5.1")
  })
}

// ## What she's told

test "a new limit is named only if it overtakes her approval on the way" with test_tabs {
  play(() => {
    team = team_in_london()
    (noor, tab) = (team.with_noor(), team.manager.open_tab("/android?minimum=6.0"))
    is_on_the_way = each(false, true)
    if is_on_the_way {
      tab.set_network(:late_request(5s))
      approve_on(tab, "6.0")
      noor.set_limit(350)
      expect becomes_true(20s, () => tab.has_text(css("body"), "Nothing was approved."))
    } else {
      noor.set_limit(350)
      expect becomes_true(15s, () => tab.is_visible("350"))
      approve_on(tab, "6.0")
    }

    news = if is_on_the_way {
      "The limit has changed"
    } else {
      "New counts or other changes have arrived"
    }

    expect tab.is_visible(
      "Nothing was approved. {news} since you looked. Check the figures, and approve again if they still suit you."
    )
    wait(10s)  // By then any late copy of her request has arrived too.
    expect team.minimum() == "4.0"
    expect approves(team, tab, "6.0")
  })
}

test "she's told just of the minimum, though its approval closed a proposal" with test_tabs {
  play(() => {
    team = team_in_london()
    team.propose("5.0")
    tab = team.manager.open_tab("/android")
    team.with_noor().approve("5.0")
    expect becomes_true(15s, () => tab.is_visible("Approved by noor on Mar 1, 2027"))
    tab.click("Try 6.0")
    approve_on(tab, "6.0")
    expect team.minimum() == "5.0"
    expect tab.is_visible(
      "Nothing was approved. The minimum has changed since you looked. Check the figures, and approve again if they still suit you."
    )
  })
}
