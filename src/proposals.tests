import calls { Seen }
import test_tabs { css }
import server/scenarios
import ../share/roles { Role }
import ../share/versions { app }
import ./approvals
import ./fixtures { Team, team_with_limit, team_with_releases }
import ./main { play }
import ./on_screen { approve_on }
import ./people { invited }
import ./plan

with scenarios

fn open_minimums(team: Team) -> List<Text> { team.plan().proposals.map(it => "{it.minimum}") }

test "a proposal is for a listed release above the minimum, and is made once" {
  play(() => {
    team = team_with_limit(1_000)
    team.approve("5.0")
    team.propose("6.0")
    expect team.propose("6.0") fails e and e.message == "dev has already proposed 6.0."
    expect team.propose("7.0") fails e and e.message == "Android release 7.0 isn't listed."
    expect team.propose(each("4.0", "5.0")) fails e
      and e.message == "The minimum is already 5.0, so propose a later release."
    expect open_minimums(team) == ["6.0"]
  })
}

test "an approval closes the proposals that it meets, and leaves higher ones open" {
  play(() => {
    team = team_with_limit(1_000)
    for minimum in ["5.1", "6.0", "5.0"] { team.propose(minimum) }
    team.approve("5.1")
    expect open_minimums(team) == ["6.0"]
  })
}

test "an approval is refused if a proposal was withdrawn since the manager looked" {
  play(() => {
    team = team_with_limit(1_000)
    team.propose("5.1")
    seen = team.plan()
    team.developer.send(Server.proposals.withdraw(:android, seen.proposals[0].id))
    approval = Server.approvals.approve(:android, app("5.1"), Seen.of(seen.basis))
    expect team.manager.send(approval) fails e and e.message.contains("The proposals have changed")
  })
}

test "a late answer to a proposal doesn't land on one that has been made since" {
  play(() => {
    team = team_with_releases()
    team.propose("5.1")
    id = copy team.plan().proposals[0].id
    team.developer.send(Server.proposals.withdraw(:android, id))
    team.propose("5.1")
    expect team.manager.send(Server.proposals.decline(:android, id, "Too soon")) fails e
      and e.message.contains("no longer open")
    expect open_minimums(team) == ["5.1"]
  })
}

test "developers propose, only its author withdraws, and only the manager declines" {
  play(() => {
    team = team_with_releases()
    team.propose("5.1")
    role = each(Role.all)
    (other, _) = invited("other", role)
    shown = copy other.send(Server.plan.explore(:android, none)).plan.proposals[0]
    expect not shown.may_withdraw
    expect other.send(Server.proposals.withdraw(:android, shown.id)) fails e
      and e.kind is :forbidden
    expect (other.send(Server.proposals.propose(:android, app("6.0"), "Why not")) fails _)
      == (role != :developer)
    expect (other.send(Server.proposals.decline(:android, shown.id, "No")) fails _)
      == (role != :manager)
  })
}

test "a release can't be removed while it's proposed" {
  play(() => {
    team = team_with_releases()
    team.propose("6.0")
    listing = copy team.developer.send(Server.releases.list(:android))[0]
    expect team.developer.send(Server.releases.remove(:android, Seen.of(listing))) fails e
      and e.message == "Release 6.0 can't be removed while it's proposed."
  })
}

// ## Through the page

test "a developer proposes a minimum, and the manager opens on it and approves" with test_tabs {
  play(() => {
    team = team_with_limit(1_000)
    tab = team.developer.open_tab("/android?minimum=5.0")
    tab.click("Propose this minimum")
    tab.click("Propose 5.0")
    expect tab.is_visible("Give a reason, in up to 500 characters.")
    tab.type("Why should the older releases be retired?", "4.0 uses the old certificate.")
    tab.click("Propose 5.0")
    expect tab.texts(css(".proposals .badge")) == ["Strands 120"]
    expect not tab.is_visible("Propose this minimum") and not tab.is_visible("Decline 5.0")

    office = team.manager.open_tab("/android")
    expect office.is_visible("dev proposes 5.0")
      and office.is_visible("4.0 uses the old certificate.")
    expect office.texts(css(".impact .size")) == ["9,500", "380", "120"]
    expect office.texts(css(".choices .badge")) == ["Over limit", "Highest", "Proposed"]
    expect not office.is_visible("Withdraw 5.0") and not office.is_visible("Propose this minimum")
    approve_on(office, "5.0")
    expect office.count(css(".proposals li")) == 0
  })
}

test "one proposal is declined and another withdrawn, and the history says why" with test_tabs {
  play(() => {
    team = team_with_limit(1_000)
    for minimum in ["5.0", "6.0"] { team.propose(minimum) }
    office = team.manager.open_tab("/android")
    expect office.texts(css(".proposals .badge"))
      == ["Strands 1,500, over the limit", "Strands 120"]
    office.click("Decline 6.0")
    office.type("Why are you declining it?", "Ask again in June.")
    office.click("Decline proposal")

    tab = team.developer.open_tab("/android")
    tab.click("Withdraw 5.0")
    tab.click("Withdraw proposal")
    expect open_minimums(team).is_empty()
    tab.click("History")
    expect tab.texts(css(".history .what"))[..3] == [
      "dev withdrew the proposal of 5.0",
      "mia declined the proposal of 6.0",
      "dev proposed 6.0 as the minimum",
    ]
    expect tab.texts(css(".history .remark"))[0] == "“Ask again in June.”"
  })
}
