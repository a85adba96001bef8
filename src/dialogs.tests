import calls { Seen }
import test_tabs { css }
import server/scenarios { wait }
import ./counts
import ./fixtures { february_lines, team_with_limit }
import ./main { play }
import ./proposals
import ./releases

with scenarios

test "a dialog whose subject has gone stays closed when that comes back" with test_tabs {
  play(() => {
    team = team_with_limit(1_000)
    team.list("7.0", "12")
    team.propose("5.0")
    dialogs = [
      (copy team.developer, "/android/releases", "Edit 7.0"),
      (copy team.developer, "/android/releases", "Remove 7.0"),
      (copy team.developer, "/android", "Withdraw 5.0"),
      (copy team.developer, "/android?minimum=5.1", "Propose this minimum"),
      (copy team.manager, "/android", "Decline 5.0"),
      (copy team.manager, "/android?minimum=5.1", "Approve this minimum"),
    ]

    (person, address, button) = dialogs[each(0..6)]
    tab = person.open_tab(address)
    tab.click(button)
    expect tab.count(css("dialog[open]")) == 1

    newest = copy team.developer.send(Server.releases.list(:android))[0]
    team.developer.send(Server.releases.remove(:android, Seen.of(newest)))
    team.developer.send(Server.proposals.withdraw(:android, team.plan().proposals[0].id))
    team.analyst.send(Server.counts.withdraw(:android, 1))
    wait(15s)
    expect tab.count(css("dialog[open]")) == 0

    team.list("7.0", "12")
    team.propose("5.0")
    team.count("2027-02-20", february_lines())
    wait(15s)
    expect tab.count(css("dialog[open]")) == 0
  })
}
