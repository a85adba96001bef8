import calls { Edit }
import server/scenarios { wait }
import ../share/roles { Role }
import ../share/versions { app }
import ./fixtures { Team, team_with_counts, team_with_releases }
import ./groups { line }
import ./limits
import ./main { play }
import ./people { invited }

with scenarios

test "the plan divides the customers for every listed release" {
  play(() => {
    team = team_with_counts()
    team.set_limit(1_000)
    expect team.plan().choices.map(it => ("{it.minimum}", it.split, it.over_limit_by)) == [
      ("6.0", Split { unaffected: 5_000, can_update: 3_500, stranded: 1_500 }, 500),
      ("5.1", Split { unaffected: 8_000, can_update: 1_880, stranded: 120 }, 0),
      ("5.0", Split { unaffected: 9_500, can_update: 380, stranded: 120 }, 0),
      ("4.0", Split { unaffected: 10_000 }, 0),
    ]
  })
}

test "the highest minimum follows the limit and the latest counts" {
  play(() => {
    team = team_with_counts()
    expect team.plan().highest is none
    for (limit, highest) in [
      (0, "4.0"), (119, "4.0"), (120, "5.1"), (1_500, "6.0"), (1_499, "5.1"),
    ] {
      team.set_limit(limit)
      expect team.plan().highest == app(highest)
    }

    team.count("2027-02-27", [line("5.1", "9", 1_499)])
    expect team.plan().highest == app("6.0")
    expect team.manager.send(Server.plan.explore(:ios, none)).plan.limit is none
  })
}

test "with no counts there's no highest minimum, whatever the limit" {
  play(() => {
    team = team_with_releases()
    team.set_limit(100)
    expect team.plan().highest is none and team.plan().choices.is_empty()
  })
}

test "counts are stale once they're over 30 days old" {
  play(() => {
    team = team_with_releases()
    team.count("2027-01-30", [line("4.0", "8", 1)])
    expect not team.plan().are_counts_stale
    wait(24h)
    expect team.plan().are_counts_stale
  })
}

test "only the manager sets the limit, and not from a screen that's behind" {
  play(() => {
    team = team_with_counts()
    (other, _) = invited("other", each(Role.viewer, :developer, :analyst, :admin))
    setting = Server.limits.set(:android, Edit.of(none, some(500)))
    expect other.send(setting) fails e and e.kind is :forbidden
    team.set_limit(100)
    expect team.manager.send(setting) fails e and e.code == "changed_elsewhere"
    expect team.manager.send(Server.limits.set(:android, Edit.of(some(100), none))) fails _
    expect team.plan().limit == 100
  })
}
