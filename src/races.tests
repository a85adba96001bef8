// Two people act at once, where one change takes away what the other rests on.
import calls { Edit, Seen }
import tasks
import server/scenarios { Reply }
import ../share/versions { app }
import ./counts
import ./fixtures { Team, day, line, needing, team_with_limit }
import ./limits
import ./main { play }
import ./releases

with scenarios

// 7.0 is listed, and has no customers yet. Approving it would strand 1,500, which is the limit.
fn team_with_new_release() -> Team {
  team = team_with_limit(1_500)
  team.list("7.0", "11")
  team
}

// Returns whether each call went through. A 500 would mean that only a rule had stopped it.
fn race(first: concurrent fn() -> Reply, second: concurrent fn() -> Reply) -> (Bool, Bool) {
  statuses = tasks.map_index(2, i => if i == 0 { first().status() } else { second().status() })
  expect statuses.all(status => status == 200 or 400 <= status < 500)
  (statuses[0] == 200, statuses[1] == 200)
}

test "a release that's removed as it's counted or approved is either gone or in use" {
  play(() => {
    team = team_with_new_release()
    newest = copy team.developer.send(Server.releases.list(:android))[0]
    removal = Server.releases.remove(:android, Seen.of(newest))
    counting = Server.counts.add(:android, day("2027-02-21"), [line("7.0", "12", 1)])
    approval = team.approving("7.0")
    is_counted = each(true, false)
    simulate(only: [], () => {
      (is_removed, is_used) = race(
        () => team.developer.post_call(removal),
        () => if is_counted {
          team.analyst.post_call(counting)
        } else {
          team.manager.post_call(approval)
        },
      )

      expect is_removed != is_used
      expect team.plan().choices.any(choice => choice.minimum == app("7.0")) == is_used
    })
  })
}

test "an approval that races a lower limit or a stricter release is refused unless it's first" {
  play(() => {
    team = team_with_new_release()
    approval = team.approving("7.0")
    lowering = Server.limits.set(:android, Edit.of(some(1_500), some(1_499)))
    tightening = Server.releases.change(:android, app("7.0"), Edit.of(needing("11"), needing("13")))
    is_limit = each(true, false)
    simulate(only: [], () => {
      (is_approved, is_changed) = race(
        () => team.manager.post_call(approval),
        () => if is_limit {
          team.manager.post_call(lowering)
        } else {
          team.developer.post_call(tightening)
        },
      )

      expect is_changed and is_approved == (team.plan().minimum is not none)
      entries = team.entries()
      expect entries[0].deed.starts_with("changed")
      expect entries[1].remark.ends_with("1,500 stranded, against a limit of 1,500.") == is_approved
    })
  })
}
