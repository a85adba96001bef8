// Scheduling a raise, and changing plans. The numbered cases are the ticket's.
import server/scenarios { anonymous }
import ../share/roles { Role }
import ../share/versions { app }
import ./fixtures { Team, team_in_london }
import ./groups { line }
import ./main { play }
import ./people { invited }
import ./releases { day }

with scenarios

// Returns why it was refused, after checking that nothing changed.
fn refusal(team: Team, minimum: Str, date: Str) -> Text {
  before = team.plan()
  team.schedule(minimum, date) catch error {
    expect error.kind is :invalid and team.plan() == before
    return copy error.message
  }

  panic("it was scheduled")
}

test "scheduling closes proposals as an approval does, and leaves the minimum" {
  play(() => {
    team = team_in_london()
    for version in ["5.0", "6.0", "7.0"] { team.propose(version) }
    team.schedule("6.0", "2027-03-31")
    expect team.plan().proposals.map(it => it.minimum) == [app("7.0")]
    expect team.minimum() == "4.0" and team.raises() == ["6.0 2027-03-31"]
    expect team.propose("6.0") fails e and e.message == "A raise to 6.0 is already waiting or held."
    team.propose("5.0")

    entry = copy team.entries()[1]
    expect (entry.by, entry.deed) == ("mia", "scheduled a raise to 6.0 for 31 March 2027")
    expect entry.remark
      == "400 unaffected, 300 could update and 300 stranded, against a limit of 300."
  })
}

test "case 2: a raise needs a day within a year, in order, and within the limit" {
  play(() => {
    team = team_in_london()
    team.schedule("5.0", "2027-03-15")
    expect refusal(team, "5.0", "2027-03-15").contains("already")
    expect refusal(team, "7.0", "2027-03-20")
      == "7.0 would strand 600 customers, and your limit is 300."
    for date in ["2027-02-28", "2027-03-01"] {
      expect refusal(team, "6.0", date).contains("has already begun")
    }

    for date in ["2027-03-10", "2027-03-15"] {
      expect refusal(team, "6.0", date).contains("The raise to 5.0 is waiting for 15 March 2027")
    }

    for date in ["2028-03-01", "9999-12-31"] {
      expect refusal(team, "6.0", date) == "Choose a day that's at most 365 days ahead."
    }

    team.schedule("6.0", "2028-02-29")
    expect team.raises() == ["5.0 2027-03-15", "6.0 2028-02-29"]
    listing = copy team.developer.send(Server.releases.list(:android))[1]
    expect team.developer.send(Server.releases.remove(:android, Seen.of(listing))) fails e
      and e.message == "Release 6.0 can't be removed while a raise to it is waiting or held."
  })
}

test "a lower release can't wait as long as a higher one" {
  play(() => {
    team = team_in_london()
    team.schedule("6.0", "2027-03-15")
    expect refusal(team, "5.0", each("2027-03-15", "2027-03-16")).contains("The raise to 6.0")
    team.schedule("5.0", "2027-03-14")
    expect team.raises() == ["5.0 2027-03-14", "6.0 2027-03-15"]
  })
}

test "only a listed release above the minimum can be scheduled, on counts that she has seen" {
  play(() => {
    team = team_in_london()
    team.approve("5.0")
    expect refusal(team, "4.0", "2027-03-10").contains("Lowering the minimum is always immediate")
    expect refusal(team, "5.0", "2027-03-10") == "5.0 is already the minimum."
    expect refusal(team, "5.5", "2027-03-10") == "Android release 5.5 isn't listed."
    call = team.scheduling("6.0", "2027-03-10")
    team.count("2027-02-01", [line("7.0", "12", 1)])
    expect team.manager.send(call) fails e and e.message.contains("New counts have arrived")
  })
}

test "case 2: nobody but a manager changes the schedule" {
  play(() => {
    team = team_in_london()
    team.schedule("5.0", "2027-03-15")
    (other, _) = invited("other", each(Role.viewer, :developer, :analyst, :admin))
    for call in [team.scheduling("6.0", "2027-03-20")] {
      expect other.send(call) fails e and e.kind is :forbidden
      expect anonymous().send(call) fails e and e.kind is :signed_out
    }

    expect team.raises() == ["5.0 2027-03-15"]
  })
}

test "a scheduling that she missed stops her approval once" {
  play(() => {
    team = team_in_london()
    approval = Server.approvals.approve(:android, app("5.0"), Seen.of(team.plan().basis))
    call = each(approval, team.scheduling("5.0", "2027-03-15"))
    team.schedule("6.0", "2027-03-20")
    expect team.manager.send(call) fails e
      and e.message.contains("The schedule has changed since you looked.")
  })
}
