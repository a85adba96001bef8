// Scheduling, moving and calling off a raise. putting_off.tests has "Put off all".
import server/scenarios { anonymous }
import ../share/roles { Role }
import ../share/versions { app }
import ./counts
import ./fixtures { day, line, march_lines, team_in_london }
import ./main { play }
import ./people { invited }
import ./releases

with scenarios

test "scheduling closes proposals as an approval does, and leaves the minimum" {
  play(() => {
    team = team_in_london()
    for version in ["5.0", "6.0", "7.0"] { team.propose(version) }
    team.schedule("6.0", "2027-03-31")
    expect team.plan().proposals.map(it => it.minimum) == [app("7.0")]
    expect team.minimum() == "4.0" and team.raises() == ["6.0 2027-03-31"]
    expect team.propose("6.0") fails e and e.message == "A raise to 6.0 is already waiting or held."
    team.propose("5.0")

    entry = copy team.entries()[1]
    expect (entry.by, entry.deed) == ("mia", "scheduled a raise to 6.0 for 31 March 2027")
    expect entry.remark
      == "400 unaffected, 300 could update and 300 stranded, against a limit of 300."
  })
}

test "a raise needs a day within a year, in order, and within the limit" {
  play(() => {
    team = team_in_london()
    team.schedule("5.0", "2027-03-15")
    expect team.refusal(team.scheduling("5.0", "2027-03-15"))
      == "5.0 is already waiting for 15 March 2027."
    expect team.refusal(team.scheduling("7.0", "2027-03-20"))
      == "7.0 would strand 600 customers, and your limit is 300."
    for date in ["2027-02-28", "2027-03-01"] {
      expect team.refusal(team.scheduling("6.0", date)).contains("has already begun")
    }

    for date in ["2027-03-10", "2027-03-15"] {
      expect team.refusal(team.scheduling("6.0", date))
        .contains("The raise to 5.0 is waiting for 15 March 2027")
    }

    for date in ["2028-03-01", "9999-12-31"] {
      expect team.refusal(team.scheduling("6.0", date))
        == "Choose a day that's at most 365 days ahead."
    }

    team.schedule("6.0", "2028-02-29")
    expect team.raises() == ["5.0 2027-03-15", "6.0 2028-02-29"]
    listing = copy team.developer.send(Server.releases.list(:android))[1]
    expect team.developer.send(Server.releases.remove(:android, Seen.of(listing))) fails e
      and e.message == "Release 6.0 can't be removed while a raise to it is waiting or held."
  })
}

test "a lower release can't wait as long as a higher one" {
  play(() => {
    team = team_in_london()
    team.schedule("6.0", "2027-03-15")
    expect team.refusal(team.scheduling("5.0", each("2027-03-15", "2027-03-16")))
      .contains("The raise to 6.0")
    team.schedule("5.0", "2027-03-14")
    expect team.raises() == ["5.0 2027-03-14", "6.0 2027-03-15"]
  })
}

test "only a listed release above the minimum can be scheduled, on counts that she has seen" {
  play(() => {
    team = team_in_london()
    team.approve("5.0")
    expect team.refusal(team.scheduling("4.0", "2027-03-10"))
      .contains("Lowering the minimum is always immediate")
    expect team.refusal(team.scheduling("5.0", "2027-03-10")) == "5.0 is already the minimum."
    expect team.refusal(team.scheduling("5.5", "2027-03-10")) == "Android release 5.5 isn't listed."
    call = team.scheduling("6.0", "2027-03-10")
    team.count("2027-02-01", [line("7.0", "12", 1)])
    expect team.manager.send(call) fails e and e.message.contains("New counts have arrived")
  })
}

test "nobody but a manager changes the schedule" {
  play(() => {
    team = team_in_london()
    team.schedule("5.0", "2027-03-15")
    (other, _) = invited("other", each(Role.viewer, :developer, :analyst, :admin))
    for call in [
      team.scheduling("6.0", "2027-03-20"), team.scheduling("5.0", "2027-03-20"),
      team.calling_off("5.0", "2027-03-15"),
    ] {
      expect other.send(call) fails e and e.kind is :forbidden
      expect anonymous().send(call) fails e and e.kind is :signed_out
    }

    expect team.raises() == ["5.0 2027-03-15"]
  })
}

type Change = scheduling | move | calling_off | undone_scheduling

test "a change to the schedule that she missed stops her approval, on its own platform" {
  play(() => {
    android = team_in_london()
    android.on(:ios).set_up_march()
    other = android.with_noor().on(each(Platform.all))
    other.schedule("6.0", "2027-03-20")
    approval = android.approving("5.0")
    call = each(approval, android.scheduling("5.0", "2027-03-15"))
    change = each(Change.all)
    if change is :scheduling | :undone_scheduling { other.schedule("5.0", "2027-03-10") }
    if change is :undone_scheduling { other.manager.send(other.calling_off("5.0", "2027-03-10")) }
    if change is :move { other.schedule("6.0", "2027-03-21") }
    if change is :calling_off { other.manager.send(other.calling_off("6.0", "2027-03-20")) }

    if other.platform is :ios {
      android.manager.send(call)
    } else {
      expect android.manager.send(call) fails e
        and e.message.contains("The schedule has changed since you looked.")
    }
  })
}

// ## Changing plans

test "any manager moves a raise, in order, and becomes its approver" {
  play(() => {
    team = team_in_london()
    team.schedule("5.0", "2027-03-15")
    team.schedule("6.0", "2027-03-25")
    noor = team.with_noor()
    expect noor.refusal(noor.scheduling("5.0", "2027-03-25"))
      .contains("The raise to 6.0 is waiting for 25 March")
    expect noor.refusal(noor.scheduling("6.0", "2027-03-15"))
      .contains("The raise to 5.0 is waiting for 15 March")
    date = each(2, 24)
    noor.schedule("5.0", "2027-03-{date.zero_pad(2)}")
    expect team.raises() == ["5.0 2027-03-{date.zero_pad(2)}", "6.0 2027-03-25"]
    expect team.plan().raises.map(it => it.approved_by) == ["noor", "mia"]
    expect team.last_deeds(1)
      == ["noor moved the raise to 5.0 from 15 March 2027 to {date} March 2027"]
  })
}

test "a raise that has gone over the limit can only be moved later" {
  play(() => {
    team = team_in_london()
    team.schedule("6.0", "2027-03-15")
    _ = team.analyst.send(Server.counts.correct(:android, 1, day("2027-03-01"), march_lines(201)))
    expect team.refusal(team.scheduling("6.0", "2027-03-12"))
      == "6.0 would strand 301 customers, and your limit is 300."
    expect team.approve("6.0") fails e and e.message.contains("your limit is 300")
    expect team.refusal(team.scheduling("6.0", "2028-03-01")).contains("at most 365 days ahead")
    team.schedule("6.0", "2027-03-25")
    expect team.plan().raises.map(it => (it.day, it.stranded_when_approved))
      == [(day("2027-03-25"), 301)]
  })
}

test "a higher minimum overtakes the raises below it, and a lower one calls off the rest" {
  play(() => {
    team = team_in_london()
    team.set_limit(600)
    for i, version in ["5.0", "6.0", "7.0"] { team.schedule(version, "2027-03-1{i}") }
    team.approve("6.0")
    expect team.minimum() == "6.0" and team.raises() == ["7.0 2027-03-12"]
    team.approve("5.0")
    expect team.minimum() == "5.0" and team.raises().is_empty()
    expect team.last_deeds(5) == [
      "mia moved the raise to 6.0 for 11 March 2027, to start it at once",
      "mia approved 6.0 as the minimum, up from 4.0",
      "mia ended the raise to 5.0 for 10 March 2027 as overtaken",
      "mia approved 5.0 as the minimum, down from 6.0",
      "mia called off the raise to 7.0 for 12 March 2027",
    ]
    expect team.entries()[0].remark == "The minimum was lowered to 5.0."
  })
}

test "new counts don't stop a calling off, and closed proposals stay closed" {
  play(() => {
    team = team_in_london()
    team.propose("5.0")
    team.schedule("5.0", "2027-03-15")
    call = team.calling_off("5.0", "2027-03-15")
    team.count("2027-02-01", march_lines())
    team.with_noor().manager.send(call)
    expect team.raises().is_empty() and team.plan().proposals.is_empty()
    expect team.last_deeds(1) == ["noor called off the raise to 5.0 for 15 March 2027"]
    expect team.entries()[0].remark == "“Too soon”"
    expect team.manager.send(call) fails e and e.message.contains("is no longer waiting or held")
    team.propose("5.0")
  })
}

test "a raise that has been moved since she looked isn't called off" {
  play(() => {
    team = team_in_london()
    team.schedule("5.0", "2027-03-15")
    team.with_noor().schedule("5.0", "2027-06-01")
    expect team.manager.send(team.calling_off("5.0", "2027-03-15")) fails e
      and e.message.contains("has been moved to 1 June 2027")
    expect team.raises() == ["5.0 2027-06-01"]
  })
}
