// Putting off all of a platform's raises.
import tasks
import server/scenarios { anonymous, wait }
import ../share/platforms { Platform }
import ../share/roles { Role }
import ../share/versions { app }
import ./fixtures { march_lines, set_clock, team_in_london }
import ./main { play }
import ./people { invited }

with scenarios

test "none is put off if one would be over 365 days ahead" {
  play(() => {
    team = team_in_london()
    team.schedule("5.0", "2027-03-15")
    team.schedule("6.0", "2028-02-20")
    expect team.refusal(team.putting_off(10))
      == "The raise to 6.0 would be put off to 1 March 2028, which is over 365 days ahead."
    expect team.raises() == ["5.0 2027-03-15", "6.0 2028-02-20"]
    team.put_off(9)
    expect team.raises() == ["5.0 2027-03-24", "6.0 2028-02-29"]
  })
}

test "a held raise is put off from its own day, even over the limit" {
  play(() => {
    var team = team_in_london()
    team.schedule("6.0", "2027-03-15")
    team.set_limit(299)
    team = team.on_day("2027-03-18")
    expect team.refusal(team.putting_off(3))
      == "The raise to 6.0 would be put off to 18 March 2027, which has already begun."
    expect team.refusal(team.putting_off(1)).contains("6.0 would be put off to 16 March 2027")
    team.put_off(7)
    expect team.raises() == ["6.0 2027-03-22"] and team.plan().raises[0].why_held is none
    expect team.plan().choices.first_where(it => it.minimum == app("6.0"))?.over_limit_by == 1

    team = team.on_day("2027-03-22")
    expect team.minimum() == "4.0" and team.plan().raises[0].why_held is not none
    expect team.last_deeds(1)
      == ["The schedule held the raise to 6.0 for 22 March 2027, approved by mia"]
  })
}

test "nobody but a manager puts off the raises" {
  play(() => {
    team = team_in_london()
    expect team.refusal(team.putting_off(1)) == "There are no raises to put off."
    team.schedule("6.0", "2027-03-15")
    (other, _) = invited("other", each(Role.viewer, :developer, :analyst, :admin))
    expect other.send(team.putting_off(1)) fails e and e.kind is :forbidden
    expect anonymous().send(team.putting_off(1)) fails e and e.kind is :signed_out
    expect team.raises() == ["6.0 2027-03-15"]
  })
}

test "each is approved anew on today's figures, and proposals close up to the highest" {
  play(() => {
    var team = team_in_london()
    team.set_limit(600)
    team.schedule("5.0", "2027-03-15")
    team.schedule("7.0", "2027-03-16")
    team.list("8.0", "12")
    for version in ["6.0", "8.0"] { team.propose(version) }
    team = team.on_day("2027-03-02")
    team.count("2027-03-02", march_lines(201))
    team.with_noor().put_off(1)
    expect team.raises() == ["5.0 2027-03-16", "7.0 2027-03-17"]
    expect team.plan().raises.map(it => (it.approved_by, it.stranded_when_approved))
      == [(Text("noor"), 100), (Text("noor"), 601)]
    expect team.plan().proposals.map(it => it.minimum) == [app("8.0")]
    expect team.entries()[..2].all(it => it.counts?.number == 2)
  })
}

test "it's refused if a held raise would then wait ahead of a lower one" {
  play(() => {
    var team = team_in_london()
    team.schedule("6.0", "2027-03-15")
    team.set_limit(299)
    team = team.on_day("2027-03-15")
    team.schedule("5.0", "2027-03-16")
    is_lower_held_too = each(false, true)
    if is_lower_held_too {
      team.set_limit(99)
      team = team.on_day("2027-03-16")
    }

    expect team.refusal(team.putting_off(7))
      == "The raise to 6.0 would wait for 22 March 2027 and the raise to 5.0 for 23 March 2027, but a higher release must have a later day. Move or call off one of them first."

    team.schedule("6.0", "2027-03-17")
    team.put_off(7)
    expect team.raises() == ["5.0 2027-03-23", "6.0 2027-03-24"]
  })
}

test "new counts or a change to the schedule that she missed stop it, on its own platform" {
  play(() => {
    android = team_in_london()
    android.on(:ios).set_up_march()
    for platform in Platform.all { android.on(platform).schedule("5.0", "2027-03-15") }
    call = android.putting_off(7)
    other = android.with_noor().on(each(Platform.all))
    news = each("New counts have arrived", "The schedule has changed")
    if news.starts_with("New") {
      other.count("2027-02-01", march_lines())
    } else {
      other.put_off(1)
    }

    if other.platform is :ios {
      android.manager.send(call)
      expect android.raises() == ["5.0 2027-03-22"]
    } else {
      expect android.manager.send(call) fails e
        and e.message.starts_with("Nothing was put off. {news} since you looked.")
    }
  })
}

test "of two managers who put off at once, only one does" {
  play(() => {
    mia = team_in_london()
    mia.schedule("5.0", "2027-03-15")
    mia.schedule("6.0", "2027-03-25")
    noor = mia.with_noor()
    calls = [(copy mia.manager, mia.putting_off(1)), (copy noor.manager, noor.putting_off(2))]
    simulate(only: [], () => {
      statuses = tasks.map_index(2, i => calls[i].0.post_call(calls[i].1).status())
      expect statuses.sorted() == [200, 400]
      days = if statuses[0] == 200 { 1 } else { 2 }
      expect mia.raises() == ["5.0 2027-03-{15 + days}", "6.0 2027-03-{25 + days}"]
    })
  })
}

test "putting off at midnight either stops the start, or moves nothing" {
  play(() => {
    team = team_in_london()
    team.schedule("5.0", "2027-03-15")
    team.schedule("6.0", "2027-03-16")
    call = team.putting_off(7)
    set_clock("2027-03-14T23:59:58Z")
    wait(each(1990ms, 1999ms, 2s))
    simulate(only: [], () => {
      reply = team.manager.post_call(call)
      wait(5s)
      if reply.status() == 200 {
        expect team.minimum() == "4.0" and team.raises() == ["5.0 2027-03-22", "6.0 2027-03-23"]
      } else {
        expect reply.contains("The schedule has changed") or reply.contains("is being checked")
        expect team.minimum() == "5.0" and team.raises() == ["6.0 2027-03-16"]
      }
    })
  })
}

test "all are put off once or not at all, even if the server crashes or its disk fails" {
  set_time_limit(2m)
  play(() => {
    team = team_in_london()
    team.schedule("5.0", "2027-03-15")
    team.schedule("6.0", "2027-03-25")
    call = team.putting_off(1)
    same_call = team.manager.with_header("idempotency-key", "first-putting-off")
    _ = simulate(() => same_call.post_call(call))
    (before, after): (List<Text>, List<Text>) =
      (["5.0 2027-03-15", "6.0 2027-03-25"], ["5.0 2027-03-16", "6.0 2027-03-26"])
    expect [before, after].has(team.raises())
    same_call.send(call)
    expect team.raises() == after
    expect team.entries().count(it => it.deed.starts_with("moved")) == 2
  })
}
