import random
import test_tabs { css, open_tab }
import server/scenarios { anonymous, kill, start }
import ./account { signed_in }
import ./main { play }
import ./people { Person, id_of, invited_as }

with scenarios

// The first page, newest first.
pub fn recorded() -> List<Text> {
  entries = signed_in("admin").send(Server.team_history.page(none)).entries
  entries.map(it => Text("{it.by} {it.deed} {it.remark}".trim()))
}

test "a viewer reads who was given each role, even after a restart" with test_tabs {
  play(() => {
    (admin, (noor, id)) = (signed_in("admin"), invited_as("Noor", "noor", :viewer))
    admin.send(Server.people.set_role(id, :manager))
    admin.send(Server.people.set_role(id, :viewer))
    admin.send(Server.people.invite("Sam", "sam@example.com", :analyst))
    admin.send(Server.people.withdraw(id_of(admin, "sam")))
    kill()
    start([])

    tab = noor.open_tab("/")
    tab.click("Team history")
    expect tab.texts(css(".history .what")) == [
      "Admin withdrew the invitation to Sam",
      "Admin invited Sam as an analyst",
      "Admin changed Noor from a service manager to a viewer",
      "Admin changed Noor from a viewer to a service manager",
      "Admin invited Noor as a viewer",
      "The server's settings added Admin as an admin",
    ]

    expect tab.texts(css(".history time")).count(it => it.starts_with("Mar 1, 2027, 9:0")) == 6
    expect not tab.received_text().contains("@example.com")
    expect open_tab("/team-history").is_visible("Sign in")
    expect anonymous().send(Server.team_history.page(none)) fails e and e.kind is :signed_out
    expect admin.send(Server.people.invite("Sam", "other@example.com", :analyst)) succeeds
  })
}

test "the team's second page starts where the first one ends" with test_tabs {
  play(() => {
    (admin, (_, id)) = (signed_in("admin"), invited_as("Noor", "noor", :viewer))
    for turn in 0..39 { admin.send(Server.people.set_disabled(id, turn % 2 == 0)) }
    tab = admin.open_tab("/team-history")
    expect tab.count(css(".history li")) == 40
    tab.click("Older")
    expect tab.texts(css(".history .what")) == ["The server's settings added Admin as an admin"]
  })
}

// The entry that an accepted call should leave, going by the admins' list before and after it.
fn deed_between(before: Person?, after: Person?, is_invitation: Bool) -> Text? {
  now = after else return "withdrew the invitation to {(try before).name}"
  was = before else return "invited {now.name} as {holder_of(now.role)}"
  (former, role) = (holder_of(was.role), holder_of(now.role))
  if was.is_disabled != now.is_disabled {
    return if now.is_disabled { "disabled {now.name}" } else { "enabled {now.name}" }
  }

  if is_invitation {
    return "invited {now.name} again, as {role} This replaced the invitation to {was.name} as {former}."
  }

  if was.role == now.role { none } else { "changed {now.name} from {former} to {role}" }
}

test "each change to an account adds its entry, and nothing else touches the history" (seed: u16) {
  set_time_limit(2m)
  play(() => {
    (admin, _) = (signed_in("admin"), invited_as("Noor", "noor", :viewer))
    var dice = random.new(seed), expected = recorded()
    for _ in 0..35 {
      address: Text = "{["admin", "noor", "sam", "sam", "zoe"][dice.below(5)]}@example.com"
      was = admin.send(Server.people.list()).first_where(it => it.email == address)
      id: Text = was?.id else "nobody"
      (name, role) = (["Noor", "Sam", "Zoe"][dice.below(3)], Role.all[dice.below(5)])
      step = dice.below(7)
      status = match step {
        0 | 1 => admin.post_call(Server.people.invite(name, address, role)).status()
        2 | 3 => admin.post_call(Server.people.set_role(id, role)).status()
        4 | 5 => admin.post_call(Server.people.set_disabled(id, step == 4)).status()
        else => admin.post_call(Server.people.withdraw(id)).status()
      }

      now = admin.send(Server.people.list()).first_where(it => it.email == address)
      expect status == 200 or (400 <= status < 500 and now == was)
      if status == 200 and deed_between(was, now, step < 2) is some(deed) {
        expected.insert(0, "Admin {deed}")
      }

      expect recorded() == expected
    }
  })
}
