// The history credits people by name, so a name has to say which account acted.
import server/scenarios { checkpoint, consistently, start }
import ./account { mailed_code, signed_in }
import ./main { play }
import ./people

with scenarios

fn invite(name: Str, address: Str) {
  signed_in("admin").send(Server.people.invite(name, "{address}@example.com", :manager))
}

// In order of address.
fn names() -> List<Text> {
  signed_in("admin").send(Server.people.list()).sorted_by(it => it.email[..]).map(it => it.name)
}

test "an admin can't invite another address under the manager's name" {
  play(() => {
    (_, id) = people.invited_as("Mia Park", "mia", :manager)
    if each(false, true) {
      signed_in("admin").send(Server.people.set_disabled(id, true))
    }

    since = checkpoint()
    expect invite(" mia  PARK ", "other") fails e
      and e.message == "Another account already has that name."
    expect consistently(20s, () => since.outgoing_calls("MAIL").is_empty())

    invite("Mia Parker", "other")
    _ = mailed_code("other", since)
    expect names() == ["Admin", "Mia Park", "Mia Parker"]
  })
}

test "an admin whom the settings add gets the first free number" {
  play(() => {
    invite("ADMIN  3", "bo")
    start(["ADMIN_EMAIL=cy@example.com"])
    start([])
    start(["ADMIN_EMAIL=di@example.com"])
    expect names() == ["Admin", "ADMIN  3", "Admin 2", "Admin 4"]
  })
}
