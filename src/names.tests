import json
import tasks
import server/scenarios { checkpoint, consistently, start }
import ./account { mailed_code, signed_in }
import ./main { play }
import ./people
import ./team_history { recorded }

with scenarios

fn invite(name: Str, address: Str) {
  signed_in("admin").send(Server.people.invite(name, "{address}@example.com", :manager))
}

// In order of address.
fn names() -> List<Text> {
  signed_in("admin").send(Server.people.list()).sorted_by(it => it.email[..]).map(it => it.name)
}

test "an admin can't invite another address under the manager's name" {
  play(() => {
    (_, id) = people.invited_as("Mia Park", "mia", :manager)
    if each(false, true) {
      signed_in("admin").send(Server.people.set_disabled(id, true))
    }

    since = checkpoint()
    expect invite(" mia  PARK ", "other") fails e
      and e.message == "Another account already has that name."
    expect consistently(20s, () => since.outgoing_calls("MAIL").is_empty())

    invite("Mia Parker", "other")
    _ = mailed_code("other", since)
    expect names() == ["Admin", "Mia Park", "Mia Parker"]
    expect recorded().filter(it => it != "Admin disabled Mia Park")[..3] == [
      "Admin invited Mia Parker as a service manager",
      "Admin invited Mia Park as a service manager",
      "The server's settings added Admin as an admin",
    ]
  })
}

test "an admin whom the settings add gets the first free number" {
  play(() => {
    invite("ADMIN  3", "bo")
    start(["ADMIN_EMAIL=cy@example.com"])
    start([])
    start(["ADMIN_EMAIL=di@example.com"])
    expect names() == ["Admin", "ADMIN  3", "Admin 2", "Admin 4"]
    expect recorded().filter(it => it.contains("settings")) == ["Admin 4", "Admin 2", "Admin"].map(
      it => Text("The server's settings added {it} as an admin")
    )
  })
}

test "of three invitations under one name at once, one is sent" {
  play(() => {
    admin = signed_in("admin")
    replies = tasks.map_index(
      3,
      i => admin.post_call(Server.people.invite("Mia", "p{i}@example.com", :manager)),
    )
    expect replies.map(reply => reply.status()).sorted() == [200, 400, 400]
  })
}

test "the longest name is accepted, even if its key is three times as long" {
  play(() => { expect invite("\u{1d160}".repeat(100), "bo") succeeds })
}

// Each row is one name, however it's spelled. The first is a blank.
const spellings: List<List<Text>> = [
  ["\u{a0}", "\u{3000} \u{2003}", "\u{200b}"],
  ["Admin", "admin", " ADMIN\t"],
  ["Mia Park", " mia  PARK ", "Mia\u{a0}Park"],
  ["MiaPark", "miapark ", "MIAPARK"],
  ["Zoë", "ZOË", "Zoe\u{308}"],
]

type Invitee = Int where 0 <= it < 3
type Name = Int where 0 <= it < 5
type Spelling = Int where 0 <= it < 3
type Step = invite(Invitee, Name, Spelling) | withdraw(Invitee)

test "a name is accepted just when it isn't blank or another account's" (steps: [Step; 12]) {
  play(() => {
    admin = signed_in("admin")
    var held: List<(Int, Text)?> = [none, none, none]
    for step in steps {
      match step {
        :invite(invitee, name, spelling) => {
          typed = spellings[name][spelling]
          is_free = name > 1 and (held[invitee]?.0 == name or not held.any(it => it?.0 == name))

          // A blank doesn't fit the call's type, so this sends the JSON itself.
          address: Text = "p{invitee}@example.com"
          body = json.fill(`{"name": ?, "email": ?, "role": "viewer"}`, typed, address)
          reply = admin.post("/_calls/people/invite", body)
          expect reply.status() == if is_free { 200 } else { 400 }
          if is_free { held[invitee] = (Int(name), typed) }
        }
        :withdraw(invitee) => if held[invitee].take() is not none {
          admin.send(Server.people.withdraw(people.id_of(admin, "p{invitee}")))
        }
      }

      expect names()[1..] == held.filter_map(it => it?.1)
    }
  })
}
