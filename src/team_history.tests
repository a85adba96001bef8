import test_tabs { css, open_tab }
import server/scenarios { kill, start }
import ./account { signed_in }
import ./main { play }
import ./people { id_of, invited_as }

with scenarios

test "a viewer reads who was given each role, even after a restart" with test_tabs {
  play(() => {
    (admin, (noor, id)) = (signed_in("admin"), invited_as("Noor", "noor", :viewer))
    admin.send(Server.people.set_role(id, :manager))
    admin.send(Server.people.set_role(id, :viewer))
    admin.send(Server.people.invite("Sam", "sam@example.com", :analyst))
    admin.send(Server.people.withdraw(id_of(admin, "sam")))
    kill()
    start([])

    tab = noor.open_tab("/")
    tab.click("Team history")
    expect tab.texts(css(".history .what")) == [
      "Admin withdrew the invitation to Sam",
      "Admin invited Sam as an analyst",
      "Admin changed Noor from a service manager to a viewer",
      "Admin changed Noor from a viewer to a service manager",
      "Admin invited Noor as a viewer",
      "The server's settings added Admin as an admin",
    ]

    expect tab.texts(css(".history time")).count(it => it.starts_with("Mar 1, 2027, 9:0")) == 6
    expect not tab.received_text().contains("@example.com")
    expect open_tab("/team-history").is_visible("Sign in")
    expect admin.send(Server.people.invite("Sam", "other@example.com", :analyst)) succeeds
  })
}
