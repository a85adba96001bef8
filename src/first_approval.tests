// The example in README.md, step by step.
import test_tabs { BrowserTab, css, open_tab }
import server/scenarios { Checkpoint, checkpoint }
import ./account { mailed_code, sign_in_by_form }
import ./main { play }
import ./on_screen { approve_on, fill_grid }

fn become(tab: BrowserTab, name: Str, since: Checkpoint) {
  tab.visit("/reset#{mailed_code(name, since)}")
  tab.type("Password", "a long password")
  tab.click("Set password")
  tab.click("Sign in with it")
  sign_in_by_form(tab, name, "a long password")
  tab.click(css("nav a", text: "Android"))
}

test "a new team gets to its first approval as README.md says" with scenarios, test_tabs {
  play(() => {
    (tab, since) = (open_tab("/"), checkpoint())
    sign_in_by_form(tab, "admin", "a-password")
    tab.click("People")
    for (name, role) in [("Dev", "developer"), ("Ana", "analyst"), ("Mia", "manager")] {
      tab.type("Their name", name)
      tab.type("Their email", "{name.lower_ascii()}@example.com")
      tab.type("Their role", role)
      tab.click("Invite")
    }

    become(tab, "dev", since)
    tab.click("Releases")
    for (release, system) in [("4.0", "8"), ("5.0", "9"), ("6.0", "10"), ("7.0", "11")] {
      tab.click("Add a release")
      tab.type("Release", release)
      tab.type("Oldest Android version it supports", system)
      tab.click("Add release")
    }

    become(tab, "ana", since)
    tab.click("Counts")
    tab.click("Enter counts")
    fill_grid(tab, "Release,Android,Customers\n4.0,8,100\n4.0,9,200\n5.0,10,300\n7.0,12,400")
    tab.click("Save counts")

    become(tab, "mia", since)
    tab.click(css("button", text: "Set the limit"))
    tab.type("Most customers to strand", "300")
    tab.click("Save limit")

    groups = css(".impact .size")
    expect tab.is_visible("If the minimum were 6.0") and tab.texts(groups) == ["400", "300", "300"]
    tab.click("Try 7.0")
    expect tab.texts(groups) == ["400", "0", "600"]
    tab.click("Try 6.0")

    approve_on(tab, "6.0")
    expect tab.is_visible("6.0 is now the Android minimum.")
    tab.click("History")
    expect tab.texts(css(".history .remark"))
      == ["400 unaffected, 300 could update and 300 stranded, against a limit of 300."]
  })
}
