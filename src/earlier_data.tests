// The server starts on rows that an earlier build saved, and that today's rules would refuse.
import error
import tasks
import test_tabs { css }
import server/members
import server/rules
import server/saved_state
import server/scenarios { start }
import server/store
import ../share/versions { AppVersion, app, os }
import ./account { signed_in }
import ./counts
import ./fixtures { day, line, team_with_no_releases }
import ./groups { Split }
import ./main
import ./people
import ./state { Count, Line, Release, UserName, VersionKey, version_key }

with scenarios

data EarlierApproval {
  minimum: AppVersion,
  was: AppVersion?,
  count: Count,
  counts_seen: Int,
  split: Split,
  limit: Int,
  by: Text,
  at: Moment,
}

type EarlierState {
  names: store.Table<Text, UserName> = store.Table(),
  releases: store.Table<VersionKey, Release> = store.Table(),
  counts: store.Table<(Text, Int), Count> = store.Table(),
  lines: store.Table<(Text, Int), List<Line>> = store.Table(),
  approvals: store.Table<Text, EarlierApproval> = store.Table(),
}

EarlierState is store.Tables

EarlierState is saved_state.Stored {
  keeps_members = true
  keeps_jobs = true

  fn rules(_: EarlierState, _: EarlierState, edit _tx: saved_state.Tx) {}
}

const earlier_database = saved_state.Database<EarlierState>.new()

// Saves one change, a second after the last.
fn save_earlier(change: saved_state.Edit<EarlierState, (), error.Error>) {
  _ = tasks.sleep(1s)
  var opened = earlier_database.open(state.store_options) catch _ { panic("it didn't open") }
  with saved_state.Store = edit opened {
    earlier_database.change(rules.no_caller(), change) catch _ { panic("it didn't save") }
  }
}

fn save_repeated_names() -> u8 {
  long = "é".repeat(100)
  for i, name in ["Mia", " MIA ", "Mia 2", "mia", "Admin", "Admin", long, long] {
    save_earlier((db, tx) => {
      address: Text = "p{9 - i}@example.com"
      member = members.add_account(edit tx, address, members.no_password(), earlier_database)
      db.names.insert(member.id, name)
    })
  }

  0
}

test "of the saved accounts that share a name, each later one gets the first free number" {
  main.play_after(save_repeated_names, () => {
    if each(false, true) { start([]) }
    names = signed_in("admin").send(Server.people.list()).map(it => it.name)
    expect names[..6] == ["Mia", "MIA 3", "Mia 2", "mia 4", "Admin", "Admin 2"]
    expect names[6..] == ["é".repeat(100), "{"é".repeat(98)} 2", "Admin 3"]
  })
}

fn save_misread_plan() -> u8 {
  save_earlier((db, tx) => {
    (version, date) = (app("4.0"), day("2027-03-02"))
    release = Release { version, oldest_system: os("100"), released_on: date }
    db.releases.insert(version_key(:android, version), release)
    db.counts.insert(("android", 1), Count { number: 1, date, total: 8, by: "", at: tx.now })
    db.lines.insert(("android", 1), [line("4.0", "1200", 8)])
  })

  0
}

test "tomorrow's counts on Android 1200 are still used, until they're mended" with test_tabs {
  main.play_after(save_misread_plan, () => {
    team = team_with_no_releases()
    team.list("5.0", "8")
    team.set_limit(0)
    team.approve("5.0")
    expect team.plan().choices[0].split.can_update == 8

    if each(true, false) {
      expect team.analyst.send(Server.counts.withdraw(:android, 1)) succeeds
      return
    }

    tab = team.analyst.open_tab("/android/counts/1/correct")
    tab.type("Counted on", "2027-03-01")
    tab.click("Save counts")
    expect tab.has_text(css("main"), "There's no Android 1200")
    tab.type("4.0 on Android 1200", "")
    tab.type("4.0 on Android 8", "1200")
    tab.click("Save counts")
    tab.click("Save anyway")
    expect team.plan().counts?.total == 1_200
  })
}

fn save_approved_plan() -> u8 {
  save_earlier((db, tx) => {
    (version, date) = (app("4.0"), day("2027-03-01"))
    release = Release { version, oldest_system: os("8"), released_on: date }
    count = Count { number: 1, date, total: 8, by: "", at: tx.now }
    db.releases.insert(version_key(:android, version), release)
    db.counts.insert(("android", 1), count)
    db.lines.insert(("android", 1), [line("4.0", "8", 8)])
    db.approvals.insert("android", EarlierApproval {
      minimum: version,
      was: none,
      count,
      counts_seen: 1,
      split: Split { unaffected: 8 },
      limit: 0,
      by: "",
      at: tx.now,
    })
  })

  0
}

test "a saved approval stays in force until a raise starts" {
  main.play_after(save_approved_plan, () => {
    team = team_with_no_releases()
    team.list("5.0", "8")
    team.set_limit(0)
    team.schedule("5.0", "2027-03-15")
    expect team.minimum() == "4.0" and team.plan().minimum?.started_on is none
    expect team.on_day("2027-03-15").minimum() == "5.0"
  })
}
