// The server starts on rows that an earlier build saved, and that today's rules would refuse.
import error
import tasks
import server/members
import server/rules
import server/saved_state
import server/scenarios { start }
import server/store
import ./account { signed_in }
import ./main
import ./people
import ./state { UserName }

with scenarios

type EarlierState { names: store.Table<Text, UserName> = store.Table() }

EarlierState is store.Tables

EarlierState is saved_state.Stored {
  keeps_members = true
  keeps_jobs = true

  fn rules(_: EarlierState, _: EarlierState, edit _tx: saved_state.Tx) {}
}

const earlier_database = saved_state.Database<EarlierState>.new()

// Saves one change, a second after the last.
fn save_earlier(change: saved_state.Edit<EarlierState, (), error.Error>) {
  _ = tasks.sleep(1s)
  var opened = earlier_database.open(state.store_options) catch _ { panic("it didn't open") }
  with saved_state.Store = edit opened {
    earlier_database.change(rules.no_caller(), change) catch _ { panic("it didn't save") }
  }
}

fn save_repeated_names() -> u8 {
  long = "é".repeat(100)
  for i, name in ["Mia", " MIA ", "Mia 2", "mia", "Admin", "Admin", long, long] {
    save_earlier((db, tx) => {
      address: Text = "p{9 - i}@example.com"
      member = members.add_account(edit tx, address, members.no_password(), earlier_database)
      db.names.insert(member.id, name)
    })
  }

  0
}

test "of the saved accounts that share a name, each later one gets the first free number" {
  main.play_after(save_repeated_names, () => {
    if each(false, true) { start([]) }
    names = signed_in("admin").send(Server.people.list()).map(it => it.name)
    expect names[..6] == ["Mia", "MIA 3", "Mia 2", "mia 4", "Admin", "Admin 2"]
    expect names[6..] == ["é".repeat(100), "{"é".repeat(98)} 2", "Admin 3"]
  })
}
