// Everything that has been done to who holds a role. The whole team can read it, so that no admin
// acts unseen.
import server/backend { Tx, User }
import ../share/roles { Role }
import ./account
import ./history { Entry, HistoryPage }
import ./state { Named, State, TeamAction, TeamEvent }

// Call this while the account with this id has the name that the entry should show.
pub fn record(edit db: State, edit tx: Tx, id: Str, take action: TeamAction) {
  event = TeamEvent { action, by: named(db, tx.user_id), whom: named(db, id), at: tx.now }
  db.team_history.insert(tx.new_id(), event)
}

fn named(db: State, id: Str) -> Named { Named { id, name: account.name_of(db, id) } }

// The newest comes first.
export query page(_: User, db: State, before: Text?) -> HistoryPage {
  newest_first = db.team_history.all().reversed()
  found = newest_first.page(before else "", history.page_size, (id, event) => Entry {
    id,
    by: if event.action is :added_by_settings { "The server's settings" } else { event.by.name },
    deed: describe(event.action, event.whom.name),
    remark: remark_on(event.action),
    counts: none,
    at: event.at,
  })

  HistoryPage { entries: found.items, next: found.next }
}

fn describe(action: TeamAction, whom: Str) -> Text {
  match action {
    :added_by_settings => "added {whom} as an admin"
    :invited(role) => "invited {whom} as {holder_of(role)}"
    :invited_again(_, _, role) => "invited {whom} again, as {holder_of(role)}"
    :withdrew_invitation => "withdrew the invitation to {whom}"
    :changed_role(was, now) => "changed {whom} from {holder_of(was)} to {holder_of(now)}"
    :disabled => "disabled {whom}"
    :enabled => "enabled {whom}"
  }
}

fn remark_on(action: TeamAction) -> Text {
  :invited_again(name, role, _) = action else return ""
  "This replaced the invitation to {name} as {holder_of(role)}."
}

table holder_of(role: Role) -> Str {
  :viewer    => "a viewer"
  :developer => "a developer"
  :analyst   => "an analyst"
  :manager   => "a service manager"
  :admin     => "an admin"
}
