// What admins do to other people's accounts, including each other's. Nobody can change their own,
// so an admin is always left, and can't make themselves the manager. Each change goes in the team
// history.
//
// Nothing here sets a password or an address, since whoever can do that can sign in as anyone, and
// read what's private to them. People choose their own passwords, by a link that's mailed to them.
import calls
import server/backend { After, Staff, Tx }
import server/members
import server/password_reset
import server/rules
import ../share/roles { Role }
import ./account
import ./account { UserName }
import ./account_mail
import ./names
import ./state { database, State, TeamAction }
import ./team_history

// An earlier build let accounts share a name. Members are listed in the order that they were added.
pub fn number_repeated_names() {
  var earlier = Set<Text>()
  for member in database.members().list().items {
    name = database.state().names.get(member.id) else continue
    if earlier.add(state.name_key(name)) { continue }
    database.change(rules.no_caller(), (db, _) => names.give_or_number(edit db, member.id, name))
  }
}

// If the role went to whoever joined first, a stranger could take over a new server. If no admin
// can sign in, a new ADMIN_EMAIL adds another, who can then disable the old ones.
pub fn add_first_admin() {
  members.add_admin_from_env_with(
    "ADMIN_EMAIL",
    "ADMIN_PASSWORD",
    database,
    Role.admin.rank(),
    (draft, admin) => {
      names.give_or_number(edit draft.state, admin.id, "Admin")
      team_history.record(edit draft.state, edit draft.tx, admin.id, :added_by_settings)
    },
  )
}

pub data Person {
  key id: Text,
  name: Text,
  email: Text,
  role: Role,
  is_invited: Bool,
  is_disabled: Bool,
  may_change: Bool,
}

export query list(staff: Staff) -> List<Person> {
  database.members().list().items.map(member => Person {
    id: member.id,
    name: account.name_of(database.state(), member.id),
    email: member.name,
    role: roles.with_rank(member.role),
    is_invited: member.invited,
    is_disabled: member.disabled,
    may_change: member.id != staff.id,
  })
}

// Adds a member, and mails them a link. Until they've used it, inviting them again sends a new one.
// Checking the mail settings needs a port, which a transaction can't use. So this returns `After`,
// and Invitation's `save` is the transaction.
export mutation invite(_: Staff, name: UserName, email: Text, role: Role) -> After<Invitation, ()> {
  account_mail.check_can_send()
  After(Invitation { name, email, role })
}

data Invitation { name: UserName, email: Text, role: Role }

Invitation is backend.Change {
  fn save(self, staff: Staff, edit db: State, edit tx: Tx) {
    member = password_reset.invite(edit tx, @email, members.as_staff(staff), database)
    members.set_role(edit tx, member.id, @role.rank(), members.as_staff(staff), database)
    action: TeamAction = match db.names.get(member.id) {
      some(former_name) => :invited_again(former_name, roles.with_rank(member.role), @role)
      none => :invited(@role)
    }

    names.give(edit db, member.id, @name)
    team_history.record(edit db, edit tx, member.id, action)
  }
}

// Removes someone who hasn't accepted, which ends their link and frees their address.
export mutation withdraw(staff: Staff, edit db: State, edit tx: Tx, id: Text) {
  members.withdraw_invitation(edit tx, id, members.as_staff(staff), database)
  team_history.record(edit db, edit tx, id, :withdrew_invitation)
  db.names.remove(id)
}

export mutation set_role(staff: Staff, edit db: State, edit tx: Tx, id: Text, role: Role) {
  was = find(tx, id).role
  if was == role.rank() and id != staff.id { return }  // One's own is refused below.
  members.set_role(edit tx, id, role.rank(), members.as_staff(staff), database)
  team_history.record(edit db, edit tx, id, :changed_role(roles.with_rank(was), role))
}

// For someone who has left. They're signed out and can't sign in, and their rows stay.
export mutation set_disabled(
  staff: Staff,
  edit db: State,
  edit tx: Tx,
  id: Text,
  is_disabled: Bool,
) {
  was_disabled = find(tx, id).disabled
  if is_disabled {
    members.disable(edit tx, id, members.as_staff(staff), database)
  } else {
    members.enable(edit tx, id, members.as_staff(staff), database)
  }

  if was_disabled != is_disabled {
    team_history.record(edit db, edit tx, id, if is_disabled { :disabled } else { :enabled })
  }
}

fn find(tx: Tx, id: Str) -> members.Member { tx.members.get(id) else fail calls.not_found() }
