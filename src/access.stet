// Who may do what. Queries and mutations ask these functions, and don't test the user themselves.
// Everyone who is signed in may read the whole plan, and only invited people can sign in.
import calls
import server/backend { Tx, User }
import ../share/roles { Role }
import ./state { Proposal }

pub table Work  | role: Role | refusal: Str {
  list_releases | :developer | "Only a developer can change the list of releases."
  propose       | :developer | "Only a developer can propose a minimum."
  enter_counts  | :analyst   | "Only an analyst can change the counts."
  set_limit     | :manager   | "Only the service manager can set the limit."
  approve       | :manager   | "Only the service manager can approve a minimum."
  decline       | :manager   | "Only the service manager can decline a proposal."
  call_off      | :manager   | "Only the service manager can call off a raise."
  put_off       | :manager   | "Only the service manager can put off the raises."
  manage_people | :admin     | "Only an admin can manage people."
}

// The page offers only this work, and `permit` refuses the rest.
pub fn allowed(user: User) -> List<Work> { Work.all.filter(work => work.role.rank() == user.role) }

// For a screen that's only of use to someone who may do the work.
pub fn check_allowed(user: User, work: Work) {
  if not allowed(user).has(work) { fail calls.forbidden(work.refusal) }
}

// This goes by the transaction's role, which is the one that `State.rules` sees.
pub fn permit(tx: Tx, work: Work) {
  claim succeeds == (tx.role == work.role.rank())

  if tx.role != work.role.rank() { fail calls.forbidden(work.refusal) }
}

pub fn may_withdraw(user: User, proposal: Proposal) -> Bool {
  allowed(user).has(:propose) and proposal.by == user.id
}

pub fn check_author(tx: Tx, proposal: Proposal) {
  if proposal.by != tx.user_id {
    fail calls.forbidden("You can only withdraw your own proposal.")
  }
}
