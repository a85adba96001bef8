// Developers' requests to raise the minimum. Only open ones are kept here, and the history says
// what became of the rest.
import calls
import server/backend { Tx, User }
import ../share/platforms { Platform }
import ../share/versions { AppVersion }
import ./access
import ./account
import ./releases
import ./state { Proposal, Reason, State, VersionKey, version_key }

pub data OpenProposal {
  key minimum: AppVersion,
  id: Text,
  reason: Text,
  by: Text,
  at: Moment,
  may_withdraw: Bool,
}

// The highest comes first.
pub fn open_for(db: State, user: User, platform: Platform) -> List<OpenProposal> {
  db.proposals_of(platform).reversed().map(proposal => OpenProposal {
    minimum: proposal.minimum,
    id: proposal.id,
    reason: proposal.reason,
    by: account.name_of(db, proposal.by),
    at: proposal.at,
    may_withdraw: access.may_withdraw(user, proposal),
  })
}

export mutation propose(
  edit db: State,
  edit tx: Tx,
  platform: Platform,
  minimum: AppVersion,
  reason: Reason,
) {
  access.permit(tx, :propose)
  _ = releases.find(db, platform, minimum)
  if db.minimum_of(platform) is some(current) and minimum <= current {
    fail calls.invalid("The minimum is already {current}, so propose a later release.")
  }

  if db.raises.has(version_key(platform, minimum)) {
    fail calls.invalid("A raise to {minimum} is already waiting or held.")
  }

  if db.proposals.get(version_key(platform, minimum)) is some(earlier) {
    fail calls.invalid("{account.name_of(db, earlier.by)} has already proposed {minimum}.")
  }

  proposal = Proposal { id: tx.new_id(), minimum, reason, by: tx.user_id, at: tx.now }
  db.proposals.insert(version_key(platform, minimum), proposal)
  db.record(edit tx, platform, :proposed(proposal))
}

export mutation withdraw(edit db: State, edit tx: Tx, platform: Platform, id: Text) {
  access.permit(tx, :propose)
  (key, proposal) = find(db, platform, id)
  access.check_author(tx, proposal)
  db.proposals.remove(key)
  db.record(edit tx, platform, :withdrew_proposal(proposal))
}

export mutation decline(edit db: State, edit tx: Tx, platform: Platform, id: Text, reason: Reason) {
  access.permit(tx, :decline)
  (key, proposal) = find(db, platform, id)
  db.proposals.remove(key)
  db.record(edit tx, platform, :declined(proposal, reason))
}

// A proposal is never edited, and one that's made again has a new id. So its id alone says what the
// person saw.
fn find(db: State, platform: Platform, id: Str) -> (VersionKey, Proposal) {
  db.proposals.all().under(platform.name).to_list().first_where(((_, it)) => it.id == id)
    else fail calls.invalid("That proposal is no longer open. The history says what became of it.")
}
