// What the server saves. Rows are held in memory, and each change is synced to a log on disk before
// the reply is sent. rules.stet has the rules that every change has to follow.
part rules

import time
import server/members
import server/saved_state
import server/store
import ../share/platforms { Platform }
import ../share/roles { Role }
import ../share/versions { AppVersion, SystemVersion }

// A form shows the message that follows each `where`.
pub type UserName = Text
  where not it.is_blank() and it.char_count() <= 100, "Enter a name of up to 100 characters."

pub type Note = Text where it.char_count() <= 500, "Keep it to 500 characters."

pub data Release {
  version: AppVersion,
  oldest_system: SystemVersion,
  released_on: time.Date,
  note: Note = "",
}

pub type Customers = Int where 0 <= it <= 1_000_000_000, "Enter a number from 0 to a billion."

// How many customers have one release on one phone system.
pub data Line { release: AppVersion, system: SystemVersion, customers: Customers }

pub type Action = listed(Release) | edited(was: Release, now: Release) | removed(Release)

pub data Event { action: Action, by: Text, at: Moment }

// A platform's name and a version's numbers, which keeps each platform's rows in order.
pub type VersionKey = (Text, Int, Int, Int)

pub fn version_key(platform: Platform, version: AppVersion) -> VersionKey {
  (platform.name, version.major, version.minor, version.patch)
}

// Everyone who has been invited may see all of these rows.
pub type State {
  // By user id. Show these to others, and not email addresses.
  pub names: store.Table<Text, UserName> = store.Table(),
  pub releases: store.Table<VersionKey, Release> = store.Table(),
  pub history: store.Table<(Text, Text), Event> = store.Table(),  // by platform and id
}

pub State is store.Tables

pub const database = saved_state.Database<State>.new()

// Users sign in with an email address that they've shown is theirs. Their session is in a cookie.
pub const store_options: saved_state.Options = saved_state.Options {
  members: members.Options {
    token_transport: :cookie,
    names: :confirmed_emails,
    top_role: Role.admin.rank(),  // so that an admin who leaves can be removed by another
  },
}

// The oldest comes first.
pub fn State.releases_of(self, platform: Platform) -> List<Release> {
  @releases.all().under(platform.name).values()
}

pub fn State.record(edit self, edit tx: saved_state.Tx, platform: Platform, take action: Action) {
  @history.insert((platform.name, tx.new_id()), Event { action, by: tx.user_id, at: tx.now })
}
