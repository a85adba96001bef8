// The developers' list of app releases, and the oldest phone system that each supports.
import calls { Edit, Seen }
import fields
import time
import server/backend { Tx, User }
import ../share/platforms { Platform }
import ../share/versions { AppVersion, SystemVersion }
import ./access
import ./dates
import ./state { Note, Release, State, version_key }

// What a developer says about a release, apart from its version.
pub data Details { oldest_system: SystemVersion, released_on: time.Date, note: Note = "" }

pub data Listing { key version: AppVersion, details: Details }

pub Listing is fields.Fields

pub fn Listing.new(release: Release) -> Listing {
  Release { version, oldest_system, released_on, note } = release
  Listing { version, details: Details { oldest_system, released_on, note } }
}

fn Details.release(self, version: AppVersion) -> Release {
  Release { version, oldest_system: @oldest_system, released_on: @released_on, note: @note }
}

// The newest comes first.
export query list(_: User, db: State, platform: Platform) -> List<Listing> {
  db.releases_of(platform).reversed().map(release => Listing(release))
}

export mutation add(
  edit db: State,
  edit tx: Tx,
  platform: Platform,
  version: AppVersion,
  details: Details,
) {
  access.permit(tx, :list_releases)
  if db.releases.has(version_key(platform, version)) {
    fail calls.invalid("{platform.label} release {version} is already listed.", field: "version")
  }

  platform.check_system(details.oldest_system)
  dates.check_has_begun(db, details.released_on, tx.now, "released_on")
  db.releases.insert(version_key(platform, version), details.release(version))
  db.record(edit tx, platform, :listed(details.release(version)))
}

export mutation change(
  edit db: State,
  edit tx: Tx,
  platform: Platform,
  version: AppVersion,
  details: Edit<Details>,
) -> Details {
  access.permit(tx, :list_releases)
  saved = find(db, platform, version)
  typed = details.over(Listing(saved).details)
  platform.check_system(typed.oldest_system)
  dates.check_has_begun(db, typed.released_on, tx.now, "details.released_on")
  edited = typed.release(version)
  if edited != saved {
    db.releases.put(version_key(platform, version), edited)
    db.record(edit tx, platform, :edited(saved, edited))
  }

  typed
}

export mutation remove(edit db: State, edit tx: Tx, platform: Platform, seen: Seen<Listing>) {
  access.permit(tx, :list_releases)
  saved = find(db, platform, seen.value.version)
  seen.check_unchanged(Listing(saved))
  check_unused(db, platform, saved.version)
  db.releases.remove(version_key(platform, saved.version))
  db.record(edit tx, platform, :removed(saved))
}

fn check_unused(db: State, platform: Platform, version: AppVersion) {
  if db.minimum_of(platform) == version {
    fail calls.invalid("Release {version} can't be removed while it's the minimum.")
  }

  if db.proposals.has(version_key(platform, version)) {
    fail calls.invalid("Release {version} can't be removed while it's proposed.")
  }

  if db.raises.has(version_key(platform, version)) {
    fail calls.invalid("Release {version} can't be removed while a raise to it is waiting or held.")
  }

  for count in db.counts_of(platform).filter(it => it.status is :standing) {
    if db.lines_of(platform, count).any(line => line.release == version) {
      fail calls.invalid(
        "Release {version} can't be removed, since the counts of {count.date} have customers on it."
      )
    }
  }
}

pub fn find(db: State, platform: Platform, version: AppVersion) -> Release {
  db.releases.get(version_key(platform, version))
    else fail calls.invalid("{platform.label} release {version} isn't listed.")
}
