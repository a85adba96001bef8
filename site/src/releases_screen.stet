// A platform's releases, which developers keep up to date.
import calls
import extra/data_table

import icons { Icon }
import locale
import time
import widgets/dialog
import ../../share/platforms { Platform }
import ../../share/versions { AppVersion }
import ../../src/dates
import ../../src/releases { Listing }
import ./platform_layout { PlatformLayout }
import ./release_forms { NewReleaseDialog, ReleaseEditor }
import ./tables { Pager, actions_if, drawn_column }
import ../../src/account

view ReleasesScreen(platform: Platform) at "/{platform}/releases" in PlatformLayout {
  live me = await Server.account.me()
  live listings = await Server.releases.list(platform)
  var adding_on: time.Date? = none  // the bank's day when the dialog was opened

  <title>"{platform.label} releases"</title>
  <header>
    <hgroup>
      <h2>"Releases"</h2>
      <p>"Every release that customers may have, and the oldest phones that it runs on."</p>
    </hgroup>
    if @me.may.has(:list_releases) {
      <button class="primary" on.click={@adding_on = await Server.dates.today()}>
        <Icon name={icons.plus}/>
        "Add a release"
      </button>
    }
  </header>
  <ReleaseTable platform={platform} listings={@listings} may_change={@me.may.has(:list_releases)}/>
  if @adding_on is some(today) {
    <NewReleaseDialog platform={platform} today={today} on.close={@adding_on = none}/>
  }
}

view ReleaseTable(platform: Platform, listings: List<Listing>, may_change: Bool) {
  var editing: AppVersion? = none
  live edited = listings.first_where(it => it.version == @editing)
  live columns = [
    drawn_column("release", "Release"),
    drawn_column("needs", "Oldest phone system"),
    drawn_column("released", "Released"),
    drawn_column("note", "Note"),
  ] + actions_if(may_change)
  live table = data_table.table(listings, listing => "{listing.version}", @columns)

  // Otherwise the editor of a release that's removed would reopen if it was listed again.
  task forget_removed_release {
    run while @editing is not none and @edited is none

    @editing = none
  }

  <data_table.Table
    table={@table}
    label="Releases"
    empty="No {platform.label} releases are listed yet."
  >
    view cell(listing, field) {
      match field {
        "release" => <strong class="version">"{listing.version}"</strong>
        "needs" => <span class="needs">{platform.system_name(listing.details.oldest_system)}</span>
        "released" => "{locale.date(listing.details.released_on)}"
        "note" => <span class="muted">{listing.details.note}</span>
        else => <ReleaseButtons
          platform={platform}
          listing={listing}
          on.edit={@editing = listing.version}
        />
      }
    }
  </data_table.Table>
  <Pager table={@table}/>
  if @edited is some(listing) {
    <ReleaseEditor platform={platform} listing={listing} on.close={@editing = none}/>
  }
}

view ReleaseButtons(platform: Platform, listing: Listing, on.edit) {
  live decision = calls.deciding_on(listing)

  <div class="row-buttons">
    <button class="ghost small" aria-label="Edit {listing.version}" on.click={on.edit()}>
      "Edit"
    </button>
    <button
      class="ghost small"
      aria-label="Remove {listing.version}"
      on.click={
        question = "Remove {platform.label} release {listing.version}?"
        if await dialog.confirm(question, accept: "Remove release", is_destructive: true) {
          await Server.releases.remove(platform, @decision.seen)
        }
      }
    >
      "Remove"
    </button>
  </div>
}
