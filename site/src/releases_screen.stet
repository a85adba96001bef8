// A platform's releases, which developers keep up to date.
import extra/data_table

import icons { Icon }
import locale
import ../../share/platforms { Platform }
import ../../src/releases { Listing }
import ./layout { Shell }
import ./release_forms { NewReleaseDialog }
import ./tables { drawn_column }
import ./wording { system_name }
import ../../src/account

view ReleasesScreen(platform: Platform) at "/{platform}/releases" in Shell {
  live me = await Server.account.me()
  live listings = await Server.releases.list(platform)
  var is_adding = false

  <title>"{platform.label} releases"</title>
  <header>
    <hgroup>
      <h2>"Releases"</h2>
      <p>"Every release that customers may have, and the oldest phones that it runs on."</p>
    </hgroup>
    if @me.may.has(:list_releases) {
      <button class="primary" on.click={@is_adding = true}>
        <Icon name={icons.plus}/>
        "Add a release"
      </button>
    }
  </header>
  <ReleaseTable platform={platform} listings={@listings}/>
  if @is_adding {
    <NewReleaseDialog platform={platform} on.close={@is_adding = false}/>
  }
}

view ReleaseTable(platform: Platform, listings: List<Listing>) {
  live columns = [
    drawn_column("release", "Release"),
    drawn_column("needs", "Oldest phone system"),
    drawn_column("released", "Released"),
    drawn_column("note", "Note"),
  ]
  live table = data_table.table(listings, listing => "{listing.version}", @columns)

  <data_table.Table
    table={@table}
    label="Releases"
    empty="No {platform.label} releases are listed yet."
  >
    view cell(listing, field) {
      match field {
        "release" => <strong class="version">"{listing.version}"</strong>
        "needs" => <span class="needs">{system_name(platform, listing.details.oldest_system)}</span>
        "released" => "{locale.date(listing.details.released_on)}"
        else => <span class="muted">{listing.details.note}</span>
      }
    }
  </data_table.Table>
  if @table.page_count > 1 { <data_table.Footer table={@table}/> }
}
