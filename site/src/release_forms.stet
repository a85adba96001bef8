// The dialogs in which a developer describes a release.
import editing { Draft }
import time
import widgets/dialog
import ../../share/platforms { Platform }
import ../../src/releases { Listing }
import ./layout { Field }

pub view NewReleaseDialog(platform: Platform, today: time.Date, on.close) {
  <dialog.Dialog aria-label="New release" on.close={on.close()}>
    <h2>"New {platform.label} release"</h2>
    // allow(unchecked-edit): the form only suggests today's date.
    <form
      on.submit={
        await Server.releases.add(platform, form)
        on.close()
      }
    >
      <Field label="Release" name="version" placeholder="5.2" required autofocus/>
      <Field label="Oldest {platform.label} version it supports" name="oldest_system" required/>
      <Field label="Released on" name="released_on" type="date" value={today} required/>
      <Field label="Note (optional)" name="note"/>
      <footer>
        <button type="button" on.click={on.close()}>"Cancel"</button>
        <button class="primary">"Add release"</button>
      </footer>
    </form>
  </dialog.Dialog>
}

pub view ReleaseEditor(platform: Platform, listing: Listing, on.close) {
  var draft = Draft.of(listing.details)

  <dialog.Dialog aria-label="Edit release" on.close={on.close()}>
    <h2>"{platform.label} release {listing.version}"</h2>
    <form
      edits={edit @draft}
      key={"{listing.version}"}
      on.submit={
        await Server.releases.change(platform, listing.version, form)
        on.close()
      }
    >
      <Field
        label="Oldest {platform.label} version it supports"
        value={edit @draft.oldest_system}
        required
      />
      <Field label="Released on" type="date" value={edit @draft.released_on} required/>
      <Field label="Note (optional)" value={edit @draft.note}/>
      <footer>
        <button type="button" on.click={on.close()}>"Cancel"</button>
        <button class="primary">"Save"</button>
      </footer>
    </form>
  </dialog.Dialog>
}
