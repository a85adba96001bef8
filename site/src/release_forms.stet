// The dialogs in which a developer describes a release.
import widgets/dialog
import ../../share/platforms { Platform }
import ../../src/releases
import ./layout { Field }
import ./wording

pub view NewReleaseDialog(platform: Platform, on.close) {
  var today = wording.today()

  <dialog.Dialog aria-label="New release" on.close={on.close()}>
    <h2>"New {platform.label} release"</h2>
    <form
      on.submit={
        await Server.releases.add(platform, form)
        on.close()
      }
    >
      <Field label="Release" name="version" placeholder="5.2" required autofocus/>
      <Field label="Oldest {platform.label} version it supports" name="oldest_system" required/>
      <Field label="Released on" name="released_on" type="date" value={@today} required/>
      <Field label="Note (optional)" name="note"/>
      <footer>
        <button type="button" on.click={on.close()}>"Cancel"</button>
        <button class="primary">"Add release"</button>
      </footer>
    </form>
  </dialog.Dialog>
}
