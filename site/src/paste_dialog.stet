import widgets/dialog
import ../../share/platforms { Platform }
import ../../share/versions { AppVersion }
import ./pasting
import ./sheet { Cell }

pub view PasteDialog(platform: Platform, listed: List<AppVersion>, on.read: List<Cell>, on.close) {
  fn read_rows(rows: Text) {
    on.read(pasting.read_cells(platform, listed, rows))
    on.close()
  }

  <dialog.Dialog aria-label="Paste counts" on.close={on.close()}>
    <h2>"Paste counts"</h2>
    <p class="muted">
      "Copy three columns: the release, the {platform.label} version and the number of customers. They replace what's in the grid, where you can check them before you save."
    </p>
    <form on.submit={read_rows(form)}>
      <div>
        <textarea
          class="pasted"
          name="rows"
          aria-label="Rows"
          placeholder="5.2, 12, 48200"
          autofocus
        ></textarea>
      </div>
      <footer>
        <button type="button" on.click={on.close()}>"Cancel"</button>
        <button class="primary">"Fill the grid"</button>
      </footer>
    </form>
  </dialog.Dialog>
}
