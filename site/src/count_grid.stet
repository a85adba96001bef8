// The grid that counts are typed into.
import ../../share/platforms { Platform }
import ../../share/versions { AppVersion, SystemVersion }
import ../../src/counts { BlankGrid }
import ./field_matrix { FieldMatrix }
import ./sheet { Cell }

pub view CountGrid(platform: Platform, grid: BlankGrid, cells: List<Cell>, on.change: List<Cell>) {
  var is_paste_refused = false
  live typed = Map.of(cells, cell => ((cell.release, cell.system), cell.typed))
  live oldest_systems = Map.of(grid.releases, it => (it.version, it.details.oldest_system))

  // A figure stays in view, so that it can be cleared, even if its release has just been removed.
  live releases = @oldest_systems.keys() + cells.map(cell => cell.release)
  live systems = grid.systems + cells.map(cell => cell.system)

  fn enter(release: AppVersion, system: SystemVersion, text: Str) {
    on.change(sheet.with_cell(cells, Cell { release, system, typed: text }))
  }

  // The browser would join 300 above 100 with a space, and "300 100" reads as one number.
  fn check_paste(event: TextEvent) {
    @is_paste_refused = sheet.has_several_figures(event.text)
    if @is_paste_refused { event.prevent_default() }
  }

  task forget_refusal {
    restart on cells

    @is_paste_refused = false
  }

  <FieldMatrix platform={platform} label="Customers" releases={@releases} systems={@systems}>
    view square(release, system) {
      text = @typed.get((release, system)) else ""
      <input
        class="figure"
        class.unsupported={@oldest_systems.get(release) is some(oldest) and system < oldest}
        inputmode="numeric"
        autocomplete="off"
        aria-label="{release} on {platform.system_name(system)}"
        aria-invalid={if sheet.read_customers(text) is none { "true" }}
        value={text}
        on.input={enter(release, system, value)}
        on.keydown.enter={event.prevent_default()}
        on.paste={check_paste(event)}
        on.beforeinput={check_paste(event)}  // This hears dropped text.
      />
    }
  </FieldMatrix>
  <div class="row">
    <SystemAdder
      platform={platform}
      on.add={
        if not @systems.has(value) and @releases.max() is some(newest) { enter(newest, value, "") }
      }
    />
    if @is_paste_refused {
      <p class="danger end" role="alert">
        "A square takes one figure. For several, use “Paste from a spreadsheet”."
      </p>
    } else {
      <small class="muted end">
        "A blank is nobody. A hatched square is a phone that the release doesn't support."
      </small>
    }
  </div>
}

view SystemAdder(platform: Platform, on.add: SystemVersion) {
  var text = ""
  live system = SystemVersion.read(@text)

  fn add() {
    added = @system else return
    platform.check_system(added)
    on.add(added)
    @text = ""
  }

  <input
    class="system-adder"
    aria-label="Another {platform.label} version"
    placeholder="Another {platform.label} version"
    value={edit @text}
    on.keydown.enter={
      event.prevent_default()
      add()
    }
  />
  <button type="button" disabled={@system is none} on.click={add()}>"Add column"</button>
}
