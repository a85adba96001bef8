// Where an analyst types in a new set of counts, or corrects one.
import calls
import drafts
import editing { Draft }
import icons { Icon }
import locale
import router
import time
import widgets/toasts
import ../../share/platforms { Platform }
import ../../share/wording { customers }
import ../../src/counts { BlankForm, Figures }
import ./count_grid { CountGrid }
import ./layout { Field }
import ./paste_dialog { PasteDialog }
import ./platform_layout { PlatformLayout }
import ./second_look { are_intended }
import ./sheet { Cell }

view NewCountsScreen(platform: Platform) at "/{platform}/counts/new" in PlatformLayout {
  live blank = await Server.counts.blank(platform)

  <title>"Enter {platform.label} counts"</title>
  <h2>"Enter counts"</h2>
  if @blank.grid.releases.is_empty() {
    <p class="empty">"A developer has to list the {platform.label} releases first."</p>
  } else {
    <CountForm platform={platform} blank={@blank}/>
  }
}

view CorrectionScreen(
  platform: Platform,
  number: Int,
) at "/{platform}/counts/{number}/correct" in PlatformLayout {
  live blank = await Server.counts.blank(platform)
  live figures = await Server.counts.one(platform, number)

  <title>"Correct {platform.label} counts"</title>
  <h2>"Correct the counts of {locale.date(@figures.summary.date)}"</h2>
  <CountForm platform={platform} blank={@blank} correcting={@figures}/>
}

// `cells` is empty until a square is changed, and then has the whole grid. A draft that began with
// the saved figures would compare each row with every other whenever it was stored.
data Entered { date: time.Date, cells: List<Cell> }

view CountForm(platform: Platform, blank: BlankForm, correcting: Figures? = none) {
  // The date is a preset, so that a kept draft doesn't take the day that it's reopened on.
  var draft = Draft<Entered>.blank()
    .preset((edit new) => new.date.set(correcting?.summary.date else blank.today))
  var is_pasting = false
  live saved_cells = sheet.cells_of(correcting?.lines else [])
  live cells = if @draft.cells.is_empty() { @saved_cells } else { @draft.cells.value() else [] }

  // Returns the saved counts' number, or none if the analyst thought again.
  fn save(entered: Entered) -> Int? {
    lines = sheet.lines_of(platform, @cells)
    if not await are_intended(platform, lines, blank.in_use) { return none }

    match correcting {
      some(figures) =>
        await Server.counts.correct(platform, figures.summary.number, entered.date, lines)
      none => await Server.counts.add(platform, entered.date, lines)
    }
  }

  <form
    class="count-form"
    edits={edit @draft}
    key={1}
    on.submit={
      number = await save(form) else return
      form.reset()
      toasts.show("The counts are saved.", kind: :success)
      router.push("/{platform}/counts/{number}")
    }
  >
    <drafts.Autosave name="counts"/>
    <div class="row toolbar">
      <Field label="Counted on" type="date" value={edit @draft.date} required/>
      <button type="button" class="end" on.click={@is_pasting = true}>
        <Icon name={icons.clipboard_paste}/>
        "Paste from a spreadsheet"
      </button>
    </div>
    <CountGrid
      platform={platform}
      grid={blank.grid}
      cells={@cells}
      on.change={@draft.cells.set(value)}
    />
    <footer>
      <p class="running-total">
        <strong>{customers(sheet.total_so_far(@cells))}</strong>
        if blank.in_use is some(in_use) {
          <span class="muted">" against {in_use.total.with_commas()} in the counts in use"</span>
        }
      </p>
      <button
        type="button"
        on.click={
          form.reset()
          router.push("/{platform}/counts")
        }
      >
        "Cancel"
      </button>
      <button class="primary">"Save counts"</button>
    </footer>
  </form>
  if @is_pasting {
    <PasteDialog
      platform={platform}
      listed={blank.grid.releases.map(release => release.version)}
      on.read={@draft.cells.set(value)}
      on.close={@is_pasting = false}
    />
  }
}
