// Asks for an allowance, and says what Mend all would do with it before anything is changed.
import widgets/dialog
import ../drawing/wording { mend_all_text }
import ../state/commands
import ../state/desk
import ../state/mend_all
import ../state/settings { Allowance }

pub view MendAllDialog() {
  // This follows each key, so what she confirms is always what the dialog has told her.
  var allowance: Allowance? = settings.allowance
  live mended = @allowance.map(it => desk.mended_within(it))
  live would_change = @mended is some(it) and it.has_mends()

  // Leaving the field puts the kept allowance back in place of a refused one. The press that does
  // that mustn't confirm it too.
  var is_press_too_early = false

  // Escape closes the dialog without leaving the field, so it keeps the allowance as Cancel does.
  fn keep_allowance() {
    if @allowance is some(chosen) { settings.set_allowance(chosen) }
  }

  // Nor must the rest of a double click, which may have begun before these figures were showing.
  fn accept(click_count: Int) {
    if replace(edit @is_press_too_early, false) or click_count > 1 { return }
    commands.mend_all(@mended else return)
    mend_all.close()
  }

  <dialog.Dialog class="mend-all" aria-label="Mend all" on.close={mend_all.close()}>
    <h2>"Mend all"</h2>
    <p class="muted">
      "This mends every accident that it can without moving anything further than your allowance. It never moves a joint that has your call, or spoils one joint to mend another. It leaves a contour alone if its mends would turn a shape into a hole, or a hole into a shape."
    </p>
    <label class="allowance">
      "Allowance"
      <input
        inputmode="decimal"
        aria-label="Allowance"
        value={edit @allowance}
        on.change={keep_allowance()}
        on.keydown.escape={keep_allowance()}
        on.blur={if @allowance is none { @allowance = settings.allowance }}
      />
      "mm on the wall"
    </label>
    <p class="outcome" class.danger={@allowance is none} role="status">
      match @mended {
        some(it) => "{mend_all_text(it)}"
        none => "Give an allowance from 0.1 to 100 mm."
      }
    </p>
    <footer on.pointerdown={@is_press_too_early = @allowance is none}>
      <button on.click={mend_all.close()}>"Cancel"</button>
      <button class="primary" disabled={not @would_change} on.click={accept(event.click_count)}>
        "Mend them"
      </button>
    </footer>
  </dialog.Dialog>
}
