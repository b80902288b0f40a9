// Takes an outline as text, and shows what it makes of it before anything is replaced.
import uploads
import extra/code_view
import widgets/dialog
import ../drawing/camera { fitting }
import ../drawing/wording { mend_all_text, outcome_text }
import ../rules/bounds { bounds_of }
import ../rules/lines { fault_at }
import ../rules/mending/mended_outline { MendedOutline }
import ../rules/reading { Outcome, Reading, try_to_read }
import ../rules/shapes { shapes_of }
import ../state/commands
import ../state/desk
import ../state/pasting { Request }
import ../state/settings
import ./filled_shapes { FilledShapes }

const largest_file = 2_000_000

const example_rows = """
  0,300   0,120  120,0  300,0
  300,0   470,8  600,120  600,300
  600,300  600,600
  600,600  300,600
  300,600  120,600  0,480  0,300
  """

pub view PasteDialog(request: Request) {
  var text = request.text
  var is_file_refused = false
  live outcome = try_to_read(@text)

  live to_mend = match @outcome {
    :understood(reading) if request.offers_mending and settings.mends_pastes =>
      some(reading.contours)
    else => none
  }

  live is_waiting = @to_mend is some(contours) and pasting.is_waiting_to_mend(contours)

  // The dialog describes this very value, and Unroll it keeps it.
  live mended = if @is_waiting {
    none
  } else {
    @to_mend.map(it => desk.mended_over(request.target, it))
  }

  fn note_typing() {
    @is_file_refused = false
    pasting.wait_for_pause()
  }

  action open_file(file: File) {
    restart if running

    contents = if Files.size(file) > largest_file { none } else { await Files.read_text(file) }
    @is_file_refused = contents is none
    if contents is some(read) { @text = read }
  }

  fn accept() {
    :understood(reading) = @outcome else return

    // There's no mended outline to read until the wait is over.
    pasting.stop_waiting()
    match @mended {
      some(paste) => commands.load_mended(request.target, paste)
      none => commands.load(request.target, reading.contours)
    }

    pasting.close()
  }

  <dialog.AlertDialog class="paste" aria-label={request.title} on.close={pasting.close()}>
    <h2>{request.title}</h2>
    <p class="muted">
      "Give SVG path data, a whole SVG file, or control points with one curve on each row: two points for a line, three for a quadratic and four for a cubic. "
      if @text.is_blank() {
        <button class="link" on.click={@text = example_rows}>"Show me an example"</button>
      }
    </p>
    <uploads.DropZone class="sides" on.files={if value.first() is some(file) { open_file(file) }}>
      <code_view.CodeField
        aria-label="Curves"
        autofocus
        value={edit @text}
        marks={marks_for(@outcome, @text)}
        on.input={note_typing()}
      />
      <div class="preview">
        if @outcome is :understood(reading) { <Preview reading={reading}/> }
      </div>
    </uploads.DropZone>
    <p class="outcome" class.danger={@is_file_refused or @outcome is :refused(_)} role="status">
      if @is_file_refused {
        "That file isn't text, or is over 2 MB."
      } else {
        {outcome_text(@outcome, @text)}
      }
    </p>
    if request.offers_mending { <Mending paste={@mended} is_waiting={@is_waiting}/> }
    <footer>
      <uploads.FileButton
        accept=".svg,.txt,.csv"
        multiple={false}
        on.files={if value.first() is some(file) { open_file(file) }}
      >
        "Open a file"
      </uploads.FileButton>
      <small class="muted">
        if desk.sources.has(request.target) {
          "This replaces “{request.target.title()}”. A joint keeps your override only if its point and handles are unchanged and its break has changed by 0.1° at most."
        }
      </small>
      <button on.click={pasting.close()}>"Cancel"</button>
      <button class="primary" disabled={@outcome is not :understood(_)} on.click={accept()}>
        "Unroll it"
      </button>
    </footer>
  </dialog.AlertDialog>
}

view Mending(paste: MendedOutline?, is_waiting: Bool) {
  <div class="mending">
    <label>
      <input
        type="checkbox"
        checked={settings.mends_pastes}
        on.change={settings.set_mends_pastes(checked)}
      />
      "Mend all within {settings.allowance.without_exponent()} mm"
    </label>
    <p role="status" aria-busy={is_waiting}>
      if is_waiting { "Working out the mends…" } else if paste is some(it) { {mend_all_text(it)} }
    </p>
  </div>
}

view Preview(reading: Reading) {
  live points = reading.contours.flat_map(it => it.curves().flat_map(curve => curve.points()))
  live camera = fitting(bounds_of(@points), 180.0, 180.0)

  <svg viewBox="-100 -100 200 200" role="img" aria-label="Preview">
    <g class="letters">
      <FilledShapes
        name="preview"
        shapes={shapes_of(reading.contours)}
        contours={reading.contours}
        camera={@camera}
      />
    </g>
    <path d={@camera.paths(reading.contours)}/>
  </svg>
}

fn marks_for(outcome: Outcome, text: Str) -> List<code_view.Mark> {
  :refused(problem) = outcome else return []
  fault = fault_at(problem.at else return [], text)
  [code_view.Mark { line: fault.line, start: fault.start, end: fault.end }]
}
