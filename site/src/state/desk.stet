// The open outline, and what's been found in it.
import storage
import extra/undo { History }
import ../drawing/findings { findings_of }
import ../rules/calls/setting { with_call }
import ../rules/contour { Contour, Verdict }
import ../rules/mending/mended_outline { MendedOutline, mend_outline }
import ../rules/mending/terms { Terms }
import ../rules/shapes { shapes_of }
import ../rules/shelf { Shelf, Source }
import ../rules/survey { outline_bounds, survey_of }
import ../rules/wall { Wall, wall_of }
import ./settings

// Undo would erase what another tab has saved, so that clears the history.
live saved = storage.slot("outline-unrolled.shelf", Shelf {}, on.outside_change: @history.clear())
var history = History<Shelf>.new(max_steps: 100)

// Reversing is a way of looking at the outline, so it isn't saved or undone.
pub var is_reversed = false

pub live source = @saved.value.open
pub live sources = @saved.value.sources()
pub live as_drawn = @saved.value.contours()
pub live contours = if @is_reversed { @as_drawn.map(it => it.reversed()) } else { @as_drawn }
pub live shapes = shapes_of(@as_drawn)
pub live survey = survey_of(@contours, settings.tolerances)
pub live joints = @survey.joints()
pub live wall = wall_of(@survey.bounds, settings.meters_wide)
pub live findings = findings_of(@survey, @wall)

// Reversing can change the last digit of the wall's scale, so Mend all goes by this one.
live wall_as_drawn = wall_for(@as_drawn)

pub live can_restore = @source != :pasted and @saved.value.has(@source)
pub live can_undo = @history.can_undo()
pub live can_redo = @history.can_redo()

pub fn open(source: Source) {
  @saved.change(it => it.open = source)
  @is_reversed = false
}

pub fn reverse() { @is_reversed = not @is_reversed }

// Turns a node's index as it's shown into its index as it was drawn, or back.
pub fn turned(contour: Contour, index: Int) -> Int {
  if @is_reversed { contour.mirror(index) } else { index }
}

// Saves the outline, in the direction that it was drawn, as one step that can be undone.
pub fn keep(revised: [Contour]) {
  if revised != @as_drawn { save_step(shelf => shelf.keep(revised)) }
}

pub fn call(number: Int, verdict: Verdict?) {
  is_new = @as_drawn.any(it => with_call(it, number, verdict) != it)
  if is_new { save_step(shelf => shelf.call(number, verdict)) }
}

pub fn load(source: Source, contours: [Contour]) {
  save_step(shelf => shelf.replace(source, contours))
  @is_reversed = false
}

pub fn load_mended(source: Source, paste: MendedOutline) {
  save_step(shelf => shelf.replace_mended(source, paste))
  @is_reversed = false
}

// What Mend all would make of the open outline.
pub fn mended_within(allowance: F64) -> MendedOutline {
  mend_outline(@as_drawn, terms_for(@wall_as_drawn, allowance))
}

// What a mended paste in that source's place would give. Sizes go by the new outline on the wall,
// and not by the one that's open.
pub fn mended_over(source: Source, pasted: [Contour]) -> MendedOutline {
  @saved.value.mend_over(source, pasted, terms_for(wall_for(pasted), settings.allowance))
}

fn wall_for(outline: [Contour]) -> Wall { wall_of(outline_bounds(outline), settings.meters_wide) }

fn terms_for(scale: Wall, allowance: F64) -> Terms {
  Terms { allowance, wall: scale, tolerances: settings.tolerances }
}

pub fn restore() { save_step(shelf => shelf.forget()) }

fn save_step(change: fn(edit Shelf)) {
  var shelf = copy @saved.value
  @history.change(edit shelf, it => change(edit it))
  @saved.set(shelf)
}

// Undo and Redo go to the outline that they change, which may not be the open one.
pub fn travel(is_back: Bool) {
  var shelf = copy @saved.value
  has_moved = if is_back { @history.undo(edit shelf) } else { @history.redo(edit shelf) }
  if not has_moved { return }

  shelf.open_what_changed(@saved.value)
  @saved.set(shelf)
}
