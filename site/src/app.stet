import widgets/toasts
import widgets/tooltips
import ./views/graph { Graph, GraphZoom }
import ./views/inspector { Inspector }
import ./views/lists { Lists }
import ./views/magnifier { Magnifier }
import ./views/stage { Stage }
import ./views/measuring { Readout }
import ./state/keyboard
import ./state/mend_all
import ./state/pasting
import ./views/help { Help }
import ./views/mend_all_dialog { MendAllDialog }
import ./views/paste_dialog { PasteDialog }
import ./views/rolling { RollButton }
import ./views/strip { Strip }
import ./views/toolbar { Toolbar }

fn paste(event: TextEvent) {
  if event.in_text_field or event.text.is_blank() or pasting.request is not none { return }
  if mend_all.is_open { return }
  event.prevent_default()
  pasting.paste(event.text)
}

view Page() {
  <div class="app" on.keydown={keyboard.press(event)} on.paste={paste(event)}>
    <Toolbar/>
    <main class="bench">
      <Stage/>
      <Magnifier/>
      <section class="panel unrolled" aria-label="Graph of curvature">
        <Strip/>
        <header><RollButton/><Readout/><GraphZoom/></header>
        <Graph/>
      </section>
    </main>
    <aside class="notes"><Inspector/><Lists/></aside>
    if pasting.request is some(request) { <PasteDialog request={request}/> }
    if mend_all.is_open { <MendAllDialog/> }
    if keyboard.shows_help { <Help/> }
    <toasts.ToastList/>
    <tooltips.Tooltips/>
  </div>
}
