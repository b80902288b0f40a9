import widgets/dialog
import widgets/shortcuts
import ../state/keyboard

pub view Help() {
  <dialog.Dialog class="help" aria-label="How to read it" on.close={keyboard.show_help(false)}>
    <div class="halves">
      <section>
        <h2 tabindex="-1" autofocus>"How to read it"</h2>
        <p>
          "Imagine driving along the edge of a letter. The graph is your steering wheel: up is left, down is right, and the further from the middle, the tighter the bend. A well-drawn curve makes a calm line."
        </p>
        <p class="accident">
          <b>"A kink"</b>
          " is a break too slight to be meant as a corner. It has no length, so it's drawn as a post. So are a sudden jump in radius, a doubled point, a hairpin where a shape runs back along itself, and a tiny handle that hides how two curves meet."
        </p>
        <p class="flat"><b>"A flat spot"</b>" is a narrow notch in a steady bend."</p>
        <p class="mismatch">
          <b>"A mismatched corner"</b>
          " is a tower that's nearly as tall as its neighbors, but not quite."
        </p>
        <p>
          "Point at the graph or the drawing to look through the magnifier, and click to stay there. The keys for a joint or a cursor act on the place that it shows. If the page has a joint wrong, overrule it. Your call always wins."
        </p>
      </section>
      <section>
        <h2>"Keys"</h2>
        <shortcuts.Sheet commands={keyboard.keys}/>
      </section>
    </div>
    <footer><button class="primary" on.click={keyboard.show_help(false)}>"Close"</button></footer>
  </dialog.Dialog>
}
