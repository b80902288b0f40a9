import ./views/magnifier { Magnifier }
import ./views/stage { Stage }
import ./views/toolbar { Toolbar }

view Page() {
  <div class="app">
    <Toolbar/>
    <main class="bench">
      <section class="panel drawing" aria-label="Drawing"><Stage/></section>
      <Magnifier/>
    </main>
  </div>
}
