import widgets/tooltips
import ./views/graph { Graph, GraphZoom }
import ./views/inspector { Inspector }
import ./views/lists { Lists }
import ./views/magnifier { Magnifier }
import ./views/stage { Stage }
import ./views/measuring { Readout }
import ./views/rolling { RollButton }
import ./views/strip { Strip }
import ./views/toolbar { Toolbar }

view Page() {
  <div class="app">
    <Toolbar/>
    <main class="bench">
      <Stage/>
      <Magnifier/>
      <section class="panel unrolled" aria-label="Graph of curvature">
        <Strip/>
        <header><RollButton/><Readout/><GraphZoom/></header>
        <Graph/>
      </section>
    </main>
    <aside class="notes"><Inspector/><Lists/></aside>
    <tooltips.Tooltips/>
  </div>
}
