// The page: a canvas that fills the window, with the beekeeper's controls over it.
import widgets/tooltips
import ./page/canvas { Canvas }
import ./page/stage
import ./page/toolbar { Toolbar }

view Page() {
  <main class="light">
    <Canvas/>
    <Toolbar/>
    if stage.has_gpu == false {
      <p class="no-gpu panel">"This page needs WebGPU to draw the bees."</p>
    }
    <tooltips.Tooltips/>
  </main>
}
