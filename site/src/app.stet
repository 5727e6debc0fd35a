// The page: a canvas that fills the window, with the beekeeper's controls over it.
import browser
import ./page/stage

view Page() {
  <main class="dark">
    <canvas
      role="img"
      aria-label="Five beehives in a row, with a meadow in front of them."
      on.mount={stage.show_on(element)}
    ></canvas>
    <div class="toolbar">
      <button on.click={stage.toggle_pause()}>
        if stage.is_paused { "Play" } else { "Pause" }
      </button>
    </div>
    if stage.has_gpu == false {
      <p class="alert no-gpu">"This page needs WebGPU to draw the bees."</p>
    }
  </main>
}
