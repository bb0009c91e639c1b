// The map: the canvas, and what's shown over it.
import browser
import ./stage

pub view IslandMap() {
  <div class="map">
    <canvas
      role="img"
      aria-label="A map of the island, with lights streaming uphill as the tide rises"
      on.mount={stage.draw_on(element)}
    ></canvas>
    if stage.has_gpu == false { <p class="notice">"This page needs WebGPU."</p> }
  </div>
}
