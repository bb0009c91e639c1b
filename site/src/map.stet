// The map: the canvas, and what's shown over it.
import browser
import ./clicks
import ./hint { Hint }
import ./keyboard
import ./labels { Labels }
import ./legend { RoadLegend }
import ./pointer
import ./session
import ./stage
import ./suggestion { Suggestion }
import ./viewport { most_zoom }

pub view IslandMap() {
  <div class="map">
    <canvas
      id="map"
      role="application"
      tabindex="0"
      aria-describedby="map-keys"
      class.aimed={session.aim is not none}
      aria-label="A map of the island, with lights streaming uphill as the tide rises"
      on.mount={stage.draw_on(element)}
      on.pointerdown={pointer.press(event)}
      on.pointermove={pointer.move(event)}
      on.pointerup={pointer.lift(event)}
      on.pointercancel={pointer.cancel(event)}
      on.pointerleave={pointer.leave()}
      on.wheel.prevent={pointer.turn_wheel(event)}
      on.keydown={keyboard.press(event)}
      on.blur={pointer.leave()}
    ></canvas>
    <p id="map-keys" class="keys">
      "Arrows aim. Enter does the work, or opens a sheet. C starts a causeway, and Esc drops it."
    </p>
    <clicks.Controls>
      if stage.has_gpu == true {
        <RoadLegend/>
        <Labels/>
        if suggestion.work is some(work) { <Suggestion offered={work}/> }
        if session.aim is some(aim) { <Hint aim={aim}/> }
        <clicks.ZoomButtons
          can_zoom_in={stage.viewport.zoom < most_zoom}
          can_zoom_out={stage.viewport.zoom > 1}
          on.zoom={stage.zoom_by(value)}
        />
      } else if stage.has_gpu == false {
        <p class="notice">"This page needs WebGPU."</p>
      }
    </clicks.Controls>
  </div>
}
