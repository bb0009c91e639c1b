// The whole of the rule that a double click or tap on a button does its job once. The controls note
// each press, the map ignores one that repeats it, and the zoom buttons ignore a second click.
import extra/zoomable/buttons

// The two halves are within this many milliseconds and pixels.
const longest_gap = 500.0
const reach = 30.0

// `x` and `y` are in the window.
data Click { x: F64, y: F64, time: F64, is_second_tap: Bool }

var latest: Click? = none

// This goes round all that can be pressed, apart from the map's canvas.
pub view Controls(children: view()) {
  <div role="presentation" style.display="contents" on.pointerup={note(event)}>children()</div>
}

// Whether this press on the map is the rest of a double click, which the map should leave alone. A
// button may go at its first click, and leave the map under the second, and any third.
pub fn absorb(event: PointerEvent) -> Bool {
  if not repeats_latest(event) { return false }
  note(event)
  true
}

// Stet's zoom buttons, but a double click zooms once. A button doesn't say which click it had, so
// the zoom waits until that has bubbled up.
pub view ZoomButtons(can_zoom_in: Bool, can_zoom_out: Bool, on.zoom: F64) {
  var asked: F64? = none

  <div
    role="presentation"
    on.click={if @asked.take() is some(scale) and not is_second(event) { on.zoom(scale) }}
  >
    <buttons.Buttons
      can_zoom_in={can_zoom_in}
      can_zoom_out={can_zoom_out}
      on.zoom={@asked = value}
    />
  </div>
}

fn note(event: PointerEvent) {
  is_second_tap = event.touch and repeats_latest(event)
  @latest = Click { x: event.client_x, y: event.client_y, time: event.time_stamp, is_second_tap }
}

fn repeats_latest(event: PointerEvent) -> Bool {
  click = @latest else return false
  event.time_stamp - click.time < longest_gap
    and (event.client_x - click.x).hypot(event.client_y - click.y) < reach
}

// A browser counts a mouse's clicks, but may not count a finger's, and a key's count is 0.
fn is_second(click: PointerEvent) -> Bool {
  click.click_count > 1 or (click.click_count == 1 and @latest?.is_second_tap == true)
}
