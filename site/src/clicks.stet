// Tells the second half of a double click or tap on a button from a press of its own.

// The two halves are within this many milliseconds and pixels.
const longest_gap = 500.0
const reach = 30.0

// `x` and `y` are in the window.
data Click { x: F64, y: F64, time: F64, is_second_tap: Bool }

var latest: Click? = none

// Call this for each press that isn't for the map.
pub fn note(event: PointerEvent) {
  is_second_tap = event.touch and repeats_latest(event)
  @latest = Click { x: event.client_x, y: event.client_y, time: event.time_stamp, is_second_tap }
}

pub fn repeats_latest(event: PointerEvent) -> Bool {
  click = @latest else return false
  event.time_stamp - click.time < longest_gap
    and (event.client_x - click.x).hypot(event.client_y - click.y) < reach
}

// This is for an `on.click`. A browser counts a mouse's clicks, but may not count a finger's, and a
// key's count is 0.
pub fn is_second(event: PointerEvent) -> Bool {
  event.click_count > 1 or (event.click_count == 1 and @latest?.is_second_tap == true)
}
