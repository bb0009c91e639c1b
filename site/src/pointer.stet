// What the pointer does on the map.
import extra/gestures
import ./stage

var pointers = gestures.Pointers.new()

pub fn press(event: PointerEvent) {
  if event.button == 0 { @pointers.press(event) }
}

pub fn move(event: PointerEvent) {
  if @pointers.move(event) is some(motion) { stage.follow(motion) }
}

pub fn lift(event: PointerEvent) { @pointers.lift(event) }

pub fn cancel(event: PointerEvent) { @pointers.cancel(event) }

pub fn turn_wheel(event: PointerEvent) { stage.follow(gestures.wheel(event, always_zooms: true)) }
