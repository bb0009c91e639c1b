// What the pointer does on the map. A tap does a work or opens a sheet, a drag from a site draws a
// causeway, and any other drag moves the map.
import extra/gestures
import ./aim { Aim }
import ./changes
import ./clicks
import ./session
import ./sheet
import ./stage

// How many pixels off a mouse or a finger may be.
const mouse_reach: F32 = 8
const finger_reach: F32 = 14

var pointers = gestures.Pointers.new()

pub fn press(event: PointerEvent) {
  if event.button != 0 or clicks.absorb(event) { return }
  @pointers.press(event)
  session.aim_at(if @pointers.count() == 1 { aim_of(event) } else { none })
}

pub fn move(event: PointerEvent) {
  if @pointers.count() == 0 { return session.aim_at(aim_of(event)) }
  motion = @pointers.move(event) else return
  if session.aim?.causeway_start() is some(start) {
    session.aim_at(
      aim.drawing_from(session.drill, start, stage.viewport.to_island(event.x, event.y))
    )
  } else {
    session.aim_at(none)
    stage.follow(motion)
  }
}

pub fn lift(event: PointerEvent) {
  // A press that the map didn't take, or has dropped, does nothing.
  held = @pointers.count()
  is_tap = @pointers.lift(event)
  if @pointers.count() == held { return }

  if (is_tap or session.aim is some(:joining(_, _)))
      and session.aim?.work(session.drill) is some(work) {
    changes.toggle(work)
  } else if is_tap and session.aim?.home(session.drill) is some(home) {
    sheet.open(home, :pointer)
  }

  session.aim_at(none)
}

pub fn cancel(event: PointerEvent) {
  @pointers.cancel(event)
  session.aim_at(none)
}

pub fn is_down() -> Bool { @pointers.count() > 0 }

// Forgets the press that's under way, so that the rest of it does nothing.
pub fn drop_press() {
  @pointers = gestures.Pointers.new()
  session.aim_at(none)
}

pub fn leave() {
  if @pointers.count() == 0 { session.aim_at(none) }
}

pub fn turn_wheel(event: PointerEvent) { stage.follow(gestures.wheel(event, always_zooms: true)) }

fn aim_of(event: PointerEvent) -> Aim? {
  reach = (if event.touch { finger_reach } else { mouse_reach }) / stage.viewport.scale()
  aim.at_point(session.drill, stage.viewport.to_island(event.x, event.y), reach)
}
