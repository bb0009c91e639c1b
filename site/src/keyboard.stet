// What the keys do while the map has the focus. They can aim at all that the pointer can. Esc is
// in escape.stet.
import shading { Vec2, vec2 }
import ./aim
import ./changes
import ./session
import ./sheet
import ./stage

pub fn press(event: KeyEvent) {
  if event.ctrl or event.meta or event.alt { return }
  match event.key {
    "ArrowLeft" => step(vec2(-1, 0))
    "ArrowRight" => step(vec2(1, 0))
    "ArrowUp" => step(vec2(0, -1))
    "ArrowDown" => step(vec2(0, 1))
    "Enter" => if not event.repeat { do_work() }
    "c" | "C" => begin_causeway()
    else => return
  }

  event.prevent_default()
}

fn step(arrow: Vec2) {
  next = session.aim?.step(session.drill, arrow)
    else aim.nearest_to(session.drill, stage.viewport.center)
  session.aim_at(next)
  stage.center_on(next.position(session.drill))
}

fn do_work() {
  aimed = session.aim else return
  if aimed.home(session.drill) is some(home) { return sheet.open(home, :keys) }
  work = aimed.work(session.drill) else return
  at = aimed.position(session.drill)
  changes.toggle(work)

  // A causeway that comes or goes clears the aim, and the keys would lose their place.
  session.aim_at(aim.nearest_to(session.drill, at))
}

fn begin_causeway() {
  if session.aim is some(:site(id)) {
    session.aim_at(:loose(id, session.drill.island.sites[id].at))
  }
}
