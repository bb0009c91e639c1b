// All that Esc does. It ends any press on the map, and backs out of one thing: a causeway that's
// being drawn, or else the sheet.
import ./pointer
import ./session
import ./sheet

// The page calls this for every key, wherever the focus is.
pub fn press(event: KeyEvent) {
  if event.key != "Escape" or event.ctrl or event.meta or event.alt { return }
  drawn_from = session.aim?.drawn_from()

  // The keys go back to where their causeway began, or else stop aiming.
  if map_has_focus() and not pointer.is_down() {
    if drawn_from is some(start) {
      session.aim_at(:site(start))
      return event.prevent_default()
    }

    session.aim_at(none)
  }

  // The map's own keys take no notice of Shift, but the page's do.
  if event.shift { return }
  event.prevent_default()
  if pointer.is_down() { pointer.drop_press() }
  if drawn_from is none { sheet.close() }
}

fn map_has_focus() -> Bool { Window.find("#map", "id").any(((_, has_focus)) => has_focus) }
