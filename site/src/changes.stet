// The class's changes to the works, the orders and the sea. Each is saved, takes effect at the
// clock's minute, and can be undone.
import extra/undo
import widgets/toasts
import ./atlas { Chart }
import ./clock
import ./network { PlaceId }
import ./orders { Orders }
import ./saves
import ./session
import ./tide { Sea }
import ./works { Objection, Work, Works }

var history = undo.History<Works>.new()

pub live can_undo = @history.can_undo()

pub fn toggle(work: Work) { make((edit works) => works.toggle(work)) }

pub fn give(home: PlaceId, orders: Orders) { make((edit works) => works.give(home, orders)) }

pub fn set_sea(sea: Sea) { make((edit works) => works.set_sea(sea)) }

pub fn clear() {
  make((edit works) => { works = Works(works.island) })
}

pub fn undo_last() {
  var works = session.drill.works
  if @history.undo(edit works) { save_and_apply(works) }
}

// The history is of one island's works.
pub fn choose_island(next: Chart) {
  @history.clear()
  session.show_island(next)
  clock.reset()
}

// Otherwise the next change or Undo here would erase what was done there.
pub fn follow_other_tab() {
  works = saves.load(session.chart, session.drill.island)
  if works.is_same_as(session.drill.works) { return }
  @history.clear()
  apply(works)
}

// A change that's refused takes no Undo.
fn make(change: fn(edit Works) fails Objection) {
  var works = session.drill.works
  change(edit works) catch objection { return toasts.show(objection.message, kind: :warning) }
  @history.record(session.drill.works)
  save_and_apply(works)
}

fn save_and_apply(take works: Works) {
  saves.store(session.chart, works)
  apply(works)
}

// If the drill has to start again, the clock goes back with it, and a message says why.
fn apply(take works: Works) {
  cause = if works.sea == :surge and session.drill.works.sea == :usual {
    "The surge would catch people who have already left"
  } else {
    "People were counting on that"
  }

  session.revise(works, clock.open_minute)
  if session.drill.revised_at < clock.open_minute {
    toasts.show("{cause}, so the drill starts again.")
    clock.rewind()
  }
}
