// The page's state: the drill that's running, and the time in it.
import extra/undo
import widgets/toasts
import ./aim { Aim }
import ./atlas { Chart }
import ./census
import ./drill { Drill }
import ./island { Island }
import ./network { Minute, PlaceId, high_water }
import ./orders { Orders }
import ./playhead { Pace, Playhead }
import ./saves
import ./tide { Sea }
import ./works { Work, Works }

pub var chart = Chart.holmsea
pub var drill = drill_on(Chart.holmsea)
pub var playhead = Playhead()
pub var history = undo.History<Works>.new()
pub var aim: Aim? = none

// The neighborhood whose sheet is open.
pub var sheet_home: PlaceId? = none

// This goes up whenever the drill is replaced, which is much quicker to notice than a change in it.
pub var edition = 0

pub live minute = @playhead.next_minute()
pub live open_minute = @playhead.open_minute()
pub live is_at_high_water = @playhead.is_at_high_water()
pub live counted = census.count(@drill.plan, @minute)
pub live without_a_plan = @drill.without_a_plan()

pub live last_arrival: Minute = @drill.plan.groups.map(group => group.arrives_at()).max() else 0

task run_clock {
  var last_frame = await Window.next_frame()
  loop {
    now = await Window.next_frame()

    // A hidden tab gets no frames, so the gap is limited.
    @playhead.advance(min(now - last_frame, 250.0) / 1000.0, @last_arrival)
    last_frame = now
    replan_if_earlier()
  }
}

// Works are kept when the clock goes back, so they now take effect sooner.
fn replan_if_earlier() {
  if @open_minute < @drill.revised_at { adopt(@drill.revised(@drill.works, @open_minute)) }
}

fn adopt(take next: Drill) {
  // An aim names a road by its number, which may now be another's.
  if next.roads.size != @drill.roads.size { @aim = none }
  @drill = next
  @edition += 1
}

fn drill_on(chosen: Chart) -> Drill {
  Drill.of_works(saves.load(chosen, Frozen.of(Island(chosen.seed))))
}

pub fn choose(next: Chart) {
  (@chart, @aim, @sheet_home) = (next, none, none)
  @history.clear()
  adopt(drill_on(next))
  @playhead.jump_to(0)
}

pub fn aim_at(next: Aim?) {
  if next != @aim { @aim = next }
}

pub fn show_sheet(home: PlaceId?) { @sheet_home = home }

// ## Works, orders and the surge

pub fn toggle(work: Work) {
  var works = @drill.works
  works.toggle(work) catch objection { return toasts.show(objection.message, kind: :warning) }
  @history.record(@drill.works)
  set_works(works)
}

pub fn give(home: PlaceId, orders: Orders) {
  var works = @drill.works
  works.give(home, orders) catch objection { return toasts.show(objection.message, kind: :warning) }
  @history.record(@drill.works)
  set_works(works)
}

pub fn set_sea(sea: Sea) {
  var works = @drill.works
  works.set_sea(sea)
  @history.record(@drill.works)
  set_works(works)
}

pub fn undo_work() {
  var works = @drill.works
  if @history.undo(edit works) { set_works(works) }
}

pub fn clear_works() {
  @history.record(@drill.works)
  set_works(Works(@drill.island))
}

// Otherwise the next work or Undo here would erase what was built there.
pub fn follow_other_tab() {
  works = saves.load(@chart, @drill.island)
  if works.is_same_as(@drill.works) { return }
  @history.clear()
  plan_for(works)
}

fn set_works(take works: Works) {
  saves.store(@chart, works)
  plan_for(works)
}

fn plan_for(take works: Works) {
  cause = if works.sea == :surge and @drill.works.sea == :usual {
    "The surge would catch people who have already left"
  } else {
    "People were counting on that"
  }

  adopt(@drill.revised(works, @open_minute))
  if @drill.revised_at < @open_minute {
    toasts.show("{cause}, so the drill starts again.")
    @playhead.ebb()
  }
}

// ## The clock

pub fn toggle_pause() { @playhead.is_paused = not @playhead.is_paused }

pub fn set_pace(pace: Pace) { @playhead.pace = pace }

pub fn rewind() {
  @playhead.ebb()
  replan_if_earlier()
}

pub fn run_again() {
  rewind()
  @playhead.is_paused = false
}

pub fn scrub_to(wanted: Int) {
  @playhead.scrub_to(wanted.clamp(0, high_water))
  replan_if_earlier()
}
