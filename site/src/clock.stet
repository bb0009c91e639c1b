// The time in the session's drill. It moves on each frame, and the class can move it too.
import ./census
import ./network { high_water }
import ./playhead { Pace, Playhead }
import ./session

pub var playhead = Playhead()

pub live minute = @playhead.next_minute()
pub live open_minute = @playhead.open_minute()
pub live is_at_high_water = @playhead.is_at_high_water()

// Where everyone is now.
pub live counted = census.count(session.drill.plan, @minute)

task run {
  var last_frame = await Window.next_frame()
  loop {
    now = await Window.next_frame()

    // A hidden tab gets no frames, so the gap is limited.
    @playhead.advance(min(now - last_frame, 250.0) / 1000.0, session.last_arrival)
    last_frame = now
    replan_if_earlier()
  }
}

pub fn toggle_pause() { @playhead.is_paused = not @playhead.is_paused }

pub fn set_pace(pace: Pace) { @playhead.pace = pace }

// Goes to the siren at once, where `rewind` lets the tide ebb there.
pub fn reset() { @playhead.jump_to(0) }

pub fn rewind() {
  @playhead.ebb()
  replan_if_earlier()
}

pub fn run_again() {
  rewind()
  @playhead.is_paused = false
}

pub fn scrub_to(wanted: Int) {
  @playhead.scrub_to(wanted.clamp(0, high_water))
  replan_if_earlier()
}

// Works are kept when the clock goes back, so they now take effect sooner.
fn replan_if_earlier() {
  if @open_minute < session.drill.revised_at { session.revise(session.drill.works, @open_minute) }
}
