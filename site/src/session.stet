// The page's state: the drill that's running, and the time in it.
import ./atlas { Chart }
import ./census
import ./drill { Drill }
import ./island { Island }
import ./network { Minute, high_water }
import ./playhead { Pace, Playhead }

pub var chart = Chart.holmsea
pub var drill = Drill(Island(Chart.holmsea.seed))
pub var playhead = Playhead()

// This goes up whenever the drill is replaced, which is much quicker to notice than a change in it.
pub var edition = 0

pub live minute = @playhead.next_minute()
pub live open_minute = @playhead.open_minute()
pub live counted = census.count(@drill.plan, @minute)
pub live without_a_plan = @drill.without_a_plan()

live quiet_from: Minute = @drill.plan.groups.map(group => group.arrives_at()).max() else 0

task run_clock {
  var last_frame = await Window.next_frame()
  loop {
    now = await Window.next_frame()

    // A hidden tab gets no frames, so the gap is limited.
    @playhead.advance(min(now - last_frame, 250.0) / 1000.0, @quiet_from)
    last_frame = now
    replan_if_earlier()
  }
}

// Works are kept when the clock goes back, so they now take effect sooner.
fn replan_if_earlier() {
  if @open_minute < @drill.revised_at { adopt(@drill.revised(@drill.works, @open_minute)) }
}

fn adopt(take next: Drill) {
  @drill = next
  @edition += 1
}

pub fn choose(next: Chart) {
  @chart = next
  adopt(Drill(Island(next.seed)))
  @playhead.jump_to(0)
}

pub fn toggle_pause() { @playhead.is_paused = not @playhead.is_paused }

pub fn set_pace(pace: Pace) { @playhead.pace = pace }

pub fn rewind() {
  @playhead.ebb()
  replan_if_earlier()
}

pub fn jump_to(wanted: Int) {
  @playhead.jump_to(wanted.clamp(0, high_water))
  replan_if_earlier()
}
