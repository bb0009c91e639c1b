// The drill's clock. It runs from the siren to high water, rests there, and then ebbs back to run
// the drill again.
import ./network { Minute, high_water }

// These are in the drill's minutes for each real second.
pub table Pace | label: Str | rate: F64 {
  steady       | "1×"       | 0.8
  brisk        | "4×"       | 3.2
}

const ebb_rate = 70.0
const rest_seconds = 15.0
const almost_a_minute = 0.999

// The siren sounds at six in the evening.
const siren_hour = 18

pub type Playhead {
  pub readonly minute: F64 = 0.0,
  pub readonly is_ebbing: Bool = false,
  pub is_paused: Bool = false,
  pub pace: Pace = :steady,
  rested: F64 = 0.0,
}

pub fn Playhead.new() -> Playhead { Playhead {} }

// The next minute to begin. Groups that leave before it are out of the door.
pub fn Playhead.next_minute(self) -> Minute { @minute.ceil().to_int_clamped(0, high_water) }

// The first minute that a change to the island can affect.
pub fn Playhead.open_minute(self) -> Minute {
  if @is_ebbing { 0 } else { @next_minute() }
}

pub fn Playhead.is_at_high_water(self) -> Bool { @minute >= F64(high_water) and not @is_ebbing }

// After `quiet_from` nobody is on the move, so the tide hurries.
pub fn Playhead.advance(edit self, seconds: F64, quiet_from: Minute) {
  if @is_ebbing {
    @minute = max(@minute - seconds * ebb_rate, 0.0)
    @is_ebbing = @minute > 0.0
  } else if @is_paused {
    return
  } else if @is_at_high_water() {
    @rested += seconds
    if @rested >= rest_seconds { @ebb() }
  } else {
    rate = if @next_minute() > quiet_from { Pace.brisk.rate } else { @pace.rate }
    @minute = min(@minute + seconds * rate, F64(high_water))
  }
}

pub fn Playhead.ebb(edit self) { (@is_ebbing, @rested) = (true, 0.0) }

pub fn Playhead.jump_to(edit self, minute: Minute) {
  (@minute, @is_ebbing, @rested) = (F64(minute), false, 0.0)
}

// A clock that's running reads the next minute as soon as it's past a whole one. So it's put where
// it has only just begun to read this one, which for the siren is a moment before the drill.
pub fn Playhead.scrub_to(edit self, minute: Minute) {
  @jump_to(minute)
  if not @is_paused and minute < high_water { @minute -= almost_a_minute }
}

pub fn time_of_day(minute: Minute) -> Text {
  "{siren_hour + minute / 60}:{(minute % 60).zero_pad(2)}"
}
