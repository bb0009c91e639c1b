// The tide rises at a steady rate, and covers whatever is lower than it is.
import ./network { Minute, high_water }

const meters_a_minute: F32 = 0.025

pub const highest: F32 = meters_a_minute * F32(high_water)

// The sea's height, in meters above where it stood at the siren.
pub fn level(minute: F32) -> F32 { minute * meters_a_minute }

// The minute in which the water reaches this height. It's rounded down, to be on the safe side.
pub fn floods_at(height: F32) -> Minute { (height / meters_a_minute).to_int_clamped(0, high_water) }

expect (floods_at(-1), floods_at(1.02), floods_at(30)) == (0, 40, 180)
