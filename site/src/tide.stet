// The tide rises at a steady rate, and covers whatever is lower than it is.
import json { Json }
import ./network { Minute, high_water }

const meters_a_minute: F32 = 0.025

// A surge stands a quarter of a meter higher, which is where the usual tide will be in ten minutes.
// It's counted in minutes, so that no rounding can make that nine or eleven.
pub table Sea | minutes_ahead: Minute {
  usual       | 0
  surge       | 10
}

pub Sea is Json

// The sea's height, in meters above where the usual tide stands at the siren.
pub fn Sea.level(self, minute: F32) -> F32 { (minute + F32(@minutes_ahead)) * meters_a_minute }

pub fn Sea.highest(self) -> F32 { @level(F32(high_water)) }

// The minute in which the water reaches this height. It's rounded down, to be on the safe side.
pub fn Sea.floods_at(self, height: F32) -> Minute {
  ahead = @minutes_ahead
  (height / meters_a_minute).to_int_clamped(ahead, high_water + ahead) - ahead
}

pub proof fn a_surge_floods_ten_minutes_sooner(height: F32) {
  spec (usual, surge) = (Sea.usual.floods_at(height), Sea.surge.floods_at(height))
  claim if usual < high_water { surge == max(usual - 10, 0) } else { surge >= high_water - 10 }
}

expect [-1, 1.02, 30].map(height => Sea.usual.floods_at(F32(height))) == [0, 40, 180]
