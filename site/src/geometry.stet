// Plain geometry, which knows nothing of islands. Shaders use it too.
import shading { Vec2, saturate, vec2 }

// The distance to the nearest point between `from` and `to`.
pub fn distance_to_line(at: Vec2, from: Vec2, to: Vec2) -> F32 {
  along = saturate((at - from).dot(to - from) / ((to - from).length_squared() + 0.0001))
  (at - from.mix(to, along)).length()
}

// The lowest and the highest corner of the smallest upright box round these spots.
pub fn bounds_of(spots: [Vec2]) -> (Vec2, Vec2) {
  require spots.size > 0

  var (low, high) = (spots[0], spots[0])
  for spot in spots { (low, high) = (low.min(spot), high.max(spot)) }
  (low, high)
}

expect bounds_of([vec2(1, 5), vec2(-2, 7), vec2(0, 3)]) == (vec2(-2, 3), vec2(1, 7))
