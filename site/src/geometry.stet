// Plain geometry, which knows nothing of islands. Shaders use it too.
import shading { Vec2, saturate }

// The distance to the nearest point between `from` and `to`.
pub fn distance_to_line(at: Vec2, from: Vec2, to: Vec2) -> F32 {
  along = saturate((at - from).dot(to - from) / ((to - from).length_squared() + 0.0001))
  (at - from.mix(to, along)).length()
}
