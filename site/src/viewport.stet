// The part of the island that the map shows. Points on the screen are in CSS pixels from the map's
// top left corner.
import shading { Camera2d, Vec2, clamp, vec2 }
import extra/gestures { Motion }
import ./island { Island }

pub const most_zoom: F32 = 5

// The sea that's left showing round the coast.
const margin: F32 = 4.5

// At a `zoom` of 1, all that's between `low` and `high` just fits.
pub type Viewport {
  pub readonly size: Vec2,
  low: Vec2,
  high: Vec2,
  pub readonly center: Vec2,
  pub readonly zoom: F32 = 1,
}

pub fn Viewport.new(island: Island, size: Vec2) -> Viewport {
  (low, high) = island.terrain.bounds()

  Viewport {
    size: size.max(vec2(1, 1)),
    low: low - margin,
    high: high + margin,
    center: low.mix(high, 0.5),
  }
}

pub fn Viewport.resized(self, size: Vec2) -> Viewport {
  Viewport { ..self, size: size.max(vec2(1, 1)) }
}

// Pixels for each unit of the island.
pub fn Viewport.scale(self) -> F32 {
  fit = @size / (@high - @low)
  min(fit.x, fit.y) * @zoom
}

pub fn Viewport.to_screen(self, at: Vec2) -> Vec2 { (at - @center) * @scale() + @size / 2 }

pub fn Viewport.to_island(self, x: F64, y: F64) -> Vec2 {
  (vec2(F32(x), F32(y)) - @size / 2) / @scale() + @center
}

pub fn Viewport.camera(self) -> Camera2d {
  Camera2d { top_left: @to_island(0.0, 0.0), size: @size / @scale() }
}

// What was under the gesture stays under it, unless that would take the island out of view.
pub fn Viewport.follow(edit self, motion: Motion) {
  held = @to_island(motion.x - motion.dx, motion.y - motion.dy)
  @zoom = clamp(@zoom * F32(motion.scale), 1, most_zoom)
  @center_on(@center + held - @to_island(motion.x, motion.y))
}

// It stops short where the island's edge would come away from the map's.
pub fn Viewport.center_on(edit self, wanted: Vec2) {
  inset = (@high - @low) / (2 * @zoom)
  @center = wanted.max(@low + inset).min(@high - inset)
}

pub fn Viewport.zoom_by(edit self, scale: F64) {
  @follow(Motion { x: F64(@size.x) / 2.0, y: F64(@size.y) / 2.0, scale })
}
