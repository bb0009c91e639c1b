// Draws the roads, as many short strips.
import graphics { Fragment }
import shading { Quad, Rgba, Vec2, abs, fract, mix, sin, smoothstep, srgb }
import ./roads { Point, Road }
import ./scene { Scene }
import ./network

const tarmac = srgb(0x8d97a0)
const verge = srgb(0x0d1719)
const warning = srgb(0x62c8ff)
const drowned = srgb(0x06204a)

// `distance` is how far along its road the strip begins.
pub data Strip { from: Point, to: Point, distance: F32, half_width: F32, floods_at: F32 }

pub fn strips(road: Road) -> List<Strip> {
  var strips = List<Strip>(), distance: F32 = 0
  floods_at = F32(road.floods_at())
  for k in 1..road.points.size {
    (from, to) = (road.points[k - 1], road.points[k])
    strips.push(Strip { from, to, distance, half_width: road.grade.half_width, floods_at })
    distance += (to.at - from.at).length()
  }

  strips
}

// Strips overlap a little, so that no gap opens at a bend.
pub fn Strip.quad(self, scene: Scene) -> Quad {
  forward = @to.at - @from.at
  side = forward.normalize_or_zero().perpendicular() * (@half_width + 0.15 + scene.pixel)
  Quad { center: @from.at + forward * 0.5, across: forward * 0.51, down: side }
}

pub fn Strip.color_at(self, pixel: Fragment, scene: Scene) -> Rgba {
  offset = pixel.position_2d() - @from.at
  forward = (@to.at - @from.at).normalize_or_zero()
  (along, aside) = (@distance + offset.dot(forward), abs(offset.cross(forward)))
  depth = scene.tide - mix(@from.height, @to.height, pixel.uv.x)

  // A road's edges blink in its last ten minutes, and go dull once it's cut.
  minutes_left = if @floods_at >= F32(network.high_water) { 99 } else { @floods_at - scene.minute }
  alarm = smoothstep(12, 8, minutes_left) * (0.65 + sin(scene.seconds * 5) * 0.35)
  edge = if minutes_left > 0 { tarmac.mix(warning, alarm) } else { tarmac * 0.25 }
  dashes = scene.cover(aside - 0.025) * scene.cover(abs(fract(along * 1.5) - 0.5) / 1.5 - 0.17)
  lines = max(scene.cover(abs(aside - @half_width) - 0.035), dashes * 0.35)
  surface = verge.mix(edge * 0.16, scene.cover(aside - @half_width)).mix(edge * 0.75, lines)

  sunk = smoothstep(0, 0.03, depth)
  surface.mix(drowned, sunk).with_alpha(
    scene.cover(aside - @half_width - 0.12) * mix(1, 0.2 + smoothstep(1.5, 0, depth) * 0.25, sunk)
  )
}
