// Draws the junctions, and the shelters with a gauge of their beds.
import graphics { Fragment }
import math { tau }
import shading {
  Quad, Rgb, Rgba, Vec2, abs, direction, exp, fract, mix, modulo, random, round, sin, smoothstep,
  sqrt, srgb, step,
}
import ./census
import ./drill { Drill }
import ./network { Minute }
import ./scene { Scene }

const plate = srgb(0x0c1a1c)
const chalk = srgb(0xc9d6d2)
const safe = srgb(0x7dffb0)
const hearth = srgb(0xffe2a8)

pub const shelter_radius: F32 = 2.3
const lantern_spacing: F32 = 0.62

// A dot goes under at `sinks_at`, as a strip of road does. `booked` and `filled` are shares of a
// shelter's beds.
pub data Marker {
  at: Vec2,
  sinks_at: F32,
  is_hilltop: Bool,
  is_open: Bool,
  booked: F32,
  filled: F32,
  people: F32,
}

pub fn markers(drill: Drill, minute: Minute) -> List<Marker> {
  List.filled_by(drill.island.sites.size, id => {
    (site, beds) = (drill.island.sites[id], drill.plan.network.places[id].beds)
    people = if beds > 0 { F32(census.sheltered_at(drill.plan, id, minute)) } else { 0 }
    share = 1 / F32(max(beds, 1))
    Marker {
      at: site.at,
      sinks_at: F32(drill.works.sea.floods_at(site.height)),
      is_hilltop: site.kind == :hilltop,
      is_open: beds > 0,
      booked: F32(drill.plan.beds_taken[id]) * share,
      filled: people * share,
      people,
    }
  })
}

pub fn Marker.quad(self) -> Quad {
  Quad.square(@at, if @is_hilltop { 12 } else { 1.5 })
}

// The color is premultiplied.
pub fn Marker.color_at(self, pixel: Fragment, scene: Scene) -> Rgba {
  offset = pixel.position_2d() - @at
  if not @is_hilltop { return @junction(offset, scene) }

  // A shelter lights up its hill as it fills.
  distance = offset.length()
  warmth = if @is_open { 0.1 + @filled * 0.25 } else { 0 }
  glow =
    hearth * (warmth * exp(-distance * 0.42) * smoothstep(12, 6, distance) + @camp(offset, scene))
  face = if @is_open { @open_face(offset, scene) } else { closed_face(offset, scene) }
  inside = scene.cover(distance - shelter_radius)
  glow.mix(face, inside).with_alpha(inside)
}

// Lanterns spread out from a shelter in rings, over an area that grows with the people in it.
fn Marker.camp(self, offset: Vec2, scene: Scene) -> F32 {
  ring = round(offset.length() / lantern_spacing)
  in_ring = max(ring * 6, 1)
  seat = round(offset.y.atan2(offset.x) / tau * in_ring)
  chance = random((ring * 200 + modulo(seat, in_ring)).to_int_clamped(0, 99_999))
  lantern =
    direction(seat / in_ring * tau) * (ring * lantern_spacing) + direction(chance * 90) * 0.14
  if (ring + chance) * lantern_spacing > camp_radius(@people) { return 0 }
  scene.cover((offset - lantern).length() - 0.1)
    * (0.75 + sin(scene.seconds * 2 + chance * 40) * 0.25)
}

pub fn camp_radius(people: F32) -> F32 { sqrt(shelter_radius * shelter_radius + people / 900) }

fn Marker.junction(self, offset: Vec2, scene: Scene) -> Rgba {
  // It goes under with the ends of its roads, which it would otherwise hide.
  strength: F32 = if scene.looks_flooded(@sinks_at) { 0.12 } else { 1 }
  color = plate.mix(chalk * 0.55, scene.cover(abs(offset.length() - 0.55) - 0.1))
  color.opaque() * (scene.cover(offset.length() - 0.8) * strength)
}

fn Marker.open_face(self, offset: Vec2, scene: Scene) -> Rgb {
  turn = fract(offset.x.atan2(-offset.y) / tau)
  gauge = safe * (0.03 + step(turn, @booked) * 0.13 + step(turn, @filled) * 0.84)
  roof = (abs(offset.x) - offset.y - 1) * 0.7
  house = max(roof, max(abs(offset.x) - mix(1, 0.7, step(0, offset.y)), offset.y - 0.75))
  door = max(abs(offset.x) - 0.2, 0.15 - offset.y)
  plate
    .mix(gauge, scene.cover(abs(offset.length() - 1.8) - 0.25))
    .mix(hearth, scene.cover(max(house, -door)))
}

fn closed_face(offset: Vec2, scene: Scene) -> Rgb {
  dashes = smoothstep(-0.5, 0, sin(offset.x.atan2(offset.y) * 12 + scene.seconds))
  ring = scene.cover(abs(offset.length() - 1.85) - 0.09) * dashes
  arms = offset.abs()
  plus = scene.cover(max(min(arms.x, arms.y) - 0.13, max(arms.x, arms.y) - 0.8))
  plate.mix(chalk * 0.7, max(ring, plus))
}
