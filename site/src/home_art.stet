// Draws the homes. Their windows are lit until their people leave, and those with no plan are
// ringed.
import graphics { Fragment }
import shading {
  Quad, Rgba, Vec2, abs, direction, exp, fract, mix, random, saturate, sin, smoothstep, srgb, vec2,
}
import ./drill { Drill }
import ./geometry { bounds_of }
import ./homes { Home, Neighborhood }
import ./network { Minute }
import ./parties { gone_from }
import ./plan { Plan }
import ./scene { Scene }

const slate = srgb(0x4a5560)
const lamplight = srgb(0xffd9a0)
const drowned = srgb(0x082a5c)
const alarm = srgb(0xff4a5e)

// A home whose people don't all have a plan stays lit, so its `empty_at` is never reached.
pub data Roof { home: Home, shape: F32, empty_at: F32 }

const never_empty: F32 = 9999

pub fn Roof.is_ringed(self) -> Bool { @empty_at == never_empty }

pub fn roofs(drill: Drill) -> List<Roof> {
  drill.island.neighborhoods.flat_map(neighborhood => roofs_in(neighborhood, drill.plan))
}

fn roofs_in(neighborhood: Neighborhood, plan: Plan) -> List<Roof> {
  spec homes = plan.network.places[neighborhood.place].homes
  spec leaving = parties.of_place(plan, neighborhood.place)

  // A home is ringed exactly when some of its own people have no plan.
  claim result.size == neighborhood.homes.size
  claim every k, roof in result {
    identical(roof.home, neighborhood.homes[k])
      and roof.is_ringed() == (gone_from(leaving, k) < homes[k].residents)
  }

  place = neighborhood.place
  emptied_at = parties.emptied_at(plan.network.places[place].homes, parties.of_place(plan, place))
  List.filled_by(neighborhood.homes.size, k => Roof {
    home: neighborhood.homes[k],
    shape: random(place * 100 + k),
    empty_at: dark_at(emptied_at[k]),
  })
}

fn dark_at(emptied_at: Minute?) -> F32 {
  claim (result == never_empty) == (emptied_at is none)

  if emptied_at is some(minute) { F32(minute + 1) } else { never_empty }
}

pub fn Roof.quad(self) -> Quad { Quad.square(@home.at, 1.4) }

// The color is premultiplied, so that the glow round a lit home adds light to the ground.
pub fn Roof.color_at(self, pixel: Fragment, scene: Scene) -> Rgba {
  turn: F32 = if @shape < 0.4 { 1.571 } else { 0 }
  local = (pixel.position_2d() - @home.at).rotate(direction(turn - @home.angle))
  corner = local.abs() - vec2(0.33 + fract(@shape * 7) * 0.12, 0.25)
  walls = scene.cover(max(corner.x, corner.y))
  shadow = smoothstep(0.25, 0, max(corner.x, corner.y)) * 0.45

  lit = saturate(@empty_at - scene.minute)
  sunk = smoothstep(0, 0.2, scene.tide - @home.height)
  pitch = mix(0.55, 1, scene.cover(local.y))
  color = slate.mix(drowned, sunk).mix(lamplight * (0.55 + @shape * 0.5), lit * (1 - sunk * 0.8))
  glow = lamplight * (exp(-local.length_squared() * 3) * lit * 0.05)
  solid = 1 - sunk * (1 - lit) * 0.55
  (color * (pitch * walls * solid) + glow).with_alpha(max(walls, shadow) * solid)
}

pub fn Roof.ring_at(self, pixel: Fragment, scene: Scene) -> Rgba? {
  if not @is_ringed() { return none }
  from_ring = abs((pixel.position_2d() - @home.at).length() - 0.64)
  (alarm * (1.15 + sin(scene.seconds * 3) * 0.25)).with_alpha(scene.cover(from_ring - 0.07))
}

// A wide ring round all of a neighborhood's homes that have no plan, to be seen from afar.
pub data Beacon { at: Vec2, radius: F32 }

pub fn beacons(drill: Drill) -> List<Beacon> {
  drill.island.neighborhoods.filter_map(neighborhood => {
    ringed = roofs_in(neighborhood, drill.plan).filter(roof => roof.is_ringed())
    around(ringed.map(roof => roof.home.at))
  })
}

fn around(spots: [Vec2]) -> Beacon? {
  if spots.is_empty() { return none }
  (low, high) = bounds_of(spots)
  at = low.mix(high, 0.5)
  Beacon { at, radius: (try spots.map(spot => (spot - at).length()).max()) + 1.4 }
}

pub fn Beacon.quad(self) -> Quad { Quad.square(@at, @radius + 3) }

pub fn Beacon.color_at(self, pixel: Fragment, scene: Scene) -> Rgba {
  outside = (pixel.position_2d() - @at).length() - @radius
  pulse = fract(scene.seconds * 0.45)
  ring = scene.cover(abs(outside) - 0.09) * 0.9
  echo = scene.cover(abs(outside - pulse * 2.5) - 0.06) * (1 - pulse).powi(2) * 0.6
  alarm.with_alpha(max(ring, echo) + scene.cover(outside) * exp(min(outside, 0) * 0.9) * 0.09)
}
