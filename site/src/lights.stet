// The streams of lights, each of which is ten people on their way to a shelter.
import graphics { Fragment }
import shading { Quad, Rgba, Vec2, exp, random, saturate, smoothstep, srgb }
import ./drill { Drill }
import ./homes { Home }
import ./network { Group }
import ./parties
import ./road_art { Strip }
import ./scene { Scene }

const people_each = 10
const tail_minutes: F32 = 0.22
const glow_radius: F32 = 1.9

const amber = srgb(0xffb347)
const mint = srgb(0x6dffc4)

pub data Light { at: Vec2, tail: Vec2, is_reversed: Bool, is_on_its_road: Bool }

// A light's route is dry, but the way there from its door may cross a road that isn't. `strips`
// are the drill's.
pub fn shown(drill: Drill, strips: [Strip], scene: Scene) -> List<Light> {
  flooded = strips.filter(strip => scene.looks_flooded(strip.sinks_at))
  at_minute(drill, scene.minute)
    .filter(light => light.is_on_its_road or not flooded.any(strip => strip.is_near(light.at)))
}

pub fn at_minute(drill: Drill, minute: F32) -> List<Light> {
  var lights = List<Light>()
  for neighborhood in drill.island.neighborhoods {
    for party in parties.of_place(drill.plan, neighborhood.place) {
      (group, home) = (drill.plan.groups[party.group], neighborhood.homes[party.home])
      if F32(group.leaves_at()) < minute < F32(group.arrives_at() + 1) {
        for person in party.first..party.first + party.people by people_each {
          if light_of(drill, group, person, home, minute) is some(light) { lights.push(light) }
        }
      }
    }
  }

  lights
}

// A group's people set out one after another through its minute, so each runs a little late.
fn light_of(drill: Drill, group: Group, person: Int, home: Home, minute: F32) -> Light? {
  seed = (group.home * 200 + group.leaves_at()) * 200 + person
  time = minute - (F32(person) + random(seed) * 9) / F32(group.people + 9)
  (at, is_reversed) = try position(drill, group, home, time)
  (tail, _) = position(drill, group, home, time - tail_minutes) else (home.at, false)
  sway = shading.vec2(random(seed + 1) - 0.5, random(seed + 2) - 0.5) * 0.22
  Light {
    at: at + sway,
    tail: tail + sway,
    is_reversed,
    is_on_its_road: time >= F32(group.leaves_at() + 1),
  }
}

// Where the head of a group is, and whether that's in a reversed lane. In its first minute it's
// still finding its way from the door to the road.
fn position(drill: Drill, group: Group, home: Home, time: F32) -> (Vec2, Bool)? {
  leg = try group.legs.first_where(one => F32(one.enters) <= time < F32(one.exits))
  progress = (time - F32(leg.enters)) / F32(leg.exits - leg.enters)
  on_road = drill.point_on_lane(leg.lane, if leg.is_reversed { 1 - progress } else { progress })
  (home.at.mix(on_road, smoothstep(0, 1, time - F32(group.leaves_at()))), leg.is_reversed)
}

pub fn Light.quad(self) -> Quad { Quad.square(@at, glow_radius) }

pub fn Light.color_at(self, pixel: Fragment, scene: Scene) -> Rgba {
  (offset, trail) = (pixel.position_2d() - @at, @tail - @at)
  behind = saturate(offset.dot(trail) / (trail.length_squared() + 0.0001))
  core =
    scene.cover((offset - trail * behind).length() - 0.11 * (1 - behind)) * (1 - behind).powi(2)
  halo = exp(-offset.length() * 2.4) * smoothstep(glow_radius, 0.8, offset.length())
  hue = if @is_reversed { mint } else { amber }
  ((hue + 0.25) * core + hue * (halo * 0.16)).opaque()
}
