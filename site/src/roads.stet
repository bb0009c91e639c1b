// Lays an island's roads, and works out how long each takes and when it floods.
import math { pi }
import random { Rng }
import shading { Vec2, mix, sin }
import ./network { DrivingTime, Minute, PlaceId }
import ./sites { Site }
import ./terrain { Terrain }
import ./tide { Sea }

// `capacity` is the people that each of a road's two lanes takes in a minute.
pub table Grade | label: Str    | capacity: Size | half_width: F32 {
  narrow        | "Narrow road" | 40             | 0.34
  wide          | "Wide road"   | 70             | 0.46
  main          | "Main road"   | 110            | 0.6
  causeway      | "Causeway"    | 70             | 0.5
}

// Traffic crawls along at 18 kilometers an hour.
const distance_a_minute: F32 = 3

pub data Point { at: Vec2, height: F32 }

// The points are about evenly spaced, and run from `start` to `end`.
pub data Road { start: PlaceId, end: PlaceId, grade: Grade, points: List<Point> }
  where points.size >= 2

pub fn Road.length(self) -> F32 {
  var sum: F32 = 0
  for k in 1..@points.size { sum += (@points[k].at - @points[k - 1].at).length() }
  sum
}

pub fn Road.minutes(self) -> DrivingTime {
  (@length() / distance_a_minute).ceil().to_int_clamped(1, 999)
}

// A road is closed as soon as its lowest point is under water.
pub fn Road.floods_at(self, sea: Sea) -> Minute {
  @points.map(point => sea.floods_at(point.height)).min() else panic("a road has points")
}

// The middle of the right-hand lane, as seen from `start`, or else of the left.
pub fn Road.point_on_lane(self, along: F32, is_right: Bool) -> Vec2 {
  steps = along * F32(@points.size - 1)
  k = steps.to_int_clamped(0, @points.size - 2)
  (from, to) = (@points[k].at, @points[k + 1].at)
  right = (to - from).normalize_or_zero().perpendicular() * (@grade.half_width / 2)
  from.mix(to, steps - F32(k)) + (if is_right { right } else { -right })
}

pub fn Road.joins(self, a: PlaceId, b: PlaceId) -> Bool {
  (@start, @end) == (a, b) or (@start, @end) == (b, a)
}

// Joins each pair of sites that have no third between them, which always links the whole island,
// and then adds a few more roads where the land is dry.
pub fn lay(terrain: Terrain, sites: [Site], edit rng: Rng) -> List<Road> {
  var roads = List<Road>()
  for end in 0..sites.size {
    for start in 0..end {
      (a, b) = (sites[start], sites[end])
      is_needed = not sites.any(other => is_nearer_to_both(other.at, a.at, b.at))
      is_handy = sites.all(other => (other.at - a.at).dot(other.at - b.at) >= 0)
        and terrain.height(a.at.mix(b.at, 0.5)) > 0.5
        and a.kind != :hilltop
        and rng.chance(0.5)
      if is_needed or is_handy {
        points = winding(terrain, a.at, b.at, edit rng)
        roads.push(Road { start, end, grade: grade_between(a, b, edit rng), points })
      }
    }
  }

  roads
}

fn is_nearer_to_both(other: Vec2, a: Vec2, b: Vec2) -> Bool {
  max((other - a).length(), (other - b).length()) < (a - b).length()
}

fn grade_between(a: Site, b: Site, edit rng: Rng) -> Grade {
  if a.kind == :hilltop or b.kind == :hilltop { return :main }
  if rng.chance(0.5) { :wide } else { :narrow }
}

// A road bows and wiggles, and crosses low ground and creeks on a bank that's about a meter high.
fn winding(terrain: Terrain, from: Vec2, to: Vec2, edit rng: Rng) -> List<Point> {
  (bow, wiggle) = (F32(rng.float() - 0.5) * 0.22, F32(rng.float() - 0.5) * 0.12)
  bank = F32(0.8 + rng.float() * 0.6)
  spaced_along(from, to).map(along => {
    aside = sin(along * pi) * bow + sin(along * pi * 2) * wiggle
    at = from.mix(to, along) + (to - from).perpendicular() * aside
    Point { at, height: max(terrain.height(at), bank) }
  })
}

// A causeway runs straight, on piers that climb evenly from one end to the other. So it stays dry
// for as long as both of its ends do.
pub fn causeway(sites: [Site], start: PlaceId, end: PlaceId) -> Road {
  (a, b) = (sites[start], sites[end])
  points = spaced_along(a.at, b.at)
    .map(along => Point { at: a.at.mix(b.at, along), height: mix(a.height, b.height, along) })
  Road { start, end, grade: :causeway, points }
}

// A causeway's length, rounded up to a hundred meters, which is one unit of the map.
pub fn causeway_meters(from: Vec2, to: Vec2) -> Size {
  (from - to).length().ceil().to_int_clamped(1, 999) * 100
}

// Fractions from 0 to 1, one for each hundred meters or so of the way.
fn spaced_along(from: Vec2, to: Vec2) -> List<F32> {
  steps = (to - from).length().to_int_clamped(1, 999)
  List.filled_by(steps + 1, k => F32(k) / F32(steps))
}
