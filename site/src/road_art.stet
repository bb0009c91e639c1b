// Draws the roads and causeways, as many short strips.
import graphics { Fragment }
import shading { Quad, Rgb, Rgba, Vec2, abs, fract, mix, sin, smoothstep, srgb }
import ./drill { Drill }
import ./geometry { distance_to_line }
import ./network { high_water }
import ./roads { Point, Road }
import ./scene { Scene }
import ./tide { Sea }

const paint = srgb(0x8d97a0)
const verge = srgb(0x0d1719)
const concrete = srgb(0xe4dcff)
const mint = srgb(0x3fe0a4)
const warning = srgb(0x62c8ff)
const awash = srgb(0x12568f)
const drowned = srgb(0x06204a)

// This is so long after high water that a road that stays dry never blinks.
const never_cut: F32 = 9999

// `distance` is how far along its road the strip begins. `flow` is 1 on a road that's one-way
// toward its end, -1 on one that's one-way toward its start, and otherwise 0. The whole road
// is cut at `cut_at`. A strip goes under in one piece, at `sinks_at`, with its lower end, or
// there'd be nothing to see on a steep one.
pub data Strip {
  from: Point,
  to: Point,
  distance: F32,
  half_width: F32,
  cut_at: F32,
  sinks_at: F32,
  flow: F32,
  is_causeway: Bool,
}

pub fn strips(drill: Drill) -> List<Strip> {
  var all = List<Strip>()
  for id, road in drill.roads {
    flow: F32 = match drill.works.one_way_toward(id) {
      some(toward) => if toward == road.end { 1 } else { -1 }
      none => 0
    }

    all.append(strips_of(road, drill.works.sea, flow))
  }

  all
}

fn strips_of(road: Road, sea: Sea, flow: F32) -> List<Strip> {
  minute = road.floods_at(sea)
  cut_at = if minute < high_water { F32(minute) } else { never_cut }
  spacing = road.length() / F32(road.points.size - 1)
  List.filled_by(road.points.size - 1, k => Strip {
    from: road.points[k],
    to: road.points[k + 1],
    distance: F32(k) * spacing,
    half_width: road.grade.half_width + abs(flow) * 0.12,
    cut_at,
    sinks_at: F32(sea.floods_at(min(road.points[k].height, road.points[k + 1].height))),
    flow,
    is_causeway: road.grade == :causeway,
  })
}

// Strips overlap a little, so that no gap opens at a bend.
pub fn Strip.quad(self, scene: Scene) -> Quad {
  forward = @to.at - @from.at
  side = forward.normalize_or_zero().perpendicular() * (@half_width + 0.5 + scene.pixel)
  Quad { center: @from.at + forward * 0.5, across: forward * 0.52, down: side }
}

pub fn Strip.is_near(self, at: Vec2) -> Bool {
  distance_to_line(at, @from.at, @to.at) < @half_width + 0.3
}

pub fn Strip.dry_color_at(self, pixel: Fragment, scene: Scene) -> Rgba? {
  if scene.looks_flooded(@sinks_at) { return none }
  (along, aside) = @place_of(pixel)
  (@trim(scene) * 0.6).mix(@surface(along, aside, scene), @deck(aside, scene))
    .with_alpha(@cover(along, aside, scene))
}

// It brings its own water at first, since the ground beside it may not have flooded yet.
pub fn Strip.wet_color_at(self, pixel: Fragment, scene: Scene) -> Rgba? {
  if not scene.looks_flooded(@sinks_at) { return none }
  (along, aside) = @place_of(pixel)
  depth = scene.tide - mix(@from.height, @to.height, pixel.uv.x)
  deep = smoothstep(0.05, 0.4, depth)
  awash.mix(drowned, deep)
    .with_alpha(@cover(along, aside, scene) * mix(1, 0.2 + smoothstep(1.5, 0, depth) * 0.25, deep))
}

// How far along the road a pixel is, and how far from its middle.
fn Strip.place_of(self, pixel: Fragment) -> (F32, F32) {
  offset = pixel.position_2d() - @from.at
  forward = (@to.at - @from.at).normalize_or_zero()
  (@distance + offset.dot(forward), abs(offset.cross(forward)))
}

fn Strip.deck(self, aside: F32, scene: Scene) -> F32 { scene.cover(aside - @half_width - 0.12) }

// A causeway's piers stick out on both sides.
fn Strip.cover(self, along: F32, aside: F32, scene: Scene) -> F32 {
  piers = if @is_causeway {
    scene.cover(max(stripes(along, 1.6) - 0.16, aside - @half_width - 0.42))
  } else {
    0
  }

  max(@deck(aside, scene), piers)
}

fn Strip.surface(self, along: F32, aside: F32, scene: Scene) -> Rgb {
  edges = scene.cover(abs(aside - @half_width) - 0.035 - abs(@flow) * 0.03)
  dashes = scene.cover(max(aside - 0.025, stripes(along, 0.7) - 0.17)) * 0.35
  arrows = scene.cover(
    max(stripes(along * @flow + aside - scene.seconds * 1.2, 1.5) - 0.16, aside - @half_width)
  )
  markings = @markings(scene)
  verge
    .mix(markings * 0.14, scene.cover(aside - @half_width))
    .mix(markings * 0.75, if @flow == 0 { dashes } else { arrows * 0.7 })
    .mix(@trim(scene) * 0.75, edges)
}

// A road's markings go dull once it's cut.
fn Strip.markings(self, scene: Scene) -> Rgb {
  usual = if @is_causeway { concrete } else { paint.mix(mint, abs(@flow)) }
  if scene.minute < @cut_at { usual } else { usual * 0.5 }
}

// Its edges blink in its last ten minutes. The rest doesn't, or it would look like water.
fn Strip.trim(self, scene: Scene) -> Rgb {
  minutes_left = @cut_at - scene.minute
  alarm = smoothstep(12, 8, minutes_left) * (0.65 + sin(scene.seconds * 5) * 0.35)
  @markings(scene).mix(warning, if minutes_left > 0 { alarm } else { 0 })
}

// The distance to the nearest of a row of lines that are `spacing` apart.
fn stripes(along: F32, spacing: F32) -> F32 { abs(fract(along / spacing) - 0.5) * spacing }
