// What the pointer or the keys are aimed at on the map, and the work that could be done there.
import shading { Vec2 }
import ./drill { Drill }
import ./geometry { distance_to_line }
import ./network { PlaceId }
import ./roads { Road }
import ./site_art { shelter_radius }
import ./sites { Site }
import ./works { Work }

// A causeway that's being drawn is `loose` until its end comes near a site, and is then `joining`.
pub type Aim =
  | site(PlaceId)
  | road(Size)
  | loose(start: PlaceId, end: Vec2)
  | joining(start: PlaceId, end: PlaceId)

// How near the end of a causeway has to be to a site to snap to it.
const snap: F32 = 5

// `reach` is how far off the pointer may be. Sites lie on top of roads.
pub fn at_point(drill: Drill, at: Vec2, reach: F32) -> Aim? {
  if site_near(drill, at, reach) is some(site) { return :site(site) }
  (road, distance) = nearest(drill.roads.map(one => distance_to_road(one, at)))
  if distance < reach { :road(road) } else { none }
}

pub fn drawing_from(drill: Drill, start: PlaceId, at: Vec2) -> Aim {
  if site_near(drill, at, snap) is some(end) and end != start {
    :joining(start, end)
  } else {
    :loose(start, at)
  }
}

pub fn nearest_to(drill: Drill, at: Vec2) -> Aim {
  sites_and_roads(drill).min_by(one => (one.position(drill) - at).length())
    else panic("an island has sites")
}

// Where an arrow key leads, which is to the nearest thing that's within 45 degrees of it. Distance
// is the sum of the ways across and down, so that some arrow always gets nearer to any goal.
pub fn Aim.step(self, drill: Drill, arrow: Vec2) -> Aim {
  from = @position(drill)
  stops = if @drawn_from() is some(start) {
    drill.island.sites.map(site => drawing_from(drill, start, site.at))
  } else {
    sites_and_roads(drill)
  }

  ahead = stops
    .map(stop => (stop, stop.position(drill) - from))
    .filter(((stop, offset)) => stop != self and offset.dot(arrow) >= offset.cross(arrow).abs())
  (next, _) = ahead.min_by(((_, offset)) => offset.x.abs() + offset.y.abs()) else return self
  next
}

fn sites_and_roads(drill: Drill) -> List<Aim> {
  List.filled_by(drill.island.sites.size, id => Aim.site(id))
    + List.filled_by(drill.roads.size, id => Aim.road(id))
}

// Where the causeway begins, if one is being drawn.
pub fn Aim.drawn_from(self) -> PlaceId? {
  match self {
    :loose(start, _) | :joining(start, _) => start
    :site(_) | :road(_) => none
  }
}

// Where a causeway begins, if one is being drawn or could be from here.
pub fn Aim.causeway_start(self) -> PlaceId? {
  if self is :site(id) { id } else { @drawn_from() }
}

pub fn Aim.work(self, drill: Drill) -> Work? {
  match self {
    :site(id) if drill.island.has_spare_shelter(id) => :shelter(id)
    :road(id) => drill.work_on_road(id)
    :joining(start, end) => drill.causeway_between(start, end)
    else => none
  }
}

// The neighborhood whose sheet would open.
pub fn Aim.home(self, drill: Drill) -> PlaceId? {
  if self is :site(id) and drill.island.sites[id].kind == :neighborhood { id } else { none }
}

pub fn Aim.position(self, drill: Drill) -> Vec2 {
  match self {
    :site(id) | :joining(_, id) => drill.island.sites[id].at
    :road(id) => drill.roads[id].point_on_lane(0.5, true)
    :loose(_, end) => end
  }
}

// Where one would aim to build this work.
pub fn Aim.of_work(work: Work) -> Aim {
  match work {
    :shelter(hilltop) => :site(hilltop)
    :one_way(road, _) => :road(road)
    :causeway(start, end) => :joining(start, end)
  }
}

fn site_near(drill: Drill, at: Vec2, reach: F32) -> PlaceId? {
  (site, distance) = nearest(drill.island.sites.map(one => distance_to_site(one, at)))
  if distance < reach { site } else { none }
}

fn nearest(distances: [F32]) -> (Size, F32) {
  var best = 0
  for k, distance in distances {
    if distance < distances[best] { best = k }
  }

  (best, distances[best])
}

fn distance_to_site(site: Site, at: Vec2) -> F32 {
  (site.at - at).length() - (if site.kind == :hilltop { shelter_radius - 0.8 } else { 0.4 })
}

fn distance_to_road(road: Road, at: Vec2) -> F32 {
  var least: F32 = 1000
  for k in 1..road.points.size {
    least = min(least, distance_to_line(at, road.points[k - 1].at, road.points[k].at))
  }

  least
}
