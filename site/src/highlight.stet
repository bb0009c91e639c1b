// Draws a glow under whatever is aimed at, or has its sheet open.
import graphics { Fragment }
import shading { Quad, Rgb, Rgba, Vec2, smoothstep, srgb }
import ./aim { Aim }
import ./drill { Drill }
import ./geometry { distance_to_line }
import ./layout
import ./network { PlaceId }
import ./roads { Road }
import ./site_art { shelter_radius }

const picked_out = srgb(0xe08cff)

pub data Glow { from: Vec2, to: Vec2, radius: F32, color: Rgb }

pub fn glows(drill: Drill, aim: Aim, color: Rgb) -> List<Glow> {
  sites = drill.island.sites
  match aim {
    :site(id) => routes_of(drill, id, color * 0.4) + [at_site(drill, id, color)]
    :road(id) => along(drill.roads[id], color)
    :loose(start, end) => [
      at_site(drill, start, color),
      Glow { from: sites[start].at, to: end, radius: 0.15, color },
    ]
    :joining(start, end) => [
      at_site(drill, start, color),
      at_site(drill, end, color),
      Glow { from: sites[start].at, to: sites[end].at, radius: 0.35, color },
    ]
  }
}

// This is bolder than an aim's glow, since it has to show on a phone and beside that one.
pub fn sheet_glows(drill: Drill, home: PlaceId) -> List<Glow> {
  all = routes_of(drill, home, picked_out * 0.55) + [at_site(drill, home, picked_out)]
  all.map(glow => Glow { ..glow, radius: glow.radius + 0.2 })
}

fn at_site(drill: Drill, id: PlaceId, color: Rgb) -> Glow {
  site = drill.island.sites[id]
  Glow {
    from: site.at,
    to: site.at,
    radius: if site.kind == :hilltop { shelter_radius + 0.3 } else { 1.2 },
    color,
  }
}

fn along(road: Road, color: Rgb) -> List<Glow> {
  List.filled_by(road.points.size - 1, k => Glow {
    from: road.points[k].at,
    to: road.points[k + 1].at,
    radius: road.grade.half_width + 0.3,
    color,
  })
}

// The roads that are booked from a neighborhood, or to a shelter.
fn routes_of(drill: Drill, place: PlaceId, color: Rgb) -> List<Glow> {
  var used = Set<Size>()
  for group in drill.plan.groups {
    if group.home != place and group.shelter != place { continue }
    for leg in group.legs { used.add(layout.road_of(leg.lane)) }
  }

  var found = List<Glow>()
  for road in used { found.append(along(drill.roads[road], color)) }
  found
}

pub fn Glow.quad(self) -> Quad {
  // A stroke needs two different ends to have a direction.
  Quad.stroke(@from, @to + 0.001, @radius + 1.2)
}

pub fn Glow.color_at(self, pixel: Fragment) -> Rgba {
  outside = distance_to_line(pixel.position_2d(), @from, @to) - @radius
  (
    @color * (smoothstep(0.1, -0.05, outside) * 0.7 + smoothstep(1.2, -0.4, outside).powi(2) * 0.4)
  ).opaque()
}
