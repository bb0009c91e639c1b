// Lays out the blocks of homes in each neighborhood.
import random { Rng }
import shading { Vec2, direction, vec2 }
import ./network { PlaceId }
import ./roads { Road }
import ./sites { Site }
import ./terrain { Terrain }

pub const residents_each = 100

// The homes in each neighborhood, which come to 600.
const counts = [70, 64, 60, 56, 52, 50, 48, 46, 42, 40, 38, 34]

const plot_size: F32 = 1.3

pub data Home { at: Vec2, height: F32, angle: F32 }

// The homes are in order of height, and the lowest are the first to be emptied.
pub data Neighborhood { place: PlaceId, homes: List<Home> } where homes.size > 0

pub fn settle(terrain: Terrain, sites: [Site], roads: [Road], edit rng: Rng) -> List<Neighborhood> {
  var unused: List<Int> = counts[..].map(count => count), neighborhoods = List<Neighborhood>()
  rng.shuffle(edit unused)
  for place, site in sites {
    if site.kind != :neighborhood { continue }
    count = unused.pop() else panic("there's a count for each neighborhood")
    var homes = best_plots(terrain, site.at, roads, edit rng)
    homes.truncate(count)
    neighborhoods.push(Neighborhood { place, homes: homes.sorted_by(home => home.height) })
  }

  neighborhoods
}

// The plots of a street grid that are clear of the roads. People like to be near the middle of
// town, and dislike ground that's much lower than it.
fn best_plots(terrain: Terrain, middle: Vec2, roads: [Road], edit rng: Rng) -> List<Home> {
  roadside = roads.flat_map(road => road.points.filter(point => (point.at - middle).length() < 16))
  (angle, level) = (F32(rng.float()) * 3, terrain.height(middle))
  var rated = List<(F32, Home)>()
  for row in -8..=8 {
    for column in -8..=8 {
      at = middle + vec2(F32(column), F32(row)).rotate(direction(angle)) * plot_size
      if roadside.any(point => (point.at - at).length() < 1.1) { continue }
      height = terrain.height(at)
      dislike = (at - middle).length() + max(level - 0.35 - height, 0) * 14 + max(height - 4, 0) * 4
      rated.push((dislike + F32(rng.float()) * 1.5, Home { at, height, angle }))
    }
  }

  rated.sorted_by(plot => plot.0).map(plot => plot.1)
}
