// Chooses where an island's hilltops, neighborhoods and junctions are.
import random { Rng }
import shading { Vec2, direction, vec2 }
import ./terrain { Terrain, extent }
import ./tide { Sea }

pub type Kind = hilltop | neighborhood | junction

// A junction has no name.
pub data Site { kind: Kind, at: Vec2, height: F32, name: Text = "" }

const spacing: F32 = 13

const hill_names = [
  "Beacon Hill", "Kestrel Tor", "Chapel Down", "Gorse Knoll", "Windmill Top", "Raven Law",
]

const neighborhood_names = [
  "Saltings", "Eelmarsh", "Cockle Bay", "Netherwick", "Samphire", "Osier End",
  "Tern Quay", "Dunlin", "Reedham", "Withy Cross", "Mussel Row", "Fleet Green",
]

// The hilltops come first, then the neighborhoods, and then the junctions.
pub fn choose(terrain: Terrain, edit rng: Rng) -> List<Site> {
  var sites = List<Site>()
  for k, hill in terrain.hills {
    sites.push(Site {
      kind: :hilltop,
      at: hill.at,
      height: terrain.height(hill.at),
      name: hill_names[k],
    })
  }

  spots = List.filled_by(1500, _ => (vec2(F32(rng.float()), F32(rng.float())) - 0.5) * extent)
  var names: List<Str> = neighborhood_names[..].map(name => name)
  rng.shuffle(edit names)

  // Each neighborhood goes as far as it can from the hills and from the others.
  plots = spots.filter(spot => has_room_for_homes(terrain, spot))
  for name in names {
    at = plots.max_by(plot => distance_to_nearest(sites, plot)) else break
    sites.push(Site { kind: :neighborhood, at, height: terrain.height(at), name })
  }

  for at in spots {
    height = terrain.height(at)
    if 1 < height < 6 and distance_to_nearest(sites, at) > spacing {
      sites.push(Site { kind: :junction, at, height })
    }
  }

  sites
}

fn has_room_for_homes(terrain: Terrain, at: Vec2) -> Bool {
  highest = Sea.usual.highest()
  1.5 < terrain.height(at) < highest - 0.8 and every k in 0..7 {
    1.1 < terrain.height(at + direction(F32(k) * 0.9) * 3.5) < highest
  }
}

fn distance_to_nearest(sites: [Site], at: Vec2) -> F32 {
  var nearest: F32 = 1000
  for site in sites { nearest = min(nearest, (site.at - at).length()) }
  nearest
}
