// An invented island. The same seed always gives the same one.
import random
import ./roads { Road }
import ./sites { Site }
import ./terrain { Terrain }

// A site's position in `sites` is its PlaceId.
pub data Island { terrain: Terrain, sites: List<Site>, roads: List<Road> }

pub fn Island.new(seed: Int) -> Island {
  var rng = random.stream(seed, 1)
  terrain = Terrain(seed)
  places = sites.choose(terrain, edit rng)
  Island { terrain, roads: roads.lay(terrain, places, edit rng), sites: places }
}
