// An invented island. The same seed always gives the same one.
import random
import ./homes { Neighborhood }
import ./roads { Road }
import ./sites { Site }
import ./terrain { Terrain }

// A site's position in `sites` is its PlaceId.
pub data Island {
  terrain: Terrain,
  sites: List<Site>,
  roads: List<Road>,
  neighborhoods: List<Neighborhood>,
}

pub fn Island.new(seed: Int) -> Island {
  var rng = random.stream(seed, 1)
  terrain = Terrain(seed)
  places = sites.choose(terrain, edit rng)
  laid = roads.lay(terrain, places, edit rng)
  neighborhoods = homes.settle(terrain, places, laid, edit rng)
  Island { terrain, sites: places, roads: laid, neighborhoods }
}
