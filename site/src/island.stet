// An invented island. The same seed always gives the same one.
import random
import ./homes { Neighborhood }
import ./network { PlaceId }
import ./roads { Road }
import ./sites { Site }
import ./terrain { Terrain }

// The hilltops whose shelters are always open.
pub const standing_shelters: List<PlaceId> = [0, 3]

// A site's position in `sites` is its PlaceId.
pub data Island {
  terrain: Terrain,
  sites: List<Site>,
  roads: List<Road>,
  neighborhoods: List<Neighborhood>,
}

pub fn Island.new(seed: Int) -> Island {
  var rng = random.stream(seed, 1)
  terrain = Terrain(seed)
  places = sites.choose(terrain, edit rng)
  laid = roads.lay(terrain, places, edit rng)
  neighborhoods = homes.settle(terrain, places, laid, edit rng)
  Island { terrain, sites: places, roads: laid, neighborhoods }
}

// Whether this site has a shelter that's for the class to open and close.
pub fn Island.has_spare_shelter(self, site: PlaceId) -> Bool {
  site < @sites.size and @sites[site].kind == :hilltop and not standing_shelters.has(site)
}
