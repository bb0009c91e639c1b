// Turns the class's works, and the island that they're on, into the whole numbers that the plan is
// made of.
import ./homes { Home, Neighborhood, residents_each }
import ./island { Island, standing_shelters }
import ./network { Dwelling, Lane, LaneId, Network, Place, PlaceId }
import ./roads { Road }
import ./tide { Sea }
import ./works { Work, Works }

// The shelters that are always open are larger than those that the class may open.
pub const standing_beds = 24_000
pub const opened_beds = 8000

// The island's own roads, and then the causeways.
pub fn roads_of(works: Works) -> List<Road> { roads_with(works.island, works.all) }

// This isn't given the orders, so they can't change a road.
fn roads_with(island: Island, works: [Work]) -> List<Road> {
  var all = island.roads
  for work in works {
    if work is :causeway(start, end) { all.push(roads.causeway(island.sites, start, end)) }
  }

  all
}

// Lane 2k is the side of road k that leads out, from its start to its end, and 2k + 1 leads back.
// The claims here count for themselves, and other code asks these three.
pub fn lanes_of(road: Size) -> (LaneId, LaneId) { (road * 2, road * 2 + 1) }

pub fn road_of(lane: LaneId) -> Size { lane / 2 }

pub fn leads_out(lane: LaneId) -> Bool { lane % 2 == 0 }

pub fn network_of(works: Works) -> Network {
  spec all = roads_of(works)
  claim result.lanes.size == all.size * 2
  claim every id, road in all {
    is_side_of(road, works.sea, result.lanes[id * 2], road.start, road.end)
      and is_side_of(road, works.sea, result.lanes[id * 2 + 1], road.end, road.start)
  }

  // The class gets the reversed lanes and the beds that it has paid for, and no others.
  claim is_signed_by(works, result)
  claim result.places.size == works.island.sites.size
  claim every id, place in result.places {
    place.beds
      == (if standing_shelters.has(id) {
        standing_beds
      } else if works.all.has(:shelter(id)) {
        opened_beds
      } else {
        0
      })
  }

  // Each place has its own homes, and the orders that the class gave it.
  claim bare_places(works.island, works.sea) returns _
  claim every id, place in result.places {
    place.homes == bare_places(works.island, works.sea)[id].homes
      and place.orders == works.orders[id]
  }

  // Each home floods when the sea, as it's set, reaches its height.
  claim every id, place in result.places {
    are_flooded_by(works.sea, homes_at(works.island.neighborhoods, id), place.homes)
  }

  // No work puts a bed on the low ground.
  claim every id, place in result.places {
    place.beds == 0 or standing_shelters.has(id) or works.island.sites[id].kind == :hilltop
  }

  var lanes = List<Lane>()
  for id, road in roads_of(works) {
    toward = works.one_way_toward(id)
    lanes.push(lane_of(road, works.sea, road.start, road.end, toward))
    lanes.push(lane_of(road, works.sea, road.end, road.start, toward))
  }

  Network { places: places_of(works), lanes }
}

pub spec fn is_signed_by(works: Works, network: Network) -> Bool {
  every id, lane in network.lanes { lane.is_reversed == is_one_way(works, id, lane.start) }
}

// Whether a work makes this lane's road one-way toward this place.
pub spec fn is_one_way(works: Works, lane: LaneId, toward: Int) -> Bool {
  works.all.has(:one_way(lane / 2, toward))
}

pub spec fn homes_at(neighborhoods: [Neighborhood], place: Int) -> [Home] {
  last = neighborhoods.last() else return []
  if last.place == place {
    last.homes
  } else {
    homes_at(neighborhoods[..neighborhoods.size - 1], place)
  }
}

pub spec fn are_flooded_by(sea: Sea, drawn: [Home], homes: [Dwelling]) -> Bool {
  homes.size == drawn.size and every k, home in homes {
    home.residents == residents_each and home.floods_at == sea.floods_at(drawn[k].height)
  }
}

spec fn is_side_of(road: Road, sea: Sea, lane: Lane, start: Int, end: Int) -> Bool {
  (lane.start, lane.end) == (start, end)
    and lane.minutes == road.minutes()
    and lane.capacity == road.grade.capacity
    and lane.floods_at == road.floods_at(sea)
}

fn lane_of(road: Road, sea: Sea, start: PlaceId, end: PlaceId, one_way_toward: PlaceId?) -> Lane {
  Lane {
    start,
    end,
    minutes: road.minutes(),
    capacity: road.grade.capacity,
    floods_at: road.floods_at(sea),
    is_reversed: one_way_toward == start,
  }
}

fn places_of(works: Works) -> List<Place> {
  var places = bare_places(works.island, works.sea)
  for work in works.all {
    if work is :shelter(hilltop) { places[hilltop].beds = opened_beds }
  }

  for hilltop in standing_shelters { places[hilltop].beds = standing_beds }
  for id, orders in works.orders { places[id].orders = orders }
  places
}

fn bare_places(island: Island, sea: Sea) -> List<Place> {
  claim result.size == island.sites.size and every place in result { place.beds == 0 }
  claim every id, place in result {
    are_flooded_by(sea, homes_at(island.neighborhoods, id), place.homes)
  }

  var places = List.filled(island.sites.size, Place {})
  for neighborhood in island.neighborhoods {
    places[neighborhood.place].homes = neighborhood.homes.map(home => Dwelling {
      residents: residents_each,
      floods_at: sea.floods_at(home.height),
    })
  }

  places
}
