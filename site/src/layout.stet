// Turns the class's works, and the island that they're on, into the whole numbers that the plan is
// made of.
import ./network { Lane, Network, Place, PlaceId }
import ./roads { Road }
import ./tide
import ./works { Works }

// Two hilltops have large shelters that are always open, and the class may open smaller ones.
pub const standing_shelters: List<PlaceId> = [0, 3]
pub const standing_beds = 24_000
pub const opened_beds = 8000

// The island's own roads, and then the causeways.
pub fn roads_of(works: Works) -> List<Road> {
  var all = works.island.roads
  for work in works.all {
    if work is :causeway(start, end) { all.push(roads.causeway(works.island.sites, start, end)) }
  }

  all
}

// Lane 2k is the side of road k that leads from its start to its end, and 2k + 1 leads back.
pub fn network_of(works: Works) -> Network {
  var lanes = List<Lane>()
  for id, road in roads_of(works) {
    toward = works.one_way_toward(id)
    lanes.push(lane_of(road, road.start, road.end, toward))
    lanes.push(lane_of(road, road.end, road.start, toward))
  }

  Network { places: places_of(works), lanes }
}

fn lane_of(road: Road, start: PlaceId, end: PlaceId, one_way_toward: PlaceId?) -> Lane {
  Lane {
    start,
    end,
    minutes: road.minutes(),
    capacity: road.grade.capacity,
    floods_at: road.floods_at(),
    is_reversed: one_way_toward == start,
  }
}

fn places_of(works: Works) -> List<Place> {
  var places = List.filled(works.island.sites.size, Place {})
  for work in works.all {
    if work is :shelter(hilltop) { places[hilltop].beds = opened_beds }
  }

  for hilltop in standing_shelters { places[hilltop].beds = standing_beds }
  for neighborhood in works.island.neighborhoods {
    places[neighborhood.place] = Place {
      residents: neighborhood.residents(),
      floods_at: tide.floods_at(neighborhood.homes[0].height),
    }
  }

  places
}
