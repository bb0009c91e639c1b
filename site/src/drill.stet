// One run of the evacuation: an island, and the plan for it.
import ./island { Island }
import ./network { Lane, Network, Place }
import ./plan { Plan }
import ./planner
import ./roads { Road }
import ./tide

// The first hilltops have large shelters that are always open.
const standing_shelters = 2
const standing_beds = 24_000

// Lanes 2k and 2k + 1 of the plan's network are the two sides of road k.
pub type Drill { pub readonly island: Island, pub readonly plan: Plan }

pub fn Drill.new(take island: Island) -> Drill {
  var plan = Plan(Network { places: places_of(island), lanes: island.roads.flat_map(lanes_of) })
  planner.complete(edit plan, 0)
  Drill { island, plan }
}

fn places_of(island: Island) -> List<Place> {
  var places = List.filled(island.sites.size, Place {})
  for hilltop in 0..standing_shelters { places[hilltop].beds = standing_beds }
  for neighborhood in island.neighborhoods {
    places[neighborhood.place] = Place {
      residents: neighborhood.residents(),
      floods_at: tide.floods_at(neighborhood.homes[0].height),
    }
  }

  places
}

fn lanes_of(road: Road) -> List<Lane> {
  outward = Lane {
    start: road.start,
    end: road.end,
    minutes: road.minutes(),
    capacity: road.grade.capacity,
    floods_at: road.floods_at(),
  }

  [outward, Lane { ..outward, start: road.end, end: road.start }]
}
