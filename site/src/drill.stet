// One run of the evacuation: an island, and the plan for it.
import shading { Vec2 }
import ./island { Island }
import ./network { Lane, LaneId, Network, Place }
import ./plan { Plan }
import ./planner
import ./roads { Road }
import ./tide

// The first hilltops have large shelters that are always open.
const standing_shelters = 2
const standing_beds = 24_000

// Lanes 2k and 2k + 1 of the plan's network are the two sides of road k.
pub type Drill { pub readonly island: Island, pub readonly plan: Plan }

pub fn Drill.new(take island: Island) -> Drill {
  var plan = Plan(Network { places: places_of(island), lanes: island.roads.flat_map(lanes_of) })
  planner.complete(edit plan, 0)
  Drill { island, plan }
}

// `along` runs from 0 at the lane's start to 1 at its end.
pub fn Drill.point_on_lane(self, lane: LaneId, along: F32) -> Vec2 {
  is_right = lane % 2 == 0
  @island.roads[lane / 2].point_on_lane(if is_right { along } else { 1 - along }, is_right)
}

fn places_of(island: Island) -> List<Place> {
  var places = List.filled(island.sites.size, Place {})
  for hilltop in 0..standing_shelters { places[hilltop].beds = standing_beds }
  for neighborhood in island.neighborhoods {
    places[neighborhood.place] = Place {
      residents: neighborhood.residents(),
      floods_at: tide.floods_at(neighborhood.homes[0].height),
    }
  }

  places
}

fn lanes_of(road: Road) -> List<Lane> {
  outward = Lane {
    start: road.start,
    end: road.end,
    minutes: road.minutes(),
    capacity: road.grade.capacity,
    floods_at: road.floods_at(),
  }

  [outward, Lane { ..outward, start: road.end, end: road.start }]
}
