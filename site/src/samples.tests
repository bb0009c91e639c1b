// A small network for the tests of the rules, and the islands to try them on.
import random { Rng }
import shading { Vec2, vec2 }
import ./atlas { Chart }
import ./drill { Drill }
import ./island { Island }
import ./network { Dwelling, Group, Lane, Leg, Minute, Network, Place, PlaceId, high_water }
import ./orders { Orders }
import ./works { Work }

// The hilltops, which have the same numbers on every island.
pub const beacon_hill = 0
pub const kestrel_tor = 1
pub const chapel_down = 2
pub const gorse_knoll = 3
pub const windmill_top = 4
pub const raven_law = 5

pub const hilltops: List<PlaceId> = [
  beacon_hill,
  kestrel_tor,
  chapel_down,
  gorse_knoll,
  windmill_top,
  raven_law,
]

pub const spare_hilltops: List<PlaceId> = [kestrel_tor, chapel_down, windmill_top, raven_law]

// Some of Holmsea's neighborhoods.
pub const samphire = 6
pub const withy_cross = 7
pub const mussel_row = 8
pub const tern_quay = 9
pub const fleet_green = 11
pub const reedham = 12
pub const dunlin = 14
pub const osier_end = 15
pub const netherwick = 16
pub const cockle_bay = 17

// Some of Holmsea's junctions, each by a place that it has a road to.
pub const raven_law_junction = 18
pub const kestrel_tor_junction = 19
pub const samphire_junction = 21
pub const cockle_bay_junction = 22
pub const reedham_junction = 24
pub const gorse_knoll_junction = 25
pub const tern_quay_junction = 28
pub const mussel_row_junction = 29

// A point off Holmsea's coast.
pub const open_sea = vec2(-55, -45)

pub fn road_between(drill: Drill, a: PlaceId, b: PlaceId) -> Size {
  drill.roads.find_where(road => road.joins(a, b)) else panic("no such road")
}

// The work that makes the road between two sites one-way.
pub fn one_way_from(drill: Drill, from: PlaceId, toward: PlaceId) -> Work {
  :one_way(road_between(drill, from, toward), toward)
}

// One of the class's islands, with no works.
pub fn drill_on(chart: Chart) -> Drill { Drill(Island(chart.seed)) }

// The drill that the page begins with.
pub fn holmsea() -> Drill { drill_on(:holmsea) }

// A point halfway along one of Holmsea's roads.
pub fn on_road(a: PlaceId, b: PlaceId) -> Vec2 {
  drill = holmsea()
  drill.roads[road_between(drill, a, b)].point_on_lane(0.5, true)
}

pub fn each_chart() -> Chart { Chart.all[each(0..Chart.all.size)] }

// Every island that the class plays, and a few others.
pub fn each_seed() -> Int {
  seeds = Chart.all.map(chart => chart.seed) + [1, 2, 3, 4, 5, 6, 7, 8]
  seeds[each(0..seeds.size)]
}

pub fn one_home(residents: Size, floods_at: Minute = high_water) -> Place {
  Place { homes: [Dwelling { residents, floods_at }] }
}

// A village of 100 (place 0) is three minutes from a junction (1), which is two from a shelter with
// 70 beds (2). Lanes 0 and 2 lead uphill, and lanes 1 and 3 lead back.
pub fn village() -> Network {
  Network {
    places: [one_home(100, floods_at: 30), Place {}, Place { beds: 70 }],
    lanes: [
      Lane { start: 0, end: 1, minutes: 3, capacity: 20, floods_at: 10 },
      Lane { start: 1, end: 0, minutes: 3, capacity: 20, floods_at: 10 },
      Lane { start: 1, end: 2, minutes: 2, capacity: 50, floods_at: 180 },
      Lane { start: 2, end: 1, minutes: 2, capacity: 50, floods_at: 180 },
    ],
  }
}

// A group from the village to the shelter. On lane 1 it drives against the usual direction.
pub fn uphill(people: Int, leaves_at: Int, lane: Int = 0) -> Group {
  Group {
    people,
    home: 0,
    shelter: 2,
    legs: [
      Leg { lane, is_reversed: lane == 1, enters: leaves_at, exits: leaves_at + 3 },
      Leg { lane: 2, is_reversed: false, enters: leaves_at + 3, exits: leaves_at + 5 },
    ],
  }
}

// Homes of a hundred that flood in these minutes (place 0), and one dry lane that takes 20 a minute
// to a shelter (1).
pub fn hamlet(floods: [Minute]) -> Network {
  Network {
    places: [
      Place { homes: floods.map(floods_at => Dwelling { residents: 100, floods_at }) },
      Place { beds: 1000 },
    ],
    lanes: [Lane { start: 0, end: 1, minutes: 3, capacity: 20, floods_at: high_water }],
  }
}

pub type Few = Int where 0 <= it <= 40

// The sizes and flood times of a generated place's homes.
pub type Homes = List<(Few, Minute)> where it.size <= 4

pub fn dwellings(homes: Homes) -> List<Dwelling> {
  homes
    .map(((size, floods_at)) => Dwelling { residents: size * 3 + 1, floods_at })
    .sorted_by(home => home.floods_at)
}

// On Holmsea, both of Fleet Green's roads lead inward until 18:50, so its lowest home floods with
// its people in it, and the next nine are emptied.
pub fn fleet_green_held_back() -> Drill {
  bare = holmsea()
  bare
    .toggled(one_way_from(bare, dunlin, fleet_green), 0)
    .toggled(one_way_from(bare, raven_law_junction, fleet_green), 0)
    .revised(bare.works, 50)
}

// Either order, both or neither, for any neighborhood.
pub fn random_orders(drill: Drill, edit rng: Rng) -> (Size, Orders) {
  homes = drill.island.neighborhoods
  open = hilltops.filter(id => drill.plan.network.places[id].beds > 0)
  home = homes[rng.below(homes.size)].place
  var orders = Orders {}
  if rng.below(2) == 0 { orders.wait_until = 1 + rng.below(90) }
  if rng.below(2) == 0 { orders.only_to = open[rng.below(open.size)] }
  (home, orders)
}
