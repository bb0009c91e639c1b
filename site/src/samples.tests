// A small network for the tests of the rules, and the islands to try them on.
import ./atlas { Chart }
import ./network { Dwelling, Group, Lane, Leg, Minute, Network, Place, high_water }

// Every island that the class plays, and a few others.
pub fn each_seed() -> Int {
  seeds = Chart.all.map(chart => chart.seed) + [1, 2, 3, 4, 5, 6, 7, 8]
  seeds[each(0..seeds.size)]
}

pub fn one_home(residents: Size, floods_at: Minute = high_water) -> Place {
  Place { homes: [Dwelling { residents, floods_at }] }
}

// A village of 100 (place 0) is three minutes from a junction (1), which is two from a shelter with
// 70 beds (2). Lanes 0 and 2 lead uphill, and lanes 1 and 3 lead back.
pub fn village() -> Network {
  Network {
    places: [one_home(100, floods_at: 30), Place {}, Place { beds: 70 }],
    lanes: [
      Lane { start: 0, end: 1, minutes: 3, capacity: 20, floods_at: 10 },
      Lane { start: 1, end: 0, minutes: 3, capacity: 20, floods_at: 10 },
      Lane { start: 1, end: 2, minutes: 2, capacity: 50, floods_at: 180 },
      Lane { start: 2, end: 1, minutes: 2, capacity: 50, floods_at: 180 },
    ],
  }
}

// A group from the village to the shelter. On lane 1 it drives against the usual direction.
pub fn uphill(people: Int, leaves_at: Int, lane: Int = 0) -> Group {
  Group {
    people,
    home: 0,
    shelter: 2,
    legs: [
      Leg { lane, is_reversed: lane == 1, enters: leaves_at, exits: leaves_at + 3 },
      Leg { lane: 2, is_reversed: false, enters: leaves_at + 3, exits: leaves_at + 5 },
    ],
  }
}
