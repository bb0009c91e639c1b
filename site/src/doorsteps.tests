// A slow model of who leaves which home, written from the words of the rule.
import ./homes { Neighborhood }
import ./network { Dwelling, Group, PlaceId, high_water }
import ./tide { Sea }

// Each home's residents and flood time, going by the heights that are drawn.
pub fn homes_of(neighborhood: Neighborhood, sea: Sea = :usual) -> List<Dwelling> {
  neighborhood.homes.map(home => Dwelling { residents: 100, floods_at: sea.floods_at(home.height) })
}

// How many people leave the place in each minute.
pub fn leaving_by_minute(groups: [Group], place: PlaceId) -> List<Int> {
  var leaving = List.filled(high_water, 0)
  for group in groups {
    if group.home == place { leaving[group.leaves_at()] += group.people }
  }

  leaving
}

// For each home, lowest first, how many of its people leave in each minute. It's none if someone
// who leaves has no dry home to come from.
pub fn move_out(homes: [Dwelling], leaving: [Int]) -> List<List<Int>>? {
  var inside = homes.map(home => Int(home.residents))
  var moved = List.filled(homes.size, List.filled(high_water, 0))
  for minute, people in leaving {
    var wanted = people
    for k, home in homes {
      if minute >= home.floods_at { continue }
      moved[k][minute] = min(wanted, inside[k])
      inside[k] -= moved[k][minute]
      wanted -= moved[k][minute]
    }

    if wanted > 0 { return none }
  }

  moved
}

pub fn can_spare(homes: [Dwelling], take leaving: List<Int>, people: Int, minute: Int) -> Bool {
  leaving[minute] += people
  move_out(homes, leaving) is not none
}
