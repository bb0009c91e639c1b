// Which home each group's people come from. It's worked out afresh from the plan, since a group
// that's booked later may leave sooner, and then takes the lower homes.
import ./network { Dwelling, Minute, PlaceId }
import ./plan { Plan }

// The people of one group who come from one home. `group` is a position in the plan's groups, and
// `home` in the place's homes. `first` is how many of the group come from lower homes.
pub data Party { group: Size, home: Size, leaves_at: Minute, first: Size, people: Size }
  where people > 0

// How many people have left this home by the end of this minute.
pub spec fn gone_from(parties: [Party], home: Int, minute: Int) -> Int {
  parties.sum(party => if party.home == home and party.leaves_at <= minute {
    party.people
  } else {
    0
  })
}

// A place's parties, in the order in which they leave.
pub fn of_place(plan: Plan, place: PlaceId) -> List<Party> {
  require place < plan.network.places.size

  homes = plan.network.places[place].homes
  var parties = List<Party>(), home = 0, taken = 0
  for group in plan.leaving(place) {
    (leaves_at, everyone) = (plan.groups[group].leaves_at(), plan.groups[group].people)
    var first = 0
    while first < everyone {
      if taken == homes[home].residents or homes[home].floods_at <= leaves_at {
        (home, taken) = (home + 1, 0)
        continue
      }

      people = min(everyone - first, homes[home].residents - taken)
      parties.push(Party { group, home, leaves_at, first, people })
      first += people
      taken += people
    }
  }

  parties
}

// For each home, the minute in which the last of its people leave, or none if some have no plan.
pub fn emptied_at(homes: [Dwelling], parties: [Party]) -> List<Minute?> {
  var gone = List.filled(homes.size, 0), latest: List<Minute> = List.filled(homes.size, 0)
  for party in parties {
    gone[party.home] += party.people
    latest[party.home] = max(latest[party.home], party.leaves_at)
  }

  List.filled_by(homes.size, k => if gone[k] < homes[k].residents { none } else { some(latest[k]) })
}
