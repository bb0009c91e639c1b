// Where everybody is as a minute begins.
import ./network { Minute, PlaceId }
import ./plan { Plan }

// `at_home` includes those who have no plan.
pub data Census { at_home: Int, moving: Int, sheltered: Int }

pub fn count(plan: Plan, minute: Minute) -> Census {
  // Nobody is ever lost or counted twice.
  claim result.at_home + result.moving + result.sheltered
    == plan.network.places.sum(place => place.residents)
  claim result.moving == plan.groups.sum(group => {
    if group.leaves_at() < minute <= group.arrives_at() { group.people } else { 0 }
  })

  claim result.sheltered
    == plan.groups.sum(group => if group.arrives_at() < minute { group.people } else { 0 })

  var census = Census { at_home: plan.unplanned.sum(), moving: 0, sheltered: 0 }
  for k, group in plan.groups {
    invariant census.at_home + census.moving + census.sheltered
      == plan.unplanned.sum() + plan.groups[..k].sum(counted => counted.people)

    if group.arrives_at() < minute {
      census.sheltered += group.people
    } else if group.leaves_at() < minute {
      census.moving += group.people
    } else {
      census.at_home += group.people
    }
  }

  census
}

pub fn sheltered_at(plan: Plan, shelter: PlaceId, minute: Minute) -> Int {
  require shelter < plan.network.places.size

  // No shelter ever holds more people than it has beds.
  claim result <= plan.network.places[shelter].beds

  plan.groups.sum(group => if group.shelter == shelter and group.arrives_at() < minute {
    group.people
  } else {
    0
  })
}
