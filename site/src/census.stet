// Where everybody is as a minute begins.
import ./network { Minute, PlaceId, high_water }
import ./plan { Plan }
import ./rules { arrival, departure, residents_of }

// `at_home` includes those who have no plan.
pub data Census { at_home: Int, moving: Int, sheltered: Int }

pub fn count(plan: Plan, minute: Minute) -> Census {
  // Nobody is ever lost or counted twice.
  claim result.at_home + result.moving + result.sheltered == plan.network.places.sum(residents_of)
  claim result.moving == plan.groups.sum(group => {
    if departure(group) < minute <= arrival(group) { group.people } else { 0 }
  })

  claim result.sheltered
    == plan.groups.sum(group => if arrival(group) < minute { group.people } else { 0 })

  // Nobody is still on the road at high water, so those at home are those who had no plan.
  claim if minute == high_water {
    result.moving == 0 and result.at_home == plan.unplanned.sum()
  }

  var census = Census { at_home: plan.unplanned.sum(), moving: 0, sheltered: 0 }
  for k, group in plan.groups {
    invariant census.at_home + census.moving + census.sheltered
      == plan.unplanned.sum() + plan.groups[..k].sum(counted => counted.people)

    if group.arrives_at() < minute {
      census.sheltered += group.people
    } else if group.leaves_at() < minute {
      census.moving += group.people
    } else {
      census.at_home += group.people
    }
  }

  census
}

pub fn sheltered_at(plan: Plan, shelter: PlaceId, minute: Minute) -> Int {
  require shelter < plan.network.places.size

  claim result == rules.bound_for(plan.groups.filter(group => arrival(group) < minute), shelter)

  // No shelter ever holds more people than it has beds, and by high water all who were booked are
  // in.
  claim result <= plan.network.places[shelter].beds
  claim if minute == high_water { result == plan.beds_taken[shelter] }

  plan.groups.sum(group => if group.shelter == shelter and group.arrives_at() < minute {
    group.people
  } else {
    0
  })
}
