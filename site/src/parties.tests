import ./doorsteps
import ./drill { Drill }
import ./island { Island }
import ./network { high_water }
import ./samples { each_seed, uphill, village }

test "a group that's booked later but leaves sooner comes from the lower home" {
  var network = village()
  network.places[0].homes = List.filled(3, Dwelling { residents: 25, floods_at: 30 })
  var plan = Plan(network)
  for (people, minute) in [(20, 4), (15, 1)] { plan.book(uphill(people, minute)) }
  expect of_place(plan, 0) == [
    Party { group: 1, home: 0, leaves_at: 1, first: 0, people: 15 },
    Party { group: 0, home: 0, leaves_at: 4, first: 0, people: 10 },
    Party { group: 0, home: 1, leaves_at: 4, first: 10, people: 10 },
  ]
  expect emptied_at(network.places[0].homes, of_place(plan, 0)) == [some(4), none, none]
}

fn expect_as_modeled(plan: Plan, place: PlaceId, homes: [(Int, Int)]) {
  var moved = List.filled(homes.size, List.filled(high_water, 0))
  var in_group = List.filled(plan.groups.size, 0)
  for party in of_place(plan, place) {
    expect party.first == in_group[party.group]
    expect party.leaves_at == plan.groups[party.group].leaves_at()
    moved[party.home][party.leaves_at] += party.people
    in_group[party.group] += party.people
  }

  expect in_group == plan.groups.map(group => if group.home == place { group.people } else { 0 })
  expect some(moved) == doorsteps.move_out(homes, doorsteps.leaving_by_minute(plan.groups, place))
}

test "on any island, people come from the homes that the slow model says" {
  var drill = Drill(Island(each_seed()))
  if each(false, true) { drill = drill.toggled(:shelter(5), 45) }
  for neighborhood in drill.island.neighborhoods {
    expect_as_modeled(drill.plan, neighborhood.place, doorsteps.homes_of(neighborhood))
  }
}
