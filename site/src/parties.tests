import ./doorsteps
import ./drill { Drill }
import ./island { Island }
import ./network { Group, Leg, high_water }
import ./planner
import ./samples { Few, dwellings, each_seed, hamlet, raven_law, uphill, village }

test "a group that's booked later but leaves sooner comes from the lower home" {
  var network = village()
  network.places[0].homes = List.filled(3, Dwelling { residents: 25, floods_at: 30 })
  var plan = Plan(network)
  for (people, minute) in [(20, 4), (15, 1)] { plan.book(uphill(people, minute)) }
  expect of_place(plan, 0) == [
    Party { group: 1, home: 0, leaves_at: 1, first: 0, people: 15 },
    Party { group: 0, home: 0, leaves_at: 4, first: 0, people: 10 },
    Party { group: 0, home: 1, leaves_at: 4, first: 10, people: 10 },
  ]
  expect emptied_at(network.places[0].homes, of_place(plan, 0)) == [some(4), none, none]
}

fn completed(take plan: Plan, from: Minute) -> Plan {
  _ = planner.complete(edit plan, from)
  plan
}

fn departures(plan: Plan) -> List<(Int, Int)> {
  plan.groups.map(group => (Int(group.leaves_at()), Int(group.people)))
}

fn left_in_each_home(plan: Plan) -> List<Int> {
  all = of_place(plan, 0)
  List.filled_by(3, k => 100 - all.sum(party => if party.home == k { party.people } else { 0 }))
}

test "the higher homes go on leaving when the lowest floods with people in it" {
  plan = completed(Plan(hamlet([2, 10, 10])), 0)
  expect departures(plan) == List.filled_by(10, minute => (Int(minute), 20))
  expect (left_in_each_home(plan), plan.unplanned[0]) == ([60, 0, 40], 100)
  expect emptied_at(plan.network.places[0].homes, of_place(plan, 0)) == [none, some(6), none]
}

test "nobody leaves once the dry homes are empty, though the lane is free, or after a fresh plan" {
  var plan = completed(Plan(hamlet([2, 4, 30])), 0)
  if each(false, true) {
    plan = plan.revised(hamlet([2, 4, 30]), 5)
    expect plan.groups.size == 5
    plan = completed(plan, 5)
  }

  expect departures(plan) == List.filled_by(9, minute => (Int(minute), 20))
  expect left_in_each_home(plan) == [60, 60, 0]
  expect emptied_at(plan.network.places[0].homes, of_place(plan, 0)) == [none, none, some(8)]
}

fn expect_as_modeled(plan: Plan, place: PlaceId, homes: [Dwelling]) {
  var moved = List.filled(homes.size, List.filled(high_water, 0))
  var in_group = List.filled(plan.groups.size, 0)
  for party in of_place(plan, place) {
    expect party.first == in_group[party.group]
    expect party.leaves_at == plan.groups[party.group].leaves_at()
    moved[party.home][party.leaves_at] += party.people
    in_group[party.group] += party.people
  }

  expect in_group == plan.groups.map(group => if group.home == place { group.people } else { 0 })
  expect some(moved) == doorsteps.move_out(homes, doorsteps.leaving_by_minute(plan.groups, place))
}

test "on any island, people come from the homes that the slow model says" {
  var drill = Drill(Island(each_seed()))
  if each(false, true) { drill = drill.toggled(:shelter(raven_law), 45) }
  for neighborhood in drill.island.neighborhoods {
    expect_as_modeled(drill.plan, neighborhood.place, doorsteps.homes_of(neighborhood))
  }
}

type Early = Int where 0 <= it < 12

test "in any order of booking, a group is taken just if the slow model has homes for everyone" (
  sizes: [(Few, Early); 3],
  wanted: List<(Few, Early)>,
) {
  var network = hamlet([])
  network.places[0].homes = dwellings(sizes.map(((size, floods_at)) => (size, Minute(floods_at))))
  network.lanes[0].capacity = 1000
  homes = network.places[0].homes
  var plan = Plan(network)
  for (others, enters) in wanted {
    leg = Leg { lane: 0, is_reversed: false, enters, exits: enters + 3 }
    fits =
      doorsteps.can_spare(homes, doorsteps.leaving_by_minute(plan.groups, 0), others + 1, enters)
    before = plan.groups.size
    plan.book(Group { people: others + 1, home: 0, shelter: 1, legs: [leg] }) catch _ {}
    expect (plan.groups.size > before) == fits
    expect_as_modeled(plan, 0, homes)
  }
}
