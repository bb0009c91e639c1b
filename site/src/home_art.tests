import ./island { Island }

test "the homes that are ringed are those of the people who have no plan" {
  drill = Drill(Island(each(1..=4)))
  for neighborhood in drill.island.neighborhoods {
    ringed = roofs_in(neighborhood, drill.plan).count(roof => roof.is_ringed())
    expect ringed == drill.plan.unplanned[neighborhood.place].ceil_div(100)
  }

  expect beacons(drill).size == drill.plan.unplanned.count(people => people > 0)
}

test "every home that has a plan is empty before the water reaches it" {
  for roof in roofs(Drill(Island(each(1..=4)))) {
    expect roof.is_ringed() or roof.empty_at * 0.025 <= roof.home.height
  }
}
