import ./island { Island }

test "the homes that are ringed are those of the people who have no plan" {
  drill = Drill(Island(each(1..=4)))
  for neighborhood in drill.island.neighborhoods {
    ringed = roofs_in(neighborhood, drill.plan).count(roof => roof.is_ringed())
    expect ringed == drill.plan.unplanned[neighborhood.place].ceil_div(100)
  }

  expect beacons(drill).size == drill.plan.unplanned.count(people => people > 0)
}

test "every home that has a plan is empty before the water reaches it" {
  for roof in roofs(Drill(Island(each(1..=4)))) {
    expect roof.is_ringed() or roof.empty_at * 0.025 <= roof.home.height
  }
}

test "homes go dark as their people leave, lowest first, though detours are booked last" {
  drill = Drill(Island(24))
  expect drill.on_detours > 0
  for neighborhood in drill.island.neighborhoods {
    groups = drill.plan.groups.filter(group => group.home == neighborhood.place)
    homes = roofs_in(neighborhood, drill.plan)
    for minute in 0..=180 {
      gone = groups.sum(group => if group.leaves_at() < minute { group.people } else { 0 })
      expect every k, roof in homes { (roof.empty_at <= F32(minute)) == (k < gone / 100) }
    }
  }
}
