import ./doorsteps
import ./island { Island }
import ./samples { each_seed, fleet_green_held_back, holmsea, mussel_row, raven_law }

// Each island as it begins and after a shelter is opened during the drill, and one drill in which a
// low home is ringed and higher ones aren't.
fn each_drill() -> Drill {
  if each(false, true) { return fleet_green_held_back() }
  drill = Drill(Island(each_seed()))
  if each(false, true) { drill.toggled(:shelter(raven_law), 20) } else { drill }
}

// How many leave each home in each minute, by the slow model.
fn modeled(drill: Drill, neighborhood: Neighborhood) -> List<List<Int>> {
  leaving = doorsteps.leaving_by_minute(drill.plan.groups, neighborhood.place)
  doorsteps.move_out(doorsteps.homes_of(neighborhood), leaving) else panic("a home was wet")
}

test "the homes that are ringed are those of the people who have no plan" {
  drill = each_drill()
  all = roofs(drill)
  expect all.size * 100 == 60_000
  for neighborhood in drill.island.neighborhoods {
    own = all.filter(roof => neighborhood.homes.has(roof.home))
    ringed = own.filter(roof => roof.is_ringed())
    expect own.size * 100 == drill.plan.network.places[neighborhood.place].residents()
    expect own.map(roof => roof.is_ringed())
      == modeled(drill, neighborhood).map(leaving => leaving.sum() < 100)
    expect ringed.all(
      roof => beacons(drill).any(ring => (roof.home.at - ring.at).length() < ring.radius)
    )
  }

  expect beacons(drill).size == drill.plan.unplanned.count(people => people > 0)
}

test "every home that has a plan is empty before the water reaches it" {
  for roof in roofs(each_drill()) {
    expect roof.is_ringed() or roof.empty_at * 0.025 <= roof.home.height
  }
}

test "homes go dark as their people leave, lowest first, though detours are booked last" {
  drill = holmsea()
  expect drill.on_detours() > 0
  for neighborhood in drill.island.neighborhoods {
    groups = drill.plan.groups.filter(group => group.home == neighborhood.place)
    homes = roofs_in(neighborhood, drill.plan)
    for minute in 0..=180 {
      gone = groups.sum(group => if group.leaves_at() < minute { group.people } else { 0 })
      expect every k, roof in homes { (roof.empty_at <= F32(minute)) == (k < gone / 100) }
    }
  }
}

test "each home goes dark when the last of its own people leave, and one that keeps any stays lit" {
  drill = each_drill()
  for neighborhood in drill.island.neighborhoods {
    expect roofs_in(neighborhood, drill.plan).map(roof => roof.empty_at)
      == modeled(drill, neighborhood).map(leaving => {
        last = leaving.find_last_where(people => people > 0) else 0
        if leaving.sum() < 100 { never_empty } else { F32(last + 1) }
      })
  }
}

test "on Holmsea, no home in Mussel Row is ringed" {
  drill = holmsea()
  row = drill.island.neighborhoods.filter(one => one.place == mussel_row)
  expect roofs_in(row[0], drill.plan).all(roof => not roof.is_ringed())
}
