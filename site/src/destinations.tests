import ./home_art
import ./orders { Orders }
import ./samples {
  beacon_hill, drill_on, gorse_knoll, holmsea, mussel_row, osier_end, raven_law, samphire,
  tern_quay, village,
}

test "Samphire's people go to two shelters, and forty find no road" {
  plan = holmsea().plan
  expect of_home(plan, samphire) == [
    Destination { shelter: beacon_hill, people: 3360, first: 0, last: 40 },
    Destination { shelter: gorse_knoll, people: 2200, first: 0, last: 27 },
  ]
  expect why_unplanned(plan, samphire) == Reason.no_road
  expect why_unplanned(plan, mussel_row) is none
}

test "on Marram, every ringed neighborhood is short of beds" {
  drill = drill_on(:marram)
  ringed = drill.island.neighborhoods.filter(one => drill.plan.unplanned[one.place] > 0)
  expect ringed.size > 0
  expect ringed.all(one => why_unplanned(drill.plan, one.place) == Reason.no_beds)
}

test "only the shelter that a neighborhood is sent to counts for it" {
  opened = holmsea().toggled(:shelter(raven_law), 0)
  late = opened.ordered(osier_end, Orders { only_to: raven_law }, 0).plan
  expect of_home(late, osier_end).is_empty() and why_unplanned(late, osier_end) == Reason.no_beds
  early = opened.ordered(tern_quay, Orders { only_to: raven_law }, 0).plan
  expect of_home(early, tern_quay).map(row => (row.shelter, row.people)) == [(raven_law, 2690)]
}

test "a wait is the reason from the minute of the cut-off, and then every home is ringed" {
  bare = holmsea()
  expect why_unplanned(bare.ordered(samphire, Orders { wait_until: 40 }, 0).plan, samphire)
    == Reason.no_road
  late = bare.ordered(samphire, Orders { wait_until: 41 }, 0)
  expect why_unplanned(late.plan, samphire) == Reason.told_to_wait
  homes = late.island.neighborhoods.filter(one => one.place == samphire)[0].homes
  expect home_art.roofs(late)
      .count(roof => roof.is_ringed() and homes.any(home => home.at == roof.home.at))
    == 56
}

test "a wait comes before full beds, and a place that's cut off at the siren wasn't told to wait" {
  var network = village()
  network.places[2].beds = 0
  expect why_unplanned(Plan(network), 0) == Reason.no_beds
  network.places[0].orders.wait_until = 1
  expect why_unplanned(Plan(network), 0) == Reason.told_to_wait
}
