import ./orders { Orders }
import ./playhead { time_of_day }
import ./samples {
  beacon_hill, dunlin, gorse_knoll, holmsea, mussel_row, osier_end, raven_law, samphire, tern_quay,
}

test "each row accounts for all of its residents, and none leaves after it's cut off" {
  drill = holmsea()
  rows = of_drill(drill)
  expect rows.size == 12 and rows.map(row => row.cut_off) == rows.map(row => row.cut_off).sorted()
  for row in rows {
    expect row.leaving.sum() + row.unplanned == drill.plan.network.places[row.place].residents()
    expect row.leaving[row.cut_off..].sum() == 0
  }
}

test "on Holmsea, Mussel Row goes on leaving after its lowest home floods" {
  rows = of_drill(holmsea())
  expect rows[..5].map(row => "{row.name} {time_of_day(row.cut_off)}") == [
    "Samphire 18:41", "Withy Cross 18:46", "Fleet Green 19:01", "Saltings 19:02",
    "Mussel Row 19:06",
  ]
  expect rows[4].unplanned == 0
}

fn with_raven_law() -> Drill { holmsea().toggled(:shelter(raven_law), 0) }

fn row_of(drill: Drill, home: PlaceId) -> Departures {
  of_drill(drill).first_where(row => row.place == home) else panic("no such neighborhood")
}

test "Dunlin's wait gives 650 more a plan, and doesn't move its cut-off" {
  drill = with_raven_law().ordered(dunlin, Orders { wait_until: 20 }, 0)
  row = row_of(drill, dunlin)
  expect (drill.without_a_plan(), row.unplanned, time_of_day(row.cut_off)) == (6710, 670, "19:32")
  expect row.leaving.find_where(people => people > 0) == 20
}

test "all of Mussel Row goes to Beacon Hill when it's told to" {
  drill = with_raven_law().ordered(mussel_row, Orders { only_to: beacon_hill }, 0)
  expect drill.plan.groups
      .filter(group => group.home == mussel_row and group.shelter == beacon_hill)
      .sum(group => group.people)
    == 6400
  expect drill.without_a_plan() == 7100
  expect drill.ordered(dunlin, Orders { wait_until: 20 }, 0).without_a_plan() == 6610
}

test "Osier End is cut off sooner from Raven Law, and finds it full" {
  drill = with_raven_law().ordered(osier_end, Orders { only_to: raven_law }, 0)
  (row, places) = (row_of(drill, osier_end), of_drill(drill).map(one => one.place))
  expect (time_of_day(row.cut_off), row.unplanned, drill.without_a_plan()) == ("19:31", 4000, 7670)
  expect (places[7], places[8]) == (osier_end, dunlin)
  expect drill.plan.free_beds(raven_law) == 0 and drill.plan.free_beds(gorse_knoll) > 0
  closed = drill.toggled(:shelter(raven_law), 0)
  expect (time_of_day(row_of(closed, osier_end).cut_off), closed.without_a_plan())
    == ("19:49", 14_470)
}

test "Tern Quay is third once it's sent to Raven Law" {
  row = of_drill(with_raven_law().ordered(tern_quay, Orders { only_to: raven_law }, 0))[2]
  expect (row.name, time_of_day(row.cut_off), row.leaving.sum()) == ("Tern Quay", "19:01", 2690)
}

test "Samphire has one minute if it waits until 18:40, and none a minute later" {
  bare = holmsea()
  row = row_of(bare.ordered(samphire, Orders { wait_until: 40 }, 0), samphire)
  expect (row.leaving[40], row.unplanned) == (40, 5560)
  late = bare.ordered(samphire, Orders { wait_until: 41 }, 0)
  expect (row_of(late, samphire).leaving.sum(), late.without_a_plan()) == (0, 17_210)
}

test "a wait that's given at 18:10 holds back only those at home, until the clock goes back" {
  drill = holmsea().ordered(samphire, Orders { wait_until: 30 }, 10)
  row = row_of(drill, samphire)
  expect [row.leaving[..10], row.leaving[10..30], row.leaving[30..41]].map(span => span.sum())
    == [1500, 0, 1140]
  expect (drill.revised_at, row.unplanned) == (10, 2960)
  again = row_of(drill.revised(drill.works, 0), samphire)
  expect (again.leaving[..30].sum(), again.leaving.sum(), again.unplanned) == (0, 1140, 4460)
}
