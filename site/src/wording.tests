import ./samples {
  beacon_hill, drill_on, dunlin, each_chart, holmsea, mussel_row, mussel_row_junction, osier_end,
  raven_law, reedham, reedham_junction, road_between, samphire, windmill_top, withy_cross,
}
import ./tide { Sea }

test "an outcome says what the work would gain, lose or run short of" {
  drill = holmsea()
  opened = drill.toggled(:shelter(raven_law), 0)
  expect outcome(drill, :shelter(raven_law), 0).text == "7,110 more would have a plan."
  expect outcome(drill, :shelter(raven_law), 175).tone == :neutral
  expect outcome(opened, :shelter(raven_law), 0).text == "7,110 fewer would have a plan."
  expect outcome(opened, :shelter(raven_law), 50).text == "The drill would start again."
  expect outcome(drill, :causeway(samphire, withy_cross), 0).text
    == "There isn't enough causeway left."
  expect [order(drill, :shelter(raven_law)), order(opened, :shelter(raven_law))]
    == ["Open the shelter", "Close the shelter"]
}

test "a road's caption has its capacity and the time at which it floods" {
  drill = holmsea()
  road = road_between(drill, mussel_row, mussel_row_junction)
  lane = drill.plan.network.lanes[road * 2]
  expect caption(drill, :road(road)).facts.starts_with(
    "Each lane takes {lane.capacity} a minute. It floods at {time_of_day(lane.floods_at)}. Fully booked for "
  )
  expect caption(drill, :joining(lane.start, lane.end)).facts == "These two are joined already."
  expect caption(drill, :joining(reedham, windmill_top)).facts.starts_with("2.1 km. It floods at ")
}

test "a neighborhood's card is cut off with its last dry way out, and not its lowest home" {
  expect caption(holmsea(), :site(mussel_row)) == Caption {
    title: "Mussel Row",
    facts: "6,400 residents, cut off at 19:06. Drag from here to draw a causeway.",
  }
}

test "a one-way road isn't called full while its reversed lane has room" {
  drill = holmsea()
  road = road_between(drill, reedham, reedham_junction)
  one_way = drill.toggled(drill.work_on_road(road), 0)
  expect caption(one_way, :road(road)).facts == "Each lane takes 40 a minute. It floods at 18:53."
}

// This counts from the groups, and not from the lanes' logs.
fn minutes_with(people: Int, drill: Drill, road: Size, toward: PlaceId) -> Int {
  var entering = List.filled(high_water, 0)
  for group in drill.plan.groups {
    for leg in group.legs {
      if leg.lane / 2 == road and drill.plan.network.exit_of(leg) == toward {
        entering[leg.enters] += group.people
      }
    }
  }

  entering.count(booked => booked == people)
}

test "every road is called full for just the minutes in which its fuller direction has no room" {
  set_time_limit(2m)
  first = drill_on(each_chart())
  lanes_abreast = each(1, 2)
  for id, road in first.roads {
    drill = if lanes_abreast == 2 { first.toggled(first.work_on_road(id), 0) } else { first }
    capacity = road.grade.capacity * lanes_abreast
    full = max(
      minutes_with(capacity, drill, id, road.start),
      minutes_with(capacity, drill, id, road.end),
    )
    facts = caption(drill, :road(id)).facts
    expect if full == 0 {
      not facts.contains("Fully")
    } else {
      facts.contains("Fully booked for {full} minute")
    }
  }
}

// The sentence of a road's card that says when it floods.
fn flooding_of(drill: Drill, a: PlaceId, b: PlaceId) -> Text {
  caption(drill, :road(road_between(drill, a, b))).facts.split('.').list()[1].trim()
}

test "in a surge a road floods ten minutes sooner, and one that stayed dry may flood" {
  expect Sea.all.map(sea => flooding_of(holmsea().with_sea(sea, 0), dunlin, osier_end))
    == ["It floods at 18:53", "It floods at 18:43"]
  expect Sea.all.map(
    sea => flooding_of(drill_on(:long_ebb).with_sea(sea, 0), beacon_hill, raven_law)
  ) == ["It stays dry", "It floods at 20:59"]
}

test "a causeway's card goes by the surge, before it's built and after" {
  drill = holmsea()
  floods = "It floods at {time_of_day(roads.causeway(drill.island.sites, reedham, windmill_top).floods_at(:usual) - 10)}."
  surging = drill.with_sea(:surge, 0)
  expect caption(surging, :joining(reedham, windmill_top)).facts == "2.1 km. {floods}"
  expect caption(
    surging.toggled(:causeway(reedham, windmill_top), 0),
    :road(drill.roads.size),
  ).facts.contains(floods)
}
