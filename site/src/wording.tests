import ./atlas { Chart }
import ./island { Island }
import ./samples { beacon_hill, dunlin, osier_end, raven_law }
import ./tide { Sea }

test "an outcome says what the work would gain, lose or run short of" {
  drill = Drill(Island(24))
  opened = drill.toggled(:shelter(5), 0)
  expect outcome(drill, :shelter(5), 0).text == "7,110 more would have a plan."
  expect outcome(drill, :shelter(5), 175).tone == :neutral
  expect outcome(opened, :shelter(5), 0).text == "7,110 fewer would have a plan."
  expect outcome(opened, :shelter(5), 50).text == "The drill would start again."
  expect outcome(drill, :causeway(6, 7), 0).text == "There isn't enough causeway left."
  expect [order(drill, :shelter(5)), order(opened, :shelter(5))]
    == ["Open the shelter", "Close the shelter"]
}

test "a road's caption has its capacity and the time at which it floods" {
  drill = Drill(Island(24))
  lane = drill.plan.network.lanes[41 * 2]
  expect caption(drill, :road(41)).facts.starts_with(
    "Each lane takes {lane.capacity} a minute. It floods at {time_of_day(lane.floods_at)}. Fully booked for "
  )
  expect caption(drill, :joining(lane.start, lane.end)).facts == "These two are joined already."
  expect caption(drill, :joining(12, 4)).facts.starts_with("2.1 km. It floods at ")
}

test "a neighborhood's card is cut off with its last dry way out, and not its lowest home" {
  expect caption(Drill(Island(24)), :site(8)) == Caption {
    title: "Mussel Row",
    facts: "6,400 residents, cut off at 19:06. Drag from here to draw a causeway.",
  }
}

test "a one-way road isn't called full while its reversed lane has room" {
  drill = Drill(Island(24))
  one_way = drill.toggled(drill.work_on_road(25), 0)
  expect caption(one_way, :road(25)).facts == "Each lane takes 40 a minute. It floods at 18:53."
}

// This counts from the groups, and not from the lanes' logs.
fn minutes_with(people: Int, drill: Drill, road: Size, toward: PlaceId) -> Int {
  var entering = List.filled(high_water, 0)
  for group in drill.plan.groups {
    for leg in group.legs {
      if leg.lane / 2 == road and drill.plan.network.exit_of(leg) == toward {
        entering[leg.enters] += group.people
      }
    }
  }

  entering.count(booked => booked == people)
}

test "every road is called full for just the minutes in which its fuller direction has no room" {
  set_time_limit(2m)
  first = Drill(Island(Chart.all[each(0..Chart.all.size)].seed))
  lanes_abreast = each(1, 2)
  for id, road in first.roads {
    drill = if lanes_abreast == 2 { first.toggled(first.work_on_road(id), 0) } else { first }
    capacity = road.grade.capacity * lanes_abreast
    full = max(
      minutes_with(capacity, drill, id, road.start),
      minutes_with(capacity, drill, id, road.end),
    )
    facts = caption(drill, :road(id)).facts
    expect if full == 0 {
      not facts.contains("Fully")
    } else {
      facts.contains("Fully booked for {full} minute")
    }
  }
}

// The sentence of a road's card that says when it floods.
fn flooding_of(drill: Drill, a: PlaceId, b: PlaceId) -> Text {
  road = drill.roads.find_where(one => one.joins(a, b)) else panic("no such road")
  caption(drill, :road(road)).facts.split('.').list()[1].trim()
}

test "in a surge a road floods ten minutes sooner, and one that stayed dry may flood" {
  (holmsea, long_ebb) = (Drill(Island(Chart.holmsea.seed)), Drill(Island(Chart.long_ebb.seed)))
  expect Sea.all.map(sea => flooding_of(holmsea.with_sea(sea, 0), dunlin, osier_end))
    == ["It floods at 18:53", "It floods at 18:43"]
  expect Sea.all.map(sea => flooding_of(long_ebb.with_sea(sea, 0), beacon_hill, raven_law))
    == ["It stays dry", "It floods at 20:59"]
}

test "a causeway's card goes by the surge, before it's built and after" {
  drill = Drill(Island(24))
  floods =
    "It floods at {time_of_day(roads.causeway(drill.island.sites, 12, 4).floods_at(:usual) - 10)}."
  surging = drill.with_sea(:surge, 0)
  expect caption(surging, :joining(12, 4)).facts == "2.1 km. {floods}"
  expect caption(surging.toggled(:causeway(12, 4), 0), :road(drill.roads.size)).facts
    .contains(floods)
}
