import ./island { Island }

test "a one-way road's arrows point at the end that it leads to" {
  drill = Drill(Island(24))
  toward = each(drill.roads[3].start, drill.roads[3].end)
  arrows = strips(drill.toggled(:one_way(3, toward), 0)).filter(strip => strip.flow != 0)
  expect arrows.size == drill.roads[3].points.size - 1
  expect arrows.all(strip => {
    ((strip.to.at - strip.from.at) * strip.flow).dot(
      drill.island.sites[toward].at - strip.from.at.mix(strip.to.at, 0.5)
    ) > 0
  })
}

test "in a surge, each road's markings blink and go dull in the minute that the plan has" {
  drill = Drill(Island(20)).with_sea(:surge, 0)
  var planned = List<F32>()
  for id, road in drill.roads {
    minute = drill.plan.network.lanes[id * 2].floods_at
    planned.grow_by(road.points.size - 1, if minute < high_water { F32(minute) } else { 9999 })
  }

  expect strips(drill).map(strip => strip.floods_at) == planned
}
