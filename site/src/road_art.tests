import ./island { Island }

test "a one-way road's arrows point at the end that it leads to" {
  drill = Drill(Island(24))
  toward = each(drill.roads[3].start, drill.roads[3].end)
  arrows = strips(drill.toggled(:one_way(3, toward), 0)).filter(strip => strip.flow != 0)
  expect arrows.size == drill.roads[3].points.size - 1
  expect arrows.all(strip => {
    ((strip.to.at - strip.from.at) * strip.flow).dot(
      drill.island.sites[toward].at - strip.from.at.mix(strip.to.at, 0.5)
    ) > 0
  })
}
