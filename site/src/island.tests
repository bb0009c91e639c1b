import ./samples { each_seed }
import ./tide { Sea }

test "roads link every site to every other" {
  island = Island(each_seed())
  var reached = Set.of([0])
  for _ in island.sites {
    for road in island.roads {
      if reached.has(road.start) { reached.add(road.end) }
      if reached.has(road.end) { reached.add(road.start) }
    }
  }

  expect reached.size == island.sites.size
}

test "a road runs between its sites, and is dry until the minute in which it's said to flood" {
  (island, sea) = (Island(each_seed()), each(Sea.usual, Sea.surge))
  for road in island.roads {
    expect (road.points[0].at - island.sites[road.start].at).length() < 0.01
    expect (road.points[road.points.size - 1].at - island.sites[road.end].at).length() < 0.01
    minute = F32(road.floods_at(sea))
    expect road.points.all(point => point.height >= sea.level(minute) - 0.0001)
    expect minute == 180 or road.points.any(point => point.height < sea.level(minute + 1))
  }
}

// The plan's rules don't ask whether a shelter floods.
test "the standing shelters are on hilltops, and the tide never reaches a hilltop" {
  island = Island(each_seed())
  expect standing_shelters.all(id => island.sites[id].kind == :hilltop)
  expect island.sites.all(site => site.kind != :hilltop or site.height > Sea.surge.highest())
}

// A revised plan finds its lanes again by their ends.
test "no two roads join the same sites" {
  island = Island(each_seed())
  for road in island.roads {
    expect island.roads.count(other => other.joins(road.start, road.end)) == 1
  }
}
