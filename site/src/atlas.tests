import ./adviser { Search }
import ./samples { drill_on, each_chart }
import ./tide { Sea }

test "each island starts with people left out, and the adviser's works give everyone a plan" {
  set_time_limit(2m)
  var drill = drill_on(each_chart())
  expect drill.without_a_plan() > 10_000
  while drill.without_a_plan() > 0 {
    var search = Search(drill, 0)
    while search.try_next(drill) {}
    advice = search.best else panic("{drill.without_a_plan()} are left, and nothing helps")
    changed = drill.toggled(advice.work, 0)
    expect changed.without_a_plan() == drill.without_a_plan() - advice.gain
    drill = changed
  }

  // All three kinds of work have a part to play.
  expect drill.works.all.any(work => work is :shelter(_))
  expect drill.works.all.any(work => work is :one_way(_, _))
  expect drill.works.all.any(work => work is :causeway(_, _))
}

// This goes by the heights that are drawn, and not by the flood times that the plan was given.
test "on each island, with works, the last of every group is across before its road is wet" {
  set_time_limit(2m)
  sea = each(Sea.usual, Sea.surge)
  var drill = drill_on(each_chart()).with_sea(sea, 0)
  for minute in [0, 5, 10, 15, 20] {
    var search = Search(drill, minute)
    while search.try_next(drill) {}
    if search.best is some(advice) { drill = drill.toggled(advice.work, minute) }
  }

  for group in drill.plan.groups {
    for leg in group.legs {
      water = sea.level(F32(leg.exits + 1))
      expect drill.roads[leg.lane / 2].points.all(point => point.height > water - 0.0001)
    }
  }
}
