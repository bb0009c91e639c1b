import test_tabs { css }
import ./playhead { time_of_day }
import ./samples {
  drill_on, holmsea, kestrel_tor, mussel_row, osier_end, raven_law, reedham, road_between,
}
import ./viewer { color_at, go_to, is_water, look, open_at, play_a_frame, press_on }

test "a one-way road's arrows point at the end that it leads to" {
  drill = holmsea()
  (road, toward) = (road_between(drill, reedham, osier_end), each(reedham, osier_end))
  arrows = strips(drill.toggled(:one_way(road, toward), 0)).filter(strip => strip.flow != 0)
  expect arrows.size == drill.roads[road].points.size - 1
  expect arrows.all(strip => {
    ((strip.to.at - strip.from.at) * strip.flow).dot(
      drill.island.sites[toward].at - strip.from.at.mix(strip.to.at, 0.5)
    ) > 0
  })
}

test "in a surge, each road's markings blink and go dull in the minute that the plan has" {
  drill = drill_on(:long_ebb).with_sea(:surge, 0)
  stays_dry: F32 = 9999
  var planned = List<F32>()
  for id, road in drill.roads {
    minute = drill.plan.network.lanes[id * 2].floods_at
    planned.grow_by(road.points.size - 1, if minute < high_water { F32(minute) } else { stays_dry })
  }

  expect strips(drill).map(strip => strip.cut_at) == planned
}

// The middle of the strip that falls to a road's lowest point.
fn lowest_stretch(road: Road) -> Vec2 {
  k = road.points.find_where(point => road.points.all(other => other.height >= point.height))
    else panic("a road has points")
  road.points[k].at.mix(road.points[if k == 0 { 1 } else { k - 1 }].at, 0.5)
}

// Each look is at the first frame of a minute in which some road has just flooded.
test "every road and causeway looks dry until its minute, and wet as soon as the clock reads the next"
    with test_tabs {
  set_time_limit(20m)
  var (tab, drill) = (open_at(0), holmsea())
  for (start, end) in [(raven_law, reedham), (mussel_row, kestrel_tor)] {
    press_on(tab, drill.island.sites[start].at, to: drill.island.sites[end].at)
    drill = drill.toggled(:causeway(start, end), 0)
  }

  tab.hover("Suggest")
  floods = drill.roads.map(road => road.floods_at(:usual))
  for minute in [37, 44, 50, 53, 66, 77, 95, 120] + floods[drill.island.roads.size..] {
    go_to(tab, minute)
    play_a_frame(tab)
    look(tab)
    expect tab.texts(css("time")) == [time_of_day(minute + 1)]
    for id, road in drill.roads {
      expect (minute, id, is_water(color_at(tab, lowest_stretch(road))))
        == (minute, id, floods[id] <= minute)
    }
  }
}
