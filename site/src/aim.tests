import shading { vec2 }
import ./island { Island }
import ./samples {
  beacon_hill, drill_on, each_chart, each_seed, gorse_knoll, holmsea, kestrel_tor, reedham,
  windmill_top, withy_cross,
}

test "every site and every road can be aimed at, and the open sea can't" {
  drill = drill_on(each_chart())
  for id, site in drill.island.sites { expect at_point(drill, site.at + 0.5, 1.2) == Aim.site(id) }
  for id, road in drill.roads {
    expect road.points.any(point => at_point(drill, point.at + 0.3, 1.2) == Aim.road(id))
  }

  expect at_point(drill, vec2(-80, -55), 1.2) is none
}

test "only a hilltop with no standing shelter can be opened" {
  drill = holmsea()
  expect [beacon_hill, kestrel_tor, gorse_knoll, withy_cross].map(id => Aim.site(id).work(drill))
    == [none, some(Work.shelter(kestrel_tor)), none, none]
}

test "a causeway snaps to a site near its end, but not to the one that it began at" {
  drill = holmsea()
  (start, end) = (drill.island.sites[reedham].at, drill.island.sites[windmill_top].at)
  expect drawing_from(drill, reedham, end + 2) == Aim.joining(reedham, windmill_top)
  expect drawing_from(drill, reedham, start + 1) == Aim.loose(reedham, start + 1)
  expect Aim.joining(reedham, windmill_top).work(drill) == Work.causeway(reedham, windmill_top)
}

fn reached_by_arrows(drill: Drill, from: Aim) -> List<Aim> {
  var reached: List<Aim> = [from], done = 0
  while done < reached.size {
    for arrow in [vec2(1, 0), vec2(-1, 0), vec2(0, 1), vec2(0, -1)] {
      next = reached[done].step(drill, arrow)
      if not reached.has(next) { reached.push(next) }
    }

    done += 1
  }

  reached
}

test "from any site, the arrows reach every site, road and causeway, and every end for a new one" {
  set_time_limit(2m)
  var drill = Drill(Island(each_seed()))
  home = drill.island.neighborhoods[1].place
  for end in 0..drill.island.sites.size {
    drill = drill.toggled(:causeway(home, end), 0) catch _ { continue }
  }

  sites = drill.island.sites.size
  expect drill.roads.size > drill.island.roads.size
  for start in 0..sites {
    reached = reached_by_arrows(drill, :site(start))
    expect every id in 0..sites { reached.has(:site(id)) }
    expect every id in 0..drill.roads.size { reached.has(:road(id)) }
    drawn = reached_by_arrows(drill, :loose(start, drill.island.sites[start].at))
    expect every end in 0..sites { drawn.has(:joining(start, end)) == (end != start) }
  }
}
