// What the GPU draws. Each test looks at the picture where the rules say that something should be.
import shading { Vec2, vec2 }
import test_tabs { BrowserTab, open_tab, wait }
import ./atlas { Chart }
import ./home_art
import ./lights
import ./samples { beacon_hill, drill_on, fleet_green, holmsea, open_sea, raven_law }
import ./viewer { color_at, go_to, is_red, is_water, look, open_at }

with test_tabs

test "the tide covers each neighborhood when it reaches its height, and never a hilltop" {
  set_time_limit(20m)
  (tab, island) = (open_at(0), holmsea().island)
  for minute in [0, 100, 180] {
    go_to(tab, minute)
    look(tab)
    expect is_water(color_at(tab, open_sea))
    for site in island.sites.filter(one => one.kind != :junction) {
      depth = F32(minute) * 0.025 - site.height
      if depth.abs() > 0.3 { expect is_water(color_at(tab, site.at)) == (depth > 0) }
    }
  }
}

test "a road that crosses a creek is drawn, until the tide covers it" {
  set_time_limit(5m)
  (tab, island) = (open_at(0), holmsea().island)
  points = island.roads.flat_map(road => road.points)
  bridge = points.min_by(point => island.terrain.height(point.at)) else panic("no roads")
  expect island.terrain.height(bridge.at) < 0
  look(tab)
  expect not is_water(color_at(tab, bridge.at))
  go_to(tab, 60)
  look(tab)
  expect is_water(color_at(tab, bridge.at))
}

test "homes are lit until their people leave, and those with no plan are ringed" {
  set_time_limit(5m)
  (tab, roofs) = (open_at(0), home_art.roofs(holmsea()))
  for is_ringed in [true, false] {
    // A neighbor's ring, or a wide one, could be mistaken for a home's own.
    margin: F32 = if is_ringed { 3 } else { 10 }
    others = roofs.filter(one => one.is_ringed() != is_ringed)
    roof = roofs.last_where(
      one => others.all(other => (other.home.at - one.home.at).length() > margin)
    ) else panic("no such home")
    go_to(tab, 0)
    look(tab)
    expect color_at(tab, roof.home.at).r > 140
    expect is_red(color_at(tab, roof.home.at + vec2(0.64, 0))) == is_ringed
    if not is_ringed {
      go_to(tab, roof.empty_at.to_int_clamped() + 2)
      look(tab)
      expect color_at(tab, roof.home.at).r < 110
    }
  }
}

test "a wide ring goes round each neighborhood's homes that have no plan" {
  set_time_limit(5m)
  tab = open_at(0)
  look(tab)
  for beacon in home_art.beacons(holmsea()) {
    expect any k in 0..12 {
      is_red(color_at(tab, beacon.at + shading.direction(F32(k) * 0.52) * beacon.radius))
    }
  }
}

// This goes by the plan's own figures, and not by the list of roofs that's drawn.
test "on each island, a neighborhood's highest home is ringed just if some of its people have no plan" {
  set_time_limit(20m)
  tab = open_at(0)
  for chart in Chart.all {
    drill = drill_on(chart)
    tab.type("Island", chart.title)
    look(tab)
    for neighborhood in drill.island.neighborhoods {
      highest = neighborhood.homes[neighborhood.homes.size - 1]
      expect is_red(color_at(tab, highest.at + vec2(0.64, 0)))
        == (drill.plan.unplanned[neighborhood.place] > 0)
    }
  }
}

test "a home that floods with its people in it is ringed, though higher ones are emptied" {
  set_time_limit(5m)
  tab = open_at(0)
  fleet_greens_roads_lead_in = `[[24, [{"one_way": [2, 11]}, {"one_way": [10, 11]}]]]`
  tab.store(:local, "works", fleet_greens_roads_lead_in)

  // The ground is surveyed as the page loads, and that needs the GPU to be drawing.
  tab.set_gpu_drawing(true)
  tab.reload()
  look(tab)
  tab.click("Pause")
  go_to(tab, 50)
  tab.click("Clear")
  look(tab)
  homes = holmsea().island.neighborhoods.filter(one => one.place == fleet_green)[0].homes
  for k, home in homes[..12] {
    // A neighbor's ring may touch a home's own, but not all the way round.
    is_ringed = every turn in 0..6 {
      is_red(color_at(tab, home.at + shading.direction(F32(turn)) * 0.64))
    }

    expect is_ringed == (k == 0 or k >= 10)
  }
}

test "the roads are dark at the siren, and then have a light wherever people are" {
  set_time_limit(5m)
  (tab, drill) = (open_at(0), holmsea())
  on_open_road = lights.at_minute(drill, 20)
    .filter(light => drill.island.sites.all(site => (site.at - light.at).length() > 8))
  sample = on_open_road.chunks(on_open_road.size / 10).map(chunk => chunk[0].at)
  look(tab)
  expect sample.count(at => color_at(tab, at).r > 180) <= 1
  go_to(tab, 20)
  look(tab)
  expect sample.all(at => color_at(tab, at).r > 180)
}

fn has_lanterns(tab: BrowserTab, hilltop: Vec2) -> Bool {
  any k in 0..12 {
    color_at(tab, hilltop + shading.direction(F32(k) * 0.07) * 4.34).r > 175
  }
}

test "an open shelter shows a house, a gauge and a camp that grow, and a closed one doesn't" {
  set_time_limit(5m)
  (tab, sites) = (open_at(0), holmsea().island.sites)
  look(tab)
  expect color_at(tab, sites[beacon_hill].at + vec2(0.4, -0.3)).r > 220
  expect color_at(tab, sites[raven_law].at + vec2(0.5, -0.5)).r < 60
  expect color_at(tab, sites[beacon_hill].at + vec2(1.8, 0)).g < 140
  expect not has_lanterns(tab, sites[beacon_hill].at)
  go_to(tab, 180)
  look(tab)
  expect color_at(tab, sites[beacon_hill].at + vec2(1.8, 0)).g > 220
  expect has_lanterns(tab, sites[beacon_hill].at)
}

test "a junction is a dark dot in a pale ring" {
  set_time_limit(5m)
  tab = open_at(0)
  look(tab)
  for site in holmsea().island.sites.filter(one => one.kind == :junction) {
    expect color_at(tab, site.at).g < 50 and color_at(tab, site.at + vec2(0.55, 0)).g > 90
  }
}

test "the picture comes back after the GPU is lost" {
  set_time_limit(5m)
  tab = open_at(0)
  tab.lose_gpu()
  tab.set_gpu_drawing(true)
  wait(7s)
  expect is_water(color_at(tab, open_sea))
  expect not is_water(color_at(tab, holmsea().island.sites[beacon_hill].at + vec2(3, 3)))
}

test "a browser without WebGPU is told so" {
  expect open_tab("/").is_visible("This page needs WebGPU.")
}
