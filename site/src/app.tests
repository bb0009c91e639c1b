import shading { Vec2 }
import test_tabs { BrowserTab, TestColor, css, open_blank_tab, open_tab, wait }
import ./home_art

with test_tabs

fn open_island() -> BrowserTab {
  tab = open_blank_tab()
  tab.add_gpu()
  tab.resize(840, 560)
  tab.set_frame_rate(4)
  tab.visit("/")
  wait(500ms)
  tab
}

fn color_on_map(tab: BrowserTab, at: Vec2) -> TestColor {
  tab.color_at(css("canvas"), F64(at.x) * 5 + 420, F64(at.y) * 5 + 280)
}

fn is_water(color: TestColor) -> Bool { color.b > color.r + 30 and color.b > color.g + 15 }

test "the sea surrounds the island, and the hills stand above it" {
  set_time_limit(2m)
  tab = open_island()
  expect is_water(color_on_map(tab, vec2(-80, -50)))
  for hill in Island(1).terrain.hills { expect not is_water(color_on_map(tab, hill.at)) }
}

test "a browser without WebGPU is told so" {
  expect open_tab("/").is_visible("This page needs WebGPU.")
}

test "a road that crosses a creek is drawn, until the tide covers it" {
  set_time_limit(2m)
  (tab, island) = (open_island(), Island(1))
  points = island.roads.flat_map(road => road.points)
  bridge = points.min_by(point => island.terrain.height(point.at)) else panic("no roads")
  expect island.terrain.height(bridge.at) < 0
  expect not is_water(color_on_map(tab, bridge.at))
  tab.set_gpu_drawing(false)
  wait(60s)
  tab.set_gpu_drawing(true)
  wait(500ms)
  expect is_water(color_on_map(tab, bridge.at))
}

test "homes are lit, and those with no plan are ringed" {
  set_time_limit(2m)
  (tab, roofs) = (open_island(), home_art.roofs(Drill(Island(1))))
  for is_ringed in [true, false] {
    // A neighbor's ring comes close enough to be mistaken for a home's own.
    others = roofs.filter(one => one.is_ringed() != is_ringed)
    roof = roofs.last_where(one => others.all(other => (other.home.at - one.home.at).length() > 3))
      else panic("no such home")
    expect color_on_map(tab, roof.home.at).r > 140
    ring = color_on_map(tab, roof.home.at + vec2(0.64, 0))
    expect (ring.r > ring.g + 40) == is_ringed
  }
}

test "an open shelter shows a house, and a closed one doesn't" {
  set_time_limit(2m)
  (tab, sites) = (open_island(), Island(1).sites)
  expect color_on_map(tab, sites[0].at + vec2(0.4, -0.3)).r > 220
  expect color_on_map(tab, sites[5].at + vec2(0.5, -0.5)).r < 60
}
