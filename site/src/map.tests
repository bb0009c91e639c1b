import shading { vec2 }
import test_tabs { BrowserTab, css, wait }
import ./atlas { Chart }
import ./samples { beacon_hill, holmsea, mussel_row, windmill_top, withy_cross }
import ./viewport { Viewport }
import ./viewer { dunlin_waits_and_mussel_row_is_sent, give_shelter, look, on_canvas, open_at }

with test_tabs

test "labels stand by their places, with the beds taken and the people left out" {
  set_time_limit(5m)
  (tab, drill) = (open_at(180), holmsea())
  expect tab.texts(css(".labels .hilltop"))[..2] == [
    "Beacon Hill {drill.plan.beds_taken[beacon_hill].with_commas()} / 24,000",
    "Kestrel Tor 8,000 beds, closed",
  ]
  expect tab.texts(css(".labels .stranded"))
    == drill.plan.unplanned.filter(people => people > 0).map(people => people.with_commas())
  label = tab.bounding_boxes(css(".labels li"))[windmill_top]
  (x, y) = on_canvas(tab, drill.island.sites[windmill_top].at)
  expect (label.x + label.width / 2.0 - x).abs() < 2.0 and 0.0 < label.y - y < 20.0
}

test "the map zooms in, is dragged, and shows the whole island again" {
  set_time_limit(5m)
  tab = open_at(0)
  before = tab.bounding_boxes(css(".labels li"))
  tab.click("Zoom in")
  zoomed = tab.bounding_boxes(css(".labels li"))
  expect (
    (zoomed[mussel_row].y - zoomed[withy_cross].y)
      - (before[mussel_row].y - before[withy_cross].y) * 2.0
  ).abs() < 3.0
  tab.point_at(css("canvas"), 20.0, 20.0)
  tab.pointer_down()
  tab.point_at(css("canvas"), 20.0, 80.0)
  tab.pointer_up()
  expect (tab.bounding_boxes(css(".labels li"))[withy_cross].y - zoomed[withy_cross].y - 60.0).abs()
    < 2.0
  tab.click("Zoom out")
  expect tab.bounding_boxes(css(".labels li")) == before
}

test "the map marks the neighborhoods that have orders" {
  set_time_limit(5m)
  tab = open_at(0)
  expect tab.count(css(".labels .order-mark")) == 0
  tab.store(:local, "orders", dunlin_waits_and_mussel_row_is_sent)
  wait(250ms)
  expect tab.texts(css(".labels li:has(.order-mark) b")) == ["Mussel Row", "Dunlin"]
}

fn is_lantern(tab: BrowserTab, x: F64, y: F64) -> Bool { tab.color_at(css("canvas"), x, y).r > 175 }

test "a full shelter's label is clear of its lanterns" {
  set_time_limit(5m)
  (tab, hilltop) = (open_at(180), holmsea().island.sites[beacon_hill].at)
  look(tab)
  label = tab.bounding_box(css(".labels li", text: "Beacon Hill 24,000 / 24,000"))
  (x, among) = on_canvas(tab, hilltop + vec2(0, 4.34))
  expect any k in -8..8 { is_lantern(tab, x + F64(k), among) }
  (_, outermost) = on_canvas(tab, hilltop + vec2(0, 5.8))
  expect outermost < label.y < outermost + 4.0
}

test "a phone's map names the neighborhoods that are ringed, have orders or have their sheet open" {
  set_time_limit(5m)
  tab = open_at(0)
  tab.resize(390, 800)
  wait(500ms)
  ringed: List<Text> = [
    "Cockle Bay", "Fleet Green", "Netherwick", "Osier End", "Reedham", "Samphire", "Tern Quay",
    "Withy Cross",
  ]
  expect tab.texts(css(".labels b")).sorted() == ringed
  tab.click("Mussel Row")
  expect tab.texts(css(".labels .picked-out")) == ["Mussel Row"]
  give_shelter(tab, "Mussel Row", "Beacon Hill")
  tab.press("escape")
  expect tab.texts(css(".labels li:has(.order-mark)")) == ["Mussel Row"]
}

test "on a phone, all of each island's names fit on the map, and none covers another" {
  set_time_limit(5m)
  tab = open_at(0)
  all_waiting =
    holmsea().island.neighborhoods.map(one => "[{one.place}, \{\"wait_until\": 179}]").join(", ")
  tab.store(
    :local,
    "orders",
    "[{Chart.all.map(chart => "[{chart.seed}, [{all_waiting}]]").join(", ")}]",
  )
  for width in [360, 390] {
    tab.resize(width, 800)
    for chart in Chart.all {
      tab.type("Island", chart.title)
      wait(500ms)
      (map, names) = (tab.bounding_box(css("canvas")), tab.bounding_boxes(css(".labels li")))
      expect names.size == 12
      for k, one in names {
        expect one.x >= 0.0
          and one.x + one.width <= map.width
          and one.y >= 0.0
          and one.y + one.height <= map.height
        for other in names[..k] {
          across = min(one.x + one.width, other.x + other.width) - max(one.x, other.x)
          down = min(one.y + one.height, other.y + other.height) - max(one.y, other.y)
          expect across <= 0.0 or down <= 0.0
        }
      }
    }
  }
}

test "on Holmsea, Mussel Row's name is clear of every road, site and home, however long it gets" {
  set_time_limit(10m)
  (tab, island) = (open_at(0), holmsea().island)
  spots = island.roads.flat_map(road => road.points.map(point => point.at))
    + island.neighborhoods.flat_map(one => one.homes.map(home => home.at))
  tab.click("Mussel Row")
  for orders in ["[]", `[[24, [[8, {"wait_until": 50, "only_to": 0}]]]]`] {
    tab.store(:local, "orders", orders)
    for (width, height) in [
      (1920, 1080), (1400, 780), (1200, 600), (768, 1024), (800, 700), (360, 700), (667, 375),
    ] {
      tab.resize(width, height)
      wait(500ms)
      (map, key) = (tab.bounding_box(css("canvas")), tab.bounding_box(css(".legend.roads")))
      name = tab.bounding_box(css(".labels .picked-out"))
      (low, size) = (vec2(F32(name.x), F32(name.y)), vec2(F32(name.width), F32(name.height)))
      view = Viewport(island, vec2(F32(map.width), F32(map.height)))
      expect name.x + name.width <= map.width
      expect name.y >= key.y + key.height or name.x >= key.x + key.width

      // A junction is the widest of these, with a radius of 0.8.
      for spot in spots.map(at => view.to_screen(at)) {
        expect (spot - spot.max(low).min(low + size)).length() > view.scale() * 0.8
      }
    }
  }
}
