import shading { vec2 }
import test_tabs { BrowserTab, becomes_true, css, wait }
import ./samples {
  beacon_hill, chapel_down, holmsea, kestrel_tor, netherwick, raven_law, road_between, windmill_top,
}
import ./viewer { go_to, open_at, press_on, verdict }
import ./viewport { Viewport }

with test_tabs

fn middle_of(tab: BrowserTab, button: Str) -> (F64, F64) {
  box = tab.bounding_boxes(button)[0]
  (box.x + box.width / 2.0, box.y + box.height / 2.0)
}

// Zooms in on the road from Netherwick to Beacon Hill, until it's under this point.
fn put_a_road_under(tab: BrowserTab, x: F64, y: F64) {
  for _ in 0..2 { tab.click("Zoom in") }
  (map, drill) = (tab.bounding_box(css("canvas")), holmsea())
  var view = Viewport(drill.island, vec2(F32(map.width), F32(map.height)))
  view.zoom_by(4.0)
  road = view.to_screen(drill.roads[road_between(drill, netherwick, beacon_hill)].points[6].at)
  tab.point_at(css("canvas"), F64(road.x), F64(road.y))
  tab.pointer_down()
  tab.point_at(css("canvas"), x, y)
  tab.pointer_up()
}

// Brings a button up, and returns where it is.
fn bring_up(tab: BrowserTab, button: Str) -> (F64, F64) {
  match button {
    "Do it" | "Not now" => {
      tab.type("Island", "Long Ebb")
      tab.click("Suggest")
      expect becomes_true(60s, () => tab.is_visible(button))
    }
    "Dismiss" => {
      for hilltop in [kestrel_tor, chapel_down, windmill_top] {
        press_on(tab, holmsea().island.sites[hilltop].at)
      }

      (x, y) = middle_of(tab, button)
      put_a_road_under(tab, x, y)
    }
    "Run it again" | "Next island" => go_to(tab, 180)
    else => for _ in 0..(if button == "Zoom in" { 0 } else { 2 }) { tab.click("Zoom in") }
  }

  middle_of(tab, button)
}

// What the page shows after one press on a button, or two. It then puts the page back as it was.
fn after_pressing(tab: BrowserTab, button: Str, times: Int, is_finger: Bool) -> (List<Text>, F64) {
  (x, y) = bring_up(tab, button)
  wait(1s)
  if is_finger {
    for k in 0..times {
      tab.finger_down(css("main"), x + F64(k) * 3.0, y)
      tab.finger_up()
    }
  } else if times == 2 {
    tab.double_click(button)
  } else {
    tab.click(button)
  }

  wait(500ms)
  shown = tab.texts(css(".verdict, .tools data, #sheet h2, .toast"))
  first_name = tab.bounding_boxes(css(".labels li"))[0]
  if tab.is_enabled("Clear") { tab.click("Clear") }
  for island in ["Marram", "Holmsea"] { tab.type("Island", island) }
  wait(500ms)
  (shown, first_name.x)
}

test "two quick presses on any button of the map or the result do just what one does" {
  set_time_limit(20m)
  tab = open_at(0, will_look: false)
  for button in [
    "Do it", "Not now", "Zoom in", "Zoom out", "Show all", "Dismiss", "Run it again", "Next island",
  ] {
    once = after_pressing(tab, button, 1, false)
    for is_finger in [false, true] {
      expect (button, after_pressing(tab, button, 2, is_finger)) == (button, once)
    }
  }
}

test "a road that was under a button takes a click of its own a moment later" {
  set_time_limit(5m)
  tab = open_at(0, will_look: false)
  (x, y) = bring_up(tab, "Do it")
  tab.click("Do it")
  wait(600ms)
  tab.point_at(css("canvas"), x, y)
  tab.pointer_down()
  tab.pointer_up()
  expect tab.texts(css(".tools data")) == ["1 left", "5 left", "5.0 km left"]
}

test "two quick presses on the map itself each count" {
  set_time_limit(5m)
  tab = open_at(0, will_look: false)
  for left_out in ["7,360", "14,470"] {
    press_on(tab, holmsea().island.sites[raven_law].at)
    expect verdict(tab) == "{left_out} have no plan"
  }
}
