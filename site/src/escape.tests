import test_tabs { css }
import ./samples {
  beacon_hill, holmsea, netherwick, raven_law, reedham, road_between, windmill_top,
}
import ./viewer { on_canvas, open_at, point_at, press_on }

with test_tabs

test "Esc drops a causeway that's being drawn with the mouse, and the same drag then builds it" {
  set_time_limit(5m)
  (tab, sites) = (open_at(0, will_look: false), holmsea().island.sites)
  point_at(tab, sites[raven_law].at)
  tab.pointer_down()
  point_at(tab, sites[reedham].at)
  expect tab.texts(css(".hint b")) == ["New causeway"]
  tab.press("escape")
  (x, y) = on_canvas(tab, sites[reedham].at)
  tab.point_at(css("canvas"), x + 1.0, y)
  tab.pointer_up()
  expect tab.texts(css(".tools data"))[2] == "5.0 km left" and tab.is_disabled("Undo")
  press_on(tab, sites[raven_law].at, to: sites[reedham].at)
  expect tab.texts(css(".tools data"))[2] == "2.9 km left"
}

// A finger leaves the focus where it was, so there the page hears the key, and not the map.
test "after Esc, the rest of a press does no work and opens no sheet, wherever it began or ends" {
  set_time_limit(20m)
  (tab, drill) = (open_at(0, will_look: false), holmsea())
  (hilltop, home) = (drill.island.sites[raven_law].at, drill.island.sites[reedham].at)
  road = drill.roads[road_between(drill, netherwick, beacon_hill)].points[6].at
  spots = [hilltop, home, road].map(at => on_canvas(tab, at))
  for is_finger in [true, false] {
    for from in spots {
      for at_escape in spots {
        for to in spots {
          tab.focus("Suggest")
          if is_finger {
            tab.finger_down(css("canvas"), from.0, from.1)
            tab.finger_move(css("canvas"), at_escape.0, at_escape.1)
            tab.press("escape")
            tab.finger_move(css("canvas"), to.0 + 1.0, to.1)
            tab.finger_up()
          } else {
            tab.point_at(css("canvas"), from.0, from.1)
            tab.pointer_down()
            tab.point_at(css("canvas"), at_escape.0, at_escape.1)
            tab.press("escape")
            tab.point_at(css("canvas"), to.0 + 1.0, to.1)
            tab.pointer_up()
          }

          expect tab.is_disabled("Undo") and tab.count(css("#sheet")) == 0
        }
      }
    }

    // The very next press counts, even where that one ended.
    press_on(tab, road)
    tab.click("Undo")
  }
}

test "Esc leaves a sheet open when it drops a causeway, and a right click builds none" {
  set_time_limit(5m)
  (tab, sites) = (open_at(0, will_look: false), holmsea().island.sites)
  press_on(tab, sites[reedham].at)
  point_at(tab, sites[raven_law].at)
  tab.pointer_down()
  point_at(tab, sites[reedham].at)
  tab.press("escape")
  tab.pointer_up()
  expect tab.texts(css("#sheet h2")) == ["Reedham"]

  point_at(tab, sites[windmill_top].at)
  for key in ["c", "left"] { tab.press(key) }
  expect tab.texts(css(".hint .order")) == ["Build the causeway"]
  tab.right_click(css("canvas"))
  expect tab.is_disabled("Undo")
}

test "Esc only takes the map's aim away while the map has the focus, and Shift keeps it to the map" {
  set_time_limit(5m)
  (tab, shown) = (open_at(0, will_look: false), css(".hint b, #sheet h2"))
  tab.click("Dunlin")
  point_at(tab, holmsea().island.sites[raven_law].at)
  tab.press("shift+escape")
  expect tab.texts(shown) == ["Raven Law", "Dunlin"]
  tab.press("escape")
  expect tab.texts(shown) == ["Raven Law"]

  tab.click("Dunlin")
  point_at(tab, holmsea().island.sites[raven_law].at)
  tab.focus(css("canvas"))
  for (key, left) in [
    ("c", "New causeway, Dunlin"),
    ("shift+escape", "Raven Law, Dunlin"),
    ("shift+escape", "Dunlin"),
    ("escape", ""),
  ] {
    tab.press(key)
    expect tab.texts(shown).join(", ") == left
  }
}
