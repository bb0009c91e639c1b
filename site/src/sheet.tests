import test_tabs { BrowserTab, css, wait }
import ./drill { Drill }
import ./samples { dunlin, holmsea, raven_law, reedham, samphire, samphire_junction, windmill_top }
import ./viewer { color_at, go_to, look, on_canvas, open_at, open_with, press_on, sheet_of }

with test_tabs

test "a name on the board opens a sheet, which counts those who have left too" {
  tab = open_with("[]")
  expect sheet_of(tab) == []
  go_to(tab, each(0, 30))
  tab.click("Samphire")
  expect sheet_of(tab) == [
    "Samphire",
    "Beacon Hill 3,360 18:00 18:40",
    "Gorse Knoll 2,200 18:00 18:27",
    "40 have no plan. Beds are free, but no road with room reaches them in time.",
  ]
  tab.click("Mussel Row")
  expect sheet_of(tab)[0] == "Mussel Row" and tab.count(css(".reason")) == 0
  tab.type("Island", "Marram")
  expect sheet_of(tab) == []
}

test "Esc or the button closes a sheet, and the focus goes back to the board" {
  tab = open_with("[]")
  tab.press_in("Dunlin", "enter")
  expect tab.is_focused(css("#sheet"))
  if each(false, true) { tab.press("escape") } else { tab.click("Close the sheet") }
  expect sheet_of(tab) == [] and tab.is_focused("Dunlin")
}

test "a tap on a neighborhood's dot opens its sheet, and a drag from it draws a causeway" {
  set_time_limit(5m)
  (tab, sites) = (open_at(0), holmsea().island.sites)
  press_on(tab, sites[reedham].at, to: sites[windmill_top].at)
  press_on(tab, sites[samphire_junction].at)
  expect sheet_of(tab) == [] and tab.texts(css(".tools data"))[2] == "2.9 km left"
  press_on(tab, sites[dunlin].at)
  expect sheet_of(tab)[0] == "Dunlin"
}

test "Enter on the map opens a sheet, and Esc drops a causeway before it closes that" {
  set_time_limit(5m)
  tab = open_at(0)
  tab.press_in("Zoom in", "shift+tab")
  for key in ["down", "down", "c", "left", "enter"] { tab.press(key) }
  expect tab.texts(css(".hint :is(b, .order)")) == ["Osier End", "Open its sheet"]
  tab.press("enter")
  expect sheet_of(tab)[0] == "Osier End" and tab.is_focused(css("#sheet"))
  tab.press("escape")
  expect sheet_of(tab) == [] and tab.is_focused(css("canvas"))
  expect tab.texts(css(".hint b")) == ["Osier End"]

  tab.press("enter")
  tab.focus(css("canvas"))
  for key in ["down", "down", "c", "escape"] { tab.press(key) }
  expect sheet_of(tab)[0] == "Osier End"
  tab.press("escape")
  expect sheet_of(tab) == []
}

fn is_picked_out(tab: BrowserTab, drill: Drill, id: Size) -> Bool {
  road = drill.roads[id]
  k = road.points.size / 2
  (from, to) = (road.points[k].at, road.points[k + 1].at)
  color = color_at(
    tab,
    from + (to - from).normalize_or_zero().perpendicular() * (road.grade.half_width + 0.24),
  )

  // A red ring may lie across the glow, and has hardly more blue than green by itself.
  color.r > color.g + 25 and color.b > color.g + 50
}

test "the map picks out just the roads that the sheet's people use, as the plan changes" {
  set_time_limit(5m)
  (tab, bare) = (open_at(0), holmsea())
  tab.click("Samphire")
  var seen = List<List<Bool>>()
  for drill in [bare, bare.toggled(:shelter(raven_law), 0)] {
    legs = drill.plan.groups.filter(group => group.home == samphire).flat_map(group => group.legs)
    used = List.filled_by(drill.roads.size, id => legs.any(leg => leg.lane / 2 == id))
    tab.hover("Suggest")
    look(tab)
    expect List.filled_by(drill.roads.size, id => is_picked_out(tab, drill, id)) == used
    seen.push(used)
    press_on(tab, bare.island.sites[raven_law].at)
  }

  expect seen[0] != seen[1]
}

test "on a phone, a tap opens a sheet that's in view and leaves the map clear" {
  set_time_limit(5m)
  tab = open_at(0)
  tab.resize(390, 760)
  wait(500ms)
  (x, y) = on_canvas(tab, holmsea().island.sites[samphire].at)
  tab.finger_down(css("canvas"), x + 4.0, y)
  tab.finger_up()
  (map, header) = (tab.bounding_box(css("canvas")), tab.bounding_box(css("#sheet header")))
  expect sheet_of(tab)[0] == "Samphire" and map.y == 0.0
  expect header.y >= tab.bounding_box(css(".panel")).y > map.height
    and header.y + header.height < 760.0
  expect not tab.overflows_horizontally(css(".panel"))
}

test "a map that's zoomed in moves to show the neighborhood whose sheet opens" {
  set_time_limit(5m)
  tab = open_at(0)
  for _ in 0..2 { tab.click("Zoom in") }
  (label, map) = (css(".labels li", showing: "Samphire"), tab.bounding_box(css("canvas")))
  expect tab.bounding_box(label).y > map.height
  tab.click("Samphire")
  expect 0.0 < tab.bounding_box(label).y < map.height
}
