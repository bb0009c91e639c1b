import test_tabs { css }
import ./viewer { open_at }

with test_tabs

test "the keys alone can read a card and build a work" {
  set_time_limit(5m)
  tab = open_at(0)
  tab.press_in("Zoom in", "shift+tab")
  expect tab.is_focused(css("canvas"))
  tab.press("up")
  expect tab.texts(css(".hint .order")) == ["Reverse the inbound lane"]
  tab.press("enter")
  expect tab.texts(css(".tools data"))[1] == "5 left"
  tab.press("enter")
  expect tab.texts(css(".tools data"))[1] == "6 left"
}

test "the keys open a shelter, drop a causeway, and build one" {
  set_time_limit(5m)
  tab = open_at(0)
  expect not tab.is_visible(css(".keys"))
  tab.press_in("Zoom in", "shift+tab")
  expect tab.is_visible(css(".keys"))
  for key in ["down", "down", "enter", "c", "left", "escape"] { tab.press(key) }
  expect tab.texts(css(".hint :is(b, .order)")) == ["Windmill Top", "Close the shelter"]
  expect tab.texts(css(".tools data")) == ["1 left", "6 left", "5.0 km left"]
  for key in ["c", "left", "enter"] { tab.press(key) }
  expect tab.texts(css(".hint b")) == ["Osier End"]
  expect tab.texts(css(".tools data")) == ["1 left", "6 left", "3.2 km left"]
  tab.press("tab")
  expect tab.texts(css(".hint b")) == []
}

test "a map that's zoomed in follows the arrows" {
  set_time_limit(5m)
  tab = open_at(0)
  for _ in 0..2 { tab.click("Zoom in") }
  name = css(".labels li:nth-child(6)")
  expect tab.bounding_box(name).x < 0.0
  tab.press_in("Zoom in", "shift+tab")
  for _ in 0..5 { tab.press("left") }
  expect tab.texts(css(".hint b")) == ["Raven Law"]
  label = tab.bounding_box(name)
  expect (label.x + label.width / 2.0 - tab.bounding_box(css("canvas")).width / 2.0).abs() < 2.0
}
