import test_tabs { css }
import ./viewer { open_at }

with test_tabs

test "the keys alone can read a card and build a work" {
  set_time_limit(5m)
  tab = open_at(0)
  tab.press_in("Zoom in", "shift+tab")
  expect tab.is_focused(css("canvas"))
  tab.press("up")
  expect tab.texts(css(".hint .order")) == ["Reverse the inbound lane"]
  tab.press("enter")
  expect tab.texts(css(".tools data"))[1] == "5 left"
  tab.press("enter")
  expect tab.texts(css(".tools data"))[1] == "6 left"
}
