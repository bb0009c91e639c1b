import test_tabs { css }
import ./viewer { open_at }

with test_tabs

test "the roads and the timeline each have a key, which fits a phone" {
  set_time_limit(5m)
  tab = open_at(0)
  expect tab.texts(css(".bands li")) == ["No plan", "At home, with a plan", "Moving", "Sheltered"]
  expect tab.texts(css(".roads li")) == ["Two-way", "One-way", "Causeway", "Floods soon", "Flooded"]
  tab.click("Dunlin")
  tab.resize(360, 700)
  expect tab.texts(css(".roads li"))[5..] == ["Used by Dunlin"]
  expect tab.bounding_boxes(css(".legend li"))
    .all(box => box.x >= 0.0 and box.x + box.width <= 360.0)
}
