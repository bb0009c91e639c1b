import test_tabs { css, open_tab }
import ./viewer { open_with }

with test_tabs

test "the board begins with the neighborhood that's cut off first, and can be sorted" {
  tab = open_tab("/")
  rows = tab.texts(css(".board tbody tr"))
  expect rows.size == 12
  expect not tab.overflows_horizontally(css(".board div"))
  expect every k, cut_off in ["18:41", "18:46", "19:01", "19:02", "19:06"] {
    rows[k].contains(cut_off)
  }

  expect rows[4].starts_with("Mussel Row") and rows[11].contains("19:59")
  tab.click("No plan")
  tab.click("No plan")
  expect tab.texts(css(".board tbody tr"))[0].starts_with("Cockle Bay")
  expect tab.texts(css(".board b"))[..2] == ["4,320", "3,720"]
}

test "the board marks each order, and its chart shows the wait" {
  tab = open_with("[]", `[[24, [[7, {"wait_until": 20, "only_to": 3}], [8, {"only_to": 0}]]]]`)
  expect tab.texts(css(".board .name:has([aria-label='Waits until 18:20'])")) == ["Withy Cross"]
  expect tab.texts(css(".board .name:has([aria-label='Goes only to Beacon Hill'])"))
    == ["Mussel Row"]
  expect tab.count(css(".board .order-mark")) == 3
  expect tab.attribute(css(".board .wait"), "width") == "20"
  tab.resize(1400, 780)
  chart = tab.bounding_boxes(css(".board td:nth-child(2)"))[0]
  expect tab.bounding_boxes(css(".board .order-mark")).all(mark => mark.x + mark.width <= chart.x)
  expect not tab.overflows_horizontally(css(".board div"))
  tab.click("Clear")
  expect tab.count(css(".board :is(.order-mark, .wait)")) == 0
}

expect skyline([50, 0, 999]) == "0,200 0,150 1,150 1,200 2,200 2,0 3,0"
