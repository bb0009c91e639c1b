import test_tabs { css, open_tab }

with test_tabs

test "the board begins with the neighborhood that's cut off first, and can be sorted" {
  tab = open_tab("/")
  rows = tab.texts(css(".board tbody tr"))
  expect rows.size == 12
  expect not tab.overflows_horizontally(css(".board div"))
  expect rows[0].contains("18:38") and rows[11].contains("19:59")
  tab.click("No plan")
  tab.click("No plan")
  expect tab.texts(css(".board tbody tr"))[0].starts_with("Reedham")
  expect tab.texts(css(".board b"))[..2] == ["3,480", "3,360"]
}

expect skyline([50, 0, 999]) == "0,200 0,150 1,150 1,200 2,200 2,0 3,0"
