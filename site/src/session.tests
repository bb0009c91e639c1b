import test_tabs { css }
import ./viewer { first_drill, open_at, press_on, verdict }

with test_tabs

test "an island's works are still there after a look at another, or a reload" {
  set_time_limit(5m)
  tab = open_at(0)
  press_on(tab, first_drill().island.sites[5].at)
  tab.type("Island", "Marram")
  expect verdict(tab) == "12,000 have no plan"
  tab.type("Island", "Holmsea")
  expect verdict(tab) == "9,250 have no plan"
  tab.reload()
  expect verdict(tab) == "9,250 have no plan"
}
