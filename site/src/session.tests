import random
import test_tabs { BrowserTab, css, open_blank_tab, open_tab, wait }
import ./atlas { Chart }
import ./island { Island }
import ./viewer { first_drill, go_to, open_at, press_on, verdict }

with test_tabs

test "an island's works are still there after a look at another, or a reload" {
  set_time_limit(5m)
  tab = open_at(0)
  press_on(tab, first_drill().island.sites[5].at)
  tab.type("Island", "Marram")
  expect verdict(tab) == "12,000 have no plan"
  tab.type("Island", "Holmsea")
  expect verdict(tab) == "9,250 have no plan"
  tab.reload()
  expect verdict(tab) == "9,250 have no plan"
}

fn standing(tab: BrowserTab) -> List<Text> { tab.texts(css(".verdict, .tools data")) }

test "whatever is built, undone or cleared, each island is found as it was left" {
  set_time_limit(20m)
  tab = open_at(0)
  var left = Map<Chart, List<Text>>(), rng = random.new(1)
  for turn in 0..16 {
    if turn % 6 == 5 {
      tab.reload()
      tab.click("Pause")
    }

    visited = Chart.all[turn % Chart.all.size]
    tab.type("Island", visited.title)
    go_to(tab, 0)
    wait(250ms)
    if left.get(visited) is some(before) { expect standing(tab) == before }

    island = Island(visited.seed)
    for _ in 0..4 {
      site = island.sites[rng.below(island.sites.size)].at
      match rng.below(8) {
        0 => if tab.is_enabled("Clear") { tab.click("Clear") }
        1 => if tab.is_enabled("Undo") { tab.click("Undo") }
        2 | 3 => press_on(tab, island.sites[rng.below(6)].at)
        4 | 5 => press_on(tab, island.roads[rng.below(island.roads.size)].points[6].at)
        else => press_on(tab, site, to: island.sites[rng.below(6)].at)
      }
    }

    left[visited] = standing(tab)
  }
}

fn open_with(works: Str) -> BrowserTab {
  tab = open_blank_tab()
  tab.store(:local, "works", works)
  tab.visit("/")
  tab.click("Pause")
  tab
}

test "two tabs share an island's works, and neither erases another island's" {
  one = open_with(`[[24, [{"shelter": 5}]], [31, [{"shelter": 1}]]]`)
  other = open_tab("/")
  expect verdict(other) == "9,250 have no plan"
  other.click("Clear")
  wait(100ms)
  expect verdict(one) == "15,940 have no plan"
  one.type("Island", "Marram")
  expect standing(one)[1] == "1 left"
}

test "saved works that can't be built are left out, and the rest are kept" {
  tab = open_with(`[[24, [{"shelter": 99}, {"shelter": 5}, {"shelter": 5}, {"causeway": [6, 7]}]]]`)
  expect standing(tab) == ["9,250 have no plan", "1 left", "6 left", "5.0 km left"]
}

test "a save that can't be read leaves the island bare" {
  expect verdict(open_with("[[24,")) == "15,940 have no plan"
}

test "a work is still built when the browser has no room to save it" {
  set_time_limit(5m)
  tab = open_at(0)
  tab.set_storage_full(true)
  press_on(tab, first_drill().island.sites[5].at)
  expect verdict(tab) == "9,250 have no plan"
}
