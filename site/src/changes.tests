import random
import test_tabs { css, open_tab, wait }
import ./atlas { Chart }
import ./island { Island }
import ./samples {
  beacon_hill, chapel_down, dunlin, hilltops, holmsea, kestrel_tor, netherwick, on_road, osier_end,
  raven_law, windmill_top,
}
import ./viewer {
  give_wait, go_to, open_at, open_with, point_at, press_on, raven_law_open,
  restarted_by_a_lost_work, standing, verdict,
}

with test_tabs

test "an island's works are still there after a look at another, or a reload" {
  set_time_limit(5m)
  tab = open_at(0)
  press_on(tab, holmsea().island.sites[raven_law].at)
  tab.type("Island", "Marram")
  expect verdict(tab) == "12,000 have no plan"
  tab.type("Island", "Holmsea")
  expect verdict(tab) == "7,360 have no plan"
  tab.reload()
  expect verdict(tab) == "7,360 have no plan"
}

test "whatever is built, undone or cleared, each island is found as it was left" {
  set_time_limit(20m)
  tab = open_at(0)
  var left = Map<Chart, List<Text>>(), rng = random.new(1)
  for turn in 0..16 {
    if turn % 6 == 5 {
      tab.reload()
      tab.click("Pause")
    }

    visited = Chart.all[turn % Chart.all.size]
    tab.type("Island", visited.title)
    go_to(tab, 0)
    wait(250ms)
    if left.get(visited) is some(before) { expect standing(tab) == before }

    island = Island(visited.seed)
    for _ in 0..4 {
      site = island.sites[rng.below(island.sites.size)].at
      match rng.below(8) {
        0 => if tab.is_enabled("Clear") { tab.click("Clear") }
        1 => if tab.is_enabled("Undo") { tab.click("Undo") }
        2 | 3 => press_on(tab, island.sites[rng.below(hilltops.size)].at)
        4 | 5 => press_on(tab, island.roads[rng.below(island.roads.size)].points[6].at)
        else => press_on(tab, site, to: island.sites[rng.below(hilltops.size)].at)
      }
    }

    left[visited] = standing(tab)
  }
}

test "two tabs share an island's works, and neither erases another island's" {
  shelters_on_holmsea_and_marram = `[[24, [{"shelter": 5}]], [31, [{"shelter": 1}]]]`
  one = open_with(shelters_on_holmsea_and_marram)
  other = open_tab("/")
  expect verdict(other) == "7,360 have no plan"
  other.click("Clear")
  wait(100ms)
  expect verdict(one) == "14,470 have no plan"
  one.type("Island", "Marram")
  expect standing(one)[1] == "1 left"
}

test "however a reversal is taken from people who have left, the card warns and the drill starts again" {
  set_time_limit(10m)
  (tab, road) = (open_at(0), on_road(netherwick, beacon_hill))
  for (way, minute) in [("tap", 10), ("tap", 150), ("enter", 10), ("Undo", 10), ("Clear", 10)] {
    press_on(tab, road)
    go_to(tab, minute)
    point_at(tab, road)
    expect tab.texts(css(".hint :is(.order, .outcome)"))
      == ["Make it two-way again", "The drill would start again."]
    expect not tab.is_visible(restarted_by_a_lost_work)
    match way {
      "tap" => press_on(tab, road)
      "enter" => tab.press_in(css("canvas"), "enter")
      else => tab.click(way)
    }

    wait(3s)
    expect tab.is_visible(restarted_by_a_lost_work)
    expect tab.texts(css("time, .tools .reversal data")) == ["18:00", "6 left"]
    wait(20s)
  }
}

test "the drill starts again when another tab takes away a reversal that people have left for" {
  netherwicks_road_reversed = `[[24, [{"one_way": [5, 0]}]]]`
  one = open_with(netherwicks_road_reversed)
  go_to(one, 10)
  expect one.texts(css("time, .tools .reversal data")) == ["18:10", "5 left"]
  open_tab("/").click("Clear")
  wait(1s)
  expect one.is_visible(restarted_by_a_lost_work)
  expect one.texts(css("time, .tools .reversal data")) == ["18:00", "6 left"]
}

test "a reversal that comes and goes while the clock stands still leaves the drill as it was" {
  set_time_limit(5m)
  (tab, road) = (open_at(10), on_road(netherwick, beacon_hill))
  before = tab.texts(css(".headcount dd"))
  for left in ["5 left", "6 left"] {
    press_on(tab, road)
    wait(1s)
    expect tab.texts(css("time, .tools .reversal data")) == ["18:10", left]
    expect not tab.is_visible(restarted_by_a_lost_work)
  }

  expect tab.texts(css(".headcount dd")) == before
}

test "part-way through a drill, Undo brings back the plan that was there" {
  set_time_limit(5m)
  (tab, sites) = (open_at(27), holmsea().island.sites)
  board = tab.texts(css(".board tbody tr"))
  expect board.has("Tern Quay 19:17 1,030")
  for opened in 1..=2 {
    for hilltop in [raven_law, kestrel_tor][..opened] { press_on(tab, sites[hilltop].at) }
    expect tab.texts(css(".tools .shelter data")) == ["{2 - opened} left"]
    for _ in 0..opened { tab.click("Undo") }
    expect tab.texts(css("time, .verdict")) == ["18:27", "14,470 have no plan"]
    expect tab.texts(css(".board tbody tr")) == board
  }
}

test "a change and its Undo leave another tab's plan as it was too" {
  one = open_with("[]")
  other = open_tab("/")
  other.click("Pause")
  for tab in [one, other] { go_to(tab, 27) }
  give_wait(one, "Samphire", "18:40")
  wait(100ms)
  expect verdict(other) != "14,470 have no plan"
  one.click("Undo")
  wait(100ms)
  for tab in [one, other] { expect verdict(tab) == "14,470 have no plan" }
}

test "saved orders hold in a second tab, and Clear and Undo treat them as works" {
  mussel_row_is_sent_and_dunlin_waits = `[[24, [[8, {"only_to": 0}], [14, {"wait_until": 20}]]]]`
  one = open_with(raven_law_open, mussel_row_is_sent_and_dunlin_waits)
  other = open_tab("/")
  other.click("Pause")
  for (button, left_out) in [("Clear", "14,470"), ("Undo", "6,610")] {
    other.click(button)
    wait(100ms)
    for tab in [one, other] { expect verdict(tab) == "{left_out} have no plan" }
  }

  one.type("Island", "Marram")
  expect verdict(one) == "12,000 have no plan"
  one.type("Island", "Holmsea")
  expect verdict(one) == "6,610 have no plan"
}

test "Clear takes away an order when there are no works, in every tab" {
  samphire_waits_too_long = `[[24, [[6, {"wait_until": 41}]]]]`
  one = open_with("[]", samphire_waits_too_long)
  expect verdict(one) == "17,210 have no plan"
  open_tab("/").click("Clear")
  wait(100ms)
  expect verdict(one) == "14,470 have no plan" and one.is_disabled("Clear")
}

test "choosing another island keeps the works, and forgets Undo" {
  set_time_limit(5m)
  tab = open_at(0, will_look: false)
  press_on(tab, holmsea().island.sites[raven_law].at)
  for island in ["Marram", "Holmsea"] { tab.type("Island", island) }
  expect standing(tab)[..2] == ["7,360 have no plan", "1 left"]
  expect tab.is_disabled("Undo") and tab.is_enabled("Clear")
}

test "a work that's refused takes no Undo" {
  set_time_limit(5m)
  (tab, sites) = (open_at(0, will_look: false), holmsea().island.sites)
  for hilltop in [raven_law, chapel_down, windmill_top] { press_on(tab, sites[hilltop].at) }
  expect tab.is_visible("There's no staff for another shelter.")
  expect verdict(tab) == "6,330 have no plan"
  tab.click("Undo")
  expect verdict(tab) == "7,360 have no plan"
  tab.click("Undo")
  expect verdict(tab) == "14,470 have no plan" and tab.is_disabled("Undo")
}

test "a reversal that nobody uses can move the figure, and Undo is only exact in its minute" {
  set_time_limit(5m)
  (tab, road) = (open_at(27, will_look: false), on_road(dunlin, osier_end))
  point_at(tab, road)
  expect tab.texts(css(".hint .outcome")) == ["30 fewer would have a plan."]
  for left_out in ["14,500", "14,470", "14,500"] {
    press_on(tab, road)
    expect verdict(tab) == "{left_out} have no plan"
  }

  go_to(tab, 28)
  tab.click("Undo")
  expect tab.texts(css("time, .verdict, .tools .reversal data"))
    == ["18:28", "14,500 have no plan", "6 left"]
}
