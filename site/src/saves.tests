// What's saved, saves that are old or damaged, and a browser that has no room for them. In the
// saves here, 24 is Holmsea's seed and 31 is Marram's, and samples.tests names the sites.
import test_tabs { BrowserTab, css, open_blank_tab, wait }
import ./samples { beacon_hill, holmsea, raven_law }
import ./viewer {
  chosen, dunlin_waits, give_wait, has_surge, open_at, open_with, press_on, raven_law_open,
  standing, verdict,
}

fn saves_in(tab: BrowserTab) -> List<Text?> {
  ["works", "orders", "seas"].map(slot => tab.stored(:local, slot))
}

test "the works, the orders and the sea each have a save, which Clear empties" with test_tabs {
  set_time_limit(5m)
  tab = open_at(0, will_look: false)
  press_on(tab, holmsea().island.sites[raven_law].at)
  give_wait(tab, "Dunlin", "18:20")
  tab.click("Storm surge")
  expect verdict(tab) == "12,130 have no plan"
  expect saves_in(tab)
    == [`[[24,[{"shelter":5}]]]`, `[[24,[[14,{"wait_until":20}]]]]`, `[[24,"surge"]]`]
  tab.click("Clear")
  expect saves_in(tab) == ["[[24,[]]]", "[[24,[]]]", `[[24,"usual"]]`]
}

// ## Old and damaged saves

// Adds an island that can't be read to the front of a save.
fn damaged(save: Str) -> Text {
  if save == "[]" { "[0]" } else { "[0,{save[1..]}" }
}

test "what's sound in a damaged save reads back as it was saved" (
  works: Map<Int, List<Work>>,
  orders: Map<Int, Map<Int, Orders>>,
  seas: Map<Int, Sea>,
) {
  expect read_works(damaged(json.encode(works))) == works
  expect read_orders(damaged(json.encode(orders))) == orders
  expect read_seas(damaged(json.encode(seas))) == seas
}

test "a save from before there were orders opens with none" with test_tabs {
  expect verdict(open_with(raven_law_open)) == "7,360 have no plan"
}

test "a save from before there were surges opens with it off, as does one that can't be read"
    with test_tabs {
  tab = open_with(raven_law_open, dunlin_waits)
  if each(false, true) {
    tab.store(:local, "seas", `[[24, "tsunami"]]`)
    tab.reload()
  }

  expect not has_surge(tab) and verdict(tab) == "6,710 have no plan"
}

test "a save that can't be read leaves the island bare" with test_tabs {
  expect verdict(open_with("[[24,")) == "14,470 have no plan"
}

test "saved orders that can't be read leave the works standing" with test_tabs {
  expect verdict(open_with(raven_law_open, "[[24,")) == "7,360 have no plan"
}

test "saved works that can't be built are left out, and the rest are kept" with test_tabs {
  tab = open_with(`[[24, [{"shelter": 99}, {"shelter": 5}, {"shelter": 5}, {"causeway": [6, 7]}]]]`)
  expect standing(tab) == ["7,360 have no plan", "1 left", "6 left", "5.0 km left"]
}

test "a saved order to a shelter that isn't open is left out" with test_tabs {
  tab = open_with("[]", `[[24, [[14, {"wait_until": 20}], [8, {"only_to": 5}]]]]`)
  tab.click("Dunlin")
  expect chosen(tab) == ["20", ""]
  tab.click("Mussel Row")
  expect chosen(tab) == ["", ""]
}

test "a damaged order in a save is left out, and the good one is kept" with test_tabs {
  tab = open_with("[]", `[[24, [[14, {"wait_until": "x"}], [8, {"only_to": 0}]]]]`)
  expect verdict(tab) == "14,510 have no plan"
  tab.click("Dunlin")
  expect chosen(tab) == ["", ""]
  tab.click("Mussel Row")
  expect chosen(tab) == ["", "{beacon_hill}"]
}

// Each of these is valid JSON, and is no work, order, sea, island or neighborhood.
const rubbish = [
  `"x"`,
  "true",
  "20.5",
  "1e99",
  "99999999999999999999",
  "[]",
  "[8]",
  `["x", {}]`,
  `{"x": 1, "x": 2}`,
]

// What stands on Holmsea and on Marram, both as the page opens and once it has saved again.
fn opened_from(works: Str, orders: Str, seas: Str) -> List<List<Text>> {
  tab = open_blank_tab()
  for (slot, text) in [("works", works), ("orders", orders), ("seas", seas)] {
    tab.store(:local, slot, text)
  }

  var found = List<List<Text>>()
  for _ in 0..2 {
    tab.visit("/")
    tab.click("Pause")
    for island in ["Holmsea", "Marram"] {
      tab.type("Island", island)
      found.push(tab.texts(css(".verdict, .tools data, .board tr:has(.order-mark)")))
      for _ in 0..2 { tab.click("Storm surge") }
    }
  }

  tab.close()
  found
}

test "wherever a save is damaged, and however, all the rest of it still stands" with test_tabs {
  set_time_limit(10m)
  bad = rubbish[each(0..rubbish.size)]
  whole = opened_from(
    `[[24, [{"shelter": 5}]], [31, [{"shelter": 1}]]]`,
    `[[24, [[14, {"wait_until": 20}], [8, {"only_to": 0}]]], [31, [[6, {"wait_until": 9}]]]]`,
    `[[31, "surge"]]`,
  )
  expect whole[0][0] == "6,610 have no plan" and whole[1].size == 5
  expect whole == opened_from(
    `[?, [20, ?], [24, [?, {"shelter": ?}, {"one_way": [5, ?]}, {"shelter": 5}]], [?, []], [31, [{"shelter": 1}]]]`.replace(
      "?",
      bad,
    ),
    `[?, [20, ?], [24, [?, [9, ?], [?, {}], [6, {"wait_until": ?}], [14, {"wait_until": 20, "only_to": ?}], [8, {"wait_until": ?, "only_to": 0}]]], [31, [[6, {"wait_until": 9}]]]]`.replace(
      "?",
      bad,
    ),
    `[?, [24, ?], [?, "surge"], [31, "surge"]]`.replace("?", bad),
  )
}

// ## Full storage

test "a work is still built when the browser has no room to save it" with test_tabs {
  set_time_limit(5m)
  tab = open_at(0)
  tab.set_storage_full(true)
  press_on(tab, holmsea().island.sites[raven_law].at)
  expect verdict(tab) == "7,360 have no plan"
}

test "an order is still given when the browser has no room to save it" with test_tabs {
  tab = open_with(raven_law_open)
  tab.set_storage_full(true)
  give_wait(tab, "Dunlin", "18:20")
  wait(100ms)
  expect verdict(tab) == "6,710 have no plan"
}

test "a surge is still switched on when the browser has no room to save it" with test_tabs {
  tab = open_with("[]")
  tab.set_storage_full(true)
  tab.click("Storm surge")
  wait(100ms)
  expect has_surge(tab) and verdict(tab) == "19,430 have no plan"
}
