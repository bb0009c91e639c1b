import test_tabs { css, open_tab, wait }
import ./samples { gorse_knoll, holmsea, raven_law }
import ./viewer {
  chosen, give_shelter, give_wait, go_to, open_at, open_with, pick_wait, press_on, raven_law_open,
  sheet_facts, sheet_of, verdict,
}

with test_tabs

test "the sheet says what giving, changing or lifting an order would do, and then it does" {
  tab = open_with(raven_law_open)
  tab.click("Dunlin")
  expect tab.is_disabled("Give the wait")
  tab.type("Wait until", "18:20")
  expect tab.texts(css(".order-form p")) == ["650 more would have a plan."]
  expect verdict(tab) == "7,360 have no plan"
  tab.click("Give the wait")
  expect verdict(tab) == "6,710 have no plan" and sheet_facts(tab).ends_with("cut off at 19:32.")
  expect tab.texts(css(".reason b")) == ["670 have no plan."]
  expect tab.texts(css("#sheet td:nth-child(3)")).min() == "18:20"
  expect tab.texts(css(".lifting p")) == ["650 fewer would have a plan."]
  expect tab.texts(css(".tools data")) == ["1 left", "6 left", "5.0 km left"]
  tab.click(each("Undo", "Lift the wait"))
  expect verdict(tab) == "7,360 have no plan" and chosen(tab) == ["", ""]
  expect tab.count(css(".order-form p")) == 0
}

test "a wait is from 18:01 to 20:59, and only open shelters are offered" {
  tab = open_with(raven_law_open)
  tab.click("Dunlin")
  times = tab.texts(css("#order-wait option"))
  expect (times.size, times[1], times[179]) == (180, "18:01", "20:59")
  expect tab.texts(css("#order-shelter option"))
    == ["Any shelter", "Beacon Hill", "Gorse Knoll", "Raven Law"]
}

test "a choice that wasn't given goes when its shelter closes, or another sheet opens" {
  tab = open_with(raven_law_open)
  pick_wait(tab, "Dunlin", "18:20")
  tab.type("Go only to", "Raven Law")
  tab.click("Clear")
  expect chosen(tab) == ["20", ""] and tab.is_disabled("Give the shelter order")
  tab.click("Samphire")
  expect chosen(tab) == ["", ""]
}

test "orders are there in a second tab and after a reload, until Clear" {
  tab = open_with(raven_law_open)
  other = open_tab("/")
  other.click("Pause")
  give_shelter(tab, "Mussel Row", "Beacon Hill")
  expect sheet_of(tab).size == 2 and sheet_of(tab)[1].starts_with("Beacon Hill 6,400 ")
  expect verdict(tab) == "7,100 have no plan"
  give_wait(tab, "Dunlin", "18:20")
  wait(100ms)
  expect [verdict(tab), verdict(other)] == ["6,610 have no plan", "6,610 have no plan"]
  tab.reload()
  expect verdict(tab) == "6,610 have no plan"
  tab.click("Clear")
  tab.click("Dunlin")
  expect verdict(tab) == "14,470 have no plan" and chosen(tab) == ["", ""]
}

test "two tabs that give orders in turn keep each other's" {
  (one, other) = (open_with(raven_law_open), open_tab("/"))
  other.click("Pause")
  other.click("Dunlin")
  other.type("Go only to", "Gorse Knoll")
  give_wait(one, "Dunlin", "18:20")
  wait(100ms)
  other.click("Give the shelter order")
  wait(100ms)
  for tab in [one, other] { expect chosen(tab) == ["20", "{gorse_knoll}"] }
  expect verdict(one) == verdict(other) and one.is_disabled("Undo")
}

test "closing a shelter lifts the order to go there, and one Undo brings back both" {
  set_time_limit(5m)
  (tab, hilltop) = (open_at(0), holmsea().island.sites[raven_law].at)
  press_on(tab, hilltop)
  give_shelter(tab, "Osier End", "Raven Law")
  expect sheet_of(tab)
    == ["Osier End", "Nobody leaves.", "4,000 have no plan. No beds are left where it may go."]
  expect (sheet_facts(tab), verdict(tab))
    == ("4,000 residents, cut off at 19:31.", "7,670 have no plan")
  expect tab.texts(css(".board td:first-child"))[7..9] == ["Osier End", "Dunlin"]
  press_on(tab, hilltop)
  expect (sheet_facts(tab), verdict(tab))
    == ("4,000 residents, cut off at 19:49.", "14,470 have no plan")
  expect chosen(tab) == ["", ""]
  tab.click("Undo")
  expect verdict(tab) == "7,670 have no plan" and chosen(tab) == ["", "{raven_law}"]
}

test "an order that harms is allowed, and can be changed" {
  tab = open_with("[]")
  give_wait(tab, "Samphire", "18:40")
  expect sheet_of(tab)[1..] == [
    "Beacon Hill 40 18:40 18:40",
    "5,560 have no plan. Beds are free, but no road with room reaches them in time.",
  ]
  tab.type("Wait until", "18:41")
  tab.click("Change the wait")
  expect sheet_of(tab)[1..]
    == ["Nobody leaves.", "5,600 have no plan. It's told to wait until it's cut off."]
  expect verdict(tab) == "17,210 have no plan"
}

test "an order leaves the clock alone, and takes effect sooner when that goes back" {
  tab = open_with("[]")
  go_to(tab, 10)
  before = tab.texts(css("time, .headcount dd"))
  give_wait(tab, "Samphire", "18:30")
  wait(1s)
  expect tab.texts(css("time, .headcount dd")) == before and before[0] == "18:10"
  expect tab.texts(css(".reason b")) == ["2,960 have no plan."]
  tab.click("Back to the siren")
  expect tab.texts(css(".reason b")) == ["4,460 have no plan."] and chosen(tab) == ["30", ""]
}

test "a wait that's over changes nobody's plan, and its sheet says so" {
  (island, minute, name, left_out) = each(
    ("Holmsea", 27, "Netherwick", "14,470"),
    ("Curlew Flats", 10, "Reedham", "16,600"),
    ("Marram", 16, "Reedham", "12,000"),
  )
  a_reversal_on_curlew_flats = `[[29, [{"one_way": [21, 22]}]]]`
  tab = open_with(a_reversal_on_curlew_flats)
  tab.type("Island", island)
  go_to(tab, minute)
  board = tab.texts(css(".board tbody tr"))
  expect verdict(tab) == "{left_out} have no plan"
  pick_wait(tab, name, "18:01")
  expect tab.texts(css(".order-form p")) == ["It wouldn't change how many have a plan."]
  for (button, until) in [("Give the wait", "1"), ("Undo", "")] {
    tab.click(button)
    expect tab.value("Wait until") == until and verdict(tab) == "{left_out} have no plan"
    expect tab.texts(css(".board tbody tr")) == board
  }

  if island == "Marram" {
    expect board.any(row => row.starts_with("Withy Cross ") and row.ends_with(" 970"))
    expect board.any(row => row.starts_with("Mussel Row ") and row.ends_with(" 4,950"))
  }
}

test "a wait that's over binds again once the clock goes back before it" {
  tab = open_with("[]")
  go_to(tab, 35)
  give_wait(tab, "Samphire", "18:30")
  go_to(tab, 30)
  expect verdict(tab) == "14,470 have no plan"
  go_to(tab, 10)
  expect tab.texts(css(".reason b")) == ["2,960 have no plan."]
}

test "the keys alone give an order and lift it, on a phone's screen" {
  set_time_limit(2m)
  tab = open_with(raven_law_open)
  tab.resize(360, 700)
  tab.press_in("Dunlin", "enter")

  // The focus passes the button that closes the sheet, and then its table.
  for key in ["tab", "tab", "tab", "down", "down", "tab", "enter"] { tab.press(key) }
  expect chosen(tab) == ["2", ""] and tab.is_focused("Wait until")
  expect not tab.overflows_horizontally(css(".panel"))
  for key in ["tab", "enter"] { tab.press(key) }
  expect chosen(tab) == ["", ""] and tab.is_focused("Wait until")
  tab.press("escape")
  expect sheet_of(tab) == []
}
