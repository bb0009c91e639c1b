import shading { direction, vec2 }
import test_tabs { css, open_tab, wait }
import ./samples { dunlin, holmsea, osier_end, raven_law, road_between }
import ./viewer {
  color_at, dunlin_waits, go_to, has_surge, is_water, look, open_at, open_with, pick_wait,
  play_a_frame, point_at, press_on, raven_law_open, restarted_by_a_surge, sheet_facts, sheet_of,
  verdict,
}

with test_tabs

test "a surge moves the cut-offs, the sheet and the board, uses no allowance, and can be undone" {
  tab = open_with("[]")
  tab.click("Samphire")
  expect not has_surge(tab) and verdict(tab) == "14,470 have no plan"
  expect sheet_facts(tab).ends_with("cut off at 18:41.")
  tab.click("Storm surge")
  expect has_surge(tab) and verdict(tab) == "19,430 have no plan"
  expect sheet_facts(tab).ends_with("cut off at 18:31.")
  expect sheet_of(tab)[1..] == [
    "Beacon Hill 2,660 18:00 18:30",
    "Gorse Knoll 1,400 18:00 18:17",
    "1,540 have no plan. Beds are free, but no road with room reaches them in time.",
  ]
  expect tab.texts(css(".board tbody tr"))[0] == "Samphire 18:31 1,540"
  expect tab.texts(css(".tools data")) == ["2 left", "6 left", "5.0 km left"]
  tab.click(each("Undo", "Clear", "Storm surge"))
  expect not has_surge(tab) and verdict(tab) == "14,470 have no plan" and tab.is_disabled("Clear")
}

test "each island has its own surge" {
  tab = open_with("[]")
  islands = [
    ("Long Ebb", "12,300", "15,210"),
    ("Marram", "12,000", "14,700"),
    ("Curlew Flats", "16,230", "20,830"),
  ]
  for (island, usually, in_a_surge) in islands {
    tab.type("Island", island)
    expect not has_surge(tab) and verdict(tab) == "{usually} have no plan"
    tab.click("Storm surge")
    expect verdict(tab) == "{in_a_surge} have no plan"
  }

  tab.type("Island", "Holmsea")
  expect not has_surge(tab) and verdict(tab) == "14,470 have no plan"
  for (island, _, in_a_surge) in islands {
    tab.type("Island", island)
    expect has_surge(tab) and verdict(tab) == "{in_a_surge} have no plan"
  }
}

test "the tide's figure goes by the surge, and high water is still at 21:00" {
  tab = open_with("[]")
  tab.click("Storm surge")
  go_to(tab, 30)
  expect tab.texts(css(".clock > *")) == ["18:30", "Tide +1.0 m"]
  go_to(tab, 179)
  expect tab.count(css(".finale")) == 0
  go_to(tab, 180)
  expect tab.texts(css("time, .finale h2")) == ["40,570 are safe at high water", "21:00"]
}

test "a surge is shared, saved and cleared with the works and orders, and never changes them" {
  set_time_limit(10m)
  (tab, other) = (open_at(0), open_tab("/"))
  other.click("Pause")
  tab.click("Storm surge")
  press_on(tab, holmsea().island.sites[raven_law].at)
  expect verdict(tab) == "12,240 have no plan"
  pick_wait(tab, "Dunlin", "18:20")
  expect tab.texts(css(".order-form p")) == ["110 more would have a plan."]
  tab.click("Give the wait")
  wait(100ms)
  for one in [tab, other] {
    expect has_surge(one) and verdict(one) == "12,130 have no plan"
  }

  other.reload()
  other.click("Pause")
  expect has_surge(other) and verdict(other) == "12,130 have no plan"

  for (control, is_surging, left_out) in [
    ("Storm surge", false, "6,710"),
    ("Storm surge", true, "12,130"),
    ("Clear", false, "14,470"),
    ("Undo", true, "12,130"),
  ] {
    tab.click(control)
    wait(100ms)
    for one in [tab, other] {
      expect has_surge(one) == is_surging and verdict(one) == "{left_out} have no plan"
      expect (one.texts(css(".tools data"))[0], one.count(css(".board .order-mark")))
        == if control == "Clear" { ("2 left", 0) } else { ("1 left", 1) }
    }
  }
}

test "two tabs that act in turn keep each other's surge and orders" {
  (one, other) = (open_with(raven_law_open), open_tab("/"))
  other.click("Pause")
  pick_wait(other, "Dunlin", "18:20")
  one.click("Storm surge")
  wait(100ms)
  other.click("Give the wait")
  wait(100ms)
  for tab in [one, other] {
    expect has_surge(tab) and verdict(tab) == "12,130 have no plan"
  }

  expect one.is_disabled("Undo")
}

test "a wait stands though the surge cuts its neighborhood off first" {
  samphire_waits = `[[24, [[6, {"wait_until": 35}]]]]`
  tab = open_with("[]", samphire_waits)
  tab.click("Samphire")
  expect tab.texts(css(".reason b")) == ["{(5600 - 590).with_commas()} have no plan."]
  tab.click("Storm surge")
  expect tab.value("Wait until") == "35" and verdict(tab) == "21,560 have no plan"
  expect sheet_of(tab)[1..]
    == ["Nobody leaves.", "5,600 have no plan. It's told to wait until it's cut off."]
}

test "when a surge is switched off those who have left drive on, and it stays off at the siren" {
  tab = open_with("[]")
  tab.click("Storm surge")
  go_to(tab, 30)
  before = tab.texts(css("time, .headcount dd"))
  expect before[..2] == ["18:30", (60_000 - 24_220).with_commas()]
  tab.click("Storm surge")
  wait(1s)
  tab.click("Samphire")
  expect tab.texts(css("time, .headcount dd")) == before and sheet_facts(tab).ends_with("at 18:41.")
  expect tab.texts(css(".verdict, .reason b")) == ["15,740 have no plan", "800 have no plan."]
  tab.click("Back to the siren")
  expect not has_surge(tab) and verdict(tab) == "14,470 have no plan"
}

test "a surge that catches nobody who has left leaves the clock alone" {
  tab = open_with("[]")
  tab.type("Island", "Marram")
  go_to(tab, 5)
  before = tab.texts(css("time, .headcount dd"))
  expect verdict(tab) == "12,000 have no plan" and before[0] == "18:05"
  tab.click("Storm surge")
  wait(1s)
  expect verdict(tab) == "14,700 have no plan" and tab.texts(css("time, .headcount dd")) == before
}

test "the card warns from the minute that a surge would catch someone who has left" {
  tab = open_with("[]")
  tab.type("Island", "Marram")
  go_to(tab, 11)
  tab.click("Play")
  if each(false, true) {
    tab.hover("Storm surge")
  } else {
    tab.press_in("Back to the siren", "shift+tab")
  }

  wait(1s)
  expect tab.texts(css("time, .outlook"))
    == ["18:12", "In a surge, everything floods ten minutes sooner."]
  wait(1s)
  expect tab.texts(css("time, .outlook"))
    == ["18:13", "It would catch people who have already left, so the drill would start again."]
}

test "however a surge comes on that would catch someone who has left, the drill starts again with it on" {
  tab = open_with(raven_law_open, dunlin_waits)
  way = each("Storm surge", "Undo", "another tab")
  for _ in 0..2 { tab.click("Storm surge") }
  go_to(tab, 30)
  expect not tab.is_visible(restarted_by_a_surge)
  if way == "another tab" { open_tab("/").click("Storm surge") } else { tab.click(way) }
  wait(1s)
  expect tab.is_visible(restarted_by_a_surge) and tab.texts(css("time")) == ["18:00"]
  expect has_surge(tab) and verdict(tab) == "12,130 have no plan"
}

test "the switch is beside the clock on a phone, and the keys work it" {
  set_time_limit(2m)
  tab = open_with("[]")
  tab.resize(360, 700)
  (clock, switch) = (tab.bounding_box(css(".clock")), tab.bounding_box(css(".surge")))
  expect clock.x + clock.width <= switch.x and clock.y <= switch.y < clock.y + clock.height
  expect not tab.overflows_horizontally(css("html"))
  tab.press_in("Back to the siren", "shift+tab")
  tab.press("space")
  expect has_surge(tab) and verdict(tab) == "19,430 have no plan"

  // The page's shortcuts still work while the switch has the focus.
  tab.press("ctrl+z")
  expect not has_surge(tab) and tab.is_focused("Storm surge")
  tab.press("p")
  expect tab.is_visible("Pause")
}

test "the drawn water reaches a road in the minute that its card gives, with the surge on or off" {
  set_time_limit(20m)
  (tab, drill) = (open_at(0), holmsea())
  road = drill.roads[road_between(drill, dunlin, osier_end)]
  bank = road.points.sorted_by(point => point.height)
  lowest = bank[0].at.mix(bank[1].at, 0.5)
  for minute in [53, 43] {
    point_at(tab, lowest)
    expect tab.texts(css(".hint .facts"))[0].contains("It floods at 18:{minute}.")
    tab.hover("Suggest")

    for (now, is_played) in [
      (minute - 1, false),
      (minute - 1, true),
      (minute, false),
      (minute + 1, true),
      (minute + 1, false),
    ] {
      go_to(tab, if is_played { now - 1 } else { now })
      if is_played { play_a_frame(tab) }
      look(tab)
      expect tab.texts(css("time")) == ["18:{now}"]
      expect (now, is_water(color_at(tab, lowest))) == (now, now > minute)
    }

    go_to(tab, 0)
    tab.click("Storm surge")
  }
}

test "at high water, a surge is drawn over ground that otherwise stays dry" {
  set_time_limit(5m)
  (tab, island) = (open_at(0), holmsea().island)

  // The strip between the two seas is narrow, so these are where it's a whole pixel wide.
  spots = List
    .filled_by(240 * 120, k => vec2(F32(k % 240 - 120), F32(k / 240 - 60)) / 2)
    .filter(at => every turn in 0..6 {
      4.53 < island.terrain.height(at + direction(F32(turn)) * 0.12) < 4.72
    })
    .filter(at => island.sites.all(site => (site.at - at).length() > 7))
    .filter(at => island.roads.all(road => road.points.all(one => (one.at - at).length() > 1.5)))
  expect spots.size > 10
  for is_surging in [false, true] {
    go_to(tab, 180)
    look(tab)
    expect tab.texts(css("time")) == ["21:00"]
    expect spots.all(at => (color_at(tab, at).b > 125) == is_surging)
    go_to(tab, 0)
    tab.click("Storm surge")
  }
}
