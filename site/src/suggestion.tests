import shading { vec2 }
import test_tabs { becomes_true, css, wait }
import ./samples { holmsea, raven_law }
import ./viewer { color_at, go_to, look, open_at, standing, verdict }

with test_tabs

test "a suggestion is marked on the map, and does what it says" {
  set_time_limit(5m)
  tab = open_at(0)
  tab.click("Zoom in")
  tab.click("Suggest")
  expect becomes_true(60s, () => tab.is_visible("Do it"))
  expect tab.texts(css(".suggestion > :is(b, p)"))
    == ["Open the shelter", "7,110 more would have a plan."]
  look(tab)
  glow = color_at(tab, holmsea().island.sites[raven_law].at + vec2(0, -2.48))
  expect glow.r > 170 and glow.r > glow.b + 50
  tab.click("Do it")
  expect verdict(tab) == "7,360 have no plan"
  expect not tab.is_visible("Do it")
}

test "a double click on a suggestion's button does its job, and nothing to the road under it" {
  set_time_limit(5m)
  (button, left_out, shelters) = each(("Do it", "8,700", 1), ("Not now", "12,300", 2))
  tab = open_at(0)
  tab.type("Island", "Long Ebb")
  tab.click("Suggest")
  expect becomes_true(60s, () => tab.is_visible("Do it"))
  tab.double_click(button)
  expect standing(tab) == ["{left_out} have no plan", "{shelters} left", "6 left", "5.0 km left"]
  expect not tab.is_visible(button)
  expect tab.texts(css(".labels .hilltop")).has("Chapel Down 0 / 8,000") == (button == "Do it")
}

test "a suggestion doesn't follow the class to another island" {
  set_time_limit(5m)
  tab = open_at(0)
  tab.type("Island", "Curlew Flats")
  tab.click("Suggest")
  expect becomes_true(60s, () => tab.is_visible("Do it"))
  tab.type("Island", "Marram")
  expect not tab.is_visible("Do it")
  expect verdict(tab) == "12,000 have no plan"
}

test "a suggestion goes when the surge is switched on, and Undo doesn't bring it back" {
  set_time_limit(5m)
  tab = open_at(0, will_look: false)
  tab.press("s")
  expect becomes_true(60s, () => tab.is_visible("Do it"))
  expect tab.texts(css(".suggestion > :is(b, p)"))
    == ["Open the shelter", "7,110 more would have a plan."]
  for control in ["Storm surge", "Undo"] {
    tab.click(control)
    wait(1s)
    expect tab.count(css(".suggestion")) == 0
  }

  expect verdict(tab) == "14,470 have no plan"
}

test "when it's too late for any work, the adviser says so" {
  set_time_limit(5m)
  tab = open_at(175)
  tab.click("Suggest")
  expect becomes_true(
    60s,
    () => tab.is_visible("No single work would help now. Go back to the siren, or undo one."),
  )
}

test "following every suggestion from the siren gets everyone to a shelter" {
  set_time_limit(20m)
  tab = open_at(0)
  tab.set_frame_rate(60)
  while tab.is_enabled("Suggest") {
    tab.click("Suggest")
    expect becomes_true(10s, () => tab.is_visible("Do it"))
    tab.click("Do it")
  }

  expect verdict(tab) == "Everyone has a plan"
  go_to(tab, 180)
  expect tab.texts(css(".finale :is(h2, p)"))
    == ["60,000 are safe at high water", "That's everyone. The last of them came in at 19:57."]
}
