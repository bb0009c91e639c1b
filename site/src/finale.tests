import test_tabs { BrowserTab, becomes_true, css, open_tab, wait }
import ./atlas { Chart }
import ./viewer { go_to, open_at, restarted_by_a_surge, verdict }

with test_tabs

test "left alone, the drill reaches high water, shows its result and runs again" {
  set_time_limit(2m)
  tab = open_tab("/")
  tab.set_frame_rate(4)
  expect becomes_true(3m, () => tab.is_visible("45,530 are safe at high water"))
  expect tab.is_visible("14,470 were left at home. Your works are kept for the next drill.")
  wait(22s)
  expect not tab.is_visible("45,530 are safe at high water")
  expect tab.texts(css("time"))[0].starts_with("18:0")
}

test "the result leads on to the next island" {
  tab = open_tab("/")
  go_to(tab, 180)
  tab.click("Next island")
  expect (tab.value("Island"), verdict(tab)) == ("long_ebb", "12,300 have no plan")
}

test "running it again starts a paused clock" {
  tab = open_tab("/")
  tab.set_frame_rate(4)
  tab.click("Pause")
  go_to(tab, 180)
  tab.click("Run it again")
  expect becomes_true(20s, () => tab.texts(css("time")) == ["18:05"])
}

// Springs a surge, and goes to high water while its message is up.
fn spring_a_surge(tab: BrowserTab) {
  go_to(tab, 30)
  tab.click("Storm surge")
  go_to(tab, 180)
  wait(500ms)
  expect tab.is_visible(restarted_by_a_surge)
}

test "the result, a message and Mussel Row's name keep clear of each other, and both buttons work" {
  set_time_limit(5m)
  tab = open_at(0, will_look: false)
  for (button, island) in [("Run it again", "holmsea"), ("Next island", "long_ebb")] {
    for has_sheet in [true, false] {
      tab.type("Island", "Holmsea")
      if tab.is_enabled("Clear") { tab.click("Clear") }
      if has_sheet { tab.click("Mussel Row") } else { tab.press("escape") }
      spring_a_surge(tab)
      expect tab.is_visible("40,570 are safe at high water")
      (result, message) = (tab.bounding_box(css(".finale")), tab.bounding_box(css(".toast")))
      name = tab.bounding_box(css(".labels li", showing: "Mussel Row"))
      expect not result.overlaps(message)
        and not result.overlaps(name)
        and not message.overlaps(name)
      tab.click(button)
      expect tab.value("Island") == island and not tab.is_visible(button)
      tab.click("Dismiss")
      if tab.is_visible("Pause") { tab.click("Pause") }
      wait(1s)
    }
  }
}

// Zooming can bring a name to any part of the map, so nothing may lie over any of it.
test "on every island and screen, the result and any message are in the window, and off the map and each other" {
  set_time_limit(20m)
  tab = open_at(0, will_look: false)
  for chart in Chart.all {
    tab.resize(1400, 780)
    tab.type("Island", chart.title)
    wait(6s)
    spring_a_surge(tab)
    for (width, height) in [
      (1920, 1080), (1400, 780), (1024, 600), (844, 390), (768, 1024), (667, 375), (360, 700),
      (320, 568),
    ] {
      tab.resize(width, height)
      wait(250ms)
      boxes = [".finale", ".toast", ".map"].map(part => tab.bounding_box(css(part)))
      for k, box in boxes {
        expect box.x >= 0.0 and box.x + box.width <= F64(width)
        expect box.y >= 0.0 and box.y + box.height <= F64(height)
        expect boxes[..k].all(other => not other.overlaps(box))
      }

      expect not boxes[0].overlaps(tab.bounding_box(css(".timeline")))
      expect not tab.overflows_horizontally(css(".finale"))
    }
  }
}

test "the result comes and goes without moving the map or the panel's buttons, and is next after the map for the keys" {
  set_time_limit(5m)
  tab = open_at(0, will_look: false)
  for (width, height) in [(1400, 780), (390, 800)] {
    tab.resize(width, height)
    go_to(tab, 179)
    before = [css(".map"), "Clear"].map(part => tab.bounding_box(part))
    go_to(tab, 180)
    expect [css(".map"), "Clear"].map(part => tab.bounding_box(part)) == before
    tab.press_in("Show all", "tab")
    expect tab.is_focused("Run it again")
  }
}

test "the message that a save has failed keeps clear of the result too" {
  set_time_limit(5m)
  (tab, message) = (
    open_at(179, will_look: false),
    css("[role=alert], [role=status]", showing: "couldn't be saved"),
  )
  tab.resize(390, 800)
  tab.set_storage_full(true)
  tab.click("Storm surge")
  go_to(tab, 180)
  wait(500ms)
  for part in [".finale", ".toast", ".map"] {
    expect not tab.bounding_box(message).overlaps(tab.bounding_box(css(part)))
  }

  tab.click("Next island")
  expect tab.is_visible(message)
}
