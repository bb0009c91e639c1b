import random
import test_tabs { BrowserTab, css, open_tab, wait }
import ./atlas { Chart }
import ./samples { holmsea }
import ./viewer { go_to }

with test_tabs

test "the clock runs, pauses, speeds up and goes back to the siren" {
  tab = open_tab("/")
  tab.set_frame_rate(10)
  wait(12s)
  expect tab.texts(css("time")) == ["18:10"]
  tab.click("Pause")
  wait(5s)
  expect tab.texts(css("time")) == ["18:10"]
  tab.click("4×")
  tab.click("Play")
  wait(10s)
  expect tab.texts(css(".clock > *")) == ["18:42", "Tide +1.1 m"]
  tab.click("Pause")
  tab.click("Back to the siren")
  wait(1s)
  expect tab.texts(css("time")) == ["18:00"]
}

test "the headcount follows the slider" {
  (tab, drill) = (open_tab("/"), holmsea())
  expect tab.texts(css(".headcount dd")) == ["60,000", "0", "0"]
  expect tab.texts(css(".verdict")) == ["14,470 have no plan"]
  go_to(tab, 40)
  counted = census.count(drill.plan, 40)
  expect tab.texts(css(".headcount dd"))
    == [counted.at_home, counted.moving, counted.sheltered].map(n => n.with_commas())
  go_to(tab, 180)
  expect tab.texts(css(".headcount dd")) == ["14,470", "0", "45,530"]
}

fn numbers_in(texts: [Text]) -> List<Int> {
  texts.map(text => text.replace(",", "").to_int() else panic("{text} isn't a number"))
}

test "on each island, the headcount comes to sixty thousand, and those with no plan stay at home" {
  (chart, left_out) = each(
    (Chart.holmsea, 14_470),
    (Chart.long_ebb, 12_300),
    (Chart.marram, 12_000),
    (Chart.curlew, 16_230),
  )
  tab = open_tab("/")
  tab.click("Pause")
  tab.type("Island", chart.title)
  expect tab.texts(css(".verdict")) == ["{left_out.with_commas()} have no plan"]
  expect numbers_in(tab.texts(css(".board b"))).sum() == left_out
  for minute in [1, 20, 45, 90] {
    go_to(tab, minute)
    counts = numbers_in(tab.texts(css(".headcount dd")))
    expect counts.sum() == 60_000 and counts[1] > 0
  }

  go_to(tab, 180)
  expect numbers_in(tab.texts(css(".headcount dd"))) == [left_out, 0, 60_000 - left_out]
}

test "another island starts from its own siren" {
  tab = open_tab("/")
  go_to(tab, 40)
  tab.type("Island", "Marram")
  expect tab.texts(css("time")) == ["18:00"]
  expect tab.texts(css(".verdict")) == ["12,000 have no plan"]
}

test "keys pause the clock and send it back" {
  tab = open_tab("/")
  tab.set_frame_rate(10)
  wait(12s)
  tab.press("p")
  wait(5s)
  expect tab.texts(css("time")) == ["18:10"]
  tab.press("r")
  wait(1s)
  expect tab.texts(css("time")) == ["18:00"]
}

test "the chart rises to the people who end up sheltered, under a band for those left out" {
  tab = open_tab("/")
  points = tab.attribute(css("polygon.sheltered"), "points") else ""
  expect points.starts_with("0,60000 0,60000 ") and points.ends_with(" 180,14470 180,60000")
  expect tab.attribute(css("rect.no-plan"), "height") == "14470"
}

fn reading(tab: BrowserTab) -> Text { tab.texts(css("time"))[0] }

test "Left and Right move the slider a minute at a time, running or paused" {
  (key, presses, earliest, latest) =
    each(("left", 10, "18:20", "18:23"), ("right", 4, "18:34", "18:36"))
  is_paused = each(false, true)
  tab = open_tab("/")
  tab.click("Pause")
  go_to(tab, 30)
  if not is_paused { tab.click("Play") }
  for _ in 0..presses {
    tab.press_in("Minutes since the siren", key)
    wait(250ms)
  }

  expect earliest <= reading(tab) <= (if is_paused { earliest } else { latest })
}

fn minutes_read(tab: BrowserTab) -> Int {
  time = numbers_in(reading(tab).split(':').list().map(part => Text(part)))
  (time[0] - 18) * 60 + time[1]
}

// The keys are the browser's own, so this asks for a box, which puts it in Chromium.
test "whenever and however the slider is moved, the clock goes on reading the minute that was asked for" {
  set_time_limit(5m)
  (pace, is_paused) = each(("1×", false), ("4×", false), ("1×", true))
  (tab, slider) = (open_tab("/"), "Minutes since the siren")
  expect tab.bounding_box(slider).width > 180.0
  tab.set_frame_rate(20)
  tab.click(pace)
  if is_paused { tab.click("Pause") }
  var rng = random.new(1)
  for start in [1, 30, 120, 178] {
    go_to(tab, start)
    wait(100ms)
    expect minutes_read(tab) == start
    for _ in 0..12 {
      wait(rng.below(3) * rng.below(8) * 100ms)
      (key, step) = [("left", -1), ("right", 1), ("down", -1)][rng.below(3)]
      wanted = (minutes_read(tab) + step).clamp(0, high_water)
      tab.press_in(slider, key)
      wait(100ms)
      expect minutes_read(tab) == wanted
    }
  }

  for (end, key, wanted) in [("home", "left", 0), ("end", "right", high_water)] {
    for one in [end, key, key] {
      tab.press_in(slider, one)
      wait(100ms)
      expect minutes_read(tab) == wanted
    }
  }
}
