import test_tabs { becomes_true, css, open_tab, wait }
import ./viewer { go_to, verdict }

with test_tabs

test "left alone, the drill reaches high water, shows its result and runs again" {
  set_time_limit(2m)
  tab = open_tab("/")
  tab.set_frame_rate(4)
  expect becomes_true(3m, () => tab.is_visible("45,530 are safe at high water"))
  expect tab.is_visible("14,470 were left at home. Your works are kept for the next drill.")
  wait(22s)
  expect not tab.is_visible("45,530 are safe at high water")
  expect tab.texts(css("time"))[0].starts_with("18:0")
}

test "the result leads on to the next island" {
  tab = open_tab("/")
  go_to(tab, 180)
  tab.click("Next island")
  expect (tab.value("Island"), verdict(tab)) == ("long_ebb", "12,300 have no plan")
}

test "running it again starts a paused clock" {
  tab = open_tab("/")
  tab.set_frame_rate(4)
  tab.click("Pause")
  go_to(tab, 180)
  tab.click("Run it again")
  expect becomes_true(20s, () => tab.texts(css("time")) == ["18:05"])
}
