// Helpers for the tests that open the page.
import shading { Vec2, vec2 }
import test_tabs { BrowserTab, TestColor, css, open_blank_tab, wait }
import ./atlas { Chart }
import ./island { Island }
import ./viewport { Viewport }

fn island_of(tab: BrowserTab) -> Island {
  chart = Chart.from_name(tab.value("Island")) else panic("no such island")
  Island(chart.seed)
}

// Opens the page with a GPU, paused at this minute. It only draws while `look` asks it to. The
// ground is surveyed as the page loads, which a test that never looks can save the time for.
pub fn open_at(minute: Int, will_look: Bool = true) -> BrowserTab {
  tab = open_blank_tab()
  tab.add_gpu()
  tab.resize(1400, 780)
  tab.set_frame_rate(4)
  tab.set_gpu_drawing(will_look)
  tab.visit("/")
  wait(250ms)
  tab.set_gpu_drawing(false)
  tab.click("Pause")
  go_to(tab, minute)
  tab
}

// Opens the page with this save and no GPU, paused at the siren.
pub fn open_with(works: Str, orders: Str? = none) -> BrowserTab {
  tab = open_blank_tab()
  tab.store(:local, "works", works)
  if orders is some(text) { tab.store(:local, "orders", text) }
  tab.visit("/")
  tab.click("Pause")
  tab
}

pub fn go_to(tab: BrowserTab, minute: Int) { tab.type("Minutes since the siren", "{minute}") }

// Draws the picture afresh.
pub fn look(tab: BrowserTab) {
  tab.set_gpu_drawing(true)
  wait(500ms)
  tab.set_gpu_drawing(false)
}

// Plays on from a whole minute for one frame, which is the first in which the clock reads the next.
pub fn play_a_frame(tab: BrowserTab) {
  tab.click("Play")
  wait(250ms)
  tab.click("Pause")
}

// Where a point of the island is on the canvas, while the whole island is in view.
pub fn on_canvas(tab: BrowserTab, at: Vec2) -> (F64, F64) {
  box = tab.bounding_box(css("canvas"))
  point = Viewport(island_of(tab), vec2(F32(box.width), F32(box.height))).to_screen(at)
  (F64(point.x), F64(point.y))
}

pub fn color_at(tab: BrowserTab, at: Vec2) -> TestColor {
  (x, y) = on_canvas(tab, at)
  tab.color_at(css("canvas"), x, y)
}

pub fn is_water(color: TestColor) -> Bool { color.b > color.r + 30 and color.b > color.g + 15 }

pub fn is_red(color: TestColor) -> Bool { color.r > 140 and color.r > color.g + 50 }

pub fn point_at(tab: BrowserTab, at: Vec2) {
  (x, y) = on_canvas(tab, at)
  tab.point_at(css("canvas"), x, y)
}

// With no `to`, this is a click.
pub fn press_on(tab: BrowserTab, at: Vec2, to: Vec2? = none) {
  point_at(tab, at)
  tab.pointer_down()
  if to is some(end) { point_at(tab, end) }
  tab.pointer_up()
}

pub fn verdict(tab: BrowserTab) -> Text { tab.texts(css(".verdict"))[0] }

// The verdict, and what's left of each allowance.
pub fn standing(tab: BrowserTab) -> List<Text> { tab.texts(css(".verdict, .tools data")) }

pub fn has_surge(tab: BrowserTab) -> Bool { tab.is_checked("Storm surge") }

// The two messages that say why the drill has gone back to the siren.
pub const restarted_by_a_lost_work = "People were counting on that, so the drill starts again."

pub const restarted_by_a_surge =
  "The surge would catch people who have already left, so the drill starts again."

// ## Saves
// These are written out, so that the tests notice if a save that people have stops opening. Each
// begins with Holmsea's seed.

pub const raven_law_open = `[[24, [{"shelter": 5}]]]`
pub const dunlin_waits = `[[24, [[14, {"wait_until": 20}]]]]`

pub const dunlin_waits_and_mussel_row_is_sent =
  `[[24, [[14, {"wait_until": 20}], [8, {"only_to": 0}]]]]`

// ## Sheets and orders

// The open sheet's name, its rows and any reason, or nothing if none is open.
pub fn sheet_of(tab: BrowserTab) -> List<Text> {
  tab.texts(css("#sheet :is(h2, tbody tr, .nobody, .reason)"))
}

// How many live in the open sheet's neighborhood, and when it's cut off.
pub fn sheet_facts(tab: BrowserTab) -> Text { tab.texts(css("#sheet hgroup p"))[0] }

// What the open sheet's two fields hold.
pub fn chosen(tab: BrowserTab) -> List<Text> { [tab.value("Wait until"), tab.value("Go only to")] }

// Opens a neighborhood's sheet and picks a wait, without giving it.
pub fn pick_wait(tab: BrowserTab, name: Str, until: Str) {
  tab.click(name)
  tab.type("Wait until", until)
}

pub fn give_wait(tab: BrowserTab, name: Str, until: Str) {
  pick_wait(tab, name, until)
  tab.click("Give the wait")
}

pub fn give_shelter(tab: BrowserTab, name: Str, shelter: Str) {
  tab.click(name)
  tab.type("Go only to", shelter)
  tab.click("Give the shelter order")
}
