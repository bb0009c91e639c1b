// Helpers for the tests that open the page.
import shading { Vec2, vec2 }
import test_tabs { BrowserTab, TestColor, css, open_blank_tab, wait }
import ./atlas { Chart }
import ./island { Island }
import ./viewport { Viewport }

fn island_of(tab: BrowserTab) -> Island {
  chart = Chart.from_name(tab.value("Island")) else panic("no such island")
  Island(chart.seed)
}

// Opens the page with a GPU, paused at this minute. It only draws while `look` asks it to. The
// ground is surveyed as the page loads, which a test that never looks can save the time for.
pub fn open_at(minute: Int, will_look: Bool = true) -> BrowserTab {
  tab = open_blank_tab()
  tab.add_gpu()
  tab.resize(1400, 780)
  tab.set_frame_rate(4)
  tab.set_gpu_drawing(will_look)
  tab.visit("/")
  wait(250ms)
  tab.set_gpu_drawing(false)
  tab.click("Pause")
  go_to(tab, minute)
  tab
}

// Opens the page with this save and no GPU, paused at the siren.
pub fn open_with(works: Str, orders: Str? = none) -> BrowserTab {
  tab = open_blank_tab()
  tab.store(:local, "works", works)
  if orders is some(text) { tab.store(:local, "orders", text) }
  tab.visit("/")
  tab.click("Pause")
  tab
}

pub fn go_to(tab: BrowserTab, minute: Int) { tab.type("Minutes since the siren", "{minute}") }

// Draws the picture afresh.
pub fn look(tab: BrowserTab) {
  tab.set_gpu_drawing(true)
  wait(500ms)
  tab.set_gpu_drawing(false)
}

// Plays on from a whole minute for one frame, which is the first in which the clock reads the next.
pub fn play_a_frame(tab: BrowserTab) {
  tab.click("Play")
  wait(250ms)
  tab.click("Pause")
}

// Where a point of the island is on the canvas, while the whole island is in view.
pub fn on_canvas(tab: BrowserTab, at: Vec2) -> (F64, F64) {
  box = tab.bounding_box(css("canvas"))
  point = Viewport(island_of(tab), vec2(F32(box.width), F32(box.height))).to_screen(at)
  (F64(point.x), F64(point.y))
}

pub fn color_at(tab: BrowserTab, at: Vec2) -> TestColor {
  (x, y) = on_canvas(tab, at)
  tab.color_at(css("canvas"), x, y)
}

pub fn is_water(color: TestColor) -> Bool { color.b > color.r + 30 and color.b > color.g + 15 }

pub fn is_red(color: TestColor) -> Bool { color.r > 140 and color.r > color.g + 50 }

pub fn point_at(tab: BrowserTab, at: Vec2) {
  (x, y) = on_canvas(tab, at)
  tab.point_at(css("canvas"), x, y)
}

// With no `to`, this is a click.
pub fn press_on(tab: BrowserTab, at: Vec2, to: Vec2? = none) {
  point_at(tab, at)
  tab.pointer_down()
  if to is some(end) { point_at(tab, end) }
  tab.pointer_up()
}

pub fn verdict(tab: BrowserTab) -> Text { tab.texts(css(".verdict"))[0] }

pub const raven_law_open = `[[24, [{"shelter": 5}]]]`

// The open sheet's name, its rows and any reason, or nothing if none is open.
pub fn sheet_of(tab: BrowserTab) -> List<Text> {
  tab.texts(css("#sheet :is(h2, tbody tr, .nobody, .reason)"))
}
