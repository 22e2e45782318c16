// What a viewer does and reads, for all of the page's tests. Places are in the river's units.
import shading { Vec2, vec2 }
import test_tabs { BoundingBox, BrowserTab, css, open_blank_tab, wait }
import ../life/species { Species }

pub const river = css("main > canvas")

// The river that a shoal begins in, as the page names it.
pub fn born_in(species: Species) -> Str {
  if Int(species) % 2 == 0 { "black" } else { "brown" }
}

// ## Opening the page

// Drawing in software is slow, so a test that doesn't read the picture leaves it undrawn. A page
// that's opened paused has taken no step, so its fish are where every world begins with them.
pub fn open_river(
  width: Int = 640,
  height: Int = 360,
  is_drawn: Bool = true,
  has_touch: Bool = false,
  is_paused: Bool = false,
) -> BrowserTab {
  tab = open_blank_tab()
  if has_touch { tab.add_touch_screen() }
  tab.add_gpu()
  tab.set_gpu_drawing(is_drawn)
  tab.resize(width, height)
  tab.set_frame_rate(10)
  tab.visit("/")
  if is_paused { tab.click("Pause") }
  wait(300ms)
  tab
}

// Only the last frames are drawn.
pub fn skip_ahead(tab: BrowserTab, time: Duration) {
  tab.set_gpu_drawing(false)
  wait(time - 200ms)
  tab.set_gpu_drawing(true)
  wait(200ms)
}

pub fn draw_a_frame(tab: BrowserTab) {
  tab.set_gpu_drawing(true)
  wait(100ms)
  tab.set_gpu_drawing(false)
}

// ## Pressing the river

// The pixel that shows a place. The river's 160 units run along the window's longer side, with the
// 45th unit across in the middle. This is the tests' own model, so it doesn't use Viewport.
pub fn pixel_of(at: Vec2, window: BoundingBox) -> (F64, F64) {
  (long, short) = (max(window.width, window.height), min(window.width, window.height))
  (along, across) = (F64(at.x) * long / 160, short / 2 + (F64(at.y) - 45) * long / 160)
  if window.height > window.width { (across, along) } else { (along, across) }
}

pub fn point_to(tab: BrowserTab, at: Vec2) {
  (x, y) = pixel_of(at, tab.bounding_box(river))
  tab.point_at(river, x, y)
}

pub fn touch(tab: BrowserTab, at: Vec2) {
  point_to(tab, at)
  tab.pointer_down()
  tab.pointer_up()
}

// ## Following a fish

// Presses a shoal's row, and leaves the list folded.
pub fn follow_from_list(tab: BrowserTab, species: Species) {
  if not tab.is_visible(species.title) { tab.click("Shoals") }
  tab.click(species.title)
  tab.click("Shoals")
}

// Heaps fruit just inside the brown river, and follows a tetra that will leap for it.
pub fn follow_to_a_feast(has_touch: Bool = false) -> BrowserTab {
  tab = open_river(is_drawn: false, has_touch: has_touch)
  for _ in 0..4 { touch(tab, vec2(30, 51)) }
  tab.click("Follow")
  touch(tab, vec2(26, 30))
  expect tab.texts(css(".fish-card h2")) == ["A tetra, at home in black water"]
  tab
}

// ## Losing the GPU

// A screen's first line is its address.
pub const only_the_notice = "at /\nThis page needs WebGPU."

// The page looks for a GPU every two seconds, and shows the notice once it has found none.
pub fn without_gpu(tab: BrowserTab, meddle: fn()) {
  tab.set_gpu_drawing(false)
  tab.lose_gpu(missing_for: 3s)
  wait(2500ms)
  expect tab.is_visible("This page needs WebGPU.")
  meddle()
  expect tab.screen().trim() == only_the_notice
  wait(2s)
}

// ## Reading the page

pub fn messages(tab: BrowserTab) -> List<Text> {
  tab.texts(css(".toast")).map(words => words.replace("×", "").trim())
}

pub fn season_line(tab: BrowserTab) -> Text { tab.texts(css(".season p"))[0] }

pub fn gauges(tab: BrowserTab) -> List<Text?> {
  ["Black", "Brown"].map(side => tab.attribute(css("meter[aria-label='{side} pasture']"), "value"))
}

pub fn energy_shown(tab: BrowserTab) -> Int {
  tab.texts(css(".energy span"))[0].to_int() else panic("the card shows a number")
}

pub fn is_inside(inner: BoundingBox, outer: BoundingBox) -> Bool {
  outer.x <= inner.x
    and inner.x + inner.width <= outer.x + outer.width
    and outer.y <= inner.y
    and inner.y + inner.height <= outer.y + outer.height
}
