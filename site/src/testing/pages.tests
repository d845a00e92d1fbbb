// Helpers for tests that open the page. worlds.tests does the same jobs on a World, by the same
// names. Places are in the world's units, whatever the window's size.
import shading { Vec2 }
import test_tabs { BoundingBox, BrowserTab, css, open_blank_tab, wait }
import ./places { graft_end, graft_start }

// The page's words and figures can take this long to catch up with the world.
const catch_up = 200ms

// With a finger, the page is opened on a touch screen.
pub type Pointer = mouse | finger

// A running page. Its window is small, since the GPU is drawn in software.
pub fn open_world() -> BrowserTab { open(840, 530) }

// The page at 1344 by 848, after Pause and Start over. Nothing is drawn, which is much quicker.
pub fn open_paused(pointer: Pointer = :mouse) -> BrowserTab {
  tab = open(1344, 848, is_drawn: false, pointer: pointer)
  tab.click("Pause")
  tab.click("Start over")
  tab
}

fn open(width: Int, height: Int, is_drawn: Bool = true, pointer: Pointer = :mouse) -> BrowserTab {
  tab = open_blank_tab()
  if pointer == :finger { tab.add_touch_screen() }
  tab.add_gpu()
  tab.set_gpu_drawing(is_drawn)
  tab.resize(width, height)
  tab.set_frame_rate(10)
  tab.visit("/")
  wait(300ms)
  tab
}

// A window shows at least 168 by 106 of the world's units, with 0, 47 at its middle.
pub data Screen { width: F64, height: F64 }

pub fn screen_of(tab: BrowserTab) -> Screen {
  window = tab.bounding_box(css("html"))
  Screen { width: window.width, height: window.height }
}

// How many pixels it has for each of the world's units.
pub fn Screen.scale(self) -> F64 { min(@width / 168.0, @height / 106.0) }

pub fn Screen.pixel_at(self, at: Vec2) -> (F64, F64) {
  (@width / 2.0 + F64(at.x) * @scale(), @height / 2.0 + (F64(at.y) - 47.0) * @scale())
}

pub fn Screen.is_under(self, at: Vec2, box: BoundingBox) -> Bool {
  (x, y) = @pixel_at(at)
  0.0 < x - box.x < box.width and 0.0 < y - box.y < box.height
}

pub fn center_of(box: BoundingBox) -> (F64, F64) {
  (box.x + box.width / 2.0, box.y + box.height / 2.0)
}

pub fn step(tab: BrowserTab, seconds: Size) {
  for _ in 0..seconds { tab.press("l") }
}

pub fn type_keys(tab: BrowserTab, keys: Str) {
  for key in keys.chars { tab.press("{key}") }
  wait(catch_up)
}

// This and the gestures below fail the test if a card or a button lies over the place.
pub fn point(tab: BrowserTab, at: Vec2) {
  (x, y) = screen_of(tab).pixel_at(at)
  tab.point_at(css("canvas"), x, y)
}

pub fn click(tab: BrowserTab, at: Vec2) {
  point(tab, at)
  tab.pointer_down()
  tab.pointer_up()
  wait(catch_up)
}

pub fn tap(tab: BrowserTab, at: Vec2) {
  (x, y) = screen_of(tab).pixel_at(at)
  tab.finger_down(css("canvas"), x, y)
  tab.finger_up()
  wait(catch_up)
}

// This leaves the pointer down.
pub fn start_drag(tab: BrowserTab, from: Vec2, to: Vec2) {
  point(tab, from)
  tab.pointer_down()
  point(tab, to)
}

pub fn drag(tab: BrowserTab, from: Vec2, to: Vec2) {
  start_drag(tab, from, to)
  tab.pointer_up()
}

pub fn make_graft(tab: BrowserTab) { drag(tab, graft_start, graft_end) }

pub fn add_gauges(tab: BrowserTab, places: [Vec2]) {
  for place in places {
    tab.click("Add a gauge")
    click(tab, place)
  }
}

// Clicks or taps whatever is at a pixel of this window, be it the vine, a card or the guide.
pub fn hit(tab: BrowserTab, pointer: Pointer, pixel: (F64, F64)) {
  target = css(if tab.count(css("dialog")) > 0 { "dialog" } else { "html" })
  box = tab.bounding_box(target)
  (x, y) = (pixel.0 - box.x, pixel.1 - box.y)
  if pointer == :finger {
    tab.finger_down(target, x, y)
    tab.finger_up()
  } else {
    tab.point_at(target, x, y)
    tab.pointer_down()
    tab.pointer_up()
  }

  wait(catch_up)
}

// The page's ledger, as made, moving, stored and used.
pub fn figures(tab: BrowserTab) -> List<Int> {
  tab.texts(css(".ledger dd"))
    .map(text => text.replace(",", "").to_int() else panic("not a number"))
}

// Toward the base, toward the tips, the two pressures, and the turns.
pub fn read_card(tab: BrowserTab, letter: Str) -> Text {
  card = "[aria-label='Gauge {letter}']"
  (tab.texts(css("{card} dd")) + tab.texts(css("{card} .turns"))).join(" ")
}
