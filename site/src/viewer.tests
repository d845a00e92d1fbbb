// Helpers for app.tests, which open the page with a GPU, and look and point in the world's units.
import shading { Vec2 }
import test_tabs { BrowserTab, TestColor, css, open_blank_tab, wait }
import ./plant/growth
import ./plant/plan { Tint }
import ./plant/vine { Site, Stem }
import ./world { World }

// The window shows just the stage, at this many pixels for each of the world's units.
const scale = 5

pub fn open_world() -> BrowserTab {
  tab = open_blank_tab()
  tab.add_gpu()
  tab.resize(168 * scale, 106 * scale)
  tab.set_frame_rate(10)
  tab.visit("/")
  wait(300ms)
  tab
}

// The page at 1344 by 848, after Pause and Start over. Nothing is drawn, which is much quicker.
pub fn open_paused(has_touch_screen: Bool = false) -> BrowserTab {
  tab = open_blank_tab()
  if has_touch_screen { tab.add_touch_screen() }
  tab.add_gpu()
  tab.set_gpu_drawing(false)
  tab.resize(1344, 848)
  tab.set_frame_rate(10)
  tab.visit("/")
  wait(300ms)
  tab.click("Pause")
  tab.click("Start over")
  tab
}

// The GPU is drawn in software, so only the last frames of a long wait are drawn.
pub fn pass_time(tab: BrowserTab, time: Duration) {
  tab.set_gpu_drawing(false)
  wait(time - 200ms)
  tab.set_gpu_drawing(true)
  wait(200ms)
}

pub fn on_screen(at: Vec2) -> (F64, F64) { (F64((at.x + 84) * scale), F64((at.y + 6) * scale)) }

pub fn color(tab: BrowserTab, at: Vec2) -> TestColor {
  (x, y) = on_screen(at)
  tab.color_at(css("canvas"), x, y)
}

pub fn brightness(tab: BrowserTab, at: Vec2) -> Int {
  seen = color(tab, at)
  (seen.r + seen.g + seen.b) / 3
}

pub fn point(tab: BrowserTab, at: Vec2) {
  (x, y) = on_screen(at)
  tab.point_at(css("canvas"), x, y)
}

// This leaves the pointer down.
pub fn drag(tab: BrowserTab, from: Vec2, to: Vec2) {
  point(tab, from)
  tab.pointer_down()
  point(tab, to)
}

// The stem of a cane that ends nearest to a point.
pub fn stem_near(point: Vec2) -> Stem {
  vine = growth.grow()
  vine.stems[vine.stalk(vine.nearest_joint(point))]
}

fn is_gold(seen: TestColor) -> Bool {
  seen.r > 225 and 170 < seen.g < seen.r and seen.b < seen.g - 40
}

pub fn is_violet(seen: TestColor) -> Bool { seen.b > 220 and seen.b > seen.g + 20 }

pub fn colors_along(tab: BrowserTab, stem: Stem, off_center: F32 = 0) -> List<TestColor> {
  List.filled_by(20, k => color(tab, stem.beside(F32(k) / 20, off_center)))
}

pub fn grains_seen(tab: BrowserTab, stem: Stem, off_center: F32 = 0) -> Int {
  colors_along(tab, stem, off_center: off_center).count(is_gold)
}

pub fn wall_color(tab: BrowserTab, stem: Stem) -> TestColor {
  color(tab, stem.beside(0.5, stem.radius(0.5) * 0.82))
}

// The first grains may not have reached the farthest leaves when the page opens, so this is the
// last that isn't going hungry then.
pub fn last_leaf(tint: Tint) -> Site {
  plant = World().plant
  leaves =
    plant.vine.all(:leaf).filter(id => plant.conditions[id].vigor > 0.4).map(id => plant.site(id))
  leaves.last_where(site => site.tint == tint) else panic("no leaf has that tint")
}

pub fn tip_color(tab: BrowserTab, leaf: Site) -> TestColor {
  color(tab, leaf.at + leaf.heading * (leaf.size * 0.84))
}

// The page's ledger, as made, moving, stored and used.
pub fn figures(tab: BrowserTab) -> List<Int> {
  tab.texts(css(".ledger dd"))
    .map(text => text.replace(",", "").to_int() else panic("not a number"))
}

// These two go by pixels, and wait for the page's words to catch up.
pub fn click_at(tab: BrowserTab, x: F64, y: F64) {
  tab.point_at(css("canvas"), x, y)
  tab.pointer_down()
  tab.pointer_up()
  wait(200ms)
}

// This taps whatever is at that pixel.
pub fn tap_at(tab: BrowserTab, x: F64, y: F64) {
  tab.finger_down(css("html"), x, y)
  tab.finger_up()
  wait(200ms)
}

pub fn add_gauges(tab: BrowserTab, places: [(F64, F64)]) {
  for (x, y) in places {
    tab.click("Add a gauge")
    click_at(tab, x, y)
  }
}

// Presses the mouse at one pixel, and lets go at another.
pub fn slide(tab: BrowserTab, from: (F64, F64), to: (F64, F64)) {
  tab.point_at(css("canvas"), from.0, from.1)
  tab.pointer_down()
  tab.point_at(css("canvas"), to.0, to.1)
  tab.pointer_up()
}

// Its middle is at 596, 419.
pub fn make_graft(tab: BrowserTab) { slide(tab, (521.0, 376.0), (672.0, 508.0)) }

// The trunk, a leaf's stalk and a tuber's stalk, in a window of 1344 by 848.
pub const three_stems: List<(F64, F64)> = [(614.0, 581.0), (662.0, 496.0), (593.0, 692.0)]
