// Helpers for tests that look at the picture's pixels.
import shading { Vec2 }
import test_tabs { BrowserTab, TestColor, css, wait }
import ../plant/growth
import ../plant/plan { Tint }
import ../plant/vine { Site, Stem }
import ../world { World }
import ./pages { screen_of }

// The GPU is drawn in software, so only the last frames of a long wait are drawn.
pub fn pass_time(tab: BrowserTab, time: Duration) {
  tab.set_gpu_drawing(false)
  wait(time - 200ms)
  tab.set_gpu_drawing(true)
  wait(200ms)
}

pub fn color(tab: BrowserTab, at: Vec2) -> TestColor {
  (x, y) = screen_of(tab).pixel_at(at)
  tab.color_at(css("canvas"), x, y)
}

pub fn brightness(tab: BrowserTab, at: Vec2) -> Int {
  seen = color(tab, at)
  (seen.r + seen.g + seen.b) / 3
}

// The stem of a cane that ends nearest to a point.
pub fn stem_near(point: Vec2) -> Stem {
  vine = growth.grow()
  vine.stems[vine.stalk(vine.nearest_joint(point))]
}

fn is_gold(seen: TestColor) -> Bool {
  seen.r > 225 and 170 < seen.g < seen.r and seen.b < seen.g - 40
}

pub fn is_violet(seen: TestColor) -> Bool { seen.b > 220 and seen.b > seen.g + 20 }

pub fn colors_along(tab: BrowserTab, stem: Stem, off_center: F32 = 0) -> List<TestColor> {
  List.filled_by(20, k => color(tab, stem.beside(F32(k) / 20, off_center)))
}

pub fn grains_seen(tab: BrowserTab, stem: Stem, off_center: F32 = 0) -> Int {
  colors_along(tab, stem, off_center: off_center).count(is_gold)
}

pub fn wall_color(tab: BrowserTab, stem: Stem) -> TestColor {
  color(tab, stem.beside(0.5, stem.radius(0.5) * 0.82))
}

// The first grains may not have reached the farthest leaves when the page opens, so this is the
// last that isn't going hungry then.
pub fn last_leaf(tint: Tint) -> Site {
  plant = World().plant
  leaves =
    plant.vine.all(:leaf).filter(id => plant.conditions[id].vigor > 0.4).map(id => plant.site(id))
  leaves.last_where(site => site.tint == tint) else panic("no leaf has that tint")
}

pub fn tip_color(tab: BrowserTab, leaf: Site) -> TestColor {
  color(tab, leaf.at + leaf.heading * (leaf.size * 0.84))
}
