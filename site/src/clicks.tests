// The first click of two can take a card or the guide away, or bring one up.
import test_tabs { BoundingBox, BrowserTab, css, role, wait }
import ./plant/growth
import ./sinkhole
import ./viewer { add_gauges, open_paused, three_stems }

with test_tabs

// Clicks or taps whatever is at a pixel, and then waits 200 milliseconds.
fn hit(tab: BrowserTab, is_finger: Bool, x: F64, y: F64) {
  target = css(if tab.count(css("dialog")) > 0 { "dialog" } else { "html" })
  box = tab.bounding_box(target)
  if is_finger {
    tab.finger_down(target, x - box.x, y - box.y)
    tab.finger_up()
  } else {
    tab.point_at(target, x - box.x, y - box.y)
    tab.pointer_down()
    tab.pointer_up()
  }

  wait(200ms)
}

// The ledger, the gauges, the card that shows and the pinches that it has marked.
fn readings(tab: BrowserTab) -> Text {
  (tab.texts(css(".ledger dd, .tag text, .gauge dd")) + ["{tab.count(css(".mark"))}"]).join(" ")
}

// Hits a pixel, and then some others nearby, none of which should change anything more.
fn hit_repeatedly(tab: BrowserTab, is_finger: Bool, x: F64, y: F64) {
  wait(1s)
  hit(tab, is_finger, x, y)
  after_one = readings(tab)
  for drift in [0.0, -12.0, -28.0, -16.0] {
    hit(tab, is_finger, x + drift, y)
    expect readings(tab) == after_one
  }
}

fn hit_middle(tab: BrowserTab, is_finger: Bool, box: BoundingBox) {
  hit_repeatedly(tab, is_finger, box.x + box.width / 2.0, box.y + box.height / 2.0)
}

test "more clicks on Remove never act on the next card, or on the vine that was behind the last" {
  set_time_limit(16m)
  is_finger = each(false, true)
  tab = open_paused(has_touch_screen: is_finger)
  for (width, height) in [(1344, 848), (1180, 820), (390, 800), (667, 331)] {
    tab.resize(1344, 848)
    add_gauges(tab, three_stems)
    expect tab.count(css(".mark")) == 0
    tab.press("l")
    tab.resize(width, height)
    wait(200ms)
    for left in reverse 0..3 {
      hit_middle(tab, is_finger, tab.bounding_boxes(css(".gauge [aria-label^='Remove']"))[0])
      expect tab.count(css(".tag text")) == left
    }

    expect not tab.has_text(css(".caption"), "this pinch")
    wait(1s)
  }

  tab.resize(1344, 848)
  add_gauges(tab, three_stems[..1])
  expect tab.count(css(".mark")) == 0
}

test "more clicks never act on a card that the first brought up, or on what the guide hid" {
  set_time_limit(16m)
  is_finger = each(false, true)
  tab = open_paused(has_touch_screen: is_finger)
  add_gauges(tab, three_stems[..1])
  tab.press("l")
  start_over = tab.bounding_box("Start over")
  tab.click("How it works")
  hit_middle(tab, is_finger, start_over)
  expect not tab.is_visible("Sap runs both ways")

  tab.resize(667, 331)
  tab.press_in("How it works", "enter")
  tab.focus("Back to the vine")
  hit_middle(tab, is_finger, tab.bounding_box("Back to the vine"))
  expect not tab.is_visible("Sap runs both ways")

  remove = tab.bounding_box("Remove gauge A")
  camera = sinkhole.camera(667.0 / 331.0)
  under = growth.grow().stems
      .map(stem => (stem.middle() - camera.top_left) * (667 / camera.size.x))
      .first_where(
        at => 0.0 < F64(at.x) - remove.x < remove.width
          and 0.0 < F64(at.y) - remove.y < remove.height
      )
    else panic("no stem is behind Remove")
  tab.press_in("Remove gauge A", "enter")
  tab.press("enter")
  hit_repeatedly(tab, is_finger, F64(under.x), F64(under.y))
  expect tab.texts(css(".tag text")) == ["A"] and tab.count(css(".mark")) == 0
}

test "quick taps on one tab and then the next still choose each card" {
  set_time_limit(8m)
  tab = open_paused(has_touch_screen: true)
  add_gauges(tab, three_stems)
  tab.resize(390, 800)
  wait(1s)
  for letter in ["A", "B", "C"] {
    tab.tap(role(:tab, letter))
    expect tab.is_visible("Remove gauge {letter}")
  }
}
