// The first click of two can take a card or the guide away, or bring one up.
import test_tabs { BrowserTab, css, role, wait }
import ./plant/growth
import ./testing/pages { Pointer, add_gauges, center_of, hit, open_paused, screen_of, step }
import ./testing/places { three_stems, trunk }

// Presses and lifts at one time and place, and returns whether the click is let through.
fn Run.try_click(edit self, layer: Str, x: F64, time: F64, count: Int) -> Bool {
  contact = Contact { layer, x, y: 0.0, time }
  @press(contact)
  @lift(contact)
  @click(layer, count)
}

test "a click on another layer is ignored within half a second and 30 pixels, and not beyond" {
  (x, time, is_let_through) = each((30.0, 500.0, false), (31.0, 500.0, true), (30.0, 501.0, true))
  var clicks = Run {}
  expect clicks.try_click("Gauge C", 0.0, 0.0, 1)
  expect clicks.try_click("Gauge A", x, time, 1) == is_let_through
}

test "a slow double or triple click keeps to its layer too, if the browser counts it as one" {
  var clicks = Run {}
  expect clicks.try_click("Gauge C", 0.0, 0.0, 1)
  expect not clicks.try_click("Gauge A", 0.0, 800.0, 2)
  expect not clicks.try_click("Gauge A", 0.0, 1600.0, 3)
  expect clicks.try_click("Gauge A", 0.0, 3000.0, 1) and clicks.try_click("Gauge A", 0.0, 3800.0, 2)
}

// The ledger, the gauges, the card that shows and the pinches that it has marked.
fn readings(tab: BrowserTab) -> Text {
  (tab.texts(css(".ledger dd, .tag text, .gauge dd")) + ["{tab.count(css(".mark"))}"]).join(" ")
}

// Hits a pixel, and then some others nearby, none of which should change anything more.
fn hit_repeatedly(tab: BrowserTab, pointer: Pointer, pixel: (F64, F64)) {
  wait(1s)
  hit(tab, pointer, pixel)
  after_one = readings(tab)
  for drift in [0.0, -12.0, -28.0, -16.0] {
    hit(tab, pointer, (pixel.0 + drift, pixel.1))
    expect readings(tab) == after_one
  }
}

test "more clicks on Remove never act on the next card, or on the vine that was behind the last"
    with test_tabs {
  set_time_limit(16m)
  pointer = each(Pointer.all)
  tab = open_paused(pointer: pointer)
  for (width, height) in [(1344, 848), (1180, 820), (390, 800), (667, 331)] {
    tab.resize(1344, 848)
    add_gauges(tab, three_stems)
    expect tab.count(css(".mark")) == 0
    tab.press("l")
    tab.resize(width, height)
    wait(200ms)
    for left in reverse 0..3 {
      remove = tab.bounding_boxes(css(".gauge [aria-label^='Remove']"))[0]
      hit_repeatedly(tab, pointer, center_of(remove))
      expect tab.count(css(".tag text")) == left
    }

    expect not tab.has_text(css(".caption"), "this pinch")
    wait(1s)
  }

  tab.resize(1344, 848)
  add_gauges(tab, [trunk])
  expect tab.count(css(".mark")) == 0
}

test "more clicks never act on a card that the first brought up, or on what the guide hid"
    with test_tabs {
  set_time_limit(16m)
  pointer = each(Pointer.all)
  tab = open_paused(pointer: pointer)
  add_gauges(tab, [trunk])
  tab.press("l")
  start_over = tab.bounding_box("Start over")
  tab.click("How it works")
  hit_repeatedly(tab, pointer, center_of(start_over))
  expect not tab.is_visible("Sap runs both ways")

  tab.resize(667, 331)
  tab.press_in("How it works", "enter")
  tab.focus("Back to the vine")
  hit_repeatedly(tab, pointer, center_of(tab.bounding_box("Back to the vine")))
  expect not tab.is_visible("Sap runs both ways")

  (screen, remove) = (screen_of(tab), tab.bounding_box("Remove gauge A"))
  under = growth.grow().stems.first_where(stem => screen.is_under(stem.middle(), remove))
    else panic("no stem is behind Remove")
  tab.press_in("Remove gauge A", "enter")
  tab.press("enter")
  hit_repeatedly(tab, pointer, screen.pixel_at(under.middle()))
  expect tab.texts(css(".tag text")) == ["A"] and tab.count(css(".mark")) == 0
}

test "quick taps on one tab and then the next still choose each card" with test_tabs {
  set_time_limit(8m)
  tab = open_paused(pointer: :finger)
  add_gauges(tab, three_stems)
  tab.resize(390, 800)
  wait(1s)
  for letter in ["A", "B", "C"] {
    tab.tap(role(:tab, letter))
    expect tab.is_visible("Remove gauge {letter}")
  }
}

test "a double click or tap on Remove removes one gauge, and a click a second later another"
    with test_tabs {
  set_time_limit(8m)
  pointer = each(Pointer.all)
  tab = open_paused(pointer: pointer)
  add_gauges(tab, three_stems)
  step(tab, 30)
  if pointer == :finger { tab.resize(390, 800) } else { tab.resize(1180, 820) }
  wait(200ms)
  box = tab.bounding_box("Remove gauge C")
  if pointer == :finger {
    for _ in 0..2 { hit(tab, pointer, center_of(box)) }
  } else {
    tab.double_click("Remove gauge C")
  }

  expect tab.texts(css(".tag text")) == ["A", "B"]
  tab.press_in("Save readings", "enter")
  rows = tab.downloads()[0].text().lines()
  expect [",A,", ",B,", ",C,"].map(letter => rows.count(row => row.contains(letter))) == [30, 30, 0]

  wait(1s)
  if pointer == :finger { tab.tap("Remove gauge A") } else { tab.click("Remove gauge A") }
  expect tab.texts(css(".tag text")) == ["B"]
}
