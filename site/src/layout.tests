// Where the buttons and the cards lie, in windows of many sizes.
import shading { Vec2, direction }
import test_tabs { BoundingBox, BrowserTab, css, wait }
import ./plant/growth
import ./plant/vine { Stem }
import ./testing/pages {
  Pointer, Screen, Screen, Screen, Screen, add_gauges, figures, hit, open_paused, read_card, step,
}
import ./testing/places { three_stems, trunk }

with test_tabs

// Points in and round each organ and joint, and along the top of every graft that could be made.
fn outline_of_vine() -> List<Vec2> {
  vine = growth.grow()
  joints = vine.all(:joint).map(id => vine.sites[id].at)
  vine.sites.map(site => site.center())
    + vine.sites.flat_map(
      site => List.filled_by(24, k => site.center() + direction(F32(k)) * (site.size * 0.53))
    )
    + joints.flat_map(from => joints.map(to => Stem.graft(from, to).middle()))
}

fn widened(box: BoundingBox, by: F64) -> BoundingBox {
  BoundingBox {
    x: box.x - by,
    y: box.y - by,
    width: box.width + by * 2.0,
    height: box.height + by * 2.0,
  }
}

// Whether a box is on the screen, is `margin` clear of the vine, and overlaps none of the `others`.
fn is_clear(
  screen: Screen,
  box: BoundingBox,
  margin: F64,
  outline: [Vec2],
  others: [BoundingBox],
) -> Bool {
  around = widened(box, margin)
  0.0 <= box.x <= screen.width - box.width
    and 0.0 <= box.y <= screen.height - box.height
    and not outline.any(at => screen.is_under(at, around))
    and not others.any(other => other.overlaps(box))
}

// Gives the cards time to fit the new window.
fn resize(tab: BrowserTab, width: Int, height: Int) -> Screen {
  tab.resize(width, height)
  wait(200ms)
  Screen { width: F64(width), height: F64(height) }
}

// Whether the nine buttons are this tall, and clear of the vine as it sways, of the ledger, of the
// cards and of each other. Neighbors touch, so those may overlap by a rounding error.
fn are_buttons_clear(tab: BrowserTab, screen: Screen, least_height: F64, outline: [Vec2]) -> Bool {
  (buttons, others) =
    (tab.bounding_boxes(css(".buttons button")), tab.bounding_boxes(css(".gauge, .ledger")))
  sway = screen.scale() / 2.0
  buttons.size == 9
    and is_clear(screen, tab.bounding_box(css(".buttons")), 0.0, outline, [])
    and buttons.all(
      box => box.height >= least_height
        and is_clear(screen, box, sway, outline, others)
        and buttons.count(other => other.overlaps(widened(box, -0.1))) == 1
    )
}

const wide_windows: List<(Int, Int)> = [
  (520, 420), (568, 320), (600, 600), (600, 660), (667, 320), (667, 331), (667, 375), (740, 280),
  (740, 360), (750, 342), (781, 390), (844, 390), (844, 620), (900, 560), (932, 430), (1024, 600),
  (1024, 768), (1180, 820), (1240, 620), (1280, 720), (1344, 848), (1920, 1080),
]

const tall_windows: List<(Int, Int)> = [
  (375, 600), (390, 690), (390, 800), (412, 700), (600, 750), (640, 800), (768, 1024),
]

// These are too short for all three rows to clear the roots, as README.md says under Limits.
const cramped_windows: List<(Int, Int)> = [(320, 454), (375, 520)]

test "by touch as by mouse, no button covers the vine or a card, in any window that has room" {
  set_time_limit(16m)
  tab = open_paused(pointer: each(Pointer.all))
  add_gauges(tab, three_stems)
  outline = outline_of_vine()
  var crowded = List<(Int, Int)>()
  for (width, height) in wide_windows + tall_windows {
    screen = resize(tab, width, height)
    if not are_buttons_clear(tab, screen, 24.0, outline) { crowded.push((width, height)) }
  }

  // In the smallest wide windows, the buttons have to shrink further.
  for width in 480..=960 by 30 {
    for height in 260..min(width, 600) by 30 {
      screen = resize(tab, width, height)
      if not are_buttons_clear(tab, screen, 14.0, outline) { crowded.push((width, height)) }
    }
  }

  // Even where the others have no room, Cut a graft is clear.
  for (width, height) in cramped_windows {
    screen = resize(tab, width, height)
    if not is_clear(
      screen,
      tab.bounding_box("Cut a graft"),
      0.0,
      outline,
      tab.bounding_boxes(css(".gauge")),
    ) {
      crowded.push((width, height))
    }
  }

  expect crowded == []
}

test "on a small phone that's on its side, a tap near the buttons pinches its stem" {
  set_time_limit(8m)
  tab = open_paused(pointer: :finger)
  tab.resize(667, 331)
  tab.tap("Add a gauge")
  hit(tab, :finger, (315.0, 227.0))
  step(tab, 10)
  (ledger, card) = (figures(tab), read_card(tab, "A"))
  expect card.starts_with("517 0 ")

  hit(tab, :finger, (450.0, 138.0))
  expect figures(tab) == ledger and read_card(tab, "A") == card
  expect tab.is_visible("Nothing gets through this pinch. Click to let it go.")
}

test "no card covers the vine, the ledger, a button or another card, or moves the picture" {
  set_time_limit(8m)
  tab = open_paused()
  add_gauges(tab, three_stems)
  outline = outline_of_vine()
  for (width, height, count) in [
    (1344, 848, 3), (1920, 1080, 3), (1366, 640, 3), (1240, 900, 3), (1024, 768, 1), (768, 1024, 1),
    (390, 800, 1), (336, 612, 1),
  ] {
    screen = resize(tab, width, height)
    window = BoundingBox { x: 0.0, y: 0.0, width: screen.width, height: screen.height }
    expect tab.bounding_box(css("canvas")) == window and tab.count(css(".gauge")) == count

    boxes = tab.bounding_boxes(css(".gauge, .buttons"))
    words = tab.bounding_boxes(css(".accounts, .legend, .caption"))
    for k, box in boxes {
      expect is_clear(screen, box, 0.0, outline, words + boxes[..k] + boxes[k + 1..])
    }
  }
}

// The left, top, width and height of the ledger, the caption, the card, the buttons and the legend.
fn places_of_panels(tab: BrowserTab) -> Text {
  [".accounts", ".caption", ".gauge", ".buttons", ".legend"]
    .map(panel => tab.bounding_box(css(panel)))
    .map(box => [box.x, box.y, box.width, box.height].map(pixels => pixels.to_fixed(0)).join(" "))
    .join(", ")
}

const places_by_mouse: List<(Int, Int, Text)> = [
  (1344, 848, "22 89 265 99, 15 812 1314 22, 14 190 271 141, 1055 89 273 104, 1141 202 180 52"),
  (1180, 820, "19 116 233 87, 14 788 1153 19, 467 3 247 128, 926 116 240 104, 1002 228 158 46"),
  (800, 1000, "0 0 800 126, 14 967 772 20, 212 128 376 194, 229 796 342 78, 269 883 263 36"),
  (801, 1000, "18 301 217 81, 12 972 777 17, 277 3 247 128, 564 255 224 104, 635 365 147 42"),
  (640, 600, "18 141 217 81, 12 572 616 17, 3 436 247 128, 403 81 224 104, 474 192 147 42"),
  (667, 331, "18 35 217 81, 12 303 643 17, 3 167 247 128, 430 0 224 103, 501 110 147 42"),
  (390, 800, "0 0 390 126, 14 747 362 40, 35 128 320 166, 24 596 342 78, 64 683 263 36"),
  (375, 600, "0 0 375 109, 14 527 347 60, 64 111 247 128, 17 413 342 72, 56 488 263 36"),
  (320, 454, "0 0 320 109, 14 381 292 60, 37 111 247 128, 9 306 303 72, 29 270 263 36"),
]

const places_by_touch: List<(Int, Int, Text)> = [
  (1344, 848, "22 89 265 99, 15 812 1314 22, 14 190 271 141, 1055 89 273 144, 1141 242 180 52"),
  (1180, 820, "19 116 233 87, 14 788 1153 19, 467 3 247 128, 926 116 240 144, 1002 268 158 46"),
  (800, 1000, "0 0 800 126, 14 967 772 20, 212 128 376 194, 229 766 342 108, 269 883 263 36"),
  (801, 1000, "18 301 217 81, 12 972 777 17, 277 3 247 128, 564 255 224 144, 635 405 147 42"),
  (640, 600, "18 141 217 81, 12 572 616 17, 3 436 247 128, 403 81 224 142, 474 231 147 42"),
  (667, 331, "18 35 217 81, 12 303 643 17, 3 167 247 128, 430 0 224 103, 501 110 147 42"),
  (390, 800, "0 0 390 126, 14 747 362 40, 35 128 320 166, 24 566 342 108, 64 683 263 36"),
  (375, 600, "0 0 375 109, 14 527 347 60, 64 111 247 128, 17 413 342 72, 56 488 263 36"),
  (320, 454, "0 0 320 109, 14 381 292 60, 37 111 247 128, 9 306 303 72, 29 270 263 36"),
]

test "the ledger, the caption, the card, the buttons and the legend each keep their place" {
  set_time_limit(8m)
  pointer = each(Pointer.all)
  tab = open_paused(pointer: pointer)
  add_gauges(tab, [trunk])

  // The caption's height goes by its words, and this corner is air in any window.
  tab.point_at(css("canvas"), 1.0, 1.0)
  for (width, height, places) in if pointer == :mouse { places_by_mouse } else { places_by_touch } {
    _ = resize(tab, width, height)
    expect (width, height, places_of_panels(tab)) == (width, height, places)
  }
}
