// Where the buttons and the cards lie, in windows of many sizes.
import shading { Vec2, direction }
import test_tabs { BoundingBox, BrowserTab, css, wait }
import ./plant/growth
import ./plant/vine { Stem }
import ./testing/pages {
  Pointer, Screen, Screen, Screen, Screen, add_gauges, figures, hit, open_paused, read_card, step,
}
import ./testing/places { three_stems }

with test_tabs

// Points in and round each organ and joint, and along the top of every graft that could be made.
fn outline_of_vine() -> List<Vec2> {
  vine = growth.grow()
  joints = vine.all(:joint).map(id => vine.sites[id].at)
  vine.sites.map(site => site.center())
    + vine.sites.flat_map(
      site => List.filled_by(24, k => site.center() + direction(F32(k)) * (site.size * 0.53))
    )
    + joints.flat_map(from => joints.map(to => Stem.graft(from, to).middle()))
}

fn widened(box: BoundingBox, by: F64) -> BoundingBox {
  BoundingBox {
    x: box.x - by,
    y: box.y - by,
    width: box.width + by * 2.0,
    height: box.height + by * 2.0,
  }
}

// Whether a box is on the screen, is `margin` clear of the vine, and overlaps none of the `others`.
fn is_clear(
  screen: Screen,
  box: BoundingBox,
  margin: F64,
  outline: [Vec2],
  others: [BoundingBox],
) -> Bool {
  around = widened(box, margin)
  0.0 <= box.x <= screen.width - box.width
    and 0.0 <= box.y <= screen.height - box.height
    and not outline.any(at => screen.is_under(at, around))
    and not others.any(other => other.overlaps(box))
}

// Gives the cards time to fit the new window.
fn resize(tab: BrowserTab, width: Int, height: Int) -> Screen {
  tab.resize(width, height)
  wait(200ms)
  Screen { width: F64(width), height: F64(height) }
}

// Whether the nine buttons are this tall, and clear of the vine as it sways, of the ledger, of the
// cards and of each other. Neighbors touch, so those may overlap by a rounding error.
fn are_buttons_clear(tab: BrowserTab, screen: Screen, least_height: F64, outline: [Vec2]) -> Bool {
  (buttons, others) =
    (tab.bounding_boxes(css(".buttons button")), tab.bounding_boxes(css(".gauge, .ledger")))
  sway = screen.scale() / 2.0
  buttons.size == 9
    and is_clear(screen, tab.bounding_box(css(".buttons")), 0.0, outline, [])
    and buttons.all(
      box => box.height >= least_height
        and is_clear(screen, box, sway, outline, others)
        and buttons.count(other => other.overlaps(widened(box, -0.1))) == 1
    )
}

const wide_windows: List<(Int, Int)> = [
  (520, 420), (568, 320), (600, 600), (600, 660), (667, 320), (667, 331), (667, 375), (740, 280),
  (740, 360), (750, 342), (781, 390), (844, 390), (844, 620), (900, 560), (932, 430), (1024, 600),
  (1024, 768), (1180, 820), (1240, 620), (1280, 720), (1344, 848), (1920, 1080),
]

const tall_windows: List<(Int, Int)> = [
  (375, 600), (390, 690), (390, 800), (412, 700), (600, 750), (640, 800), (768, 1024),
]

// These are too short for all three rows to clear the roots, as README.md says under Limits.
const cramped_windows: List<(Int, Int)> = [(320, 454), (375, 520)]

test "by touch as by mouse, no button covers the vine or a card, in any window that has room" {
  set_time_limit(16m)
  tab = open_paused(pointer: each(Pointer.all))
  add_gauges(tab, three_stems)
  outline = outline_of_vine()
  var crowded = List<(Int, Int)>()
  for (width, height) in wide_windows + tall_windows {
    screen = resize(tab, width, height)
    if not are_buttons_clear(tab, screen, 24.0, outline) { crowded.push((width, height)) }
  }

  // In the smallest wide windows, the buttons have to shrink further.
  for width in 480..=960 by 30 {
    for height in 260..min(width, 600) by 30 {
      screen = resize(tab, width, height)
      if not are_buttons_clear(tab, screen, 14.0, outline) { crowded.push((width, height)) }
    }
  }

  // Even where the others have no room, Cut a graft is clear.
  for (width, height) in cramped_windows {
    screen = resize(tab, width, height)
    if not is_clear(
      screen,
      tab.bounding_box("Cut a graft"),
      0.0,
      outline,
      tab.bounding_boxes(css(".gauge")),
    ) {
      crowded.push((width, height))
    }
  }

  expect crowded == []
}

test "on a small phone that's on its side, a tap near the buttons pinches its stem" {
  set_time_limit(8m)
  tab = open_paused(pointer: :finger)
  tab.resize(667, 331)
  tab.tap("Add a gauge")
  hit(tab, :finger, (315.0, 227.0))
  step(tab, 10)
  (ledger, card) = (figures(tab), read_card(tab, "A"))
  expect card.starts_with("517 0 ")

  hit(tab, :finger, (450.0, 138.0))
  expect figures(tab) == ledger and read_card(tab, "A") == card
  expect tab.is_visible("Nothing gets through this pinch. Click to let it go.")
}

test "no card covers the vine, the ledger, a button or another card, or moves the picture" {
  set_time_limit(8m)
  tab = open_paused()
  add_gauges(tab, three_stems)
  outline = outline_of_vine()
  for (width, height, count) in [
    (1344, 848, 3), (1920, 1080, 3), (1366, 640, 3), (1240, 900, 3), (1024, 768, 1), (768, 1024, 1),
    (390, 800, 1), (336, 612, 1),
  ] {
    screen = resize(tab, width, height)
    window = BoundingBox { x: 0.0, y: 0.0, width: screen.width, height: screen.height }
    expect tab.bounding_box(css("canvas")) == window and tab.count(css(".gauge")) == count

    boxes = tab.bounding_boxes(css(".gauge, .buttons"))
    words = tab.bounding_boxes(css(".accounts, .legend, .caption"))
    for k, box in boxes {
      expect is_clear(screen, box, 0.0, outline, words + boxes[..k] + boxes[k + 1..])
    }
  }
}
