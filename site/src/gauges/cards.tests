import shading { Vec2, direction }
import test_tabs { BoundingBox, BrowserTab, css, role, wait }
import ../plant/growth
import ../plant/vine { Stem }
import ../sinkhole
import ../testing/pages {
  Pointer, add_gauges, center_of, click, figures, hit, make_graft, open_paused, read_card, step,
  type_keys,
}
import ../testing/places { graft_middle, other_trunk, three_stems, trunk }

with test_tabs

test "three cards show a whole day" {
  set_time_limit(8m)
  tab = open_paused()
  add_gauges(tab, three_stems)
  step(tab, 108)
  expect tab.texts(css(".gauge-a dt"))
    == ["Toward the base", "Toward the tips", "Base pressure", "Tip pressure"]
  expect read_card(tab, "A") == "1,778 1,612 9.65 10.16 2 turns"
  expect read_card(tab, "B") == "309 73 9.39 10.85 1 turn"
  expect read_card(tab, "C") == "752 871 8.25 7.31 2 turns"
  expect figures(tab) == [12_700, 1488, 711, 10_501]
  for (card, up, down) in [
    (".gauge-a", 1778, 1612), (".gauge-b", 309, 73), (".gauge-c", 752, 871),
  ] {
    expect charted(tab, card, "up") == up and charted(tab, card, "down") == down
    expect tab.count(css("{card} rect.night")) == 28
  }
}

test "a card shows the pressures behind a pinch, and Zero clears its counts" {
  set_time_limit(8m)
  tab = open_paused()
  add_gauges(tab, [trunk])
  step(tab, 10)
  click(tab, trunk)
  step(tab, 20)
  expect read_card(tab, "A") == "517 0 11.09 3.91 0 turns"

  click(tab, trunk)
  tab.press_in("Zero gauge A", "enter")
  step(tab, 10)
  expect read_card(tab, "A").starts_with("0 485 ") and read_card(tab, "A").ends_with(" 0 turns")

  // The chart keeps all 40 seconds, and has no bars between its two marks.
  expect charted(tab, ".gauge-a", "up") == 517 and charted(tab, ".gauge-a", "down") == 485
  expect tab.count(css(".mark")) == 2
  (pinch, letting_go) =
    (tab.bounding_box(css(".mark.pinch")), tab.bounding_box(css(".mark.letting_go")))
  (from, to) = (pinch.x + pinch.width / 2.0, letting_go.x + letting_go.width / 2.0)
  expect tab.bounding_boxes(css("rect.up")).all(bar => from - 11.0 < bar.x < from)
  expect tab.bounding_boxes(css("rect.down")).all(bar => to - 0.5 < bar.x < to + 10.0)
}

test "a graft's card says back and forward" {
  set_time_limit(8m)
  tab = open_paused()
  make_graft(tab)
  add_gauges(tab, [trunk, graft_middle])
  step(tab, 108)
  expect tab.texts(css(".gauge-b dt"))[..2] == ["Back", "Forward"]
  expect read_card(tab, "B").starts_with("752 584 ") and read_card(tab, "B").ends_with(" 2 turns")
  expect tab.count(css(".mark.graft")) == 2
}

test "each chart marks a cut at its own second, and the key has room for its sign" {
  set_time_limit(8m)
  tab = open_paused()
  add_gauges(tab, three_stems)
  make_graft(tab)
  step(tab, 10)
  ledger = figures(tab)
  tab.click("Cut a graft")
  click(tab, graft_middle)
  expect figures(tab) == ledger
  expect [".mark", ".mark.graft", ".mark.cut"].map(mark => tab.count(css(mark))) == [6, 3, 3]

  (axis, cut) = (tab.bounding_boxes(css(".rule"))[1], tab.bounding_box(css(".gauge-a .mark.cut")))
  expect (((cut.x + cut.width / 2.0) - axis.x) / axis.width * 217.0 - 10.0).abs() < 0.5
  expect tab.texts(css(".gauge-a .key text"))
    == ["Grains a second", "pinch", "let go", "graft", "cut", "night"]
  (key, chart) =
    (tab.bounding_boxes(css(".gauge-a .key *")), tab.bounding_box(css(".gauge-a .chart")))
  expect key.size == 11 and key[10].x + key[10].width <= chart.x + chart.width
  for k in 1..11 { expect key[k - 1].x + key[k - 1].width <= key[k].x }
}

test "the caption explains a refusal, and the keyboard can remove a gauge and set another" {
  set_time_limit(8m)
  tab = open_paused()
  add_gauges(tab, three_stems + [other_trunk])
  expect tab.has_text(css(".caption"), "can't take more than three gauges")

  step(tab, 1)
  tab.press_in("Remove gauge B", "enter")
  expect tab.texts(css(".gauge h2")) == ["A", "C"] and tab.is_focused("Add a gauge")
  add_gauges(tab, [trunk])
  expect tab.has_text(css(".caption"), "already has gauge A")

  type_keys(tab, "ssm")
  expect read_card(tab, "B").starts_with("0 0 ")
    and read_card(tab, "A") == "70 0 10.04 10.72 0 turns"

  tab.click("Start over")
  expect tab.count(css(".gauge, .tag")) == 0 and tab.attribute("Pause", "aria-pressed") == "true"
}

test "a phone shows one card at a time, and its tabs' arrow keys leave the beam alone" {
  set_time_limit(8m)
  tab = open_paused()
  add_gauges(tab, three_stems)
  step(tab, 1)
  tab.resize(390, 800)
  wait(200ms)
  expect tab.count(css(".gauge")) == 1 and read_card(tab, "C") == "0 15 8.28 7.47 0 turns"

  tab.click(role(:tab, "A"))
  tab.press("right")
  tab.point_at(css("canvas"), 20.0, 560.0)
  wait(200ms)
  expect read_card(tab, "B") == "11 0 10.13 17.74 0 turns"
  expect tab.has_text(css(".caption"), "Drag the sunbeam.")

  tab.click("Remove gauge B")
  expect read_card(tab, "A") == "70 0 10.04 10.72 0 turns"
}

test "a double click or tap on Remove removes one gauge, and a click a second later another" {
  set_time_limit(8m)
  pointer = each(Pointer.all)
  tab = open_paused(pointer: pointer)
  add_gauges(tab, three_stems)
  step(tab, 30)
  if pointer == :finger { tab.resize(390, 800) } else { tab.resize(1180, 820) }
  wait(200ms)
  box = tab.bounding_box("Remove gauge C")
  if pointer == :finger {
    for _ in 0..2 { hit(tab, pointer, center_of(box)) }
  } else {
    tab.double_click("Remove gauge C")
  }

  expect tab.texts(css(".tag text")) == ["A", "B"]
  tab.press_in("Save readings", "enter")
  rows = tab.downloads()[0].text().lines()
  expect [",A,", ",B,", ",C,"].map(letter => rows.count(row => row.contains(letter))) == [30, 30, 0]

  wait(1s)
  if pointer == :finger { tab.tap("Remove gauge A") } else { tab.click("Remove gauge A") }
  expect tab.texts(css(".tag text")) == ["B"]
}

// The grains that a chart's bars stand for, going by their heights and its labelled scale.
fn charted(tab: BrowserTab, card: Str, way: Str) -> Int {
  scale = tab.texts(css("{card} .scale"))[0].to_float() else panic("the scale isn't a number")
  rules = tab.bounding_boxes(css("{card} .rule"))
  bars = tab.bounding_boxes(css("{card} rect.{way}"))
  expect bars.all(
    bar => (bar.y + bar.height / 2.0 < rules[1].y + rules[1].height / 2.0) == (way == "up")
  )
  bars.sum(bar => (bar.height * scale / (rules[1].y - rules[0].y)).round().to_int_clamped(0, 9999))
}

test "after two days the chart moves on, and it has the second that's under way" {
  set_time_limit(8m)
  tab = open_paused()
  add_gauges(tab, [trunk])
  tab.press("k")
  wait(500ms)
  tab.press("k")
  expect read_card(tab, "A").starts_with("{charted(tab, ".gauge-a", "up")} 0 ")
    and tab.count(css("rect.up")) == 1

  step(tab, 300)
  expect tab.texts(css(".time")) == ["100 s", "150 s", "200 s", "250 s", "300 s"]
  (axis, nights) = (tab.bounding_boxes(css(".rule"))[1], tab.bounding_boxes(css("rect.night")))
  expect nights.size == 56 and ((nights[0].x - axis.x) / axis.width * 217.0 - 76.0).abs() < 1.5
}

// Points round each organ and joint, and along the top of every graft that could be made.
fn outline_of_vine() -> List<Vec2> {
  vine = growth.grow()
  joints = vine.all(:joint).map(id => vine.sites[id].at)
  vine.sites.flat_map(
    site => List.filled_by(24, k => site.center() + direction(F32(k)) * (site.size * 0.53))
  ) + joints.flat_map(from => joints.map(to => Stem.graft(from, to).middle()))
}

fn covers(box: BoundingBox, outline: [Vec2], width: Int, height: Int) -> Bool {
  camera = sinkhole.camera(F32(width) / F32(height))
  outline
    .map(at => (at - camera.top_left) * (F32(width) / camera.size.x))
    .any(at => 0.0 < F64(at.x) - box.x < box.width and 0.0 < F64(at.y) - box.y < box.height)
}

test "no card covers the vine, the ledger, a button or another card, or moves the picture" {
  set_time_limit(8m)
  tab = open_paused()
  add_gauges(tab, three_stems)
  outline = outline_of_vine()
  for (width, height, count) in [
    (1344, 848, 3), (1920, 1080, 3), (1366, 640, 3), (1240, 900, 3), (1024, 768, 1), (768, 1024, 1),
    (390, 800, 1), (336, 612, 1),
  ] {
    tab.resize(width, height)
    wait(200ms)
    window = BoundingBox { x: 0.0, y: 0.0, width: F64(width), height: F64(height) }
    expect tab.bounding_box(css("canvas")) == window and tab.count(css(".gauge")) == count

    boxes = tab.bounding_boxes(css(".gauge, .accounts, .buttons, .legend, .caption"))
    for box in tab.bounding_boxes(css(".gauge, .buttons")) {
      expect 0.0 <= box.x <= window.width - box.width and 0.0 <= box.y <= window.height - box.height
      expect boxes.count(other => other.overlaps(box)) == 1
      expect not covers(box, outline, width, height)
    }
  }
}

test "Cut a graft covers no card and no part of the vine, even in a small window" {
  set_time_limit(8m)
  tab = open_paused()
  add_gauges(tab, three_stems)
  outline = outline_of_vine()
  for (width, height) in [
    (1344, 848), (1240, 620), (844, 620), (781, 390), (740, 360), (568, 320), (600, 600),
    (390, 800), (375, 520), (320, 454),
  ] {
    tab.resize(width, height)
    wait(200ms)
    box = tab.bounding_box("Cut a graft")
    expect 0.0 <= box.x <= F64(width) - box.width and 0.0 <= box.y <= F64(height) - box.height
    expect not tab.bounding_boxes(css(".gauge")).any(card => card.overlaps(box))
    expect not covers(box, outline, width, height)
  }
}

test "on a small phone that's on its side, a tap near the buttons pinches its stem" {
  set_time_limit(8m)
  tab = open_paused(pointer: :finger)
  tab.resize(667, 331)
  tab.tap("Add a gauge")
  hit(tab, :finger, (315.0, 227.0))
  step(tab, 10)
  (ledger, card) = (figures(tab), read_card(tab, "A"))
  expect card.starts_with("517 0 ")

  hit(tab, :finger, (450.0, 138.0))
  expect figures(tab) == ledger and read_card(tab, "A") == card
  expect tab.is_visible("Nothing gets through this pinch. Click to let it go.")
}

// Whether each of the nine buttons is on the screen, this tall, and clear of the vine as it sways,
// of the ledger, of any card and of the other buttons.
fn are_buttons_clear(
  tab: BrowserTab,
  outline: [Vec2],
  width: Int,
  height: Int,
  least: F64,
) -> Bool {
  tab.resize(width, height)
  buttons = tab.bounding_boxes(css(".buttons button"))
  others = tab.bounding_boxes(css(".gauge.lone, .ledger"))
  sway = 0.5 * min(F64(width) / 168.0, F64(height) / 106.0)
  buttons.size == 9 and buttons.all(box => {
    around = BoundingBox {
      x: box.x - sway,
      y: box.y - sway,
      width: box.width + sway * 2.0,
      height: box.height + sway * 2.0,
    }

    within = BoundingBox {
      x: box.x + 0.1,
      y: box.y + 0.1,
      width: box.width - 0.2,
      height: box.height - 0.2,
    }

    0.0 <= box.x <= F64(width) - box.width
      and 0.0 <= box.y <= F64(height) - box.height
      and box.height >= least
      and (buttons + others).count(other => other.overlaps(within)) == 1
      and not covers(around, outline, width, height)
  })
}

test "by touch as by mouse, no button covers the vine in any wide window, or in a tall one that has room" {
  set_time_limit(16m)
  tab = open_paused(pointer: each(Pointer.all))
  add_gauges(tab, [trunk])
  outline = outline_of_vine()
  var crowded = List<(Int, Int)>()
  for (width, height) in [
    (667, 331), (568, 320), (667, 375), (740, 280), (740, 360), (750, 342), (844, 390), (932, 430),
    (900, 560), (1024, 600), (1024, 768), (1180, 820), (1280, 720), (1344, 848), (1920, 1080),
    (390, 690), (412, 700), (390, 800), (640, 800), (768, 1024), (600, 660),
  ] {
    if not are_buttons_clear(tab, outline, width, height, 24.0) { crowded.push((width, height)) }
  }

  for width in 480..=960 by 30 {
    for height in 260..min(width, 600) by 30 {
      if not are_buttons_clear(tab, outline, width, height, 14.0) { crowded.push((width, height)) }
    }
  }

  expect crowded == []
}
