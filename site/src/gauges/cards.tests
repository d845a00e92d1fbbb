import test_tabs { BrowserTab, css, role, wait }
import ../testing/pages {
  add_gauges, click, figures, make_graft, open_paused, read_card, step, type_keys,
}
import ../testing/places { graft_middle, other_trunk, three_stems, trunk }

with test_tabs

test "three cards show a whole day" {
  set_time_limit(8m)
  tab = open_paused()
  add_gauges(tab, three_stems)
  step(tab, 108)
  expect tab.texts(css(".gauge-a dt"))
    == ["Toward the base", "Toward the tips", "Base pressure", "Tip pressure"]
  expect read_card(tab, "A") == "1,778 1,612 9.65 10.16 2 turns"
  expect read_card(tab, "B") == "309 73 9.39 10.85 1 turn"
  expect read_card(tab, "C") == "752 871 8.25 7.31 2 turns"
  expect figures(tab) == [12_700, 1488, 711, 10_501]
  for (card, up, down) in [
    (".gauge-a", 1778, 1612), (".gauge-b", 309, 73), (".gauge-c", 752, 871),
  ] {
    expect charted(tab, card, "up") == up and charted(tab, card, "down") == down
    expect tab.count(css("{card} rect.night")) == 28
  }
}

test "a card shows the pressures behind a pinch, and Zero clears its counts" {
  set_time_limit(8m)
  tab = open_paused()
  add_gauges(tab, [trunk])
  step(tab, 10)
  click(tab, trunk)
  step(tab, 20)
  expect read_card(tab, "A") == "517 0 11.09 3.91 0 turns"

  click(tab, trunk)
  tab.press_in("Zero gauge A", "enter")
  step(tab, 10)
  expect read_card(tab, "A").starts_with("0 485 ") and read_card(tab, "A").ends_with(" 0 turns")

  // The chart keeps all 40 seconds, and has no bars between its two marks.
  expect charted(tab, ".gauge-a", "up") == 517 and charted(tab, ".gauge-a", "down") == 485
  expect tab.count(css(".mark")) == 2
  (pinch, letting_go) =
    (tab.bounding_box(css(".mark.pinch")), tab.bounding_box(css(".mark.letting_go")))
  (from, to) = (pinch.x + pinch.width / 2.0, letting_go.x + letting_go.width / 2.0)
  expect tab.bounding_boxes(css("rect.up")).all(bar => from - 11.0 < bar.x < from)
  expect tab.bounding_boxes(css("rect.down")).all(bar => to - 0.5 < bar.x < to + 10.0)
}

test "a graft's card says back and forward" {
  set_time_limit(8m)
  tab = open_paused()
  make_graft(tab)
  add_gauges(tab, [trunk, graft_middle])
  step(tab, 108)
  expect tab.texts(css(".gauge-b dt"))[..2] == ["Back", "Forward"]
  expect read_card(tab, "B").starts_with("752 584 ") and read_card(tab, "B").ends_with(" 2 turns")
  expect tab.count(css(".mark.graft")) == 2
}

test "each chart marks a cut at its own second, and the key has room for its sign" {
  set_time_limit(8m)
  tab = open_paused()
  add_gauges(tab, three_stems)
  make_graft(tab)
  step(tab, 10)
  ledger = figures(tab)
  tab.click("Cut a graft")
  click(tab, graft_middle)
  expect figures(tab) == ledger
  expect [".mark", ".mark.graft", ".mark.cut"].map(mark => tab.count(css(mark))) == [6, 3, 3]

  (axis, cut) = (tab.bounding_boxes(css(".rule"))[1], tab.bounding_box(css(".gauge-a .mark.cut")))
  expect (((cut.x + cut.width / 2.0) - axis.x) / axis.width * 217.0 - 10.0).abs() < 0.5
  expect tab.texts(css(".gauge-a .key text"))
    == ["Grains a second", "pinch", "let go", "graft", "cut", "night"]
  (key, chart) =
    (tab.bounding_boxes(css(".gauge-a .key *")), tab.bounding_box(css(".gauge-a .chart")))
  expect key.size == 11 and key[10].x + key[10].width <= chart.x + chart.width
  for k in 1..11 { expect key[k - 1].x + key[k - 1].width <= key[k].x }
}

test "the caption explains a refusal, and the keyboard can remove a gauge and set another" {
  set_time_limit(8m)
  tab = open_paused()
  add_gauges(tab, three_stems + [other_trunk])
  expect tab.has_text(css(".caption"), "can't take more than three gauges")

  step(tab, 1)
  tab.press_in("Remove gauge B", "enter")
  expect tab.texts(css(".gauge h2")) == ["A", "C"] and tab.is_focused("Add a gauge")
  add_gauges(tab, [trunk])
  expect tab.has_text(css(".caption"), "already has gauge A")

  type_keys(tab, "ssm")
  expect read_card(tab, "B").starts_with("0 0 ")
    and read_card(tab, "A") == "70 0 10.04 10.72 0 turns"

  tab.click("Start over")
  expect tab.count(css(".gauge, .tag")) == 0 and tab.attribute("Pause", "aria-pressed") == "true"
}

test "a phone shows one card at a time, and its tabs' arrow keys leave the beam alone" {
  set_time_limit(8m)
  tab = open_paused()
  add_gauges(tab, three_stems)
  step(tab, 1)
  tab.resize(390, 800)
  wait(200ms)
  expect tab.count(css(".gauge")) == 1 and read_card(tab, "C") == "0 15 8.28 7.47 0 turns"

  tab.click(role(:tab, "A"))
  tab.press("right")
  tab.point_at(css("canvas"), 20.0, 560.0)
  wait(200ms)
  expect read_card(tab, "B") == "11 0 10.13 17.74 0 turns"
  expect tab.has_text(css(".caption"), "Drag the sunbeam.")

  tab.click("Remove gauge B")
  expect read_card(tab, "A") == "70 0 10.04 10.72 0 turns"
}

// The grains that a chart's bars stand for, going by their heights and its labelled scale.
fn charted(tab: BrowserTab, card: Str, way: Str) -> Int {
  scale = tab.texts(css("{card} .scale"))[0].to_float() else panic("the scale isn't a number")
  rules = tab.bounding_boxes(css("{card} .rule"))
  bars = tab.bounding_boxes(css("{card} rect.{way}"))
  expect bars.all(
    bar => (bar.y + bar.height / 2.0 < rules[1].y + rules[1].height / 2.0) == (way == "up")
  )
  bars.sum(bar => (bar.height * scale / (rules[1].y - rules[0].y)).round().to_int_clamped(0, 9999))
}

test "after two days the chart moves on, and it has the second that's under way" {
  set_time_limit(8m)
  tab = open_paused()
  add_gauges(tab, [trunk])
  tab.press("k")
  wait(500ms)
  tab.press("k")
  expect read_card(tab, "A").starts_with("{charted(tab, ".gauge-a", "up")} 0 ")
    and tab.count(css("rect.up")) == 1

  step(tab, 300)
  expect tab.texts(css(".time")) == ["100 s", "150 s", "200 s", "250 s", "300 s"]
  (axis, nights) = (tab.bounding_boxes(css(".rule"))[1], tab.bounding_boxes(css("rect.night")))
  expect nights.size == 56 and ((nights[0].x - axis.x) / axis.width * 217.0 - 76.0).abs() < 1.5
}
