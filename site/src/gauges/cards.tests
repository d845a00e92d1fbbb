import test_tabs { BrowserTab, css, role, wait }
import ../viewer { add_gauges, click_at, figures, open_paused, three_stems }

with test_tabs

fn step(tab: BrowserTab, seconds: Size) {
  for _ in 0..seconds { tab.press("l") }
}

// Toward the base, toward the tips, the two pressures, and the turns.
fn read(tab: BrowserTab, letter: Str) -> Text {
  card = "[aria-label='Gauge {letter}']"
  (tab.texts(css("{card} dd")) + tab.texts(css("{card} .turns"))).join(" ")
}

test "three cards show a whole day" {
  set_time_limit(8m)
  tab = open_paused()
  add_gauges(tab, three_stems)
  step(tab, 108)
  expect tab.texts(css(".gauge-a dt"))
    == ["Toward the base", "Toward the tips", "Base pressure", "Tip pressure"]
  expect read(tab, "A") == "1,778 1,612 9.65 10.16 2 turns"
  expect read(tab, "B") == "309 73 9.39 10.85 1 turn"
  expect read(tab, "C") == "752 871 8.25 7.31 2 turns"
  expect figures(tab) == [12_700, 1488, 711, 10_501]
}

test "a card shows the pressures behind a pinch, and Zero clears its counts" {
  set_time_limit(8m)
  tab = open_paused()
  add_gauges(tab, three_stems[..1])
  step(tab, 10)
  click_at(tab, 614.0, 581.0)
  step(tab, 20)
  expect read(tab, "A") == "517 0 11.09 3.91 0 turns"

  click_at(tab, 614.0, 581.0)
  tab.press_in("Zero gauge A", "enter")
  step(tab, 10)
  expect read(tab, "A").starts_with("0 485 ") and read(tab, "A").ends_with(" 0 turns")
}

test "a graft's card says back and forward" {
  set_time_limit(8m)
  tab = open_paused()
  tab.point_at(css("canvas"), 521.0, 376.0)
  tab.pointer_down()
  tab.point_at(css("canvas"), 672.0, 508.0)
  tab.pointer_up()
  add_gauges(tab, [(614.0, 581.0), (596.0, 419.0)])
  step(tab, 108)
  expect tab.texts(css(".gauge-b dt"))[..2] == ["Back", "Forward"]
  expect read(tab, "B").starts_with("752 584 ") and read(tab, "B").ends_with(" 2 turns")
}

test "the caption explains a refusal, and the keyboard can remove a gauge and set another" {
  set_time_limit(8m)
  tab = open_paused()
  add_gauges(tab, three_stems + [(740.0, 580.0)])
  expect tab.has_text(css(".caption"), "can't take more than three gauges")

  step(tab, 1)
  tab.press_in("Remove gauge B", "enter")
  expect tab.texts(css(".gauge h2")) == ["A", "C"] and tab.is_focused("Add a gauge")
  add_gauges(tab, three_stems[..1])
  expect tab.has_text(css(".caption"), "already has gauge A")

  for key in ["s", "s", "m"] { tab.press(key) }
  wait(200ms)
  expect read(tab, "B").starts_with("0 0 ") and read(tab, "A") == "70 0 10.04 10.72 0 turns"

  tab.click("Start over")
  expect tab.count(css(".gauge, .tag")) == 0 and tab.attribute("Pause", "aria-pressed") == "true"
}

test "a phone shows one card at a time, and its tabs' arrow keys leave the beam alone" {
  set_time_limit(8m)
  tab = open_paused()
  add_gauges(tab, three_stems)
  step(tab, 1)
  tab.resize(390, 800)
  wait(200ms)
  expect tab.count(css(".gauge")) == 1 and read(tab, "C") == "0 15 8.28 7.47 0 turns"

  tab.click(role(:tab, "A"))
  tab.press("right")
  tab.point_at(css("canvas"), 20.0, 560.0)
  wait(200ms)
  expect read(tab, "B") == "11 0 10.13 17.74 0 turns"
  expect tab.has_text(css(".caption"), "Drag the sunbeam.")

  tab.click("Remove gauge B")
  expect read(tab, "A") == "70 0 10.04 10.72 0 turns"
}
