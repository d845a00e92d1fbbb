import test_tabs { css, wait }
import ./testing/pages { add_gauges, click, drag, make_graft, open_paused, tap, type_keys }
import ./testing/places { air, graft_middle, pixel, three_stems, trunk }

with test_tabs

test "Escape, the same button, another button or a click in the air cancels Add a gauge" {
  set_time_limit(8m)
  tab = open_paused()
  for way in 0..4 {
    tab.click("Add a gauge")
    expect tab.attribute("Add a gauge", "aria-pressed") == "true"
    expect tab.has_text(css(".caption"), "to set a gauge on it.")
    match way {
      0 => tab.press("escape")
      1 => tab.click("Add a gauge")
      2 => tab.click("Step")
      else => click(tab, air)
    }

    wait(200ms)
    expect tab.attribute("Add a gauge", "aria-pressed") == "false"
  }

  click(tab, trunk)
  expect tab.is_visible("Nothing gets through this pinch. Click to let it go.")
}

test "Cut a graft is canceled as Add a gauge is, and each cancels the other" {
  set_time_limit(8m)
  tab = open_paused()
  make_graft(tab)
  for way in 0..4 {
    tab.click("Cut a graft")
    expect tab.attribute("Cut a graft", "aria-pressed") == "true"
    expect tab.is_visible("Click a graft to cut it off. Escape cancels.")
    match way {
      0 => tab.press("escape")
      1 => tab.click("Cut a graft")
      2 => tab.click("Hold the sun")
      else => click(tab, air)
    }

    wait(200ms)
    expect tab.attribute("Cut a graft", "aria-pressed") == "false"
    click(tab, graft_middle)
    expect tab.has_text(
      css(".caption"),
      if way % 2 == 0 { "this pinch" } else { "crossing a graft" },
    )
  }

  for (first, second) in [("Add a gauge", "Cut a graft"), ("Cut a graft", "Add a gauge")] {
    for label in ["Hold the sun", first, second] { tab.click(label) }
    expect [first, second].map(label => tab.attribute(label, "aria-pressed") == "true")
      == [false, true]
  }

  click(tab, graft_middle)
  expect tab.texts(css(".tag text")) == ["A"] and tab.count(css(".arrow")) == 1
}

test "a tap cuts a graft once its gauge is removed, and X cuts one too" {
  set_time_limit(8m)
  tab = open_paused()
  make_graft(tab)
  add_gauges(tab, [graft_middle, trunk])
  for (at, reason) in [(trunk, "the vine's own stems"), (graft_middle, "has gauge A")] {
    tab.click("Cut a graft")
    click(tab, at)
    expect tab.has_text(css(".caption"), reason)
  }

  tab.click("Remove gauge A")
  tab.click("Cut a graft")
  tap(tab, graft_middle)
  expect tab.count(css(".mark.cut")) == 1

  // The first X only shows the ring, at the crown.
  make_graft(tab)
  type_keys(tab, "x" + "w".repeat(25) + "a".repeat(8) + "x")
  expect tab.count(css(".mark.cut")) == 2 and tab.count(css(".mark.pinch")) == 0
}

test "a refused cut or gauge is explained, even if the mouse slips during the click" {
  set_time_limit(8m)
  tab = open_paused()
  add_gauges(tab, three_stems)
  for (button, reason) in [
    ("Cut a graft", "This is one of the vine's own stems. Only a graft can be cut."),
    ("Add a gauge", "The vine can't take more than three gauges. Remove one to set another."),
  ] {
    tab.click(button)
    drag(tab, pixel(1000, 611), pixel(1002, 611))
    wait(1s)
    expect tab.texts(css(".caption")) == [reason] and tab.count(css(".mark")) == 0
  }
}
