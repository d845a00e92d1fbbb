import test_tabs { css, wait }
import ./plant/growth
import ./viewer { add_gauges, click_at, figures, make_graft, open_paused, slide, three_stems }

with test_tabs

test "Pause holds the ledger and a skip, and Step runs one second" {
  set_time_limit(8m)
  tab = open_paused()
  expect figures(tab) == [3100, 1717, 246, 1137]
    and tab.attribute("Pause", "aria-pressed") == "true"

  // The button says what another press would do, though the sun hasn't moved yet.
  roles = tab.texts(css(".roles"))
  tab.click("Skip to night")
  wait(1m)
  expect figures(tab) == [3100, 1717, 246, 1137] and tab.is_visible("Skip to morning")
  expect tab.is_visible("The vine is paused. The sun will move once time runs.")
  expect tab.texts(css(".roles")) == roles

  tab.click("Step")
  stepped = figures(tab)
  expect tab.texts(css(".roles")) == ["Leaves: 0 feeders, 53 dependents"]
  wait(2s)
  expect figures(tab) == stepped

  tab.press("k")
  wait(1s)
  expect figures(tab) != stepped and tab.attribute("Pause", "aria-pressed") == "false"
  tab.press("l")
  expect tab.attribute("Pause", "aria-pressed") == "true"
}

test "Save readings downloads each gauge's seconds" {
  set_time_limit(8m)
  tab = open_paused()
  add_gauges(tab, three_stems)
  tab.click("Step")
  tab.click("Save readings")
  expect tab.downloads().map(file => file.name) == ["sap-readings.csv"]
  expect tab.downloads()[0].text().lines() == [
    "second,gauge,toward_base,toward_tips,base_pressure,tip_pressure",
    "1,A,70,0,10.04,10.72",
    "1,B,11,0,10.13,17.74",
    "1,C,0,15,8.28,7.47",
  ]
}

test "Escape, the same button, another button or a click in the air cancels Add a gauge" {
  set_time_limit(8m)
  tab = open_paused()
  for way in 0..4 {
    tab.click("Add a gauge")
    expect tab.attribute("Add a gauge", "aria-pressed") == "true"
    expect tab.has_text(css(".caption"), "to set a gauge on it.")
    match way {
      0 => tab.press("escape")
      1 => tab.click("Add a gauge")
      2 => tab.click("Step")
      else => click_at(tab, 600.0, 180.0)
    }

    wait(200ms)
    expect tab.attribute("Add a gauge", "aria-pressed") == "false"
  }

  click_at(tab, 614.0, 581.0)
  expect tab.is_visible("Nothing gets through this pinch. Click to let it go.")
}

test "Cut a graft is canceled as Add a gauge is, and each cancels the other" {
  set_time_limit(8m)
  tab = open_paused()
  make_graft(tab)
  for way in 0..4 {
    tab.click("Cut a graft")
    expect tab.attribute("Cut a graft", "aria-pressed") == "true"
    expect tab.is_visible("Click a graft to cut it off. Escape cancels.")
    match way {
      0 => tab.press("escape")
      1 => tab.click("Cut a graft")
      2 => tab.click("Hold the sun")
      else => click_at(tab, 600.0, 180.0)
    }

    wait(200ms)
    expect tab.attribute("Cut a graft", "aria-pressed") == "false"
    click_at(tab, 596.0, 419.0)
    expect tab.has_text(
      css(".caption"),
      if way % 2 == 0 { "this pinch" } else { "crossing a graft" },
    )
  }

  for (first, second) in [("Add a gauge", "Cut a graft"), ("Cut a graft", "Add a gauge")] {
    for label in ["Hold the sun", first, second] { tab.click(label) }
    expect [first, second].map(label => tab.attribute(label, "aria-pressed") == "true")
      == [false, true]
  }

  click_at(tab, 596.0, 419.0)
  expect tab.texts(css(".tag text")) == ["A"] and tab.count(css(".arrow")) == 1
}

test "a tap cuts a graft once its gauge is removed, and X cuts one too" {
  set_time_limit(8m)
  tab = open_paused()
  make_graft(tab)
  add_gauges(tab, [(596.0, 419.0), (614.0, 581.0)])
  for (x, y, reason) in [(614.0, 581.0, "the vine's own stems"), (596.0, 419.0, "has gauge A")] {
    tab.click("Cut a graft")
    click_at(tab, x, y)
    expect tab.has_text(css(".caption"), reason)
  }

  tab.click("Remove gauge A")
  tab.click("Cut a graft")
  tab.finger_down(css("canvas"), 596.0, 419.0)
  tab.finger_up()
  wait(200ms)
  expect tab.count(css(".mark.cut")) == 1

  // The first X only shows the ring, at the crown.
  make_graft(tab)
  for key in ("x" + "w".repeat(25) + "a".repeat(8) + "x").chars { tab.press("{key}") }
  wait(200ms)
  expect tab.count(css(".mark.cut")) == 2 and tab.count(css(".mark.pinch")) == 0
}

test "a refused cut or gauge is explained, even if the mouse slips during the click" {
  set_time_limit(8m)
  tab = open_paused()
  add_gauges(tab, three_stems)
  for (button, reason) in [
    ("Cut a graft", "This is one of the vine's own stems. Only a graft can be cut."),
    ("Add a gauge", "The vine can't take more than three gauges. Remove one to set another."),
  ] {
    tab.click(button)
    slide(tab, (1000.0, 611.0), (1002.0, 611.0))
    wait(1s)
    expect tab.texts(css(".caption")) == [reason] and tab.count(css(".mark")) == 0
  }
}

test "a thirteenth graft's refusal is still explained once it's let go" {
  set_time_limit(8m)
  tab = open_paused()
  vine = growth.grow()
  roots = vine.all(:joint).map(id => vine.sites[id].at).filter(at => at.y > 76)
  pixels = roots.map(at => (F64(at.x + 84) * 8.0, F64(at.y + 6) * 8.0))
  for k in 0..12 { slide(tab, pixels[k], pixels[k + 5]) }
  add_gauges(tab, three_stems[..1])
  make_graft(tab)
  wait(1s)
  expect tab.texts(css(".caption"))
    == ["The vine can't take more than 12 grafts. Cut one to make room for another."]
  expect tab.count(css(".mark")) == tab.count(css(".mark.graft")) == 12
}

test "a gauge's tag is by its stem and lets a click through, and a graft's has an arrow" {
  set_time_limit(8m)
  tab = open_paused()
  make_graft(tab)
  add_gauges(tab, [(614.0, 581.0)])
  expect tab.texts(css(".tag text")) == ["A"] and tab.count(css(".arrow")) == 0
  tag = tab.bounding_box(css(".tag text"))
  expect (tag.x - 614.0).abs() < 50.0 and (tag.y - 581.0).abs() < 50.0

  tab.click("Add a gauge")
  tab.point_at(css("canvas"), 596.0, 419.0)
  wait(200ms)
  expect tab.texts(css(".tag.faint text")) == ["B"]
  tab.finger_down(css("canvas"), 596.0, 419.0)
  tab.finger_up()
  wait(200ms)
  expect tab.texts(css(".tag:not(.faint) text")) == ["A", "B"] and tab.count(css(".arrow")) == 1

  knot = tab.bounding_boxes(css(".knot"))[0]
  click_at(tab, knot.x + knot.width / 2.0, knot.y + knot.height / 2.0)
  expect tab.is_visible("Nothing gets through this pinch. Click to let it go.")
}

test "the legend has a graft, and the guide has gauges, cutting and their keys" {
  set_time_limit(8m)
  tab = open_paused()
  expect tab.texts(css(".legend li"))
    == ["Sap running toward the base", "Sap running toward the tips", "A graft"]
  tab.click("How it works")
  for words in [
    "Gauges",
    "Pause, or go on",
    "Run for one second",
    "Set a gauge on a stem",
    "Cutting a graft",
    "Cut a graft off",
  ] {
    expect tab.is_visible(words)
  }

  expect tab.has_text(css("dialog ul"), "put a gauge on the trunk")
}
