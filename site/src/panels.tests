import test_tabs { css, wait }
import ./plant/growth
import ./testing/pages {
  add_gauges, center_of, click, drag, figures, hit, make_graft, open_paused, point, screen_of, tap,
  type_keys,
}
import ./testing/places { air, graft_middle, pixel, three_stems, trunk }

with test_tabs

test "Pause holds the ledger and a skip, and Step runs one second" {
  set_time_limit(8m)
  tab = open_paused()
  expect figures(tab) == [3100, 1717, 246, 1137]
    and tab.attribute("Pause", "aria-pressed") == "true"

  // The button says what another press would do, though the sun hasn't moved yet.
  roles = tab.texts(css(".roles"))
  tab.click("Skip to night")
  wait(1m)
  expect figures(tab) == [3100, 1717, 246, 1137] and tab.is_visible("Skip to morning")
  expect tab.is_visible("The vine is paused. The sun will move once time runs.")
  expect tab.texts(css(".roles")) == roles

  tab.click("Step")
  stepped = figures(tab)
  expect tab.texts(css(".roles")) == ["Leaves: 0 feeders, 53 dependents"]
  wait(2s)
  expect figures(tab) == stepped

  tab.press("k")
  wait(1s)
  expect figures(tab) != stepped and tab.attribute("Pause", "aria-pressed") == "false"
  tab.press("l")
  expect tab.attribute("Pause", "aria-pressed") == "true"
}

test "Save readings downloads each gauge's seconds" {
  set_time_limit(8m)
  tab = open_paused()
  add_gauges(tab, three_stems)
  tab.click("Step")
  tab.click("Save readings")
  expect tab.downloads().map(file => file.name) == ["sap-readings.csv"]
  expect tab.downloads()[0].text().lines() == [
    "second,gauge,toward_base,toward_tips,base_pressure,tip_pressure",
    "1,A,70,0,10.04,10.72",
    "1,B,11,0,10.13,17.74",
    "1,C,0,15,8.28,7.47",
  ]
}

test "Escape, the same button, another button or a click in the air cancels Add a gauge" {
  set_time_limit(8m)
  tab = open_paused()
  for way in 0..4 {
    tab.click("Add a gauge")
    expect tab.attribute("Add a gauge", "aria-pressed") == "true"
    expect tab.has_text(css(".caption"), "to set a gauge on it.")
    match way {
      0 => tab.press("escape")
      1 => tab.click("Add a gauge")
      2 => tab.click("Step")
      else => click(tab, air)
    }

    wait(200ms)
    expect tab.attribute("Add a gauge", "aria-pressed") == "false"
  }

  click(tab, trunk)
  expect tab.is_visible("Nothing gets through this pinch. Click to let it go.")
}

test "Cut a graft is canceled as Add a gauge is, and each cancels the other" {
  set_time_limit(8m)
  tab = open_paused()
  make_graft(tab)
  for way in 0..4 {
    tab.click("Cut a graft")
    expect tab.attribute("Cut a graft", "aria-pressed") == "true"
    expect tab.is_visible("Click a graft to cut it off. Escape cancels.")
    match way {
      0 => tab.press("escape")
      1 => tab.click("Cut a graft")
      2 => tab.click("Hold the sun")
      else => click(tab, air)
    }

    wait(200ms)
    expect tab.attribute("Cut a graft", "aria-pressed") == "false"
    click(tab, graft_middle)
    expect tab.has_text(
      css(".caption"),
      if way % 2 == 0 { "this pinch" } else { "crossing a graft" },
    )
  }

  for (first, second) in [("Add a gauge", "Cut a graft"), ("Cut a graft", "Add a gauge")] {
    for label in ["Hold the sun", first, second] { tab.click(label) }
    expect [first, second].map(label => tab.attribute(label, "aria-pressed") == "true")
      == [false, true]
  }

  click(tab, graft_middle)
  expect tab.texts(css(".tag text")) == ["A"] and tab.count(css(".arrow")) == 1
}

test "a tap cuts a graft once its gauge is removed, and X cuts one too" {
  set_time_limit(8m)
  tab = open_paused()
  make_graft(tab)
  add_gauges(tab, [graft_middle, trunk])
  for (at, reason) in [(trunk, "the vine's own stems"), (graft_middle, "has gauge A")] {
    tab.click("Cut a graft")
    click(tab, at)
    expect tab.has_text(css(".caption"), reason)
  }

  tab.click("Remove gauge A")
  tab.click("Cut a graft")
  tap(tab, graft_middle)
  expect tab.count(css(".mark.cut")) == 1

  // The first X only shows the ring, at the crown.
  make_graft(tab)
  type_keys(tab, "x" + "w".repeat(25) + "a".repeat(8) + "x")
  expect tab.count(css(".mark.cut")) == 2 and tab.count(css(".mark.pinch")) == 0
}

test "a refused cut or gauge is explained, even if the mouse slips during the click" {
  set_time_limit(8m)
  tab = open_paused()
  add_gauges(tab, three_stems)
  for (button, reason) in [
    ("Cut a graft", "This is one of the vine's own stems. Only a graft can be cut."),
    ("Add a gauge", "The vine can't take more than three gauges. Remove one to set another."),
  ] {
    tab.click(button)
    drag(tab, pixel(1000, 611), pixel(1002, 611))
    wait(1s)
    expect tab.texts(css(".caption")) == [reason] and tab.count(css(".mark")) == 0
  }
}

test "a thirteenth graft's refusal is still explained once it's let go" {
  set_time_limit(8m)
  tab = open_paused()
  vine = growth.grow()
  roots = vine.all(:joint).map(id => vine.sites[id].at).filter(at => at.y > 76)
  for k in 0..12 { drag(tab, roots[k], roots[k + 5]) }
  add_gauges(tab, [trunk])
  make_graft(tab)
  wait(1s)
  expect tab.texts(css(".caption"))
    == ["The vine can't take more than 12 grafts. Cut one to make room for another."]
  expect tab.count(css(".mark")) == tab.count(css(".mark.graft")) == 12
}

test "a gauge's tag is by its stem and lets a click through, and a graft's has an arrow" {
  set_time_limit(8m)
  tab = open_paused()
  make_graft(tab)
  add_gauges(tab, [trunk])
  expect tab.texts(css(".tag text")) == ["A"] and tab.count(css(".arrow")) == 0
  (tag, (x, y)) = (tab.bounding_box(css(".tag text")), screen_of(tab).pixel_at(trunk))
  expect (tag.x - x).abs() < 50.0 and (tag.y - y).abs() < 50.0

  tab.click("Add a gauge")
  point(tab, graft_middle)
  wait(200ms)
  expect tab.texts(css(".tag.faint text")) == ["B"]
  tap(tab, graft_middle)
  expect tab.texts(css(".tag:not(.faint) text")) == ["A", "B"] and tab.count(css(".arrow")) == 1

  hit(tab, :mouse, center_of(tab.bounding_boxes(css(".knot"))[0]))
  expect tab.is_visible("Nothing gets through this pinch. Click to let it go.")
}

test "the legend has a graft, and the guide has gauges, cutting and their keys" {
  set_time_limit(8m)
  tab = open_paused()
  expect tab.texts(css(".legend li"))
    == ["Sap running toward the base", "Sap running toward the tips", "A graft"]
  tab.click("How it works")
  for words in [
    "Gauges",
    "Pause, or go on",
    "Run for one second",
    "Set a gauge on a stem",
    "Cutting a graft",
    "Cut a graft off",
  ] {
    expect tab.is_visible(words)
  }

  expect tab.has_text(css("dialog ul"), "put a gauge on the trunk")
}
