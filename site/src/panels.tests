import test_tabs { css, wait }
import ./testing/pages { add_gauges, figures, open_paused }
import ./testing/places { three_stems }

with test_tabs

test "Pause holds the ledger and a skip, and Step runs one second" {
  set_time_limit(8m)
  tab = open_paused()
  expect figures(tab) == [3100, 1717, 246, 1137]
    and tab.attribute("Pause", "aria-pressed") == "true"

  // The button says what another press would do, though the sun hasn't moved yet.
  roles = tab.texts(css(".roles"))
  tab.click("Skip to night")
  wait(1m)
  expect figures(tab) == [3100, 1717, 246, 1137] and tab.is_visible("Skip to morning")
  expect tab.is_visible("The vine is paused. The sun will move once time runs.")
  expect tab.texts(css(".roles")) == roles

  tab.click("Step")
  stepped = figures(tab)
  expect tab.texts(css(".roles")) == ["Leaves: 0 feeders, 53 dependents"]
  wait(2s)
  expect figures(tab) == stepped

  tab.press("k")
  wait(1s)
  expect figures(tab) != stepped and tab.attribute("Pause", "aria-pressed") == "false"
  tab.press("l")
  expect tab.attribute("Pause", "aria-pressed") == "true"
}

test "Save readings downloads each gauge's seconds" {
  set_time_limit(8m)
  tab = open_paused()
  add_gauges(tab, three_stems)
  tab.click("Step")
  tab.click("Save readings")
  expect tab.downloads().map(file => file.name) == ["sap-readings.csv"]
  expect tab.downloads()[0].text().lines() == [
    "second,gauge,toward_base,toward_tips,base_pressure,tip_pressure",
    "1,A,70,0,10.04,10.72",
    "1,B,11,0,10.13,17.74",
    "1,C,0,15,8.28,7.47",
  ]
}

test "the legend has a graft, and the guide has gauges, cutting and their keys" {
  set_time_limit(8m)
  tab = open_paused()
  expect tab.texts(css(".legend li"))
    == ["Sap running toward the base", "Sap running toward the tips", "A graft"]
  tab.click("How it works")
  for words in [
    "Gauges",
    "Pause, or go on",
    "Run for one second",
    "Set a gauge on a stem",
    "Cutting a graft",
    "Cut a graft off",
  ] {
    expect tab.is_visible(words)
  }

  expect tab.has_text(css("dialog ul"), "put a gauge on the trunk")
}
