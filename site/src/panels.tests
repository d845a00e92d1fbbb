import test_tabs { css, wait }
import ./viewer { figures, open_paused }

with test_tabs

test "Pause holds the ledger and a skip, and Step runs one second" {
  set_time_limit(8m)
  tab = open_paused()
  expect figures(tab) == [3100, 1717, 246, 1137]
    and tab.attribute("Pause", "aria-pressed") == "true"

  // The button says what another press would do, though the sun hasn't moved yet.
  roles = tab.texts(css(".roles"))
  tab.click("Skip to night")
  wait(1m)
  expect figures(tab) == [3100, 1717, 246, 1137] and tab.is_visible("Skip to morning")
  expect tab.is_visible("The vine is paused. The sun will move once time runs.")
  expect tab.texts(css(".roles")) == roles

  tab.click("Step")
  stepped = figures(tab)
  expect tab.texts(css(".roles")) == ["Leaves: 0 feeders, 53 dependents"]
  wait(2s)
  expect figures(tab) == stepped

  tab.press("k")
  wait(1s)
  expect figures(tab) != stepped and tab.attribute("Pause", "aria-pressed") == "false"
  tab.press("l")
  expect tab.attribute("Pause", "aria-pressed") == "true"
}
