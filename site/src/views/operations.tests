import test_tabs { BrowserTab, wait }
import ../machinist { due, start_in_the_shop, text }

with test_tabs

// He has his eyes on the gauge, so the keys go wherever the focus is.
fn type_without_looking(tab: BrowserTab, figure: Str) {
  for key in figure.chars { tab.press("{key}") }
  tab.press("enter")
}

test "a gauge check that's typed as the wait ends isn't taken for a reading" {
  tab = start_in_the_shop([("Time since the last cut", "9")])
  tab.click("Check now")
  wait(61s)
  type_without_looking(tab, "52.005")
  expect text(tab, "#op-measure .standing") == "0 of 4 readings count"
  expect text(tab, "#op-check .standing") == "Failed: it showed 52.005 mm"
}

test "a reading that's typed as the check lapses isn't taken for a check" {
  tab = start_in_the_shop([("A check lasts", "1")])
  wait(61s)
  type_without_looking(tab, "52.001")
  expect due(tab) == "Check the gauge"
}
