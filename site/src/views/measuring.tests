import test_tabs { css, wait }
import ../machinist {
  check_gauge, due, measure, measure_all, open_practice, ready_to_measure, text,
}

with test_tabs

test "Enter goes round the four points, and then the sheet moves on" {
  tab = ready_to_measure()
  expect tab.is_focused("Reading at Front 0°")
  measure(tab, "51.990 52.000 52.034")
  expect tab.is_focused("Reading at Back 90°")
  expect text(tab, ".point b") == "51.990 | 52.000 | 52.034 | —"
  expect text(tab, ".point small")
    == "0.010 undersize | Within limits | 0.004 oversize | Not measured"
  expect text(tab, "#op-measure .standing") == "3 of 4 readings count"
  tab.click(css(".point", showing: "Back 0°"))
  measure(tab, "51.994 51.992")
  expect due(tab) == "Cut"
  expect text(tab, "#op-measure .standing") == "All 4 count: 51.990, 52.000, 51.994, 51.992"
}

test "a second Enter doesn't copy a reading to the next point" {
  tab = ready_to_measure()
  measure(tab, "51.990")
  tab.press("enter")
  expect text(tab, ".point b") == "51.990 | — | — | —" and tab.is_visible("Enter a figure.")
}

test "a reading without a gauge check is kept, and marked" {
  tab = open_practice()
  tab.click("Measure now")
  measure(tab, "52.010")
  check_gauge(tab, "52.000")
  expect tab.texts(css(".point small"))[0] == "No gauge check: doesn't count"
  expect text(tab, "#op-measure .standing") == "0 of 4 readings count"
}

test "a check that lapses part way keeps what was recorded, and drops what was only typed" {
  set_time_limit(120s)
  tab = ready_to_measure()
  measure(tab, "51.990 51.991")
  tab.type("Reading at Back 0°", "51.992")
  wait(30m + 1s)
  expect due(tab) == "Check the gauge"
  check_gauge(tab, "52.000")
  expect text(tab, "#op-measure .standing") == "2 of 4 readings count"
  expect tab.value("Reading at Back 0°") == ""
}

test "a failed check sends him back to measure again" {
  tab = ready_to_measure()
  measure_all(tab, "52.010")
  expect due(tab) == "Sign off"
  tab.click("Check now")
  check_gauge(tab, "52.005")
  check_gauge(tab, "52.000")
  expect due(tab) == "Measure"
  expect tab.count(css(".point"), showing: "Gauge failed later: doesn't count") == 4
}
