// The page's clock ticks once a second, starting from the latest entry. These act between ticks.
import test_tabs { css, wait }
import ./machinist { check_gauge, cut, due, measure, measure_all, sample_form, start_in_the_shop }

with test_tabs

test "a cut between two ticks gets its whole wait" {
  set_time_limit(120s)
  tab = start_in_the_shop([("Cooling time", "1")])
  measure_all(tab, "51.975")
  wait(900ms)
  cut(tab, "0.020")
  tab.click("Check now")
  wait(59.9s)

  // The check brings the page's time up to date, a tenth of a second before the wait ends.
  check_gauge(tab, "52.000")
  expect due(tab) == "Let it cool"
  wait(1.1s)
  expect due(tab) == "Measure"
}

test "a sheet that's opened between two ticks gets its whole first wait" {
  tab = sample_form([("Cooling time", "1")])
  wait(900ms)
  tab.click("Start on the shop clock")
  wait(59.9s)
  check_gauge(tab, "52.000")
  expect due(tab) == "Let it cool"
  wait(1.1s)
  expect due(tab) == "Measure"
}

test "a reading doesn't count once the gauge check has been lapsed for a tick" {
  tab = start_in_the_shop([("A check lasts", "1")])
  wait(59.9s)
  measure(tab, "52.010")
  wait(1.1s)
  tab.click("Measure now")
  measure(tab, "52.010")
  expect tab.texts(css(".point small"))[..2] == ["Within limits", "No gauge check: doesn't count"]
}
