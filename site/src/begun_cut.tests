// A cut that's been typed and not yet recorded. A test's clock starts at 9:00.
import test_tabs { BrowserTab, css, open_tab, wait }
import ./chime { Bell }
import ./machinist {
  SilentBell, check_gauge, correct, cut, cut_fields, due, measure_round, start_in_the_shop, text,
}

with test_tabs, Bell = SilentBell {}

fn measured(size: Str) -> BrowserTab {
  tab = start_in_the_shop()
  measure_round(tab, size)
  tab
}

fn latest_cut(tab: BrowserTab) -> Text { text(tab, "#op-cut .standing") }

test "a begun cut outlasts a correction of the last one" {
  set_time_limit(180s)
  tab = measured("51.965")
  cut(tab, "0.022")
  wait(10m + 1s)
  measure_round(tab, "52.003")
  wait(5m)
  tab.click("Record a cut")
  tab.type("What you dialed", "0.005")
  tab.type("Minutes since it ended", "2")
  correct(tab, 1, "0.019")
  expect cut_fields(tab) == ("0.005", "2")
  tab.click("Cut done, start the wait")
  expect latest_cut(tab) == "Cut 2: dialed 0.005 mm on radius"
  expect text(tab, "[role=timer]") == "8:00" and not tab.is_visible("Your name")
}

test "a begun cut outlasts a gauge check that's due" {
  set_time_limit(180s)
  tab = measured("51.900")
  cut(tab, "0.019")
  wait(35m)
  expect due(tab) == "Check the gauge"
  tab.click("Record a cut")
  tab.type("What you dialed", "0.005")
  check_gauge(tab, "52.000")
  expect cut_fields(tab) == ("0.005", "")
  tab.click("Cut done, start the wait")
  expect text(tab, "#op-wait .standing").starts_with("Warm until 9:45:00")
}

test "a begun cut outlasts a failed check, and starts afresh once it's closed" {
  tab = measured("51.900")
  tab.type("What you dialed", "0.017")
  tab.click("Check now")
  check_gauge(tab, "52.009")
  check_gauge(tab, "52.000")
  expect due(tab) == "Measure" and cut_fields(tab) == ("0.017", "")
  tab.click("Close")
  expect cut_fields(tab) is none
  measure_round(tab, "51.900")
  expect cut_fields(tab) == ("0.019", "") and latest_cut(tab) == "No finishing cuts yet"
}
