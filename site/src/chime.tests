// These run in Chromium, which allows no sound after a reload until there's a click or a key press.
import test_tabs { BrowserTab, becomes_true, css, wait }
import ./machinist { SilentBell, cut, due, measure_round, start_in_the_shop, text }

with test_tabs, Bell = SilentBell {}

const advice = "The browser won't let the chime sound yet. Click or tap anywhere on this page."

fn notice(tab: BrowserTab) -> Text { text(tab, "#op-wait .alert") }

fn five_seconds_into_a_wait() -> BrowserTab {
  tab = start_in_the_shop([("Cooling time", "1")])
  measure_round(tab, "51.900")
  tab.click("Cut done, start the wait")
  wait(5s)
  expect notice(tab) == ""
  tab
}

test "after a reload the wait says that it can't chime, until he clicks" {
  set_time_limit(120s)
  tab = five_seconds_into_a_wait()
  tab.reload()
  wait(1s)
  expect notice(tab) == advice
  tab.click(css("h1"))
  expect becomes_true(30s, () => notice(tab) == "")
  wait(1m)
  expect due(tab) == "Measure" and Bell.ring.calls.size == 1
}

test "a chime that was missed isn't played with the next" {
  set_time_limit(120s)
  tab = five_seconds_into_a_wait()
  tab.reload()
  wait(1m)
  expect due(tab) == "Measure" and Bell.ring.calls.size == 0
  measure_round(tab, "51.938")
  cut(tab, "0.019")
  wait(59s)
  expect notice(tab) == "" and Bell.ring.calls.size == 0
  wait(2s)
  expect Bell.ring.calls.size == 1
}
