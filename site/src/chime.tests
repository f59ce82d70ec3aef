// These run in Chromium, which allows no sound after a reload until there's a click or a key press.
import test_tabs { BrowserTab, becomes_true, css, open_tab, wait }
import ./machinist {
  SilentBell, cut, due, late_cut, measure_all, start_in_the_shop, start_warm, text,
}

with test_tabs, Bell = SilentBell {}

const advice = "The browser won't let the chime sound yet. Click or tap anywhere on this page."

fn notice(tab: BrowserTab) -> Text { text(tab, "#op-wait .alert") }

fn five_seconds_into_a_wait() -> BrowserTab {
  tab = start_in_the_shop([("Cooling time", "1")])
  measure_all(tab, "51.900")
  tab.click("Cut done, start the wait")
  wait(5s)
  expect notice(tab) == ""
  tab
}

test "after a reload the wait says that it can't chime, until he clicks" {
  set_time_limit(120s)
  tab = five_seconds_into_a_wait()
  tab.reload()
  wait(1s)
  expect notice(tab) == advice
  tab.click(css("h1"))
  expect becomes_true(30s, () => notice(tab) == "")
  wait(1m)
  expect due(tab) == "Measure" and Bell.ring.calls.size == 1
}

test "a chime that was missed isn't played with the next" {
  set_time_limit(120s)
  tab = five_seconds_into_a_wait()
  tab.reload()
  wait(1m)
  expect due(tab) == "Measure" and Bell.ring.calls.size == 0
  measure_all(tab, "51.938")
  cut(tab, "0.019")
  wait(59s)
  expect notice(tab) == "" and Bell.ring.calls.size == 0
  wait(2s)
  expect Bell.ring.calls.size == 1
}

// A new sheet's first wait runs while the gauge check is due, so its step isn't the one that's
// open.
fn five_seconds_into_the_first_wait() -> BrowserTab {
  tab = start_warm([("Cooling time", "1")])
  wait(5s)
  tab
}

test "with the chime on, a wait either ends with one chime or says beforehand that it can't" {
  set_time_limit(120s)
  (arrival, touch) = each(
    ("stays", "none"),
    ("reloads", "none"),
    ("reloads", "key"),
    ("opens a new tab", "none"),
    ("opens a new tab", "click"),
  )

  var tab = if each(true, false) {
    five_seconds_into_a_wait()
  } else {
    five_seconds_into_the_first_wait()
  }

  if arrival == "reloads" { tab.reload() }
  if arrival == "opens a new tab" {
    tab.close()
    tab = open_tab("/?sheet=1")
  }

  wait(1s)
  expect notice(tab) == (if arrival == "stays" { "" } else { advice })
  if touch == "key" { tab.press("a") }
  if touch == "click" { tab.click(css("h1")) }
  wait(50s)
  is_heard = arrival == "stays" or touch != "none"
  expect notice(tab) == (if is_heard { "" } else { advice })
  wait(10s)
  expect notice(tab) == "" and Bell.ring.calls.size == (if is_heard { 1 } else { 0 })

  // Once the browser allows sound, nothing is made up for.
  tab.click(css("h1"))
  wait(5s)
  expect Bell.ring.calls.size == (if is_heard { 1 } else { 0 })
}

test "with the chime off there's no notice, and turning it on lets it sound" {
  set_time_limit(120s)
  tab = five_seconds_into_a_wait()
  tab.click("Chime when the wait is over")
  tab.reload()
  wait(1s)
  expect notice(tab) == ""
  tab.click("Chime when the wait is over")
  wait(1m)
  expect Bell.ring.calls.size == 1
}

test "another tab follows a late cut, and only chimes if some of the wait was left" {
  set_time_limit(120s)
  (minutes, chimes) = each(("1", 2), ("2", 0))
  tab = start_in_the_shop([("Cooling time", "2")])
  measure_all(tab, "51.900")
  other = open_tab("/?sheet=1")

  // The browser lets no tab chime until it's been touched.
  other.click(css("h1"))

  // That's between two of the other tab's ticks.
  wait(3m + 500ms)
  late_cut(tab, minutes)
  wait(62s)
  expect due(other) == "Measure" and Bell.ring.calls.size == chimes
}
