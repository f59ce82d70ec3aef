import test_tabs { BrowserTab, css, open_tab, wait }
import ../chime { Bell }
import ../machinist {
  SilentBell, cut, due, late_cut, latest_cut, measure_all, next_pass, ready_to_cut,
  ready_to_measure, said, text,
}

with test_tabs

fn just_cut() -> BrowserTab {
  tab = ready_to_measure()
  measure_all(tab, "51.975")
  cut(tab, "0.020")
  tab
}

test "ten practice minutes take ten seconds" {
  tab = just_cut()
  expect text(tab, "[role=timer]") == "10:00"
  expect tab.title() == "10:00 · Bearing housing (practice)"
  expect text(tab, "#op-wait .standing").starts_with("Warm until 9:10:00")
  expect text(tab, "#op-check .standing").starts_with("Current until 9:30:00")
  wait(3.05s)
  expect text(tab, "[role=timer]") == "7:00" and tab.attribute(css("progress"), "value") == "180"
  wait(6.45s)
  expect due(tab) == "Let it cool"
  wait(1s)
  expect due(tab) == "Measure" and text(tab, ".point b") == "— | — | — | —"
}

test "warm readings never come to count" {
  tab = just_cut()
  tab.click("Measure now")
  measure_all(tab, "52.015")
  wait(11s)
  expect due(tab) == "Measure"
  expect tab.count(css(".point"), showing: "Warm: doesn't count") == 4
}

test "a figure typed during the wait is gone when the wait ends" {
  tab = just_cut()
  tab.click("Measure now")
  tab.type("Reading at Front 0°", "52.015")
  wait(11s)
  expect tab.value("Reading at Front 0°") == ""
}

test "a spring pass starts the wait again, in every tab" {
  set_time_limit(120s)
  tab = just_cut()
  other = open_tab("/?sheet=1")
  wait(6s)
  other.click("Record a cut")
  cut(other, "0")
  wait(9s)
  expect due(tab) == "Let it cool"
  wait(2s)
  expect due(tab) == "Measure"
}

test "the chime stays off once it's turned off" {
  tab = just_cut()
  expect tab.is_checked("Chime when the wait is over")
  tab.click("Chime when the wait is over")
  tab.reload()
  expect not tab.is_checked("Chime when the wait is over")
}

test "a cut that's half entered outlasts the end of the wait" {
  tab = just_cut()
  tab.click("Record a cut")
  tab.type("What you dialed", "0.002")
  wait(11s)
  tab.click("Cut done, start the wait")
  expect latest_cut(tab) == "Cut 2: dialed 0.002 mm on radius"
  expect text(tab, "[role=timer]") == "10:00"
}

test "the end of a wait chimes once, unless the chime is off" with Bell = SilentBell {} {
  is_on = each(true, false)
  tab = just_cut()
  if not is_on { tab.click("Chime when the wait is over") }
  wait(9s)
  expect Bell.ring.calls.size == 0
  wait(3s)
  expect Bell.ring.calls.size == (if is_on { 1 } else { 0 })
}

test "a wait that's already over leads straight to measuring, with no chime"
    with Bell = SilentBell {} {
  set_time_limit(120s)
  tab = ready_to_cut()
  wait(20m)
  late_cut(tab, each("15", "10"))
  expect due(tab) == "Measure" and text(tab, "#op-measure .standing") == "0 of 4 readings count"
  wait(2s)
  measure_all(tab, "51.938")
  expect next_pass(tab) == "0.019 mm on radius to 51.976 mm."
  expect tab.value("Minutes since it ended") == "" and Bell.ring.calls.size == 0
}

test "a late cut doesn't revive a gauge check that has lapsed" {
  set_time_limit(120s)
  tab = ready_to_cut()
  wait(45m)
  late_cut(tab, "40")
  expect said(tab, "#op-wait .standing") == "Cool since 9:15" and due(tab) == "Check the gauge"
}

test "on the practice clock, the eight minutes that are left take eight seconds"
    with Bell = SilentBell {} {
  set_time_limit(120s)
  tab = ready_to_measure()
  measure_all(tab, "51.900")
  wait(3m)
  late_cut(tab, "2")
  expect text(tab, "[role=timer]") == "8:00" and said(tab, ".clock-bar .time") == "9:03"
  wait(7.8s)
  expect due(tab) == "Let it cool"
  wait(0.4s)
  expect due(tab) == "Measure" and Bell.ring.calls.size == 1
}
