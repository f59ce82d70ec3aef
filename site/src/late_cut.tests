// Cuts that are entered some minutes after they ended. A test's clock starts at 9:00.
import test_tabs { BrowserTab, css, open_tab, wait }
import ./chime { Bell }
import ./machinist {
  SilentBell, correct, cut, due, is_warned_of_unsaved, late_cut, latest_cut, measure, measure_all,
  measured_at, next_pass, ready_to_measure, refusal, said, start_in_the_shop, text,
}

with test_tabs, Bell = SilentBell {}

// It was roughed at 8:15, and checked and measured at 9:00.
fn ready_to_cut() -> BrowserTab {
  tab = measured_at("51.900")
  expect tab.value("What you dialed") == "0.019"
  tab
}

fn first_cut_in_the_journal(tab: BrowserTab) -> Text {
  tab.click("Inspection record")
  row = said(tab, ".journal tbody tr:nth-child(7) > *")
  tab.click("Process sheet")
  row
}

fn cut_times(tab: BrowserTab) -> Text { said(tab, ".cuts tbody tr > :nth-child(2)") }

test "the wait runs from when the cut ended, and the journal gives both times" {
  set_time_limit(120s)
  tab = ready_to_cut()
  wait(6m)
  late_cut(tab, "4")
  expect text(tab, "[role=timer]") == "6:00" and tab.title() == "6:00 · Bearing housing"
  expect cut_times(tab) == "8:15 | 9:02"
  expect first_cut_in_the_journal(tab)
    == "Cut 1 | 9:02 | 0.019 mm on radius | Ended at 9:02, entered at 9:06"
  wait(6m - 1s)
  expect due(tab) == "Let it cool" and Bell.ring.calls.size == 0
  wait(1.1s)
  expect due(tab) == "Measure" and Bell.ring.calls.size == 1
}

test "with the minutes empty or 0, the cut ended just now and has the one time" {
  set_time_limit(120s)
  tab = ready_to_cut()
  wait(6m)
  late_cut(tab, each("", "0"))
  expect said(tab, "#op-wait .standing") == "Warm until 9:16"
  expect first_cut_in_the_journal(tab) == "Cut 1 | 9:06 | 0.019 mm on radius | "
}

test "a wait that's already over leads straight to measuring, with no chime" {
  set_time_limit(120s)
  tab = ready_to_cut()
  wait(20m)
  late_cut(tab, each("15", "10"))
  expect due(tab) == "Measure" and text(tab, "#op-measure .standing") == "0 of 4 readings count"
  wait(2s)
  measure_all(tab, "51.938")
  expect next_pass(tab) == "0.019 mm on radius to 51.976 mm."
  expect tab.value("Minutes since it ended") == "" and Bell.ring.calls.size == 0
}

test "a late cut doesn't revive a gauge check that has lapsed" {
  set_time_limit(120s)
  tab = ready_to_cut()
  wait(45m)
  late_cut(tab, "40")
  expect said(tab, "#op-wait .standing") == "Cool since 9:15" and due(tab) == "Check the gauge"
}

test "minutes that can't be taken are refused, and what was typed is kept" {
  set_time_limit(120s)
  tab = ready_to_cut()
  wait(6m)
  saved = tab.stored(:unsent, "close-bore")
  unreadable = "Enter whole minutes, from 0 up to a week."
  too_early = "This cut can't be put before the reading at 9:00. Enter at most 6 minutes."
  for (typed, why) in [
    ("-1", unreadable), ("2.5", unreadable), ("soon", unreadable), ("10081", unreadable),
    ("7", too_early), ("10080", too_early),
  ] {
    late_cut(tab, typed)
    expect refusal(tab) == why and tab.stored(:unsent, "close-bore") == saved
    expect tab.value("What you dialed") == "0.019" and tab.value("Minutes since it ended") == typed
  }

  tab.type("Minutes since it ended", "6")
  expect refusal(tab) == ""
  tab.press("enter")
  expect cut_times(tab) == "8:15 | 9:00"
}

test "the minutes outlast a setting that's refused or queried" {
  set_time_limit(120s)
  tab = ready_to_cut()
  wait(6m)
  tab.type("Minutes since it ended", "4")
  cut(tab, "0.0191")
  cut(tab, "0.300")
  tab.click("Record it anyway")
  expect cut_times(tab) == "8:15 | 9:02"
}

test "a reload and a correction leave both times alone" {
  set_time_limit(120s)
  tab = ready_to_cut()
  wait(6m)
  late_cut(tab, "4")
  wait(2m)
  tab.reload()
  tab.click("Record a cut")
  correct(tab, 1, "0.020")
  expect latest_cut(tab) == "Cut 1: dialed 0.020 mm on radius"
  expect said(tab, "#op-wait .standing") == "Warm until 9:12" and cut_times(tab) == "8:15 | 9:02"
  expect first_cut_in_the_journal(tab)
    == "Cut 1 | 9:02 | 0.019 mm on radius | Ended at 9:02, entered at 9:06"
}

test "on the practice clock, the eight minutes that are left take eight seconds" {
  set_time_limit(120s)
  tab = ready_to_measure()
  measure_all(tab, "51.900")
  wait(3m)
  late_cut(tab, "2")
  expect text(tab, "[role=timer]") == "8:00" and said(tab, ".clock-bar .time") == "9:03"
  wait(7.8s)
  expect due(tab) == "Let it cool"
  wait(0.4s)
  expect due(tab) == "Measure" and Bell.ring.calls.size == 1
}

test "a spring pass can be late, and the minutes are empty again for the next cut" {
  set_time_limit(120s)
  tab = ready_to_cut()
  wait(6m)
  tab.type("What you dialed", "0")
  late_cut(tab, "4")
  expect first_cut_in_the_journal(tab)
    == "Cut 1 | 9:02 | 0.000 mm on radius | Spring pass. Ended at 9:02, entered at 9:06"
  tab.click("Record a cut")
  expect tab.value("Minutes since it ended") == ""
}

test "a late cut can't shorten the wait of a cut that another tab has entered" {
  set_time_limit(120s)
  tab = ready_to_cut()
  uncut = tab.stored(:unsent, "close-bore")
  wait(3m)
  cut(tab, "0.019")
  with_cut = tab.stored(:unsent, "close-bore")

  // This tab hasn't heard of that cut.
  tab.store(:unsent, "close-bore", uncut, is_heard: false)
  tab.reload()
  wait(1m)
  tab.store(:unsent, "close-bore", with_cut, is_heard: false)
  late_cut(tab, "2")
  expect tab.stored(:unsent, "close-bore") == with_cut and cut_times(tab) == "8:15 | 9:03"
  expect refusal(tab)
    == "This cut can't be put before the last cut, which ended at 9:03. Enter at most 1 minute."
  expect tab.value("What you dialed") == "0.019" and tab.value("Minutes since it ended") == "2"
}

test "another tab follows a late cut, and only chimes if some of the wait was left" {
  set_time_limit(120s)
  (minutes, chimes) = each(("1", 2), ("2", 0))
  tab = start_in_the_shop([("Cooling time", "2")])
  measure_all(tab, "51.900")
  other = open_tab("/?sheet=1")

  // The browser lets no tab chime until it's been touched.
  other.click(css("h1"))

  // That's between two of the other tab's ticks.
  wait(3m + 500ms)
  late_cut(tab, minutes)
  wait(62s)
  expect due(other) == "Measure" and Bell.ring.calls.size == chimes
}

test "a cut that was lost can't shorten the wait that follows the gap" {
  set_time_limit(120s)
  tab = ready_to_cut()
  wait(2m)
  tab.set_storage_full(true)
  late_cut(tab, "1")
  expect is_warned_of_unsaved(tab)
  tab.reload()
  tab.set_storage_full(false)
  tab.click("Go on with a new wait")
  tab.click("Record a cut")
  tab.type("What you dialed", "0.019")
  late_cut(tab, "1")
  expect refusal(tab)
    == "This cut can't be put before the new wait that followed the lost entries at 9:02. "
      + "Leave the minutes empty."
  expect said(tab, "#op-wait .standing") == "Warm until 9:12"
}

test "a cut that ended a week ago has its dates, and they fit on paper" {
  set_time_limit(120s)
  tab = start_in_the_shop([("Time since the last cut", "10080")])
  wait(1m)
  tab.click("Record a cut")
  tab.type("What you dialed", "0")
  late_cut(tab, "10080")
  tab.click("Inspection record")
  expect said(tab, ".journal tbody tr:last-child > :last-child")
    == "Spring pass. Ended at 9:01, entered at Mar 1, 9:01"
  tab.resize(700, 1000)
  tab.set_printing(true)
  remark = tab.bounding_box(css(".journal tbody tr:last-child > :last-child"))
  expect remark.x + remark.width <= 700.0
}

test "a reading that was typed before a late cut is gone, though there's no wait to clear it" {
  set_time_limit(120s)
  tab = start_in_the_shop([("Cooling time", "1")])
  measure(tab, "51.900")
  tab.type("Reading at Front 90°", "52.010")
  wait(2m)
  tab.click("Record a cut")
  tab.type("What you dialed", "0.019")
  late_cut(tab, "1")
  expect tab.value(css("#op-measure input")) == "" and tab.is_focused("Reading at Front 0°")
}
