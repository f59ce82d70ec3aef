// The two times of a cut that was entered late.
import test_tabs { BrowserTab, css, wait }
import ../chime { Bell }
import ../machinist {
  SilentBell, amend, cut_times, due, late_cut, latest_cut, ready_to_cut, said, start_in_the_shop,
  text,
}

with test_tabs, Bell = SilentBell {}

fn first_cut_in_the_journal(tab: BrowserTab) -> Text {
  tab.click("Inspection record")
  row = said(tab, ".journal tbody tr:nth-child(7) > *")
  tab.click("Process sheet")
  row
}

test "the wait runs from when the cut ended, and the journal gives both times" {
  set_time_limit(120s)
  tab = ready_to_cut()
  wait(6m)
  late_cut(tab, "4")
  expect text(tab, "[role=timer]") == "6:00" and tab.title() == "6:00 · Bearing housing"
  expect cut_times(tab) == "8:15 | 9:02"
  expect first_cut_in_the_journal(tab)
    == "Cut 1 | 9:02 | 0.019 mm on radius | Ended at 9:02, entered at 9:06"
  wait(6m - 1s)
  expect due(tab) == "Let it cool" and Bell.ring.calls.size == 0
  wait(1.1s)
  expect due(tab) == "Measure" and Bell.ring.calls.size == 1
}

test "with the minutes empty or 0, the cut ended just now and has the one time" {
  set_time_limit(120s)
  tab = ready_to_cut()
  wait(6m)
  late_cut(tab, each("", "0"))
  expect said(tab, "#op-wait .standing") == "Warm until 9:16"
  expect first_cut_in_the_journal(tab) == "Cut 1 | 9:06 | 0.019 mm on radius | "
}

test "a reload and an amendment leave both times alone" {
  set_time_limit(120s)
  tab = ready_to_cut()
  wait(6m)
  late_cut(tab, "4")
  wait(2m)
  tab.reload()
  tab.click("Record a cut")
  amend(tab, 1, "0.020")
  expect latest_cut(tab) == "Cut 1: dialed 0.020 mm on radius"
  expect said(tab, "#op-wait .standing") == "Warm until 9:12" and cut_times(tab) == "8:15 | 9:02"
  expect first_cut_in_the_journal(tab)
    == "Cut 1 | 9:02 | 0.019 mm on radius | Ended at 9:02, entered at 9:06"
}

test "a spring pass can be late, and the minutes are empty again for the next cut" {
  set_time_limit(120s)
  tab = ready_to_cut()
  wait(6m)
  tab.type("What you dialed", "0")
  late_cut(tab, "4")
  expect first_cut_in_the_journal(tab)
    == "Cut 1 | 9:02 | 0.000 mm on radius | Spring pass. Ended at 9:02, entered at 9:06"
  tab.click("Record a cut")
  expect tab.value("Minutes since it ended") == ""
}

test "a cut that ended a week ago has its dates, and they fit on paper" {
  set_time_limit(120s)
  tab = start_in_the_shop([("Time since the last cut", "10080")])
  wait(1m)
  tab.click("Record a cut")
  tab.type("What you dialed", "0")
  late_cut(tab, "10080")
  tab.click("Inspection record")
  expect said(tab, ".journal tbody tr:last-child > :last-child")
    == "Spring pass. Ended at 9:01, entered at Mar 1, 9:01"
  tab.resize(700, 1000)
  tab.set_printing(true)
  remark = tab.bounding_box(css(".journal tbody tr:last-child > :last-child"))
  expect remark.x + remark.width <= 700.0
}
