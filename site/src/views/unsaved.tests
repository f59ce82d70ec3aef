import test_tabs { BrowserTab, css, open_tab, wait }
import ../machinist {
  check_gauge, cut, due, is_warned_of_unsaved, latest_cut, measure, measure_all, open_practice,
  ready_to_measure, sign, text,
}

with test_tabs

const undersize = "51.975"
const on_size = "52.010"

fn is_shut(tab: BrowserTab) -> Bool {
  tab.is_visible("Entries are missing") and not tab.is_visible(css(".operations"))
}

fn with_unsaved_cut() -> BrowserTab {
  tab = ready_to_measure()
  measure_all(tab, undersize)
  tab.set_storage_full(true)
  cut(tab, "0.020")
  tab
}

test "a cut that couldn't be saved isn't suggested again after a reload" {
  set_time_limit(120s)
  tab = with_unsaved_cut()
  expect is_warned_of_unsaved(tab) and due(tab) == "Let it cool"
  tab.reload()
  expect is_shut(tab)
  tab.click("All sheets")
  expect text(tab, ".sheets tbody tr > :nth-child(4)") == "Entries are missing"
  tab.back()

  tab.set_storage_full(false)
  tab.click("Go on with a new wait")
  tab.reload()
  expect text(tab, "[role=timer]") == "10:00"
  wait(11s)
  expect due(tab) == "Check the gauge"
  check_gauge(tab, "52.000")
  expect text(tab, "#op-measure .standing") == "0 of 4 readings count"
  measure_all(tab, on_size)
  sign(tab, "R. Ode")
  expect text(tab, ".stamp") == "Accepted"
  expect text(tab, ".journal tbody tr:nth-child(7) > :first-child") == "Entries lost"
}

test "a sheet stays shut while its gap can't be saved" {
  tab = with_unsaved_cut()
  tab.reload()
  tab.click("Go on with a new wait")
  expect is_shut(tab) and is_warned_of_unsaved(tab)
  tab.reload()
  expect is_shut(tab)
}

test "an unsaved cut shuts the sheet in other tabs, until there's room to save it" {
  set_time_limit(120s)
  other = open_tab("/?sheet=1")
  tab = with_unsaved_cut()
  expect is_shut(other)
  tab.set_storage_full(false)
  wait(2.1s)
  expect not is_warned_of_unsaved(tab)
  expect latest_cut(other) == "Cut 1: dialed 0.020 mm on radius"
  tab.reload()
  expect latest_cut(tab) == "Cut 1: dialed 0.020 mm on radius"
}

test "deleting an old sheet saves the cut, and leaves nothing of that sheet" {
  open_practice().close()
  tab = with_unsaved_cut()
  tab.click("All sheets")
  tab.click("Delete sheet 1")
  tab.set_storage_full(false)
  tab.click("Delete")
  tab.visit("/?sheet=2")
  expect latest_cut(tab) == "Cut 1: dialed 0.020 mm on radius"
  expect tab.stored_keys(:unsent).filter(key => key.starts_with("close-bore-seals/"))
    == ["close-bore-seals/2/intact", "close-bore-seals/2/sealed"]
}

test "a failed check that couldn't be saved stops the sign-off, even of a sheet from before seals" {
  tab = ready_to_measure()
  measure_all(tab, on_size)
  if each(false, true) {
    for key in ["intact", "sealed"] { tab.store(:unsent, "close-bore-seals/1/{key}", none) }
    saved = tab.stored(:unsent, "close-bore") else panic("nothing was saved")
    tab.store(:unsent, "close-bore", saved.replace(`,"needs_seal_from":1`, ""))
    tab.reload()
  }

  expect due(tab) == "Sign off"
  tab.set_storage_full(true)
  tab.click("Check now")
  check_gauge(tab, "52.005")
  tab.reload()
  expect is_shut(tab)
}

test "a tab that slept through a failed save can't sign the sheet" {
  tab = ready_to_measure()
  measure_all(tab, on_size)
  tab.store(:unsent, "close-bore-seals/1/intact", none, is_heard: false)
  sign(tab, "R. Ode")
  expect is_shut(tab)
}

test "a tab with an unsaved reading can't sign once another tab has cut" {
  tab = ready_to_measure()
  measure(tab, "52.010 52.010 52.010")
  tab.set_storage_full(true)
  measure(tab, "52.010")
  other = open_tab("/?sheet=1")
  tab.set_storage_full(false)
  other.click("Go on with a new wait")
  other.click("Record a cut")
  cut(other, "0.020")
  expect is_shut(tab)
}

test "a cut that another tab's save wrote over isn't suggested again" {
  tab = ready_to_measure()
  measure_all(tab, undersize)
  uncut = tab.stored(:unsent, "close-bore")
  cut(tab, "0.020")
  tab.store(:unsent, "close-bore", uncut)
  expect is_shut(tab)
  tab.reload()
  expect is_shut(tab)
}

fn enter(tab: BrowserTab, opener: Str) {
  tab.press_in(opener, "enter")
  match opener {
    "Check now" => check_gauge(tab, "52.005")
    "Record a cut" => cut(tab, "0")
    else => measure(tab, "52.040")
  }
}

test "whichever entry a tab comes to lack, it shuts that sheet and no other" {
  set_time_limit(120s)
  (opener, is_written_over) = (each("Check now", "Record a cut", "Measure now"), each(false, true))
  first = ready_to_measure()
  second = ready_to_measure()
  measure_all(second, on_size)
  before = second.stored(:unsent, "close-bore")
  if is_written_over {
    enter(second, opener)
    second.store(:unsent, "close-bore", before)
  } else {
    first.set_storage_full(true)
    measure(first, "51.975")
    first.set_storage_full(false)
    enter(second, opener)
  }

  first.click("All sheets")
  expect text(first, ".sheets tbody tr > :nth-child(4)") == "Entries are missing | Next: measure"
}

test "the browser asks before a reload loses a sheet that was never saved" {
  tab = open_tab("/")
  tab.set_storage_full(true)
  tab.click("Practice on the sample job")
  tab.reload()
  expect tab.browser_messages() == ["Leave site?"]
}
