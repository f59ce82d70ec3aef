// The forms for a cut, and for amending what was entered for the last one.
import test_tabs { BrowserTab, open_tab, wait }
import ../chime { Bell }
import ../machinist {
  SilentBell, amend, check_gauge, cut, cut_fields, cut_times, due, is_warned_of_unsaved, late_cut,
  latest_cut, measure, measure_all, measured_at, next_pass, ready_to_cut, ready_to_measure, refusal,
  rough, said, start_in_the_shop, text,
}

with test_tabs, Bell = SilentBell {}

test "one Enter too many after the last reading doesn't record a cut" {
  tab = ready_to_measure()
  measure(tab, rough)
  tab.press("enter")
  expect due(tab) == "Cut"
}

test "measuring a point again changes the figure that's filled in" {
  tab = ready_to_measure()
  measure_all(tab, "51.975")
  tab.click("Measure now")
  measure(tab, "51.985")
  expect tab.value("What you dialed") == "0.015"
}

test "what he typed isn't swapped for the suggestion when he looks at the record" {
  tab = ready_to_measure()
  measure(tab, rough)
  tab.type("What you dialed", "0.012")
  tab.click("Inspection record")
  expect not tab.is_visible("What you dialed")
  tab.click("Process sheet")
  expect tab.value("What you dialed") == "0.012"
}

test "every setting that's shown or asked for is in the dial's own sense" {
  set_time_limit(120s)
  (choice, sense, amount) = each(("Radius", "radius", "0.020"), ("Diameter", "diameter", "0.040"))
  tab = start_in_the_shop([("The dial reads", choice)])
  measure_all(tab, "51.975")
  expect text(tab, ".title-block dd").ends_with("| 0.001 mm on {sense}")
  expect text(tab, ".setting") == "Advance {amount} mm on {sense}"
  expect tab.value("What you dialed") == amount and text(tab, "#op-cut .suffix") == "mm on {sense}"

  cut(tab, "0.021")
  expect latest_cut(tab) == "Cut 1: dialed 0.021 mm on {sense}"
  tab.click("Record a cut")
  tab.click("Was cut 1 entered wrongly?")
  expect text(tab, "#op-cut .suffix") == "mm on {sense} | mm on {sense}"
  amend(tab, 1, "0.019")

  tab.click("Inspection record")
  expect text(tab, ".cuts tbody tr > :nth-child(3)") == "— | 0.019 mm on {sense}"
  expect text(tab, ".journal tbody tr:nth-child(n + 7) > :nth-child(3)")
    == "0.021 mm on {sense} | 0.019 mm on {sense}"
}

test "a begun cut outlasts an amendment of the last one" {
  set_time_limit(180s)
  tab = measured_at("51.965")
  cut(tab, "0.022")
  wait(10m + 1s)
  measure_all(tab, "52.003")
  wait(5m)
  tab.click("Record a cut")
  tab.type("What you dialed", "0.005")
  tab.type("Minutes since it ended", "2")
  amend(tab, 1, "0.019")
  expect cut_fields(tab) == ("0.005", "2")
  tab.click("Cut done, start the wait")
  expect latest_cut(tab) == "Cut 2: dialed 0.005 mm on radius"
  expect text(tab, "[role=timer]") == "8:00" and not tab.is_visible("Your name")
}

test "a begun cut outlasts a gauge check that's due" {
  set_time_limit(180s)
  tab = measured_at("51.900")
  cut(tab, "0.019")
  wait(35m)
  expect due(tab) == "Check the gauge"
  tab.click("Record a cut")
  tab.type("What you dialed", "0.005")
  check_gauge(tab, "52.000")
  expect cut_fields(tab) == ("0.005", "")
  tab.click("Cut done, start the wait")
  expect text(tab, "#op-wait .standing").starts_with("Warm until 9:45:00")
}

test "a begun cut outlasts a failed check, and starts afresh once it's closed" {
  tab = measured_at("51.900")
  tab.type("What you dialed", "0.017")
  tab.click("Check now")
  check_gauge(tab, "52.009")
  check_gauge(tab, "52.000")
  expect due(tab) == "Measure" and cut_fields(tab) == ("0.017", "")
  tab.click("Close")
  expect cut_fields(tab) is none
  measure_all(tab, "51.900")
  expect cut_fields(tab) == ("0.019", "") and latest_cut(tab) == "No finishing cuts yet"
}

fn kept_line(tab: BrowserTab) -> Text { text(tab, "#op-cut .kept") }

// Cut 1 was dialed at 0.019, but is on record as 0.022.
fn after_a_slip() -> BrowserTab {
  tab = measured_at("51.900")
  cut(tab, "0.022")
  wait(10m + 1s)
  measure_all(tab, "51.938")
  wait(5m)
  expect cut_fields(tab) == ("0.022", "")
  tab
}

test "amending the last cut leaves the next one's figure, and says so" {
  set_time_limit(180s)
  tab = after_a_slip()
  tab.type("What you dialed", "0.017")
  tab.type("Minutes since it ended", "2")
  expect kept_line(tab) == ""
  amend(tab, 1, "0.019")
  expect text(tab, ".setting") == "Advance 0.019 mm on radius" and cut_fields(tab) == ("0.017", "2")
  expect kept_line(tab) == "The suggestion is now 0.019 mm on radius. Your figure was kept."
  tab.click("Cut done, start the wait")
  wait(8m + 1s)
  measure_all(tab, "51.972")
  expect text(tab, ".cuts tbody tr:last-child > :nth-child(6)") == "0.000"
  expect next_pass(tab) == "0.021 mm on radius to 52.014 mm." and kept_line(tab) == ""
}

test "the field follows the suggestion until either field is typed in" {
  set_time_limit(180s)
  is_begun = each(true, false)
  tab = after_a_slip()
  if is_begun { tab.type("Minutes since it ended", "2") }
  amend(tab, 1, "0.019")
  expect tab.value("What you dialed") == (if is_begun { "0.022" } else { "0.019" })
  expect kept_line(tab).ends_with("Your figure was kept.") == is_begun
}

test "a refused cut's figure gives way to the one that's typed next" {
  tab = measured_at("51.900")
  late_cut(tab, "5")
  expect refusal(tab).starts_with("This cut can't be put before the reading")
  tab.type("Minutes since it ended", "")
  tab.type("What you dialed", "0.017")
  tab.click("Measure now")
  measure_all(tab, "51.950")
  expect text(tab, ".setting") == "Advance 0.016 mm on radius" and cut_fields(tab) == ("0.017", "")
  expect kept_line(tab) == "The suggestion is now 0.016 mm on radius. Your figure was kept."
  tab.click("Cut done, start the wait")
  expect latest_cut(tab) == "Cut 1: dialed 0.017 mm on radius"
}

test "a refused cut starts afresh once it's recorded in another tab" {
  set_time_limit(180s)
  tab = measured_at("51.900")
  other = open_tab("/?sheet=1")
  wait(6m)
  late_cut(tab, "9")
  expect refusal(tab).ends_with("Enter at most 6 minutes.")
  late_cut(other, "4")
  wait(6m + 1s)
  measure_all(other, "51.990")
  expect text(tab, ".setting") == "Advance 0.005 mm on radius" and cut_fields(tab) == ("0.005", "")
  expect refusal(tab) == "" and kept_line(tab) == ""
}

test "an amendment that's half typed isn't offered for a later cut of the same size" {
  tab = measured_at("51.900")
  cut(tab, "0.019")
  tab.click("Record a cut")
  tab.click("Was cut 1 entered wrongly?")
  tab.type("Really dialed for cut 1", "0.020")
  other = open_tab("/?sheet=1")
  other.click("Record a cut")
  cut(other, "0.019")
  if not tab.is_visible("Really dialed for cut 2") { tab.click("Was cut 2 entered wrongly?") }
  expect tab.value("Really dialed for cut 2") == ""
}

test "the end of a wait leaves the focus in a begun cut, whatever else has been opened" {
  set_time_limit(120s)
  tab = start_in_the_shop([("Cooling time", "1")])
  measure_all(tab, "51.900")
  cut(tab, "0.019")
  tab.click("Record a cut")
  tab.type("What you dialed", "0.00")
  opener = each("Check now", "Measure now")
  tab.click(opener)
  if opener == "Check now" { check_gauge(tab, "52.000") }
  tab.focus("What you dialed")
  wait(61s)
  expect due(tab) == "Measure" and tab.is_focused("What you dialed")
}

test "a cut that another tab's cut had refused stays until it's recorded, as the next one" {
  set_time_limit(120s)
  tab = start_in_the_shop([("Cooling time", "1")])
  measure_all(tab, "51.900")
  uncut = tab.stored(:unsent, "close-bore")
  wait(1s)
  cut(tab, "0.019")
  with_cut = tab.stored(:unsent, "close-bore")
  tab.store(:unsent, "close-bore", uncut, is_heard: false)
  tab.reload()
  tab.store(:unsent, "close-bore", with_cut, is_heard: false)
  tab.type("What you dialed", "0.004")
  late_cut(tab, "1")
  tab.click("Check now")
  check_gauge(tab, "52.000")
  wait(61s)
  expect cut_fields(tab) == ("0.004", "1")
  expect refusal(tab).starts_with("This cut can't be put before the last cut")
  tab.click("Cut done, start the wait")
  expect latest_cut(tab) == "Cut 2: dialed 0.004 mm on radius" and cut_fields(tab) is none
}

test "minutes that can't be taken are refused, and what was typed is kept" {
  set_time_limit(120s)
  tab = ready_to_cut()
  wait(6m)
  saved = tab.stored(:unsent, "close-bore")
  unreadable = "Enter whole minutes, from 0 up to a week."
  too_early = "This cut can't be put before the reading at 9:00. Enter at most 6 minutes."
  for (typed, why) in [
    ("-1", unreadable), ("2.5", unreadable), ("soon", unreadable), ("10081", unreadable),
    ("7", too_early), ("10080", too_early),
  ] {
    late_cut(tab, typed)
    expect refusal(tab) == why and tab.stored(:unsent, "close-bore") == saved
    expect tab.value("What you dialed") == "0.019" and tab.value("Minutes since it ended") == typed
  }

  tab.type("Minutes since it ended", "6")
  expect refusal(tab) == ""
  tab.press("enter")
  expect cut_times(tab) == "8:15 | 9:00"
}

test "the minutes outlast a setting that's refused or queried" {
  set_time_limit(120s)
  tab = ready_to_cut()
  wait(6m)
  tab.type("Minutes since it ended", "4")
  cut(tab, "0.0191")
  cut(tab, "0.300")
  tab.click("Record it anyway")
  expect cut_times(tab) == "8:15 | 9:02"
}

test "a late cut can't shorten the wait of a cut that another tab has entered" {
  set_time_limit(120s)
  tab = ready_to_cut()
  uncut = tab.stored(:unsent, "close-bore")
  wait(3m)
  cut(tab, "0.019")
  with_cut = tab.stored(:unsent, "close-bore")

  // This tab hasn't heard of that cut.
  tab.store(:unsent, "close-bore", uncut, is_heard: false)
  tab.reload()
  wait(1m)
  tab.store(:unsent, "close-bore", with_cut, is_heard: false)
  late_cut(tab, "2")
  expect tab.stored(:unsent, "close-bore") == with_cut and cut_times(tab) == "8:15 | 9:03"
  expect refusal(tab)
    == "This cut can't be put before the last cut, which ended at 9:03. Enter at most 1 minute."
  expect tab.value("What you dialed") == "0.019" and tab.value("Minutes since it ended") == "2"
}

test "a cut that was lost can't shorten the wait that follows the gap" {
  set_time_limit(120s)
  tab = ready_to_cut()
  wait(2m)
  tab.set_storage_full(true)
  late_cut(tab, "1")
  expect is_warned_of_unsaved(tab)
  tab.reload()
  tab.set_storage_full(false)
  tab.click("Go on with a new wait")
  tab.click("Record a cut")
  tab.type("What you dialed", "0.019")
  late_cut(tab, "1")
  expect refusal(tab)
    == "This cut can't be put before the new wait that followed the lost entries at 9:02. "
      + "Leave the minutes empty."
  expect said(tab, "#op-wait .standing") == "Warm until 9:12"
}

test "a query about a heavy cut goes with the suggestion, and comes back if it's entered again" {
  query = "That's far more than a finishing pass. Enter a length, not a count of divisions."
  tab = measured_at("51.900")
  cut(tab, "0.201")
  expect refusal(tab) == query
  tab.click("Measure now")
  measure_all(tab, "51.950")
  expect refusal(tab) == "" and cut_fields(tab) == ("0.201", "")
  expect kept_line(tab) == "The suggestion is now 0.016 mm on radius. Your figure was kept."
  tab.click("Cut done, start the wait")
  expect refusal(tab) == query and latest_cut(tab) == "No finishing cuts yet"
  cut(tab, "0.200")
  expect latest_cut(tab) == "Cut 1: dialed 0.200 mm on radius"
}
