import test_tabs { BrowserTab, css, open_tab, wait }
import ../machinist { check_gauge, cut, due, measure, start_in_the_shop, start_warm, text }

with test_tabs

fn fill_in_inch_job() -> BrowserTab {
  tab = open_tab("/")
  tab.click("Set up your own job")
  tab.type("Units", "Inches")
  tab.type("Part", "Spindle nose")
  tab.type("Lower limit", "1.25")
  tab.type("Upper limit", "1.2509")
  tab.type("Cooling time", "3")
  tab.type("Time since the last cut", "1")
  tab.type("The dial reads", "Diameter")
  tab.type("One division", ".0002")
  tab.type("Heaviest pass", ".003")
  tab.type("Reference size", "1.25")
  tab.type("Allowed error", ".0001")
  tab.type("A check lasts", "60")
  tab
}

test "a half-filled form says what's missing, and goes to the first of it" {
  tab = open_tab("/?job=new")
  tab.type("Lower limit", "20")
  tab.click("Start on the shop clock")
  expect tab.is_focused("Upper limit") and tab.count(css("small.danger")) == 8
  expect tab.is_visible("Choose radius or diameter.")
  tab.type("Upper limit", "19")
  expect text(tab, "#hint-upper") == "This has to be above the lower limit."
}

test "a real job waits in real time, even across a reload" {
  set_time_limit(120s)
  tab = fill_in_inch_job()
  tab.click("Start on the shop clock")
  expect tab.is_visible("Shop clock") and not tab.is_visible("Use this figure")
  check_gauge(tab, "1.2501")
  expect text(tab, "[role=timer]") == "2:00"
  wait(1m)
  tab.reload()
  wait(58s)
  expect due(tab) == "Let it cool"
  wait(3s)

  // The middle is taken as 1.2504, so 0.0054 is left, which is 27 divisions in two passes.
  measure(tab, "1.2450 1.2449 1.2448 1.2448")
  expect text(tab, ".setting") == "Advance 0.0028 in on diameter"
  cut(tab, ".0028")
  expect text(tab, "[role=timer]") == "3:00"
}

test "each figure of the form reaches the sheet, and the gauge is checked against its own size" {
  tab = fill_in_inch_job()
  tab.type("Reference size", "1.2")
  tab.click("Start on the shop clock")
  expect tab.texts(css(".title-block dd")) == [
    "Ø 1.2500 – 1.2509 in",
    "3 min after each cut",
    "0.0030 in on diameter",
    "1.2000 ± 0.0001 in",
    "A check lasts 60 min",
    "0.0002 in on diameter",
  ]

  expect text(tab, "#op-check .body > p")
    == "Wipe the gauge and try it in the 1.2000 in reference. It has to agree within 0.0001 in."
  check_gauge(tab, "1.1998")
  check_gauge(tab, "1.1999")
  tab.click("Inspection record")
  expect text(tab, ".journal tbody tr:nth-child(n + 2) > :nth-child(4)")
    == "Failed, error −0.0002 | Good, error −0.0001"
  expect tab.count(css(".practice-notice")) == 0
}

test "any job can be rehearsed" {
  tab = fill_in_inch_job()
  tab.click("Rehearse on the practice clock")
  expect tab.is_visible("Practice clock") and tab.is_visible("Use this figure")
}

test "the form says which sense the division and the heaviest pass are in" {
  tab = fill_in_inch_job()
  expect text(tab, "#unit-division, #unit-heaviest_pass") == "in on diameter | in on diameter"
  tab.type("The dial reads", "Radius")
  expect text(tab, "#unit-division, #unit-heaviest_pass") == "in on radius | in on diameter"
}

test "the sample replaces whatever was typed" {
  tab = fill_in_inch_job()
  tab.click("Fill in the sample job")
  expect tab.value("Upper limit") == "52.030" and tab.value("Time since the last cut") == ""
  expect text(tab, "#unit-division") == "mm on radius"
}

test "a reading entered under the warning of heat doesn't count, though the wait has just ended" {
  tab = fill_in_inch_job()
  tab.click("Start on the shop clock")
  wait(500ms)
  check_gauge(tab, "1.25")
  tab.click("Measure now")
  wait(119.7s)
  expect text(tab, "[role=timer]") == "0:01"
  measure(tab, "1.2505")
  expect tab.texts(css(".point small"))[0] == "Warm: doesn't count"
}

test "an indicator step has to be above zero and less than a division, or left empty" {
  (typed, problem) = each(
    ("0", "This has to be more than zero."),
    ("0.010", "This has to be less than one division."),
    ("0.0005", "Use at most 3 decimal places."),
    ("0.009", ""),
    ("", ""),
  )

  tab = start_warm([("One division", "0.010"), ("Indicator step", typed)])
  expect text(tab, "small.danger") == problem
  expect if problem.is_empty() {
    tab.is_visible("Shop clock")
  } else {
    tab.is_focused("Indicator step")
  }
}

test "the form says the indicator step's sense, and how to end roughing" {
  tab = fill_in_inch_job()
  expect text(tab, "#unit-indicator_step") == "in on diameter"
  tab.type("The dial reads", "Radius")
  expect text(tab, "#unit-indicator_step") == "in on radius"
  expect text(tab, "#hint-spring")
    .ends_with("end roughing with spring passes until nothing comes off.")
}

test "both choices outlast a reload, show on the record, and go to the next part" {
  tab = start_in_the_shop(
    [("One division", "0.010"), ("Indicator step", "0.009")],
    allows_for_spring: true,
  )
  both = "0.010 mm on radius | Indicator step | 0.009 mm on radius | Allow for spring | Yes"
  tab.reload()
  expect text(tab, ".title-block :is(dt, dd)").ends_with(both)
  tab.click("Inspection record")
  tab.set_printing(true)
  expect text(tab, ".title-block :is(dt, dd)").ends_with(both)
  tab.set_printing(false)

  tab.click("All sheets")
  tab.click("Next part like sheet 1")
  expect tab.value("Indicator step") == "0.009" and tab.is_checked("Allow for spring")
  tab.click("Fill in the sample job")
  expect tab.value("Indicator step") == "" and not tab.is_checked("Allow for spring")
}

test "a part and a gauge that are left blank get plain names" {
  tab = start_in_the_shop([("Part", ""), ("Gauge name or number", "")])
  expect text(tab, "h1") == "Unnamed part" and tab.texts(css(".title-block dt")).has("Bore gauge")
}
