import test_tabs { BrowserTab, css, open_tab, wait }
import ../machinist {
  amend, check_gauge, cut, due, late_cut, measure, measure_all, measured_at, next_pass,
  open_operations, open_practice, ready_to_measure, sign, start_in_the_shop, text,
  type_without_looking,
}

with test_tabs

test "Enter goes round the four points, and then the sheet moves on" {
  tab = ready_to_measure()
  expect tab.is_focused("Reading at Front 0°")
  measure(tab, "51.990 52.000 52.034")
  expect tab.is_focused("Reading at Back 90°")
  expect text(tab, ".point b") == "51.990 | 52.000 | 52.034 | —"
  expect text(tab, ".point small")
    == "0.010 undersize | Within limits | 0.004 oversize | Not measured"
  expect text(tab, "#op-measure .standing") == "3 of 4 readings count"
  tab.click(css(".point", showing: "Back 0°"))
  measure(tab, "51.994 51.992")
  expect due(tab) == "Cut"
  expect text(tab, "#op-measure .standing") == "All 4 count: 51.990, 52.000, 51.994, 51.992"
}

test "a second Enter doesn't copy a reading to the next point" {
  tab = ready_to_measure()
  measure(tab, "51.990")
  tab.press("enter")
  expect text(tab, ".point b") == "51.990 | — | — | —" and tab.is_visible("Enter a figure.")
}

test "a reading without a gauge check is kept, and marked" {
  tab = open_practice()
  tab.click("Measure now")
  measure(tab, "52.010")
  check_gauge(tab, "52.000")
  expect tab.texts(css(".point small"))[0] == "No gauge check: doesn't count"
  expect text(tab, "#op-measure .standing") == "0 of 4 readings count"
}

test "a check that lapses part way keeps what was recorded, and drops what was only typed" {
  set_time_limit(120s)
  tab = ready_to_measure()
  measure(tab, "51.990 51.991")
  tab.type("Reading at Back 0°", "51.992")
  wait(30m + 1s)
  expect due(tab) == "Check the gauge"
  check_gauge(tab, "52.000")
  expect text(tab, "#op-measure .standing") == "2 of 4 readings count"
  expect tab.value("Reading at Back 0°") == ""
}

test "a failed check sends him back to measure again" {
  tab = ready_to_measure()
  measure_all(tab, "52.010")
  expect due(tab) == "Sign off"
  tab.click("Check now")
  check_gauge(tab, "52.005")
  check_gauge(tab, "52.000")
  expect due(tab) == "Measure"
  expect tab.count(css(".point"), showing: "Gauge failed later: doesn't count") == 4
}

test "a reading that was typed before a late cut is gone, though there's no wait to clear it" {
  set_time_limit(120s)
  tab = start_in_the_shop([("Cooling time", "1")])
  measure(tab, "51.900")
  tab.type("Reading at Front 90°", "52.010")
  wait(2m)
  tab.click("Record a cut")
  tab.type("What you dialed", "0.019")
  late_cut(tab, "1")
  expect tab.value(css("#op-measure input")) == "" and tab.is_focused("Reading at Front 0°")
}

// One column of the journal's last four rows.
fn last_four(tab: BrowserTab, column: Int) -> List<Text> {
  tab.click("Inspection record")
  cells = tab.texts(css(".journal tbody tr:nth-last-child(-n + 4) > :nth-child({column})"))
  tab.click("Process sheet")
  cells
}

test "a borderline bore that's taken again gets all four readings" {
  tab = start_in_the_shop()
  measure(tab, "51.999 52.002 52.002 52.002")
  tab.click("Measure now")
  for size in ["52.000", "51.998", "51.998", "51.998"] { type_without_looking(tab, size) }
  expect last_four(tab, 3) == ["52.000 mm", "51.998 mm", "51.998 mm", "51.998 mm"]
  expect due(tab) == "Cut" and not tab.is_visible("Your name")
  expect next_pass(tab) == "0.007 mm on radius to 52.014 mm."
}

const under = "51.998"

const within = "52.002"

const over = "52.031"

// How things stand with the gauge when he chooses to measure.
type Gauge = current | lapsed | checked_after_choosing

test "whatever was read before and whatever is read now, Enter goes round all four points" {
  set_time_limit(120s)

  // With a current check and a point missing, measuring would be due, and not his choice.
  (gauge, points_taken) = each(
    (Gauge.current, 4),
    (Gauge.lapsed, 4),
    (Gauge.lapsed, 3),
    (Gauge.checked_after_choosing, 3),
  )

  before = [each(under, within, over), within, within, within]
  sizes = each(
    [within, under, under, under],
    [under, over, within, within],
    [over, within, within, under],
    [within, within, under, over],
  )

  tab = start_in_the_shop([("A check lasts", "1")])
  for size in before[..points_taken] { measure(tab, size) }
  if gauge != :current { wait(61s) }
  tab.click("Measure now")
  if gauge == :checked_after_choosing { check_gauge(tab, "52.000") }
  for size in sizes {
    expect tab.is_focused(css("#op-measure input"))
    type_without_looking(tab, size)
  }

  expect last_four(tab, 3) == sizes.map(size => "{size} mm")
  expect last_four(tab, 1).sorted() == ["Back 0°", "Back 90°", "Front 0°", "Front 90°"]
}

fn is_measuring(tab: BrowserTab) -> Bool { tab.is_visible(css("#op-measure input")) }

test "after the fourth point, the form closes only if the sheet has moved on" {
  (size, stays_open) = each(("52.010", false), ("51.950", true))
  tab = measured_at("51.900")
  tab.click("Measure now")
  measure_all(tab, size)
  expect is_measuring(tab) == stays_open
}

test "a point that's taken twice counts once, and another tab's readings not at all" {
  tab = start_in_the_shop()
  measure(tab, "51.999 52.002 52.002 52.002")
  tab.click("Measure now")
  measure(tab, "52.000 52.001 52.002")
  tab.click(css(".point", showing: "Front 0°"))
  measure(tab, "52.003")
  other = open_tab("/?sheet=1")
  other.click("Measure now")
  measure_all(other, "51.990")
  expect due(tab) == "Cut" and tab.is_visible("Reading at Back 90°")
  measure(tab, "51.991")
  expect not is_measuring(tab)
}

test "anything but a reading still closes a round that's unfinished" {
  tab = start_in_the_shop()
  measure(tab, "51.999 52.002 52.002 52.002")
  tab.click("Measure now")
  is_signing = each(true, false)
  measure(tab, if is_signing { "52.000" } else { "51.998" })
  if is_signing {
    sign(tab, "R. Ode")
    tab.click("Process sheet")
  } else {
    tab.click(each("Close", "Check now", "Cut done, start the wait"))
  }

  expect not is_measuring(tab)
}

test "a round starts again from the front after a cut" {
  set_time_limit(120s)
  tab = start_in_the_shop([("Cooling time", "1")])
  measure_all(tab, "51.900")
  tab.click("Measure now")
  measure(tab, "51.900 51.900")
  wait(2m)
  late_cut(tab, "1")
  measure(tab, "51.931 51.932 51.933 51.934")
  expect text(tab, "#op-measure .standing") == "All 4 count: 51.931, 51.932, 51.933, 51.934"
  expect not is_measuring(tab)
}

test "amending the last cut leaves a round where it was" {
  set_time_limit(120s)
  tab = measured_at("51.900")
  cut(tab, "0.022")
  wait(10m + 1s)
  measure_all(tab, "51.938")
  tab.click("Measure now")
  measure(tab, "51.938 51.938")
  amend(tab, 1, "0.019")
  expect tab.is_visible("Reading at Back 0°")
  expect next_pass(tab) == "0.019 mm on radius to 51.976 mm."
  expect last_four(tab, 1).last() == "Cut 1 corrected"
  expect last_four(tab, 3).last() == "0.019 mm on radius"
}

test "a reading that's a long way from the bore's size is only recorded if he insists" {
  (size, is_queried) =
    each(("51.500", false), ("52.080", false), ("51.499", true), ("52.081", true))
  tab = start_in_the_shop()
  measure(tab, size)
  if is_queried {
    expect text(tab, "#op-measure [role=alert]")
      == "That's a long way from this bore's size. Check the figure."
    expect text(tab, ".point b") == "— | — | — | —"
    tab.click("Record it anyway")
  }

  expect text(tab, ".point b") == "{size} | — | — | —"
}

test "measuring out of turn says why a reading won't count" {
  set_time_limit(120s)
  tab = measured_at("51.900")
  wait(25m)
  cut(tab, "0.019")
  wait(6m)
  expect text(tab, "#op-check .standing") == "Lapsed: check again before measuring"
  tab.click("Measure now")
  expect text(tab, "#op-measure .alert")
    == "The part is still warm. A reading is logged, but won't count."
  wait(5m)
  expect open_operations(tab) == "check"
  tab.click("Measure now")
  expect text(tab, "#op-measure .alert")
    == "The gauge needs a check. A reading is logged, but won't count."
}
