// Going round the points out of turn.
import test_tabs { BrowserTab, css, open_tab, wait }
import ./machinist {
  check_gauge, due, late_cut, measure, measure_all, measured_at, next_pass, sign, start_in_the_shop,
  text, type_without_looking,
}

with test_tabs

// One column of the journal's last four rows.
fn last_four(tab: BrowserTab, column: Int) -> List<Text> {
  tab.click("Inspection record")
  cells = tab.texts(css(".journal tbody tr:nth-last-child(-n + 4) > :nth-child({column})"))
  tab.click("Process sheet")
  cells
}

test "a borderline bore that's taken again gets all four readings" {
  tab = start_in_the_shop()
  measure(tab, "51.999 52.002 52.002 52.002")
  tab.click("Measure now")
  for size in ["52.000", "51.998", "51.998", "51.998"] { type_without_looking(tab, size) }
  expect last_four(tab, 3) == ["52.000 mm", "51.998 mm", "51.998 mm", "51.998 mm"]
  expect due(tab) == "Cut" and not tab.is_visible("Your name")
  expect next_pass(tab) == "0.007 mm on radius to 52.014 mm."
}

const under = "51.998"
const within = "52.002"
const over = "52.031"

// How things stand with the gauge when he chooses to measure.
type Gauge = current | lapsed | checked_after_choosing

test "whatever was read before and whatever is read now, Enter goes round all four points" {
  set_time_limit(120s)

  // With a current check and a point missing, measuring would be due, and not his choice.
  (gauge, points_taken) = each(
    (Gauge.current, 4),
    (Gauge.lapsed, 4),
    (Gauge.lapsed, 3),
    (Gauge.checked_after_choosing, 3),
  )

  before = [each(under, within, over), within, within, within]
  sizes = each(
    [within, under, under, under],
    [under, over, within, within],
    [over, within, within, under],
    [within, within, under, over],
  )

  tab = start_in_the_shop([("A check lasts", "1")])
  for size in before[..points_taken] { measure(tab, size) }
  if gauge != :current { wait(61s) }
  tab.click("Measure now")
  if gauge == :checked_after_choosing { check_gauge(tab, "52.000") }
  for size in sizes {
    expect tab.is_focused(css("#op-measure input"))
    type_without_looking(tab, size)
  }

  expect last_four(tab, 3) == sizes.map(size => "{size} mm")
  expect last_four(tab, 1).sorted() == ["Back 0°", "Back 90°", "Front 0°", "Front 90°"]
}

fn is_measuring(tab: BrowserTab) -> Bool { tab.is_visible(css("#op-measure input")) }

test "after the fourth point, the form closes only if the sheet has moved on" {
  (size, stays_open) = each(("52.010", false), ("51.950", true))
  tab = measured_at("51.900")
  tab.click("Measure now")
  measure_all(tab, size)
  expect is_measuring(tab) == stays_open
}

test "a point that's taken twice counts once, and another tab's readings not at all" {
  tab = start_in_the_shop()
  measure(tab, "51.999 52.002 52.002 52.002")
  tab.click("Measure now")
  measure(tab, "52.000 52.001 52.002")
  tab.click(css(".point", showing: "Front 0°"))
  measure(tab, "52.003")
  other = open_tab("/?sheet=1")
  other.click("Measure now")
  measure_all(other, "51.990")
  expect due(tab) == "Cut" and tab.is_visible("Reading at Back 90°")
  measure(tab, "51.991")
  expect not is_measuring(tab)
}

test "anything but a reading still closes a round that's unfinished" {
  tab = start_in_the_shop()
  measure(tab, "51.999 52.002 52.002 52.002")
  tab.click("Measure now")
  is_signing = each(true, false)
  measure(tab, if is_signing { "52.000" } else { "51.998" })
  if is_signing {
    sign(tab, "R. Ode")
    tab.click("Process sheet")
  } else {
    tab.click(each("Close", "Check now", "Cut done, start the wait"))
  }

  expect not is_measuring(tab)
}

test "a round starts again from the front after a cut" {
  set_time_limit(120s)
  tab = start_in_the_shop([("Cooling time", "1")])
  measure_all(tab, "51.900")
  tab.click("Measure now")
  measure(tab, "51.900 51.900")
  wait(2m)
  late_cut(tab, "1")
  measure(tab, "51.931 51.932 51.933 51.934")
  expect text(tab, "#op-measure .standing") == "All 4 count: 51.931, 51.932, 51.933, 51.934"
  expect not is_measuring(tab)
}
