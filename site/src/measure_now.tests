// Going round the points out of turn.
import test_tabs { BrowserTab, css, wait }
import ./machinist {
  check_gauge, due, measure, next_pass, start_in_the_shop, text, type_without_looking,
}

with test_tabs

// One column of the journal's last four rows.
fn last_four(tab: BrowserTab, column: Int) -> List<Text> {
  tab.click("Inspection record")
  cells = tab.texts(css(".journal tbody tr:nth-last-child(-n + 4) > :nth-child({column})"))
  tab.click("Process sheet")
  cells
}

test "a borderline bore that's taken again gets all four readings" {
  tab = start_in_the_shop()
  measure(tab, "51.999 52.002 52.002 52.002")
  tab.click("Measure now")
  for size in ["52.000", "51.998", "51.998", "51.998"] { type_without_looking(tab, size) }
  expect last_four(tab, 3) == ["52.000 mm", "51.998 mm", "51.998 mm", "51.998 mm"]
  expect due(tab) == "Cut" and not tab.is_visible("Your name")
  expect next_pass(tab) == "0.007 mm on radius to 52.014 mm."
}

table Bore | figure: Str {
  under    | "51.998"
  within   | "52.002"
  over     | "52.031"
}

// How things stand with the gauge when he chooses to measure.
type Gauge = current | lapsed | checked_after_choosing

test "whatever was read before and whatever is read now, Enter goes round all four points" (
  before: [Bore; 4],
  is_last_missing: Bool,
  gauge: Gauge,
  sizes: [Bore; 4],
) {
  set_time_limit(120s)
  tab = start_in_the_shop([("A check lasts", "1")])

  // With a current check and a point missing, measuring would be due, and not his choice.
  taken = if is_last_missing and gauge != :current { 3 } else { 4 }
  for size in before[..taken] { measure(tab, size.figure) }
  if gauge != :current { wait(61s) }
  tab.click("Measure now")
  if gauge == :checked_after_choosing and due(tab) == "Check the gauge" {
    check_gauge(tab, "52.000")
  }

  for size in sizes {
    expect tab.is_focused(css("#op-measure input"))
    type_without_looking(tab, size.figure)
  }

  expect last_four(tab, 3) == sizes.map(size => "{size.figure} mm")
  expect last_four(tab, 1).sorted() == ["Back 0°", "Back 90°", "Front 0°", "Front 90°"]
}
