import test_tabs { BrowserTab, wait }
import ../machinist { check_gauge, cut, measure, measure_all, ready_to_measure, text }

with test_tabs

// A row's cells from the setting onward.
fn row(tab: BrowserTab, number: Int) -> Text {
  text(tab, ".cuts tbody tr:nth-child({number}) > :nth-child(n + 3)")
}

test "each cut is listed with what came off" {
  tab = ready_to_measure()
  measure(tab, "51.895 51.893 51.891 51.889")
  cut(tab, "0.025")
  expect row(tab, 2) == "0.025 mm on radius | — | — | — | — | — | —"
  wait(11s)
  measure(tab, "51.931 51.932 51.934 51.935")
  expect row(tab, 1) == "— | — | — | — | 51.892 | 0.004 | 0.002"
  expect row(tab, 2) == "0.025 mm on radius | 0.050 | 0.041 | −0.009 | 51.933 | 0.003 | 0.001"
}

test "the table says when a figure covers two cuts, or spans a failed check" {
  tab = ready_to_measure()
  measure_all(tab, "51.900")
  cut(tab, "0.020")
  tab.click("Record a cut")
  cut(tab, "0.005")
  tab.click("Check now")
  check_gauge(tab, "52.010")
  check_gauge(tab, "52.000")
  wait(11s)
  measure_all(tab, "51.945")
  expect row(tab, 3).starts_with("0.005 mm on radius | cuts 1–2: 0.050 | 0.045 | gauge failed")
}

test "no difference is given across a gap" {
  comparison = Comparison {
    first_cut: 1,
    last_cut: 1,
    dialed: 40,
    removed: 70,
    is_light: false,
    doubt: :gap,
  }

  expect difference(:millimeter, comparison) == "entries lost"
}
