import test_tabs { open_tab }
import ./machinist { check_gauge, due, open_practice, text }

with test_tabs

test "the sample job opens at the gauge check, on a labeled practice clock" {
  tab = open_practice()
  expect tab.is_visible("Practice clock") and due(tab) == "Check the gauge"
  expect text(tab, ".title-block dd").split_text(" | ").list() == [
    "Ø 52.000 – 52.030 mm",
    "10 min after each cut",
    "0.050 mm on diameter",
    "52.000 ± 0.002 mm",
    "A check lasts 30 min",
    "0.001 mm on radius",
  ]
}

test "a gauge that's out holds the sheet until it's good" {
  tab = open_practice()
  check_gauge(tab, "52.003")
  expect text(tab, "#op-check .standing") == "Failed: it showed 52.003 mm"
  expect due(tab) == "Check the gauge"
  check_gauge(tab, "52.002")
  tab.reload()
  expect due(tab) == "Measure"
}

test "a figure that can't be read is explained, and an unlikely one is queried" {
  tab = open_practice()
  check_gauge(tab, "52.0001")
  expect text(tab, "form [role=alert]") == "Use at most 3 decimal places."
  check_gauge(tab, "0.001")
  check_gauge(tab, "0.002")
  expect text(tab, "#op-check .standing") == "Not checked yet"
  tab.click("Record it anyway")
  expect text(tab, "#op-check .standing") == "Failed: it showed 0.002 mm"
}

test "a link to a sheet from another browser leads home" {
  tab = open_tab("/?sheet=7")
  expect tab.is_visible("That sheet isn't here")
  tab.click("All sheets")
  expect tab.is_visible("Practice on the sample job")
}
