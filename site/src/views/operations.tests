import test_tabs { css, wait }
import ../machinist {
  check_gauge, cut_fields, due, measured_at, open_operations, rehearse, start_in_the_shop, text,
  type_without_looking,
}

with test_tabs

test "a gauge check that's typed as the wait ends isn't taken for a reading" {
  set_time_limit(120s)
  tab = start_in_the_shop([("Time since the last cut", "9")])
  tab.click("Check now")
  wait(61s)
  type_without_looking(tab, "52.005")
  expect text(tab, "#op-measure .standing") == "0 of 4 readings count"
  expect text(tab, "#op-check .standing") == "Failed: it showed 52.005 mm"
}

test "a reading that's typed as the check lapses isn't taken for a check" {
  tab = start_in_the_shop([("A check lasts", "1")])
  wait(61s)
  type_without_looking(tab, "52.001")
  expect due(tab) == "Check the gauge"
}

test "whatever falls due meanwhile, a figure is only recorded as what it was meant for" {
  set_time_limit(120s)

  // The wait ends, or the check lapses, or both.
  (since_cut, check_life, pause) = each(("9", "30", 2s), ("45", "1", 61s), ("8", "1", 3s))
  (operation, opener, entry) = each(
    ("check", "Check now", "Gauge check"),
    ("cut", "Record a cut", "Cut 1"),
    ("measure", "Measure now", "Front 0°"),
  )

  tab = rehearse([("Time since the last cut", since_cut), ("A check lasts", check_life)])
  check_gauge(tab, "52.000")
  if tab.is_visible(opener) { tab.press_in(opener, "enter") }
  tab.focus(css("#op-{operation} .input input"))
  wait(pause)
  type_without_looking(tab, if operation == "cut" { "0" } else { "52" })

  // A reading may be dropped, since it's to be taken again once conditions have changed.
  tab.click("Inspection record")
  recorded = text(tab, ".journal tbody tr:nth-child(n + 3) > :first-child")
  expect recorded == entry or (operation == "measure" and recorded == "")
}

test "Enter still goes round the points while a cut is open" {
  tab = start_in_the_shop()
  tab.click("Record a cut")
  tab.focus("Reading at Front 0°")
  for _ in 0..2 { type_without_looking(tab, "52") }
  expect text(tab, "#op-measure .standing") == "2 of 4 readings count"
}

test "opening one operation closes another, unless that's due or is a begun cut" {
  tab = measured_at("52.010")
  expect open_operations(tab) == "sign"
  tab.click("Record a cut")
  expect open_operations(tab) == "cut sign"
  tab.click("Check now")
  expect open_operations(tab) == "check sign"
  tab.type("Gauge in the reference", "52.009")
  tab.click("Measure now")
  expect open_operations(tab) == "measure sign"
  tab.click("Record a cut")
  expect open_operations(tab) == "cut sign"
  tab.type("What you dialed", "0.002")
  tab.click("Check now")
  expect open_operations(tab) == "check cut sign" and tab.value("Gauge in the reference") == ""
  tab.click("Measure now")
  expect open_operations(tab) == "cut measure sign"
}

test "a sheet that was shut for missing entries comes back with only its begun cut open" {
  tab = measured_at("52.010")
  tab.click("Record a cut")
  tab.type("What you dialed", "0.002")
  tab.click(each("Check now", "Measure now"))
  tab.store(:unsent, "close-bore-seals/1/intact", none)
  expect open_operations(tab) == ""
  tab.store(:unsent, "close-bore-seals/1/intact", "")
  expect open_operations(tab) == "cut sign" and cut_fields(tab) == ("0.002", "")
}
