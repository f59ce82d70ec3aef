import test_tabs { css, wait }
import ../machinist { check_gauge, due, rehearse, start_in_the_shop, text, type_without_looking }

with test_tabs

test "a gauge check that's typed as the wait ends isn't taken for a reading" {
  set_time_limit(120s)
  tab = start_in_the_shop([("Time since the last cut", "9")])
  tab.click("Check now")
  wait(61s)
  type_without_looking(tab, "52.005")
  expect text(tab, "#op-measure .standing") == "0 of 4 readings count"
  expect text(tab, "#op-check .standing") == "Failed: it showed 52.005 mm"
}

test "a reading that's typed as the check lapses isn't taken for a check" {
  tab = start_in_the_shop([("A check lasts", "1")])
  wait(61s)
  type_without_looking(tab, "52.001")
  expect due(tab) == "Check the gauge"
}

test "whatever falls due meanwhile, a figure is only recorded as what it was meant for" {
  set_time_limit(120s)

  // The wait ends, or the check lapses, or both.
  (since_cut, check_life, pause) = each(("9", "30", 2s), ("45", "1", 61s), ("8", "1", 3s))
  (operation, opener, entry) = each(
    ("check", "Check now", "Gauge check"),
    ("cut", "Record a cut", "Cut 1"),
    ("measure", "Measure now", "Front 0°"),
  )

  tab = rehearse([("Time since the last cut", since_cut), ("A check lasts", check_life)])
  check_gauge(tab, "52.000")
  if tab.is_visible(opener) { tab.press_in(opener, "enter") }
  tab.focus(css("#op-{operation} .input input"))
  wait(pause)
  type_without_looking(tab, if operation == "cut" { "0" } else { "52" })

  // A reading may be dropped, since it's to be taken again once conditions have changed.
  tab.click("Inspection record")
  recorded = text(tab, ".journal tbody tr:nth-child(n + 3) > :first-child")
  expect recorded == entry or (operation == "measure" and recorded == "")
}

test "Enter still goes round the points while a cut is open" {
  tab = start_in_the_shop()
  tab.click("Record a cut")
  tab.focus("Reading at Front 0°")
  for _ in 0..2 { type_without_looking(tab, "52") }
  expect text(tab, "#op-measure .standing") == "2 of 4 readings count"
}
