import test_tabs { open_tab }
import ../machinist {
  cut, due, measure, measure_all, ready_to_measure, sign, start_in_the_shop, text,
}

with test_tabs

test "a good bore is signed by name, and then nothing can be added" {
  tab = ready_to_measure()
  measure(tab, "52.000 52.030 52.010 52.010")
  expect text(tab, "#op-sign .alert").contains("from 52.000 to 52.030 mm,")
  sign(tab, " ")
  expect tab.is_visible("Enter your name to sign.") and tab.is_visible("Record a cut")
  sign(tab, "R. Ode")
  tab.reload()
  tab.click("Process sheet")
  expect text(tab, "#op-sign .standing") == "Signed by R. Ode"
  expect not tab.is_visible(each("Record a cut", "Check now", "Measure now"))
}

test "an oversize bore is held, unless the reading was a slip" {
  tab = ready_to_measure()
  measure(tab, "52.031 52.013 52.013 52.013")
  expect text(tab, "#op-sign .alert").starts_with("Stop. The largest reading is 0.001 mm over")
  expect not tab.is_visible("Your name")
  tab.click("Measure now")
  measure(tab, "52.013")
  expect tab.is_visible("Your name")
}

test "a cut in another tab takes the sign-off away" {
  tab = ready_to_measure()
  measure_all(tab, "52.010")
  tab.type("Your name", "R. Ode")
  other = open_tab("/?sheet=1")
  other.click("Record a cut")
  cut(other, "0")
  expect due(tab) == "Let it cool" and not tab.is_visible("Your name")
}

test "the line under the sign-off says how the bore stands" {
  tab = start_in_the_shop()
  expect text(tab, "#op-sign .standing") == "Needs four readings that count, all within limits"
  measure_all(tab, "51.999")
  expect text(tab, "#op-sign .standing") == "The bore is still undersize"
  tab.click("Measure now")
  measure_all(tab, "52.000")
  expect text(tab, "#op-sign .standing") == "Ready to sign"
  tab.click("Measure now")
  measure(tab, "52.031")
  expect text(tab, "#op-sign .standing") == "The bore is oversize"
  tab.click("All sheets")
  expect text(tab, ".sheets tbody tr > :nth-child(4)") == "Oversize"
}
