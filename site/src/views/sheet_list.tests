import test_tabs { open_tab }
import ../machinist { due, measure, ready_to_measure, sign, text }

with test_tabs

test "sheets from two tabs are both kept, and each is picked up where it was left" {
  other = open_tab("/")
  tab = ready_to_measure()
  other.click("Practice on the sample job")
  tab.click("All sheets")
  expect text(tab, ".sheets tbody tr > :nth-child(4)") == "Next: check the gauge | Next: measure"
  tab.click("No. 1, Bearing housing")
  expect due(tab) == "Measure"
}

test "the next part starts from the same job, and leaves the signed record alone" {
  tab = ready_to_measure()
  measure(tab, "52.010 52.010 52.010 52.010")
  sign(tab, "R. Ode")
  tab.click("All sheets")
  tab.click("Next part like sheet 1")
  expect tab.value("Upper limit") == "52.030"
  tab.click("Start on the shop clock")
  tab.back()
  expect text(tab, ".sheets tbody tr > :nth-child(4)") == "Next: check the gauge | Signed off"
  expect text(tab, ".sheets .badge") == "Practice"
}

test "a sheet is only deleted once that's confirmed" {
  tab = ready_to_measure()
  tab.click("All sheets")
  tab.click("Delete sheet 1")
  tab.press("escape")
  expect tab.is_visible("No. 1, Bearing housing")
  tab.click("Delete sheet 1")
  tab.click("Delete")
  expect not tab.is_visible("No. 1, Bearing housing")
}

test "a signed sheet whose saved readings were altered isn't believed" {
  tab = ready_to_measure()
  measure(tab, "52.010 52.010 52.010 52.011")
  sign(tab, "R. Ode")
  saved = tab.stored(:unsent, "close-bore") else panic("nothing was saved")
  tab.store(:unsent, "close-bore", saved.replace("52011", "52041"))
  tab.visit("/")
  expect tab.is_visible("The sheets that were saved in this browser can't be read.")
}
