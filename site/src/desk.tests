import test_tabs
import ./machinist { cut, due, latest_cut, measured_at }

with test_tabs

test "a tab that slept through another's cut can't sign the sheet" {
  tab = measured_at("52.010")
  uncut = tab.stored(:unsent, "close-bore")
  tab.click("Record a cut")
  cut(tab, "0.005")
  with_cut = tab.stored(:unsent, "close-bore")

  tab.store(:unsent, "close-bore", uncut, is_heard: false)
  tab.reload()
  tab.store(:unsent, "close-bore", with_cut, is_heard: false)
  machinist.sign(tab, "R. Ode")
  expect due(tab) == "Let it cool"
  expect latest_cut(tab) == "Cut 1: dialed 0.005 mm on radius"
}
