import test_tabs { BrowserTab, css, open_tab }
import ../machinist {
  check_gauge, due, fill_in_the_sample, measure, measure_all, measured_at, ready_to_measure, sign,
  start_in_the_shop, text,
}
import ../rules/draft { Field }

with test_tabs

test "sheets from two tabs are both kept, and each is picked up where it was left" {
  other = open_tab("/")
  tab = ready_to_measure()
  other.click("Practice on the sample job")
  tab.click("All sheets")
  expect text(tab, ".sheets tbody tr > :nth-child(4)") == "Next: check the gauge | Next: measure"
  tab.click("No. 1, Bearing housing")
  expect due(tab) == "Measure"
}

test "the next part starts from the same job, and leaves the signed record alone" {
  tab = ready_to_measure()
  measure_all(tab, "52.010")
  sign(tab, "R. Ode")
  tab.click("All sheets")
  tab.click("Next part like sheet 1")
  expect tab.value("Upper limit") == "52.030"
  tab.click("Start on the shop clock")
  tab.back()
  expect text(tab, ".sheets tbody tr > :nth-child(4)") == "Next: check the gauge | Signed off"
  expect text(tab, ".sheets .badge") == "Practice"
}

test "the next part has all of the job but its drawing or serial number" {
  tab = start_in_the_shop()
  tab.click("All sheets")
  tab.click("Next part like sheet 1")
  typed = Field.all.filter(field => field != :spring)
  expect typed.map(field => tab.value(css("#field-{field.name}"))) == [
    "Bearing housing", "", "52.000", "52.030", "10", "", "radius", "0.001", "", "0.050",
    "Bore gauge BG-14", "52.000", "0.002", "30",
  ]

  expect not tab.is_checked("Allow for spring")
  tab.click("Start on the shop clock")
  expect not tab.is_visible("BH-6205 rev C")
  tab.visit("/?sheet=1")
  expect tab.is_visible("BH-6205 rev C")
}

test "a sheet is only deleted once that's confirmed" {
  tab = ready_to_measure()
  tab.click("All sheets")
  tab.click("Delete sheet 1")
  tab.press("escape")
  expect tab.is_visible("No. 1, Bearing housing")
  tab.click("Delete sheet 1")
  tab.click("Delete")
  expect not tab.is_visible("No. 1, Bearing housing")
}

test "a signed sheet whose saved readings were altered isn't believed" {
  tab = ready_to_measure()
  measure(tab, "52.010 52.010 52.010 52.011")
  sign(tab, "R. Ode")
  saved = tab.stored(:unsent, "close-bore") else panic("nothing was saved")
  tab.store(:unsent, "close-bore", saved.replace("52011", "52041"))
  tab.visit("/")
  expect text(tab, ".unreadable") == one_unreadable and listed(tab) == ""
}

fn alter_saved(tab: BrowserTab, from: Str, to: Str) {
  saved = tab.stored(:unsent, "close-bore") else panic("nothing was saved")
  expect saved.contains(from)
  tab.store(:unsent, "close-bore", saved.replace(from, to), is_heard: false)
  tab.visit("/")
}

// Each sheet's name and state.
fn listed(tab: BrowserTab) -> Text {
  text(tab, ".sheets tbody tr > :first-child, .sheets tbody tr > :nth-child(4)")
}

fn start_another_sheet(tab: BrowserTab) {
  tab.visit("/?job=new")
  fill_in_the_sample(tab)
  tab.click("Start on the shop clock")
}

const one_unreadable = "1 saved sheet can't be read. It's kept as it is, but can't be shown."

test "a damaged sheet hides no other, and is kept until it's mended" {
  set_time_limit(120s)
  tab = measured_at("52.010")
  sign(tab, "R. Ode")
  start_another_sheet(tab)
  check_gauge(tab, "52.000")
  alter_saved(tab, "52010", "52050")
  expect listed(tab) == "No. 2, Bearing housing | Cooling, 10:00 left"
  expect text(tab, ".unreadable") == one_unreadable
  tab.visit("/?sheet=1")
  expect text(tab, "h1, .unreadable") == "That sheet isn't here | {one_unreadable}"

  start_another_sheet(tab)
  tab.click("All sheets")
  expect listed(tab).starts_with("No. 3, ") and text(tab, ".unreadable") == one_unreadable
  tab.click("Delete sheet 3")
  tab.click("Delete")
  tab.reload()
  expect text(tab, ".unreadable") == one_unreadable

  alter_saved(tab, "52050", "52010")
  expect listed(tab).starts_with("No. 2, Bearing housing | Cooling")
  expect listed(tab).ends_with(" left | No. 1, Bearing housing | Signed off")
  expect tab.count(css(".unreadable")) == 0
}
