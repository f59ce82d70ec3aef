// Going round the points out of turn.
import test_tabs { BrowserTab, css }
import ./machinist { due, measure, next_pass, start_in_the_shop, text, type_without_looking }

with test_tabs

// One column of the journal's last four rows.
fn last_four(tab: BrowserTab, column: Int) -> List<Text> {
  tab.click("Inspection record")
  cells = tab.texts(css(".journal tbody tr:nth-last-child(-n + 4) > :nth-child({column})"))
  tab.click("Process sheet")
  cells
}

test "a borderline bore that's taken again gets all four readings" {
  tab = start_in_the_shop()
  measure(tab, "51.999 52.002 52.002 52.002")
  tab.click("Measure now")
  for size in ["52.000", "51.998", "51.998", "51.998"] { type_without_looking(tab, size) }
  expect last_four(tab, 3) == ["52.000 mm", "51.998 mm", "51.998 mm", "51.998 mm"]
  expect due(tab) == "Cut" and not tab.is_visible("Your name")
  expect next_pass(tab) == "0.007 mm on radius to 52.014 mm."
}
