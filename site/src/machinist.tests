// The steps that page tests share.
import test_tabs { BrowserTab, css, open_tab, wait }
import ./chime { Bell }

pub data SilentBell {}

pub SilentBell is Bell {
  fn ring(self) {}
}

pub fn open_practice() -> BrowserTab {
  tab = open_tab("/")
  tab.click("Practice on the sample job")
  tab
}

// The sample job on the shop clock, cool and with its gauge checked. Each change is a field of the
// form, and what to type in it.
pub fn start_in_the_shop(
  changes: [(Str, Str)] = [],
  allows_for_spring: Bool = false,
) -> BrowserTab {
  tab = open_tab("/?job=new")
  tab.click("Fill in the sample job")
  tab.type("Time since the last cut", "45")
  for (field, typed) in changes { tab.type(field, typed) }
  if allows_for_spring { tab.click("Allow for spring") }
  tab.click("Start on the shop clock")
  check_gauge(tab, "52.000")
  tab
}

pub fn check_gauge(tab: BrowserTab, shown: Str) {
  tab.type("Gauge in the reference", shown)
  tab.press("enter")
}

// The text of everything that matches a selector.
pub fn text(tab: BrowserTab, selector: Str) -> Text { tab.texts(css(selector)).join(" | ") }

pub fn due(tab: BrowserTab) -> Text { text(tab, "[aria-current=step] h2") }

// Enters readings one after another, wherever the sheet asks for them.
pub fn measure(tab: BrowserTab, sizes: Str) {
  for size in sizes.split(' ') {
    tab.type(css("#op-measure input"), size)
    tab.press("enter")
  }
}

// He has his eyes on the gauge, so the keys go wherever the focus is.
pub fn type_without_looking(tab: BrowserTab, figure: Str) {
  for key in figure.chars { tab.press("{key}") }
  tab.press("enter")
}

pub fn ready_to_measure() -> BrowserTab {
  tab = open_practice()
  check_gauge(tab, "52.000")
  tab
}

pub fn cut(tab: BrowserTab, dialed: Str) {
  tab.type("What you dialed", dialed)
  tab.click("Cut done, start the wait")
}

pub fn late_cut(tab: BrowserTab, minutes: Str) {
  tab.type("Minutes since it ended", minutes)
  tab.click("Cut done, start the wait")
}

// What's in the cut's two fields, if its form is open.
pub fn cut_fields(tab: BrowserTab) -> (Text, Text)? {
  if not tab.is_visible("What you dialed") { return none }
  (tab.value("What you dialed"), tab.value("Minutes since it ended"))
}

pub fn correct(tab: BrowserTab, number: Int, dialed: Str) {
  field = "Really dialed for cut {number}"
  if not tab.is_visible(field) { tab.click("Was cut {number} entered wrongly?") }
  tab.type(field, dialed)
  tab.click("Correct the record")
}

pub fn sign(tab: BrowserTab, name: Str) {
  tab.type("Your name", name)
  tab.click("Sign and close the sheet")
}

pub fn measure_round(tab: BrowserTab, size: Str) { measure(tab, "{size} {size} {size} {size}") }

// The check keeps the gauge current, however many waits there are.
pub fn cool_and_measure(tab: BrowserTab, size: Str) {
  wait(10m + 1s)
  tab.click("Check now")
  check_gauge(tab, "52.000")
  measure_round(tab, size)
}

// The next setting, and where it aims.
pub fn next_pass(tab: BrowserTab) -> Text {
  "{text(tab, ".setting b")} to {text(tab, ".aim").cut_text("reading at ").1 else "nowhere"}"
}
