// The steps that page tests share. A test's clock starts at 9:00.
import test_tabs { BrowserTab, css, open_tab, wait }
import ./chime { Bell }

pub data SilentBell {}

pub SilentBell is Bell {
  fn ring(self) {}
}

pub fn open_practice() -> BrowserTab {
  tab = open_tab("/")
  tab.click("Practice on the sample job")
  tab
}

// Each change is a field of the job's form, and what to type in it.
pub fn fill_in_the_sample(tab: BrowserTab, changes: [(Str, Str)] = []) {
  tab.click("Fill in the sample job")
  for (field, typed) in changes { tab.type(field, typed) }
}

// The form for the sample job, filled in and not yet started.
pub fn sample_form(changes: [(Str, Str)] = []) -> BrowserTab {
  tab = open_tab("/?job=new")
  fill_in_the_sample(tab, changes)
  tab
}

// The sample job on the shop clock, only just roughed and with its gauge unchecked.
pub fn start_warm(changes: [(Str, Str)] = []) -> BrowserTab {
  tab = sample_form(changes)
  tab.click("Start on the shop clock")
  tab
}

// The same on the practice clock.
pub fn rehearse(changes: [(Str, Str)]) -> BrowserTab {
  tab = sample_form(changes)
  tab.click("Rehearse on the practice clock")
  tab
}

// The sample job on the shop clock, roughed at 8:15 and with its gauge checked at 9:00.
pub fn start_in_the_shop(
  changes: [(Str, Str)] = [],
  allows_for_spring: Bool = false,
) -> BrowserTab {
  tab = sample_form([("Time since the last cut", "45")] + changes)
  if allows_for_spring { tab.click("Allow for spring") }
  tab.click("Start on the shop clock")
  check_gauge(tab, "52.000")
  tab
}

// The same, once all four points have been measured at this size.
pub fn measured_at(size: Str) -> BrowserTab {
  tab = start_in_the_shop()
  measure_all(tab, size)
  tab
}

// The same at 51.900, where the first cut is 0.019.
pub fn ready_to_cut() -> BrowserTab {
  tab = measured_at("51.900")
  expect tab.value("What you dialed") == "0.019"
  tab
}

pub fn check_gauge(tab: BrowserTab, shown: Str) {
  tab.type("Gauge in the reference", shown)
  tab.press("enter")
}

// The text of everything that matches a selector.
pub fn text(tab: BrowserTab, selector: Str) -> Text { tab.texts(css(selector)).join(" | ") }

// The same, with its times as plain as they'd be said.
pub fn said(tab: BrowserTab, selector: Str) -> Text {
  text(tab, selector).replace("\u{202f}", " ").replace(":00 AM", "")
}

pub fn due(tab: BrowserTab) -> Text { text(tab, "[aria-current=step] h2") }

// The operations that are open, whether they're due or were chosen.
pub fn open_operations(tab: BrowserTab) -> Text {
  ["check", "cut", "wait", "measure", "sign"]
    .filter(name => tab.is_visible(css("#op-{name} .body")))
    .join(" ")
}

// Enters readings one after another, wherever the sheet asks for them.
pub fn measure(tab: BrowserTab, sizes: Str) {
  for size in sizes.split(' ') {
    tab.type(css("#op-measure input"), size)
    tab.press("enter")
  }
}

// Enters one size at all four points.
pub fn measure_all(tab: BrowserTab, size: Str) { measure(tab, "{size} {size} {size} {size}") }

// He has his eyes on the gauge, so the keys go wherever the focus is.
pub fn type_without_looking(tab: BrowserTab, figure: Str) {
  for key in figure.chars { tab.press("{key}") }
  tab.press("enter")
}

pub fn ready_to_measure() -> BrowserTab {
  tab = open_practice()
  check_gauge(tab, "52.000")
  tab
}

pub fn cut(tab: BrowserTab, dialed: Str) {
  tab.type("What you dialed", dialed)
  tab.click("Cut done, start the wait")
}

pub fn late_cut(tab: BrowserTab, minutes: Str) {
  tab.type("Minutes since it ended", minutes)
  tab.click("Cut done, start the wait")
}

// What's in the cut's two fields, if its form is open.
pub fn cut_fields(tab: BrowserTab) -> (Text, Text)? {
  if not tab.is_visible("What you dialed") { return none }
  (tab.value("What you dialed"), tab.value("Minutes since it ended"))
}

pub fn refusal(tab: BrowserTab) -> Text { said(tab, "#op-cut [role=alert]") }

pub fn latest_cut(tab: BrowserTab) -> Text { text(tab, "#op-cut .standing") }

pub fn cut_times(tab: BrowserTab) -> Text { said(tab, ".cuts tbody tr > :nth-child(2)") }

pub fn amend(tab: BrowserTab, number: Int, dialed: Str) {
  field = "Really dialed for cut {number}"
  if not tab.is_visible(field) { tab.click("Was cut {number} entered wrongly?") }
  tab.type(field, dialed)
  tab.click("Correct the record")
}

pub fn sign(tab: BrowserTab, name: Str) {
  tab.type("Your name", name)
  tab.click("Sign and close the sheet")
}

// The check keeps the gauge current, however many waits there are.
pub fn cool_and_measure(tab: BrowserTab, size: Str) {
  wait(10m + 1s)
  tab.click("Check now")
  check_gauge(tab, "52.000")
  measure_all(tab, size)
}

// The next setting, and where it aims.
pub fn next_pass(tab: BrowserTab) -> Text {
  "{text(tab, ".setting b")} to {text(tab, ".aim").cut_text("reading at ").1 else "nowhere"}"
}

pub fn is_warned_of_unsaved(tab: BrowserTab) -> Bool { tab.is_visible(css(".unsaved")) }

// Readings that take three passes, with a little taper and ovality.
pub const rough = "51.895 51.893 51.891 51.889"
