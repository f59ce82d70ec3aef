// The steps that page tests share.
import test_tabs { BrowserTab, css, open_tab }

pub fn open_practice() -> BrowserTab {
  tab = open_tab("/")
  tab.click("Practice on the sample job")
  tab
}

pub fn check_gauge(tab: BrowserTab, shown: Str) {
  tab.type("Gauge in the reference", shown)
  tab.press("enter")
}

// The text of everything that matches a selector.
pub fn text(tab: BrowserTab, selector: Str) -> Text { tab.texts(css(selector)).join(" | ") }

pub fn due(tab: BrowserTab) -> Text { text(tab, "[aria-current=step] h2") }
