// These fill Chromium's real storage, where a sheet may fit though its seal doesn't.
import test_tabs { BrowserTab, css, open_tab, wait }
import ./machinist { check_gauge, cut, is_warned_of_unsaved, sample_form, start_in_the_shop, text }

with test_tabs

const quota = 5 * 1024 * 1024

// Leaves a few hundred characters. The keys, and what Stet itself keeps, take the rest.
fn nearly_fill(tab: BrowserTab) {
  used = tab.stored(:unsent, "close-bore")?.size else 0
  tab.store(:device, "ballast", "x".repeat(quota - used - 1_600))
  tab.store(:device, "filler", "x".repeat(1_000))
}

// Frees less than a seal takes, and waits for the page to try again.
fn make_a_little_room(tab: BrowserTab) {
  filler = tab.stored(:device, "filler") else panic("storage was filled first")
  tab.store(:device, "filler", "x".repeat(filler.size - 30))
  wait(2.1s)
}

test "a sheet that only just fitted still knows when it has lost a cut" {
  set_time_limit(180s)
  tab = sample_form([("Part", "Housing ".repeat(15))])
  nearly_fill(tab)
  tab.click("Start on the shop clock")
  expect is_warned_of_unsaved(tab)
  while tab.stored(:unsent, "close-bore") is none { make_a_little_room(tab) }
  tab.click("Record a cut")
  cut(tab, "0.020")
  tab.reload()
  expect tab.is_visible("Entries are missing")
}

test "an entry that's saved in the room its seal left isn't called lost" {
  set_time_limit(180s)
  tab = start_in_the_shop()
  nearly_fill(tab)
  while not is_warned_of_unsaved(tab) {
    tab.press_in("Check now", "enter")
    check_gauge(tab, "52.000")
  }

  wait(2.1s)
  while is_warned_of_unsaved(tab) { make_a_little_room(tab) }
  expect not tab.is_visible("Entries are missing")
  tab.reload()
  expect not tab.is_visible("Entries are missing")
}

test "however little room there is, another tab sees every entry or none of the sheet" {
  set_time_limit(300s)
  steps_between_entries = each(3, 4)
  tab = sample_form([("Part", "Housing ".repeat(15))])
  nearly_fill(tab)
  tab.click("Start on the shop clock")
  other = open_tab("/?sheet=1")
  for step in 1..=18 {
    make_a_little_room(tab)
    if step % steps_between_entries == 0 { check_gauge(tab, "52.0{step + 10}") }
    expect tab.is_visible(css(".operations"))
    if other.is_visible(css(".operations")) or not is_warned_of_unsaved(tab) {
      expect text(other, "#op-check .standing") == text(tab, "#op-check .standing")
    }
  }

  expect not is_warned_of_unsaved(tab)
}
