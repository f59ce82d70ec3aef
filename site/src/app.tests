import test_tabs { BrowserTab, css, open_tab, wait }
import ./machinist {
  check_gauge, due, fill_in_the_sample, latest_cut, measure, measure_all, next_pass, open_practice,
  ready_to_measure, sign, text,
}

with test_tabs

test "the sample job opens at the gauge check, on a labeled practice clock" {
  tab = open_practice()
  expect tab.is_visible("Practice clock") and due(tab) == "Check the gauge"
  expect text(tab, ".title-block dd").split_text(" | ").list() == [
    "Ø 52.000 – 52.030 mm",
    "10 min after each cut",
    "0.050 mm on diameter",
    "52.000 ± 0.002 mm",
    "A check lasts 30 min",
    "0.001 mm on radius",
  ]
}

test "a gauge that's out holds the sheet until it's good" {
  tab = open_practice()
  check_gauge(tab, "52.003")
  expect text(tab, "#op-check .standing") == "Failed: it showed 52.003 mm"
  expect due(tab) == "Check the gauge"
  check_gauge(tab, "52.002")
  tab.reload()
  expect due(tab) == "Measure"
}

test "a figure that can't be read is explained, and an unlikely one is queried" {
  tab = open_practice()
  check_gauge(tab, "52.0001")
  expect text(tab, "form [role=alert]") == "Use at most 3 decimal places."
  check_gauge(tab, "0.001")
  check_gauge(tab, "0.002")
  expect text(tab, "#op-check .standing") == "Not checked yet"
  tab.click("Record it anyway")
  expect text(tab, "#op-check .standing") == "Failed: it showed 0.002 mm"
}

test "a link to a sheet from another browser leads home" {
  tab = open_tab("/?sheet=7")
  expect tab.is_visible("That sheet isn't here")
  tab.click("All sheets")
  expect tab.is_visible("Practice on the sample job")
}

test "the sample job goes from its first check to an accepted record, on a phone" {
  set_time_limit(120s)
  tab = open_practice()
  tab.resize(360, 740)
  var visited = List<Text>()
  while due(tab) != "Sign off" and visited.size < 20 {
    expect not tab.overflows_horizontally(css("html"))
    visited.push(text(tab, "[aria-current=step] .op-number"))
    match due(tab) {
      "Cut" => tab.click("Cut done, start the wait")
      "Let it cool" => wait(11s)
      "Measure" => for _ in 0..4 { tab.click("Use this figure") }
      else => tab.click("Use this figure")
    }
  }

  // The gauge check lapses during the third wait.
  expect visited.join(" ") == "10 40 20 30 40 20 30 40 20 30 10 40"
  sign(tab, "R. Ode")
  expect text(tab, ".stamp") == "Accepted" and not tab.overflows_horizontally(css("html"))
}

fn use_four_figures(tab: BrowserTab) -> Text {
  for _ in 0..4 { tab.click("Use this figure") }
  text(tab, "#op-measure .standing")
}

// This is the example in README.md, so change them together.
test "the practice part is finished by three suggested cuts" {
  set_time_limit(120s)
  tab = open_practice()
  expect text(tab, ".practice-gauge b") == "52.001"
  tab.click("Use this figure")
  expect use_four_figures(tab) == "All 4 count: 51.893, 51.885, 51.875, 51.867"
  expect next_pass(tab) == "0.021 mm on radius to 51.935 mm."
  expect text(tab, "#op-cut .alert").ends_with("which is undersize.")
  tab.click("Cut done, start the wait")
  expect text(tab, ".swelling") == "Right now the practice bore reads 0.015 mm too large."
  wait(11s)
  expect use_four_figures(tab) == "All 4 count: 51.922, 51.918, 51.914, 51.910"
  expect next_pass(tab) == "0.027 mm on radius to 51.969 mm."
  expect text(tab, ".comparison").ends_with("raised by about 17% to suit.")
  tab.click("Cut done, start the wait")
  wait(11s)
  expect use_four_figures(tab) == "All 4 count: 51.971, 51.969, 51.965, 51.963"
  expect next_pass(tab) == "0.023 mm on radius to 52.015 mm."
  expect text(tab, ".comparison").ends_with("raised by about 6% to suit.")
  tab.click("Cut done, start the wait")
  wait(11s)
  expect due(tab) == "Check the gauge"
  tab.click("Use this figure")
  expect use_four_figures(tab) == "All 4 count: 52.017, 52.015, 52.013, 52.011"
  expect due(tab) == "Sign off"
  sign(tab, "R. Ode")
  expect text(tab, ".stamp") == "Accepted" and tab.is_visible("Print")
}

test "the first screen and the form fit a phone" {
  tab = open_tab(each("/", "/?job=new"))
  tab.resize(360, 740)
  expect not tab.overflows_horizontally(css("html"))
}

test "a double click records one cut" {
  tab = ready_to_measure()
  measure_all(tab, "51.975")
  tab.double_click("Cut done, start the wait")
  expect latest_cut(tab) == "Cut 1: dialed 0.020 mm on radius"
}

test "a double click doesn't answer the query about an unlikely figure" {
  tab = open_practice()
  tab.type("Gauge in the reference", "0.001")
  tab.double_click("Record the check")
  expect text(tab, "#op-check .standing") == "Not checked yet"
  wait(1s)
  tab.click("Record it anyway")
  expect text(tab, "#op-check .standing") == "Failed: it showed 0.001 mm"
}

test "on any form, a double click records what a single click would" {
  set_time_limit(120s)
  (operation, opener, likely) = each(
    ("check", "Check now", "52.003"),
    ("cut", "Record a cut", "0.010"),
    ("measure", "Measure now", "52.010"),
  )

  is_likely = each(false, true)
  tab = open_practice()
  if tab.is_visible(opener) { tab.click(opener) }
  tab.type(css("#op-{operation} .input input"), if is_likely { likely } else { "20" })
  tab.double_click(css("#op-{operation} .primary"))
  tab.click("Inspection record")
  expect tab.count(css(".journal tbody tr")) == (if is_likely { 2 } else { 1 })
}

test "absurd readings that he insists on are still drawn" {
  tab = ready_to_measure()
  for size in ["0", "0", "0", each("0", "10000")] {
    measure(tab, size)
    tab.click("Record it anyway")
  }

  expect tab.count(css(".approach .needle")) == 1 and tab.count(css("ellipse")) == 1
}

test "fumbling with a sheet never breaks the page" {
  set_time_limit(120s)
  tab = ready_to_measure()
  (size, points) = each(("51.975", 2), ("51.975", 4), ("52.01", 4))
  for _ in 0..points { measure(tab, size) }
  tab.run_random_steps(40)
}

test "he's asked before he leaves exactly when that would lose something" {
  set_time_limit(120s)
  work = each("blank form", "filled form", "saved sheet", "unsaved sheet", "unsaved entry")
  is_reload = each(true, false)
  tab = open_tab("/?job=new")
  if work != "blank form" { fill_in_the_sample(tab) }
  if not work.ends_with("form") {
    tab.set_storage_full(work == "unsaved sheet")
    tab.click("Start on the shop clock")
    tab.set_storage_full(work != "saved sheet")
    check_gauge(tab, "52.000")
  }

  if is_reload { tab.reload() } else { tab.click(css(`a[href$="?"]`)) }

  // Unsaved entries outlast a link, which he has to follow to make room for them.
  would_lose = work == "filled form" or (is_reload and work.starts_with("unsaved"))
  expect tab.browser_messages().size == (if would_lose { 1 } else { 0 })
  expect tab.is_visible("Set up your own job") == (not is_reload and not would_lose)
}

test "any figure or name that's half typed outlasts a look at the record" {
  field = each(
    "Gauge in the reference",
    "What you dialed",
    "Minutes since it ended",
    "Reading at Front 0°",
    "Your name",
  )
  tab = ready_to_measure()
  measure_all(tab, "52.010")
  for opener in ["Check now", "Record a cut", "Measure now"] {
    if not tab.is_visible(field) { tab.click(opener) }
  }

  tab.type(field, "5")
  tab.click("Inspection record")
  tab.click("Process sheet")
  expect tab.value(field) == "5"
}
