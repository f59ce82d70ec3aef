// How the next setting is corrected, and what the page says of that.
import test_tabs { wait }
import ../machinist {
  amend, check_gauge, cool_and_measure, cut, latest_cut, measure, measure_all, measured_at,
  next_pass, ready_to_measure, rough, start_in_the_shop, text,
}

with test_tabs

test "the next setting is corrected by what came off" {
  tab = ready_to_measure()
  measure(tab, rough)
  cut(tab, "0.025")
  expect latest_cut(tab) == "Cut 1: dialed 0.025 mm on radius"
  wait(11s)

  // Of 0.050, 0.040 came off. The 0.080 that's left takes two passes, each dialed at 0.050.
  measure(tab, "51.935 51.933 51.931 51.929")
  expect text(tab, ".setting") == "Advance 0.025 mm on radius"
  expect text(tab, ".comparison")
    == "Cut 1: you dialed 0.050 mm on diameter, and 0.040 mm came off. "
      + "This setting is raised by about 25% to suit."
}

test "a slip in what was dialed is noticed, and can be amended without a new wait" {
  tab = ready_to_measure()
  measure(tab, rough)
  cut(tab, "0.010")
  wait(11s)
  measure(tab, "51.935 51.933 51.931 51.929")
  expect text(tab, ".setting") == "Advance 0.010 mm on radius"
  expect text(tab, "#op-cut .alert").starts_with("Far more came off than was dialed.")
  expect text(tab, ".comparison").ends_with("lowered by about 50% to suit.")
  amend(tab, 1, "0.020")
  expect text(tab, ".setting") == "Advance 0.020 mm on radius" and text(tab, "#op-cut .alert") == ""
}

test "a cut that took far too little is queried, and raises the next setting by only half" {
  tab = ready_to_measure()
  measure_all(tab, "51.975")
  cut(tab, "0.020")
  wait(11s)
  measure_all(tab, "51.995")
  expect text(tab, ".setting") == "Advance 0.015 mm on radius"
  expect text(tab, ".comparison").ends_with("raised by about 50% to suit.")
  expect text(tab, "#op-cut .alert").starts_with("Far less came off than was dialed.")
}

test "a comparison that's in doubt still lowers the setting, and keeps its warning" {
  set_time_limit(120s)
  tab = ready_to_measure()
  measure_all(tab, "51.895")
  cut(tab, "0.020")
  tab.click("Check now")
  check_gauge(tab, "52.003")
  check_gauge(tab, "52.000")
  wait(11s)
  measure_all(tab, "51.975")
  expect text(tab, ".setting") == "Advance 0.010 mm on radius"
  expect text(tab, ".comparison").contains("by about 50% to suit. Those figures are in doubt")
  expect text(tab, "#op-cut .alert").starts_with("Far more came off than was dialed.")
}

test "a skim after a cut that took double doesn't raise the setting" {
  set_time_limit(120s)
  tab = measured_at("51.895")
  cut(tab, "0.020")
  cool_and_measure(tab, "51.975")
  cut(tab, "0.001")
  cool_and_measure(tab, "51.976")
  expect next_pass(tab) == "0.009 mm on radius to 52.012 mm."
  expect text(tab, ".comparison")
    == "Cut 1: you dialed 0.040 mm on diameter, and 0.080 mm came off. "
      + "This setting is lowered by about 50% to suit. Cut 2 was too light to go by."
  expect text(tab, "#op-cut .alert").starts_with("Far more came off than was dialed.")
  expect text(tab, ".cuts tbody tr > :nth-child(5)") == "— | 0.080 | 0.001"
}

test "a cut under a quarter of the heaviest pass is passed over, and one of just a quarter isn't" {
  set_time_limit(120s)
  (heaviest, pass, planned, comparison) = each(
    (
      "0.050",
      "0.023 mm on radius to 52.015 mm.",
      "Next: cut 2 of 2 planned",
      "There's no reliably measured cut to go by yet, so this setting takes the dial at its word. "
        + "Cut 1 was too light to go by.",
    ),
    (
      "0.048",
      "0.015 mm on radius to 51.992 mm.",
      "Next: cut 2 of 3 planned",
      "Cut 1: you dialed 0.012 mm on diameter, and 0.009 mm came off. "
        + "This setting is raised by about 33% to suit.",
    ),
  )

  tab = start_in_the_shop([("Heaviest pass", heaviest)])
  measure_all(tab, "51.960")
  cut(tab, "0.006")
  cool_and_measure(tab, "51.969")
  expect next_pass(tab) == pass and text(tab, ".suggestion .caption") == planned
  expect text(tab, ".comparison") == comparison
}

test "a light cut that took more lowers the setting, until there's a reliable one" {
  set_time_limit(180s)
  tab = measured_at("51.900")
  cut(tab, "0.020")
  cool_and_measure(tab, "51.940")
  cut(tab, "0.005")
  cool_and_measure(tab, "51.955")
  by_cut_2 = "Cut 2: you dialed 0.010 mm on diameter, and 0.015 mm came off. "
    + "This setting is lowered by about 33% to suit."
  expect next_pass(tab) == "0.010 mm on radius to 51.985 mm."
  expect text(tab, ".comparison") == by_cut_2

  cut(tab, "0.001")
  cool_and_measure(tab, "51.956")
  expect next_pass(tab) == "0.010 mm on radius to 51.986 mm."
  expect text(tab, ".comparison") == "{by_cut_2} Cut 3 was too light to go by."

  cut(tab, "0.010")
  cool_and_measure(tab, "51.976")
  expect next_pass(tab) == "0.019 mm on radius to 52.014 mm."
  expect text(tab, ".comparison")
    == "Cut 4: you dialed 0.020 mm on diameter, and 0.020 mm came off. "
      + "This setting needs no correction."
}

test "cuts that are compared together are light or not by their sum" {
  set_time_limit(120s)
  (dialed, size, pass, ending) = each(
    ("0.004", "51.972", "0.014 mm on radius to 51.993 mm.", "raised by about 33% to suit."),
    ("0.003", "51.969", "0.023 mm on radius to 52.015 mm.", "together were too light to go by."),
  )

  tab = measured_at("51.960")
  cut(tab, dialed)
  tab.click("Record a cut")
  cut(tab, dialed)
  cool_and_measure(tab, size)
  expect next_pass(tab) == pass
  expect text(tab, ".comparison").contains("Cuts 1 to 2 together")
  expect text(tab, ".comparison").ends_with(ending)
}

test "a doubted cut still guides after a skim" {
  set_time_limit(180s)
  tab = measured_at("51.900")
  cut(tab, "0.020")
  cool_and_measure(tab, "51.940")
  cut(tab, "0.010")
  tab.click("Check now")
  check_gauge(tab, "52.003")
  check_gauge(tab, "52.000")
  cool_and_measure(tab, "51.970")
  cut(tab, "0.001")
  cool_and_measure(tab, "51.971")
  expect next_pass(tab) == "0.014 mm on radius to 52.013 mm."
  expect text(tab, ".comparison")
    == "Cut 2: you dialed 0.020 mm on diameter, and 0.030 mm came off. "
      + "This setting is lowered by about 33% to suit. Those figures are in doubt, but it's safer "
      + "to go by them than to ignore them. Cut 3 was too light to go by."
}

test "the spring that was held is left out of the correction, but not out of the table" {
  set_time_limit(120s)
  tab = start_in_the_shop(allows_for_spring: true)
  measure_all(tab, "51.900")
  expect text(tab, ".reach") == "The reach is 51.900 mm, with no spring held in the bar."
  cut(tab, "0.020")
  cool_and_measure(tab, "51.930")
  expect text(tab, ".reach") == "The reach is 51.940 mm, with 0.010 mm on diameter held in the bar."
  expect next_pass(tab) == "0.019 mm on radius to 51.978 mm."
  expect text(tab, ".comparison")
    == "Cut 1: you dialed 0.040 mm on diameter, and 0.030 mm came off. "
      + "This setting isn't raised, since the bar may give the rest back."

  cut(tab, "0.020")
  cool_and_measure(tab, "51.990")
  expect text(tab, ".cuts tbody tr > :nth-child(5)") == "— | 0.030 | 0.060"
  expect next_pass(tab) == "0.010 mm on radius to 52.015 mm."
  expect text(tab, ".comparison")
    == "Cut 2: you dialed 0.040 mm on diameter, and 0.060 mm came off. Less the 0.010 mm of spring "
      + "that was held before, that's 0.050 mm. This setting is lowered by about 20% to suit."
}

test "spring that came back is no reason to suspect the dial" {
  (removed, start) = each((40, ""), (25, ""), (11, "Far less"), (52, "Far more"))
  comparison = Comparison {
    first_cut: 2,
    last_cut: 2,
    dialed: 20,
    removed,
    held_before: 20,
    is_light: false,
    doubt: none,
  }

  expect (suspicion(comparison) else "").first_bytes(8) == start
}
