import test_tabs { BrowserTab, css }
import ../machinist {
  amend, check_gauge, cool_and_measure, cut, due, measure, measure_all, next_pass, ready_to_measure,
  rough, sign, start_in_the_shop, text,
}

with test_tabs

const coarse_dial: List<(Str, Str)> = [("One division", "0.010")]
const with_indicator: List<(Str, Str)> = [("One division", "0.010"), ("Indicator step", "0.001")]

fn warnings(tab: BrowserTab) -> Text { text(tab, "#op-cut .alert") }

fn has_collar(tab: BrowserTab) -> Bool { tab.count(css(".suggestion svg")) > 0 }

test "the first setting is a third of the stock, on radius" {
  tab = ready_to_measure()
  measure(tab, rough)
  expect text(tab, ".suggestion .caption") == "Next: cut 1 of 3 planned"
  expect text(tab, ".setting") == "Advance 0.020 mm on radius"
  expect text(tab, ".aim")
    == "That's 20 divisions on from the last cut, or 0.040 mm on diameter. "
      + "It aims the largest reading at 51.935 mm."
  expect text(tab, ".suggestion text") == "10 | 15 | 20 | 25 | 30"
  expect tab.value("What you dialed") == "0.020" and text(tab, "#op-cut .suffix") == "mm on radius"
}

test "of two uneven passes, the first is both suggested and filled in" {
  tab = ready_to_measure()
  measure_all(tab, "51.917")
  expect text(tab, ".setting") == "Advance 0.025 mm on radius"
  expect tab.value("What you dialed") == "0.025"
}

test "with one end past the middle, he's left to choose a pass for himself" {
  tab = ready_to_measure()
  measure(tab, "52.020 52.020 51.998 51.998")
  expect text(tab, "#op-cut .alert").starts_with("No pass is suggested.")
  expect tab.value("What you dialed") == ""
  cut(tab, "0")
  expect due(tab) == "Let it cool"
}

test "a division that's heavier than the heaviest pass comes with a warning" {
  tab = start_in_the_shop([("One division", "0.050")])
  measure(tab, rough)
  expect text(tab, ".setting") == "Advance 0.050 mm on radius"
  expect text(tab, "#op-cut .alert")
    == "Even one division should take 0.100 mm on diameter, which is more than your heaviest pass "
      + "of 0.050 mm on diameter. Consider a finer advance, set with an indicator. | "
      + "This plan should leave the smallest reading at 51.989 mm, which is undersize."
}

test "a division that's just the heaviest pass isn't called too heavy" {
  tab = start_in_the_shop([("One division", "0.025")])
  measure(tab, rough)
  expect text(tab, ".setting") == "Advance 0.025 mm on radius"
  expect text(tab, "#op-cut .alert")
    == "This plan should leave the smallest reading at 51.989 mm, which is undersize."
}

test "the dial does the early passes, and the indicator the last" {
  set_time_limit(120s)
  tab = start_in_the_shop(with_indicator)
  measure_all(tab, "51.898")
  expect text(tab, ".setting") == "Advance 0.020 mm on radius" and warnings(tab) == ""
  expect text(tab, ".aim").starts_with("That's 2 divisions") and has_collar(tab)
  expect text(tab, ".reach") == ""
  cut(tab, "0.020")
  cool_and_measure(tab, "51.938")
  expect text(tab, ".setting") == "Advance 0.020 mm on radius" and warnings(tab) == ""
  cut(tab, "0.020")
  cool_and_measure(tab, "51.978")
  expect text(tab, ".setting") == "Advance 0.018 mm on radius with the indicator"
  expect text(tab, ".aim")
    == "Set it with the indicator, from where the tool was for the last cut. "
      + "That makes 0.036 mm on diameter. It aims the largest reading at 52.014 mm."
  expect tab.value("What you dialed") == "0.018" and not has_collar(tab)
}

test "where no division fits, there's only a pass if there's an indicator" {
  tab = start_in_the_shop(coarse_dial)
  measure_all(tab, "51.998")
  expect warnings(tab).starts_with("No pass is suggested.") and next_pass(tab) == " to nowhere"

  other = start_in_the_shop(with_indicator)
  measure_all(other, "51.998")
  expect text(other, ".setting") == "Advance 0.008 mm on radius with the indicator"
  expect next_pass(other) == "0.008 mm on radius to 52.014 mm."
}

test "an indicator's setting is in the dial's own sense" {
  tab = start_in_the_shop(with_indicator + [("The dial reads", "Diameter")])
  measure_all(tab, "51.998")
  expect text(tab, ".setting") == "Advance 0.017 mm on diameter with the indicator"
}

test "the indicator takes over from a division that's heavier than the heaviest pass" {
  tab = start_in_the_shop([("One division", "0.050"), ("Indicator step", "0.005")])
  measure(tab, "51.799 51.800 51.800 51.801")
  expect text(tab, ".setting") == "Advance 0.025 mm on radius with the indicator"
  expect text(tab, ".suggestion .caption") == "Next: cut 1 of 5 planned"
  expect next_pass(tab) == "0.025 mm on radius to 51.851 mm." and warnings(tab) == ""
}

test "when even the indicator is too coarse, he isn't told to use one" {
  tab = start_in_the_shop([("One division", "0.050"), ("Indicator step", "0.030")])
  measure_all(tab, "51.895")
  expect warnings(tab)
    == "Even one step of the indicator should take 0.060 mm on diameter, which is more than your "
      + "heaviest pass of 0.050 mm on diameter."
  tab.click("Measure now")
  measure(tab, "51.960")
  expect warnings(tab)
    == "No pass is suggested. Part of the bore is undersize, but one step of the indicator would "
      + "be too much for its largest reading. Consider a spring pass (dial 0), or a hone."
}

fn leaves(size: Str) -> Text {
  "This plan should leave the smallest reading at {size} mm, which is undersize."
}

test "a plan that should end undersize says so from its first pass" {
  tab = start_in_the_shop(coarse_dial)
  measure_all(tab, "51.898")
  expect text(tab, ".setting") == "Advance 0.020 mm on radius" and warnings(tab) == leaves("51.998")
}

test "a plan's end goes by the smallest reading, and one on the limit needs no warning" {
  tab = start_in_the_shop([("One division", "0.050")])
  measure(tab, "51.799 51.800 51.800 51.801")
  expect text(tab, ".setting") == "Advance 0.050 mm on radius"
  expect warnings(tab).starts_with("Even one division")
    and warnings(tab).ends_with(leaves("51.999"))
  tab.click("Measure now")
  measure(tab, "51.800")
  expect warnings(tab).ends_with("set with an indicator.")
}

test "once the indicator has taken over, a taper that it can't mend is warned of" {
  tab = start_in_the_shop(with_indicator)
  measure(tab, "51.990 51.990 51.970 51.970")
  expect next_pass(tab) == "0.012 mm on radius to 52.014 mm." and warnings(tab) == leaves("51.994")
}

const slender_bar: List<(Str, Str)> = [
  ("The dial reads", "Diameter"), ("One division", "0.002"), ("Heaviest pass", "0.200"),
]

fn is_spring_pass(tab: BrowserTab) -> Bool {
  text(tab, ".suggestion .caption").ends_with("a spring pass")
}

test "a slender bar is brought to size by spring passes" {
  set_time_limit(240s)
  tab = start_in_the_shop(slender_bar, allows_for_spring: true)
  measure_all(tab, "51.700")
  expect next_pass(tab) == "0.158 mm on diameter to 51.858 mm."
  cut(tab, "0.158")
  cool_and_measure(tab, "51.811")
  expect text(tab, ".reach") == "The reach is 51.858 mm, with 0.047 mm on diameter held in the bar."
  expect next_pass(tab) == "0.156 mm on diameter to 52.014 mm." and not is_spring_pass(tab)
  cut(tab, "0.156")
  cool_and_measure(tab, "51.953")
  expect next_pass(tab) == "0.000 mm on diameter to 52.014 mm." and is_spring_pass(tab)
  expect tab.value("What you dialed") == "0.000" and warnings(tab) == ""
  tab.click("Cut done, start the wait")
  expect due(tab) == "Let it cool"
  cool_and_measure(tab, "51.996")
  expect text(tab, ".reach") == "The reach is 52.014 mm, with 0.018 mm on diameter held in the bar."
  expect text(tab, ".suggestion .caption") == "Next: cut 4, a spring pass"
  tab.click("Cut done, start the wait")
  cool_and_measure(tab, "52.009")
  sign(tab, "R. Ode")
  expect text(tab, ".stamp") == "Accepted"
}

test "without the choice, the same bar has its setting raised" {
  set_time_limit(120s)
  tab = start_in_the_shop(slender_bar)
  measure_all(tab, "51.700")
  cut(tab, "0.158")
  cool_and_measure(tab, "51.811")
  expect next_pass(tab) == "0.146 mm on diameter to 51.914 mm."
}

test "a spring pass that takes nothing writes off backlash, unless it's in doubt" {
  set_time_limit(120s)
  is_doubted = each(false, true)
  tab = start_in_the_shop(allows_for_spring: true)
  measure_all(tab, "51.965")
  cut(tab, "0.025")
  cool_and_measure(tab, "51.985")
  all_held = "The reach is 52.015 mm, with 0.030 mm on diameter held in the bar."
  expect text(tab, ".reach") == all_held and is_spring_pass(tab)
  cut(tab, "0")
  if is_doubted {
    tab.click("Check now")
    check_gauge(tab, "52.003")
    check_gauge(tab, "52.000")
  }

  cool_and_measure(tab, "51.985")
  if is_doubted {
    expect text(tab, ".reach") == all_held and is_spring_pass(tab)
    expect next_pass(tab) == "0.000 mm on radius to 52.015 mm."
  } else {
    expect text(tab, ".reach") == "The reach is 51.985 mm, with no spring held in the bar."
    expect next_pass(tab) == "0.015 mm on radius to 52.015 mm."
  }
}

fn could_end_at(ending: Str) -> Text {
  "No pass is suggested. The reach is beyond the middle of the tolerance. "
    + "A spring pass could end at {ending}."
}

test "with the reach beyond the middle, he's only told where a spring pass could end" {
  set_time_limit(120s)
  tab = start_in_the_shop(allows_for_spring: true)
  measure_all(tab, "51.960")
  cut(tab, "0.030")
  cool_and_measure(tab, "51.995")
  expect warnings(tab) == could_end_at("52.020 mm, which is within the limits")
  expect text(tab, ".setting") == "" and tab.value("What you dialed") == ""
  amend(tab, 1, "0.035")
  expect warnings(tab) == could_end_at("52.030 mm, which is within the limits")
  amend(tab, 1, "0.040")
  expect warnings(tab) == could_end_at("52.040 mm, which is oversize")
  amend(tab, 1, "0.025")
  expect text(tab, ".reach").starts_with("The reach is 52.010 mm")
  expect next_pass(tab) == "0.002 mm on radius to 52.014 mm."
}

test "a bore that's on size can be signed, and he's warned if one more pass could scrap it" {
  set_time_limit(120s)
  tab = start_in_the_shop(allows_for_spring: true)
  measure_all(tab, "51.960")
  cut(tab, "0.040")
  cool_and_measure(tab, "52.005")
  expect due(tab) == "Sign off"
  tab.click("Record a cut")
  expect warnings(tab) == could_end_at("52.040 mm, which is oversize")
}

test "a spring pass waits until no step of the indicator fits" {
  set_time_limit(120s)
  (changes, setting, aim) = each(
    (with_indicator, "0.007 mm on radius with the indicator", "52.014"),
    (coarse_dial, "0.000 mm on radius", "52.000"),
  )

  tab = start_in_the_shop(changes, allows_for_spring: true)
  measure_all(tab, "51.960")
  cut(tab, "0.020")
  cool_and_measure(tab, "51.990")
  expect text(tab, ".reach").starts_with("The reach is 52.000 mm") and warnings(tab) == ""
  expect text(tab, ".setting") == "Advance {setting}" and next_pass(tab).ends_with("to {aim} mm.")
}

test "a spring pass that should leave the bore undersize says so" {
  set_time_limit(120s)
  tab = start_in_the_shop(coarse_dial, allows_for_spring: true)
  measure_all(tab, "51.960")
  cut(tab, "0.020")
  cool_and_measure(tab, "51.990")
  tab.click("Measure now")
  measure(tab, "51.987")
  expect is_spring_pass(tab) and warnings(tab) == leaves("51.997")
}
