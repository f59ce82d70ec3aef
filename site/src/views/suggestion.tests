import test_tabs { BrowserTab, css }
import ../machinist {
  cool_and_measure, cut, measure, measure_round, next_pass, start_in_the_shop, text,
}

with test_tabs

const coarse_dial: List<(Str, Str)> = [("One division", "0.010")]
const with_indicator: List<(Str, Str)> = [("One division", "0.010"), ("Indicator step", "0.001")]

fn warnings(tab: BrowserTab) -> Text { text(tab, "#op-cut .alert") }

fn has_collar(tab: BrowserTab) -> Bool { tab.count(css(".suggestion svg")) > 0 }

test "the dial does the early passes, and the indicator the last" {
  set_time_limit(120s)
  tab = start_in_the_shop(with_indicator)
  measure_round(tab, "51.898")
  expect text(tab, ".setting") == "Advance 0.020 mm on radius" and warnings(tab) == ""
  expect text(tab, ".aim").starts_with("That's 2 divisions") and has_collar(tab)
  expect text(tab, ".reach") == ""
  cut(tab, "0.020")
  cool_and_measure(tab, "51.938")
  expect text(tab, ".setting") == "Advance 0.020 mm on radius" and warnings(tab) == ""
  cut(tab, "0.020")
  cool_and_measure(tab, "51.978")
  expect text(tab, ".setting") == "Advance 0.018 mm on radius with the indicator"
  expect text(tab, ".aim")
    == "Set it with the indicator, that far on from the last cut, or 0.036 mm on diameter. "
      + "It aims the largest reading at 52.014 mm."
  expect tab.value("What you dialed") == "0.018" and not has_collar(tab)
}

test "where no division fits, there's only a pass if there's an indicator" {
  tab = start_in_the_shop(coarse_dial)
  measure_round(tab, "51.998")
  expect warnings(tab).starts_with("No pass is suggested.") and next_pass(tab) == " to nowhere"

  other = start_in_the_shop(with_indicator)
  measure_round(other, "51.998")
  expect text(other, ".setting") == "Advance 0.008 mm on radius with the indicator"
  expect next_pass(other) == "0.008 mm on radius to 52.014 mm."
}

test "an indicator's setting is in the dial's own sense" {
  tab = start_in_the_shop(with_indicator + [("The dial reads", "Diameter")])
  measure_round(tab, "51.998")
  expect text(tab, ".setting") == "Advance 0.017 mm on diameter with the indicator"
}

test "the indicator takes over from a division that's heavier than the heaviest pass" {
  tab = start_in_the_shop([("One division", "0.050"), ("Indicator step", "0.005")])
  measure(tab, "51.799 51.800 51.800 51.801")
  expect text(tab, ".setting") == "Advance 0.025 mm on radius with the indicator"
  expect text(tab, ".suggestion .caption") == "Next: cut 1 of 5 planned"
  expect next_pass(tab) == "0.025 mm on radius to 51.851 mm." and warnings(tab) == ""
}

test "when even the indicator is too coarse, he isn't told to use one" {
  tab = start_in_the_shop([("One division", "0.050"), ("Indicator step", "0.030")])
  measure_round(tab, "51.895")
  expect warnings(tab)
    == "Even one step of the indicator should take 0.060 mm on diameter, which is more than your "
      + "heaviest pass of 0.050 mm on diameter."
  tab.click("Measure now")
  measure(tab, "51.960")
  expect warnings(tab)
    == "No pass is suggested. Part of the bore is undersize, but one step of the indicator would "
      + "be too much for its largest reading. Consider a spring pass (dial 0), or a hone."
}

fn leaves(size: Str) -> Text {
  "This plan should leave the smallest reading at {size} mm, which is undersize."
}

test "a plan that should end undersize says so from its first pass" {
  tab = start_in_the_shop(coarse_dial)
  measure_round(tab, "51.898")
  expect text(tab, ".setting") == "Advance 0.020 mm on radius" and warnings(tab) == leaves("51.998")
}

test "a plan's end goes by the smallest reading, and one on the limit needs no warning" {
  tab = start_in_the_shop([("One division", "0.050")])
  measure(tab, "51.799 51.800 51.800 51.801")
  expect text(tab, ".setting") == "Advance 0.050 mm on radius"
  expect warnings(tab).starts_with("Even one division")
    and warnings(tab).ends_with(leaves("51.999"))
  tab.click("Measure now")
  measure(tab, "51.800")
  expect warnings(tab).ends_with("set with an indicator.")
}

test "once the indicator has taken over, a taper that it can't mend is warned of" {
  tab = start_in_the_shop(with_indicator)
  measure(tab, "51.990 51.990 51.970 51.970")
  expect next_pass(tab) == "0.012 mm on radius to 52.014 mm." and warnings(tab) == leaves("51.994")
}

test "the spring that was held is left out of the correction, but not out of the table" {
  set_time_limit(120s)
  tab = start_in_the_shop(allows_for_spring: true)
  measure_round(tab, "51.900")
  expect text(tab, ".reach") == "The reach is 51.900 mm, with no spring held in the bar."
  cut(tab, "0.020")
  cool_and_measure(tab, "51.930")
  expect text(tab, ".reach") == "The reach is 51.940 mm, with 0.010 mm on diameter held in the bar."
  expect next_pass(tab) == "0.019 mm on radius to 51.978 mm."
  expect text(tab, ".comparison")
    == "Cut 1: you dialed 0.040 mm on diameter, and 0.030 mm came off. "
      + "This setting isn't raised, since the bar may give the rest back."

  cut(tab, "0.020")
  cool_and_measure(tab, "51.990")
  expect text(tab, ".cuts tbody tr > :nth-child(5)") == "— | 0.030 | 0.060"
  expect next_pass(tab) == "0.010 mm on radius to 52.015 mm."
  expect text(tab, ".comparison")
    == "Cut 2: you dialed 0.040 mm on diameter, and 0.060 mm came off. Less the 0.010 mm of spring "
      + "that was held before, that's 0.050 mm. This setting is lowered by about 20% to suit."
}

test "spring that came back is no reason to suspect the dial" {
  (removed, start) = each((40, ""), (25, ""), (11, "Far less"), (52, "Far more"))
  outcome = Outcome {
    first_cut: 2,
    last_cut: 2,
    dialed: 20,
    removed,
    held_before: 20,
    is_light: false,
    doubt: none,
  }

  expect (suspicion(outcome) else "").first_bytes(8) == start
}
