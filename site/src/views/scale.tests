import test_tabs { css, wait }
import ../machinist {
  cool_and_measure, cut, measure, measure_all, ready_to_measure, start_in_the_shop, text,
}

with test_tabs

test "the scale shows what was measured, then what's planned" {
  tab = ready_to_measure()
  measure(tab, "51.917 51.910 51.912 51.912")
  expect text(tab, ".approach .scale-row span")
    == "As roughed | 51.917 | Cut 1 | (51.967) | Cut 2 | (52.015)"

  // The axis runs from 51.900 to 52.040.
  expect tab.attribute(css(".approach .spread"), "x1") == "7.1%"
  expect tab.attribute(css(".approach .spread"), "x2") == "12.1%"
  last_row = ".approach .line:nth-child(4)"
  expect tab.attribute(css("{last_row} .lower"), "x1") == "71.4%"
  expect tab.attribute(css("{last_row} .middle"), "x1") == "82.1%"
  expect tab.attribute(css("{last_row} .planned-aim"), "cx") == "82.1%"
  expect tab.attribute(css("{last_row} .upper"), "x1") == "92.8%"
}

test "only readings that count are on the scale" {
  tab = ready_to_measure()
  measure_all(tab, "51.975")
  cut(tab, "0.020")
  tab.click("Measure now")
  measure_all(tab, "52.025")
  expect text(tab, ".approach .scale-row span") == "As roughed | 51.975 | Cut 1 | —"
  wait(11s)
  measure(tab, "52.031 52.030 52.000 51.999")
  expect text(tab, ".close-up .scale-row .size") == "52.031 | 52.030 | 52.000 | 51.999"
  expect (tab.count(css(".close-up .over")), tab.count(css(".close-up .within"))) == (1, 2)
}

test "a long plan shows its first passes and its last" {
  tab = ready_to_measure()
  measure_all(tab, "51.515")
  expect text(tab, ".approach .scale-row span").ends_with("Cut 3 | (51.665) | Cut 10 | (52.015)")
}

test "the scale marks the reach, and a spring pass that's aimed at it" {
  set_time_limit(120s)
  tab = start_in_the_shop(allows_for_spring: true)
  measure_all(tab, "51.965")
  cut(tab, "0.025")
  expect text(tab, ".approach .scale-row span") == "As roughed | 51.965 | Cut 1 | —"
  cool_and_measure(tab, "51.985")
  expect text(tab, ".approach .scale-row span")
    == "As roughed | 51.965 | Cut 1 | 51.985 | Reach | (52.015) | Cut 2 | (52.015)"

  // The axis runs from 51.959 to 52.036.
  expect tab.attribute(css(".approach .held"), "x1") == "33.7%"
  expect tab.attribute(css(".approach .reach-mark"), "x1") == "72.7%"
}

test "a reach past the largest length that can be typed is still drawn" {
  tab = start_in_the_shop([("Cooling time", "1")], allows_for_spring: true)
  measure_all(tab, "51.965")
  cut(tab, "10000")
  tab.click("Record it anyway")
  wait(61s)
  measure_all(tab, "51.985")
  expect text(tab, ".approach .scale-row span").ends_with("Reach | (20051.965)")
  expect text(tab, "#op-cut .alert").ends_with("could end at 20051.965 mm, which is oversize.")
}
