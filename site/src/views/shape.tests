import test_tabs { css }
import ../machinist { cut, measure, measure_all, ready_to_measure, text }

with test_tabs

test "the worse taper and the worse ovality are drawn from their own readings" {
  tab = ready_to_measure()
  measure(tab, "51.900 51.902 51.910 51.918")
  expect text(tab, ".taper figcaption > *")
    == "Taper 0.016 mm | Larger at the back | Over half the tolerance"
  expect text(tab, ".taper text") == "Front 90° | 51.902 | Back 90° | 51.918"
  expect tab.attribute(css(".taper .measured"), "d") == "M-55 -27V27M55 -41V41"
  expect text(tab, ".ovality figcaption > *") == "Ovality 0.008 mm | Larger at 90°"
  expect text(tab, ".ovality text") == "Back 0° | 51.910 | Back 90° | 51.918"
  expect tab.attribute(css("ellipse"), "rx") == "43" and tab.attribute(css("ellipse"), "ry") == "37"
}

test "after a cut, the shape says which survey it's from" {
  tab = ready_to_measure()
  measure_all(tab, "51.900")
  cut(tab, "0.020")
  expect tab.is_visible("Shape as roughed, exaggerated")
  expect text(tab, ".taper figcaption > *") == "Taper 0.000 mm | None measured"
}
