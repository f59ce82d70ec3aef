import test_tabs { css, wait }
import ../machinist {
  check_gauge, cut, measure, measure_all, open_practice, ready_to_measure, sign, start_in_the_shop,
  text,
}

with test_tabs

test "signing opens the record, which has the final readings and all that led to them" {
  tab = open_practice()
  check_gauge(tab, "52.001")
  measure_all(tab, "51.975")
  cut(tab, "0.020")
  tab.click("Measure now")
  measure(tab, "52.029")
  wait(11s)
  measure(tab, "52.013 52.012 52.010 52.016")
  sign(tab, "R. Ode")
  expect text(tab, ".stamp") == "Accepted" and tab.is_visible("R. Ode")
  expect text(tab, ".finals .figure") == "52.016 mm | 52.013 mm | 52.012 mm | 52.010 mm"
  expect text(tab, "figcaption b") == "Taper 0.004 mm | Ovality 0.003 mm"
  expect tab.count(css(".journal tbody tr")) == 12

  rows = [2, 3, 7, 8, 12].map(
    row => text(tab, ".journal tbody tr:nth-child({row}) > :not(:nth-child(2))")
  )
  expect rows == [
    "Gauge check | 52.001 mm | Good, error +0.001",
    "Front 0° | 51.975 mm | 0.025 undersize",
    "Cut 1 | 0.020 mm on radius | ",
    "Front 0° | 52.029 mm | Warm: doesn't count (retaken)",
    "Front 0° | 52.016 mm | Within limits",
  ]
}

test "the record's times say when each entry was made, and when the sheet was signed" {
  tab = start_in_the_shop()
  wait(2s)
  measure_all(tab, "52.010")
  wait(1m)
  sign(tab, "R. Ode")
  times = tab.texts(css(".journal tbody tr > :nth-child(2)")).map(time => time.first_bytes(7))
  expect times.join(" ") == "8:15:00 9:00:00 9:00:02 9:00:02 9:00:02 9:00:02"
  [roughed, _, signed] = tab.texts(css(".verdict dd")) else panic("the verdict has three facts")
  expect roughed.contains("8:15") and signed.contains("9:01")
}

test "an unfinished record says so, and so does a scrapped one" {
  tab = ready_to_measure()
  tab.click("Inspection record")
  expect text(tab, ".stamp") == "Not signed off" and text(tab, ".finals .figure") == "— | — | — | —"
  tab.click("Process sheet")
  measure(tab, "52.031 52.020 52.020 52.020")
  tab.click("Inspection record")
  expect text(tab, ".stamp") == "Hold: oversize"
}

test "on paper, the controls go and the practice notice stays" {
  tab = ready_to_measure()
  tab.click("Inspection record")
  tab.click("Print")
  tab.set_printing(true)
  expect not tab.is_visible("Print") and tab.texts(css(".practice-notice")).size == 2
}
