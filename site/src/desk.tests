// The page's clock ticks once a second, starting from the latest entry. These act between ticks.
import test_tabs { css, open_tab, wait }
import ./machinist {
  check_gauge, cut, due, latest_cut, measure, measure_all, measured_at, sample_form,
  start_in_the_shop, text,
}
import ./rules/job { sample_job }

with test_tabs

test "a cut between two ticks gets its whole wait" {
  set_time_limit(120s)
  tab = start_in_the_shop([("Cooling time", "1")])
  measure_all(tab, "51.975")
  wait(900ms)
  cut(tab, "0.020")
  tab.click("Check now")
  wait(59.9s)

  // The check brings the page's time up to date, a tenth of a second before the wait ends.
  check_gauge(tab, "52.000")
  expect due(tab) == "Let it cool"
  wait(1.1s)
  expect due(tab) == "Measure"
}

test "a sheet that's opened between two ticks gets its whole first wait" {
  tab = sample_form([("Cooling time", "1")])
  wait(900ms)
  tab.click("Start on the shop clock")
  wait(59.9s)
  check_gauge(tab, "52.000")
  expect due(tab) == "Let it cool"
  wait(1.1s)
  expect due(tab) == "Measure"
}

test "a reading doesn't count once the gauge check has been lapsed for a tick" {
  tab = start_in_the_shop([("A check lasts", "1")])
  wait(59.9s)
  measure(tab, "52.010")
  wait(1.1s)
  tab.click("Measure now")
  measure(tab, "52.010")
  expect tab.texts(css(".point small"))[..2] == ["Within limits", "No gauge check: doesn't count"]
}

test "a tab that slept through another's cut can't sign the sheet" {
  tab = measured_at("52.010")
  uncut = tab.stored(:unsent, "close-bore")
  tab.click("Record a cut")
  cut(tab, "0.005")
  with_cut = tab.stored(:unsent, "close-bore")

  tab.store(:unsent, "close-bore", uncut, is_heard: false)
  tab.reload()
  tab.store(:unsent, "close-bore", with_cut, is_heard: false)
  machinist.sign(tab, "R. Ode")
  expect due(tab) == "Let it cool"
  expect latest_cut(tab) == "Cut 1: dialed 0.005 mm on radius"
}

test "sheets are read from the text that an earlier build would have saved" {
  sample = """
    \{"runs":[\{"id":1, "sheet":\{"job":\{"part":"Bearing housing", "drawing":"BH-6205 rev C",
    "unit":"millimeter", "limits":\{"lower":52000, "upper":52030}, "cooling_minutes":10,
    "dial":\{"sense":"radius", "division":1}, "heaviest_pass":50,
    "gauge":\{"name":"Bore gauge BG-14", "reference":52000, "allowed_error":2,
    "check_minutes":30}}, "entries":[\{"at":"2027-01-08T10:05:03.604Z",
    "event":"roughing"}, \{"at":"2027-01-08T10:50:04.044Z", "event":\{"check":52000}},
    \{"at":"2027-01-08T10:50:04.046Z", "event":\{"reading":["front_0", 51975]}},
    \{"at":"2027-01-08T10:50:04.391Z", "event":\{"reading":["front_90", 51975]}},
    \{"at":"2027-01-08T10:50:04.719Z", "event":\{"reading":["back_0", 51975]}},
    \{"at":"2027-01-08T10:50:05.048Z", "event":\{"reading":["back_90", 51975]}},
    \{"at":"2027-01-08T10:50:05.734Z", "event":\{"cut":20}}]}, "clock":"shop"}],
    "next_id":2}
    """

  saved = filing.read(sample) else panic("it has to be read")
  expect (saved.runs.size, saved.next_id) == (1, 2) and saved.needs_seal_from is none
  expect saved.runs[0].sheet.job == sample_job and not saved.runs[0].is_practice()
  expect saved.runs[0].sheet.entries[5..].map(entry => entry.event)
    == [:reading(:back_90, 51_975), :cut(20)]
}

// An open sheet, just as it was saved before a job could allow for spring or an indicator.
const sheet_with_no_choices = """
  \{"runs":[\{"id":1,"sheet":\{"job":\{"part":"Bearing housing","drawing":"BH-6205 rev C",
  "unit":"millimeter","limits":\{"lower":52000,"upper":52030},"cooling_minutes":10,
  "dial":\{"sense":"radius","division":1},"heaviest_pass":50,"gauge":\{"name":"Bore gauge BG-14",
  "reference":52000,"allowed_error":2,"check_minutes":30}},"entries":[
  \{"at":"2027-03-01T08:15:00.000252Z","event":"roughing"},
  \{"at":"2027-03-01T09:00:00.000252Z","event":\{"check":52000}},
  \{"at":"2027-03-01T09:00:00.000252Z","event":\{"reading":["front_0",51895]}},
  \{"at":"2027-03-01T09:00:00.000252Z","event":\{"reading":["front_90",51893]}},
  \{"at":"2027-03-01T09:00:00.000252Z","event":\{"reading":["back_0",51891]}},
  \{"at":"2027-03-01T09:00:00.000252Z","event":\{"reading":["back_90",51889]}},
  \{"at":"2027-03-01T09:00:00.000252Z","event":\{"cut":25}},
  \{"at":"2027-03-01T09:10:01.000252Z","event":\{"reading":["front_0",51935]}},
  \{"at":"2027-03-01T09:10:01.000252Z","event":\{"reading":["front_90",51933]}},
  \{"at":"2027-03-01T09:10:01.000252Z","event":\{"reading":["back_0",51931]}},
  \{"at":"2027-03-01T09:10:01.000252Z","event":\{"reading":["back_90",51929]}}
  ]},"clock":"shop"}],"next_id":2,"needs_seal_from":1}
  """

test "a sheet from before the two choices has neither, and suggests what it did" {
  tab = open_tab("/?sheet=1")
  wait(11m)
  tab.store(:unsent, "close-bore", sheet_with_no_choices, is_heard: false)
  tab.store(:unsent, "close-bore-seals/1/intact", "", is_heard: false)
  tab.reload()
  expect text(tab, ".title-block dt").ends_with("| One dial division")
  expect text(tab, ".setting") == "Advance 0.025 mm on radius"
  expect text(tab, ".aim").ends_with("It aims the largest reading at 51.975 mm.")
}

test "a sheet with neither choice is saved just as it was before them" {
  expect filing.read(sheet_with_no_choices).map(filing.write)
    == sheet_with_no_choices.replace("\n", "")
}

test "a saved indicator step is only read if it's less than a division" {
  (step, readable) = each((0, 0), (9, 1), (10, 0))
  edited = sheet_with_no_choices
    .replace(`"division":1`, `"division":10`)
    .replace(`"heaviest_pass"`, `"indicator_step":` + "{step}" + `,"heaviest_pass"`)
  expect filing.read(edited)?.runs.size == readable
}
