// The text that sheets are saved as, which earlier builds wrote too.
import test_tabs { open_tab, wait }
import ./machinist { cut, text }
import ./rules/job { sample_job }

with test_tabs

test "sheets are read from the text that an earlier build would have saved" {
  sample = """
    \{"runs":[\{"id":1, "sheet":\{"job":\{"part":"Bearing housing", "drawing":"BH-6205 rev C",
    "unit":"millimeter", "limits":\{"lower":52000, "upper":52030}, "cooling_minutes":10,
    "dial":\{"sense":"radius", "division":1}, "heaviest_pass":50,
    "gauge":\{"name":"Bore gauge BG-14", "reference":52000, "allowed_error":2,
    "check_minutes":30}}, "entries":[\{"at":"2027-01-08T10:05:03.604Z",
    "event":"roughing"}, \{"at":"2027-01-08T10:50:04.044Z", "event":\{"check":52000}},
    \{"at":"2027-01-08T10:50:04.046Z", "event":\{"reading":["front_0", 51975]}},
    \{"at":"2027-01-08T10:50:04.391Z", "event":\{"reading":["front_90", 51975]}},
    \{"at":"2027-01-08T10:50:04.719Z", "event":\{"reading":["back_0", 51975]}},
    \{"at":"2027-01-08T10:50:05.048Z", "event":\{"reading":["back_90", 51975]}},
    \{"at":"2027-01-08T10:50:05.734Z", "event":\{"cut":20}}]}, "clock":"shop"}],
    "next_id":2}
    """

  saved = read(sample) else panic("it has to be read")
  expect (saved.runs.size, saved.next_id) == (1, 2) and saved.needs_seal_from is none
  expect saved.runs[0].sheet.job == sample_job and not saved.runs[0].is_practice()
  expect saved.runs[0].sheet.entries[5..].map(entry => entry.event)
    == [:reading(:back_90, 51_975), :cut(20)]
}

// An open sheet, just as it was saved before a job could allow for spring or an indicator.
const sheet_with_no_choices = """
  \{"runs":[\{"id":1,"sheet":\{"job":\{"part":"Bearing housing","drawing":"BH-6205 rev C",
  "unit":"millimeter","limits":\{"lower":52000,"upper":52030},"cooling_minutes":10,
  "dial":\{"sense":"radius","division":1},"heaviest_pass":50,"gauge":\{"name":"Bore gauge BG-14",
  "reference":52000,"allowed_error":2,"check_minutes":30}},"entries":[
  \{"at":"2027-03-01T08:15:00.000252Z","event":"roughing"},
  \{"at":"2027-03-01T09:00:00.000252Z","event":\{"check":52000}},
  \{"at":"2027-03-01T09:00:00.000252Z","event":\{"reading":["front_0",51895]}},
  \{"at":"2027-03-01T09:00:00.000252Z","event":\{"reading":["front_90",51893]}},
  \{"at":"2027-03-01T09:00:00.000252Z","event":\{"reading":["back_0",51891]}},
  \{"at":"2027-03-01T09:00:00.000252Z","event":\{"reading":["back_90",51889]}},
  \{"at":"2027-03-01T09:00:00.000252Z","event":\{"cut":25}},
  \{"at":"2027-03-01T09:10:01.000252Z","event":\{"reading":["front_0",51935]}},
  \{"at":"2027-03-01T09:10:01.000252Z","event":\{"reading":["front_90",51933]}},
  \{"at":"2027-03-01T09:10:01.000252Z","event":\{"reading":["back_0",51931]}},
  \{"at":"2027-03-01T09:10:01.000252Z","event":\{"reading":["back_90",51929]}}
  ]},"clock":"shop"}],"next_id":2,"needs_seal_from":1}
  """

test "a sheet from before the two choices has neither, and suggests what it did" {
  tab = open_tab("/?sheet=1")
  wait(11m)
  tab.store(:unsent, "close-bore", sheet_with_no_choices, is_heard: false)
  tab.store(:unsent, "close-bore-seals/1/intact", "", is_heard: false)
  tab.reload()
  expect text(tab, ".title-block dt").ends_with("| One dial division")
  expect text(tab, ".setting") == "Advance 0.025 mm on radius"
  expect text(tab, ".aim").ends_with("It aims the largest reading at 51.975 mm.")
}

test "a sheet with neither choice is saved just as it was before them" {
  expect read(sheet_with_no_choices).map(write) == sheet_with_no_choices.replace("\n", "")
}

test "a saved indicator step is only read if it's less than a division" {
  (step, readable) = each((0, 0), (9, 1), (10, 0))
  edited = sheet_with_no_choices
    .replace(`"division":1`, `"division":10`)
    .replace(`"heaviest_pass"`, `"indicator_step":` + "{step}" + `,"heaviest_pass"`)
  expect read(edited)?.runs.size == readable
}

test "an amendment is saved under the name that it always had" {
  stored = sheet_with_no_choices
    .replace("\n", "")
    .replace(`]},"clock"`, `,{"at":"2027-03-01T09:11:00.000Z","event":{"correction":20}}]},"clock"`)
  saved = read(stored) else panic("it has to be read")
  expect saved.runs[0].sheet.entries.last()?.event == :amendment(20) and write(saved) == stored
}
