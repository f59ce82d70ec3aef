// Everything that was entered, including the readings that didn't count.
import fields
import extra/data_table
import ../rules/history
import ../rules/job { Job }
import ../rules/journal { Entry, Reading }
import ../rules/length { Length }
import ../rules/sheet { Sheet }
import ../rules/survey { Point }
import ./cuts_table { all_rows }
import ./status { reading_status }
import ./words

data JournalRow { number: Int, time: Text, entry: Text, figure: Text, remark: Text }
JournalRow is fields.Fields

pub view JournalTable(sheet: Sheet, title: Str) {
  live rows = List.filled_by(sheet.entries.size, index => journal_row(sheet, index))
  live columns = [
    data_table.column("entry", "Entry", sortable: false),
    data_table.column("time", "Time", sortable: false),
    data_table.column("figure", "Figure", sortable: false),
    data_table.column("remark", "Remark", sortable: false),
  ]
  live table = data_table.table(@rows, row => "{row.number}", @columns, all_rows)

  <section class="panel journal">
    <h2 class="caption">{title}</h2>
    <data_table.Table table={@table} label="Journal" cards={false}/>
  </section>
}

fn journal_row(sheet: Sheet, index: Size) -> JournalRow {
  job = sheet.job
  cut = sheet.entries[..index + 1].count(earlier => earlier.event is :cut(_))
  described: (Text, Text, Text) = match sheet.entries[index].event {
    :roughing => ("Last roughing cut", "", "")
    :check(shown) => ("Gauge check", job.unit.show(shown), check_remark(job, shown))
    :cut(dialed) => (
      "Cut {cut}",
      job.dial.setting(dialed).show(job.unit),
      cut_remark(sheet, sheet.entries[index], dialed),
    )
    :amendment(dialed) => ("Cut {cut} corrected", job.dial.setting(dialed).show(job.unit), "")
    :reading(point, size) =>
      (point.label, job.unit.show(size), reading_remark(sheet, index, point, size))
    :gap => ("Entries lost", "", "The browser couldn't save them")
  }

  (entry, figure, remark) = described
  time = words.when(sheet.entries[index].at, sheet.entries[0].at)
  JournalRow { number: index, time, entry, figure, remark }
}

fn cut_remark(sheet: Sheet, cut: Entry, dialed: Length) -> Text {
  entered_at = cut.entered_at else return if dialed == 0 { "Spring pass" } else { "" }
  start = sheet.entries[0].at
  times = "Ended at {words.when(cut.at, start)}, entered at {words.when(entered_at, start)}"
  if dialed == 0 { "Spring pass. {times}" } else { times }
}

fn check_remark(job: Job, shown: Length) -> Text {
  verdict = if job.gauge.passes(shown) { "Good" } else { "Failed" }
  "{verdict}, error {job.unit.signed(shown - job.gauge.reference)}"
}

// A reading is judged as things stood just before the next cut.
fn reading_remark(sheet: Sheet, index: Size, point: Point, size: Length) -> Text {
  entries = sheet.entries[..history.end_of_stage(sheet.entries, index)]
  reading = Reading { size, standing: journal.standing(sheet.job, entries, index) }
  verdict = reading_status(sheet.job, reading).text
  was_retaken = entries[index + 1..].any(later => later.event is :reading(at, _) and at == point)
  if was_retaken { "{verdict} (retaken)" } else { verdict }
}
