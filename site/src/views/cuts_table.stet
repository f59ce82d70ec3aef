// Every cut, with what was dialed beside what came off.
import fields
import extra/data_table { Query }
import ../rules/history { Comparison, Stage }
import ../rules/length { Unit }
import ../rules/sheet { Sheet }
import ./words

// A record is read in order and printed whole, so its tables aren't sorted or paged.
pub const all_rows = Query { page_size: 1_000_000 }

data CutRow {
  cut: Text,
  time: Text,
  dialed: Text,
  asked: Text,
  removed: Text,
  difference: Text,
  mean: Text,
  taper: Text,
  ovality: Text,
}

CutRow is fields.Fields

pub view CutsTable(sheet: Sheet) {
  live rows = history.stages(sheet).map(stage => cut_row(sheet, stage))
  live columns = [
    data_table.column("cut", "Cut", sortable: false),
    data_table.column("time", "Time", sortable: false),
    data_table.column("dialed", "Dialed", sortable: false),
    figure_column("asked", "Ø dialed"),
    figure_column("removed", "Ø came off"),
    figure_column("difference", "Difference"),
    figure_column("mean", "Mean Ø"),
    figure_column("taper", "Taper"),
    figure_column("ovality", "Ovality"),
  ]
  live table = data_table.table(@rows, row => row.cut, @columns, all_rows)

  <section class="panel cuts">
    <h2 class="caption">"Record of cuts, in {sheet.job.unit.label}"</h2>
    <data_table.Table table={@table} label="Record of cuts"/>
  </section>
}

fn figure_column(field: Str, label: Str) -> data_table.Column {
  data_table.column(field, label, sortable: false, numeric: true)
}

fn cut_row(sheet: Sheet, stage: Stage) -> CutRow {
  unit = sheet.job.unit
  CutRow {
    cut: stage.title(),
    time: words.when(stage.cut_at, sheet.entries[0].at),
    dialed: stage.setting?.show(unit) else "—",
    asked: stage.comparison.map(comparison => asked(unit, comparison)) else "—",
    removed: stage.comparison.map(comparison => unit.figure(comparison.removed)) else "—",
    difference: stage.comparison.map(comparison => difference(unit, comparison)) else "—",
    mean: stage.survey.map(survey => unit.figure(survey.mean())) else "—",
    taper: stage.survey.map(survey => unit.figure(survey.taper().abs())) else "—",
    ovality: stage.survey.map(survey => unit.figure(survey.ovality().abs())) else "—",
  }
}

fn asked(unit: Unit, comparison: Comparison) -> Text {
  if comparison.first_cut == comparison.last_cut { return unit.figure(comparison.dialed) }
  "cuts {comparison.first_cut}–{comparison.last_cut}: {unit.figure(comparison.dialed)}"
}

fn difference(unit: Unit, comparison: Comparison) -> Text {
  match comparison.doubt {
    some(:failed_check) => "gauge failed"
    some(:gap) => "entries lost"
    none => unit.signed(comparison.removed - comparison.dialed)
  }
}
