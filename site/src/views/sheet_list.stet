// The sheets that are saved in this browser, newest first.
import fields
import icons { Icon }
import locale
import extra/data_table
import widgets/dialog
import ../clock
import ../desk
import ../losses
import ../rules/procedure
import ../rules/run { Run }
import ./cuts_table { all_rows }
import ./words

data SheetRow { id: Int, part: Text, limits: Text, roughed: Text, state: Text, is_practice: Bool }
SheetRow is fields.Fields

pub view SheetList() {
  live rows = desk.runs.reversed().map(run => sheet_row(run, clock.now))
  live columns = [
    data_table.column("part", "Part", sortable: false),
    data_table.column("limits", "Limits", sortable: false),
    data_table.column("roughed", "Roughed", sortable: false),
    data_table.column("state", "State", sortable: false),
    data_table.actions_column("Actions", width: 170),
  ]
  live table = data_table.table(@rows, row => "{row.id}", @columns, all_rows)

  <section class="paper panel sheets">
    <h2 class="caption">"Your sheets, kept in this browser"</h2>
    <data_table.Table table={@table} label="Your sheets">
      view cell(row, field) {
        match field {
          "part" => {
            <a href="?sheet={row.id}">"No. {row.id}, {row.part}"</a>
            if row.is_practice { " " <span class="badge warning">"Practice"</span> }
          }
          "actions" => <Actions row={row}/>
          else => "{@table.cell_text(row, field)}"
        }
      }
    </data_table.Table>
    <dialog.ConfirmDialog/>
  </section>
}

pub view UnreadableNotice() {
  count = desk.unreadable_sheets

  if count > 0 {
    <p class="alert danger unreadable" role="alert">
      "{count.with_noun("saved sheet", "saved sheets")} can't be read. "
      if count == 1 { "It's kept as it is" } else { "They're kept as they are" }
      ", but can't be shown."
    </p>
  }
}

view Actions(row: SheetRow) {
  <a class="button ghost small" href="?job={row.id}" aria-label="Next part like sheet {row.id}">
    "Next part"
  </a>
  <button
    class="ghost small icon"
    aria-label="Delete sheet {row.id}"
    on.click={await delete(row.id)}
  >
    <Icon name={icons.trash}/>
  </button>
}

fn delete(id: Int) {
  detail = "Its journal and its inspection record go with it, and can't be brought back."
  if await dialog.confirm(
    "Delete sheet no. {id}?",
    detail,
    accept: "Delete",
    is_destructive: true,
  ) {
    desk.delete(id)
  }
}

fn sheet_row(run: Run, real: Moment) -> SheetRow {
  SheetRow {
    id: run.id,
    part: run.sheet.job.part,
    limits: words.limits(run.sheet.job),
    roughed: locale.date_time(run.sheet.entries[0].at),
    state: state(run, run.time(real)),
    is_practice: run.is_practice(),
  }
}

fn state(run: Run, now: Moment) -> Text {
  if losses.is_shut(run) { return "Entries are missing" }
  if run.sheet.is_signed() { return "Signed off" }
  if procedure.finding(run.sheet) is :oversize { return "Oversize" }
  match procedure.due_operation(run.sheet, now) {
    :wait => "Cooling, {words.countdown(run.sheet.wait_left(now))} left"
    due => "Next: {due.title.lower_ascii()}"
  }
}
