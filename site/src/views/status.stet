// The line that says how each operation stands, whether or not it's open.
import ../rules/history
import ../rules/job { Job }
import ../rules/journal { Reading }
import ../rules/procedure { Operation }
import ../rules/sheet { Sheet }
import ../rules/survey { Point }
import ./words

pub type Tone = muted | success | warning | danger

pub data Status { tone: Tone, text: Text }

fn Status.new(tone: Tone, text: Str) -> Status { Status { tone, text } }

pub fn status_of(operation: Operation, sheet: Sheet, now: Moment) -> Status {
  match operation {
    :check => check_status(sheet, now)
    :cut => cut_status(sheet)
    :wait => wait_status(sheet, now)
    :measure => measure_status(sheet)
    :sign => sign_status(sheet)
  }
}

fn check_status(sheet: Sheet, now: Moment) -> Status {
  match journal.gauge_state(sheet.job, sheet.entries, now) {
    :unchecked => Status(:muted, "Not checked yet")
    :failed(shown) => Status(:danger, "Failed: it showed {sheet.job.unit.show(shown)}")
    :lapsed => Status(:warning, "Lapsed: check again before measuring")
    :current(until) => Status(:success, "Current until {words.when(until, now)}")
  }
}

fn cut_status(sheet: Sheet) -> Status {
  if history.stages(sheet).last() is some(latest) and latest.setting is some(setting) {
    return Status(:muted, "{latest.title()}: dialed {setting.show(sheet.job.unit)}")
  }

  Status(:muted, "No finishing cuts yet")
}

fn wait_status(sheet: Sheet, now: Moment) -> Status {
  cool = journal.cool_at(sheet.job, sheet.entries) else return Status(:muted, "No cut on record")
  if now < cool {
    return Status(:warning, "Warm until {words.when(cool, now)}")
  }

  Status(:success, "Cool since {words.when(cool, now)}")
}

fn measure_status(sheet: Sheet) -> Status {
  if sheet.survey() is some(survey) {
    sizes = Point.all.map(point => sheet.job.unit.figure(survey.at(point)))
    return Status(:success, "All 4 count: {sizes.join(", ")}")
  }

  counted = Point.all.count(point => sheet.reading(point)?.standing == :counts)
  Status(:muted, "{counted} of 4 readings count")
}

fn sign_status(sheet: Sheet) -> Status {
  if sheet.signature is some(signature) { return Status(:success, "Signed by {signature.name}") }
  match procedure.finding(sheet) {
    :unmeasured => Status(:muted, "Needs four readings that count, all within limits")
    :undersize(_) | :spring_pass(_) | :no_safe_pass => Status(:muted, "The bore is still undersize")
    :oversize => Status(:danger, "The bore is oversize")
    :within_limits => Status(:success, "Ready to sign")
  }
}

pub fn reading_status(job: Job, reading: Reading?) -> Status {
  taken = reading else return Status(:muted, "Not measured")
  match taken.standing {
    :counts => size_status(job, taken.size)
    :cut_since => Status(:warning, "Cut since: doesn't count")
    :gap_since => Status(:warning, "Entries lost since: doesn't count")
    :warm => Status(:warning, "Warm: doesn't count")
    :unchecked => Status(:warning, "No gauge check: doesn't count")
    :doubted => Status(:warning, "Gauge failed later: doesn't count")
  }
}

fn size_status(job: Job, size: Int) -> Status {
  (under, over) = (job.limits.lower - size, size - job.limits.upper)
  if under > 0 { return Status(:muted, "{job.unit.figure(under)} undersize") }
  if over > 0 { return Status(:danger, "{job.unit.figure(over)} oversize") }
  Status(:success, "Within limits")
}
