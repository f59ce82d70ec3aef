// The line that says how each operation stands, whether or not it's open.
import ../rules/journal
import ../rules/procedure { Operation }
import ../rules/sheet { Sheet }
import ./words

pub type Tone = muted | success | warning | danger

pub data Status { tone: Tone, text: Text }

fn Status.new(tone: Tone, text: Str) -> Status { Status { tone, text } }

pub fn status_of(operation: Operation, sheet: Sheet, now: Moment) -> Status {
  match operation {
    :check => check_status(sheet, now)
    else => Status(:muted, "")
  }
}

fn check_status(sheet: Sheet, now: Moment) -> Status {
  match journal.gauge_state(sheet.job, sheet.entries, now) {
    :unchecked => Status(:muted, "Not checked yet")
    :failed(shown) => Status(:danger, "Failed: it showed {sheet.job.unit.show(shown)}")
    :lapsed => Status(:warning, "Lapsed: check again before measuring")
    :current(until) => Status(:success, "Current until {words.time_of_day(until)}")
  }
}
