// Wording that several views share.
import locale
import ../rules/history { Comparison }
import ../rules/job { Job }
import ../rules/length { Unit }

pub fn time_of_day(at: Moment) -> Text { locale.moment_time(at, :medium) }

// The time, with its date if that isn't today.
pub fn when(at: Moment, now: Moment) -> Text {
  if locale.local_date(at) == locale.local_date(now) { return time_of_day(at) }
  "{locale.moment_date(at, :month_and_day)}, {time_of_day(at)}"
}

pub fn limits(job: Job) -> Text {
  "{job.unit.figure(job.limits.lower)} – {job.unit.show(job.limits.upper)}"
}

pub fn on_diameter(unit: Unit, growth: Int) -> Text { "{unit.show(growth)} on diameter" }

pub fn cuts(comparison: Comparison) -> Text {
  if comparison.first_cut == comparison.last_cut { return "Cut {comparison.last_cut}" }
  "Cuts {comparison.first_cut} to {comparison.last_cut} together"
}

// Rounds up, so that it never shows 0:00 while there's still time to wait.
pub fn countdown(left: Duration) -> Text {
  seconds = left.round_up(1s).seconds()
  (minutes, ending) = (seconds / 60, (seconds % 60).zero_pad(2))
  if minutes < 60 { return "{minutes}:{ending}" }
  "{minutes / 60}:{(minutes % 60).zero_pad(2)}:{ending}"
}

expect [countdown(1us), countdown(9m + 5s), countdown(1h + 2m)] == ["0:01", "9:05", "1:02:00"]
