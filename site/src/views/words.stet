// Wording that several views share.
import locale
import ../rules/history { Outcome }
import ../rules/job { Job }
import ../rules/length { Unit }

pub fn time_of_day(at: Moment) -> Text { locale.moment_time(at, :medium) }

pub fn limits(job: Job) -> Text {
  "{job.unit.figure(job.limits.lower)} – {job.unit.show(job.limits.upper)}"
}

pub fn on_diameter(unit: Unit, growth: Int) -> Text { "{unit.show(growth)} on diameter" }

pub fn cuts(outcome: Outcome) -> Text {
  if outcome.first_cut == outcome.last_cut { return "Cut {outcome.last_cut}" }
  "Cuts {outcome.first_cut} to {outcome.last_cut} together"
}
