// Wording that several views share.
import locale
import ../rules/job { Job }

pub fn time_of_day(at: Moment) -> Text { locale.moment_time(at, :medium) }

pub fn limits(job: Job) -> Text {
  "{job.unit.figure(job.limits.lower)} – {job.unit.show(job.limits.upper)}"
}
