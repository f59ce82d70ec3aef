// A made-up part and gauge to practice on. Its boring bar springs, its bore starts out tapered and
// oval, and it reads large while it's warm.
import ./history
import ./job { Job }
import ./journal { Entry }
import ./length { Length, max_length }
import ./procedure
import ./sheet { Sheet }
import ./survey { Point }

// The bar springs away from the work, and leaves this much of the metal in its path for the next
// cut. It's stiff enough for the job, though, and never springs by more than half the tolerance.
const percent_left_behind = 16

pub fn reference_reading(job: Job) -> Length {
  min(job.gauge.reference + job.gauge.allowed_error / 2, max_length)
}

pub fn bore_reading(sheet: Sheet, point: Point, now: Moment) -> Length {
  cuts = history.stages(sheet).filter_map(stage => stage.setting?.on_diameter())
  cold = mean_size(sheet.job, cuts) + form_error(sheet.job, cuts.size, point)
  (cold + swelling(sheet, now)).clamp(0, max_length)
}

fn mean_size(job: Job, cuts: [Int]) -> Int {
  undersize = min(job.heaviest_pass * 24 / 10, job.limits.lower / 4)
  var size = job.limits.lower - undersize, spring = 0
  for dialed in cuts {
    in_path = dialed + spring
    spring = min(in_path * percent_left_behind / 100, job.limits.tolerance() / 2)
    size += in_path - spring
  }

  size
}

// Each cut trues the bore a little. It never starts further out than a few passes can mend.
fn form_error(job: Job, cuts: Int, point: Point) -> Int {
  half_taper = min(job.limits.tolerance(), job.heaviest_pass) * 3 / (10 * (cuts + 1))
  half_ovality = half_taper / 2
  match point {
    :front_0 => half_taper + half_ovality
    :front_90 => half_taper - half_ovality
    :back_0 => -half_taper + half_ovality
    :back_90 => -half_taper - half_ovality
  }
}

// How much larger the bore is now than it will be when it's cold.
pub fn swelling(sheet: Sheet, now: Moment) -> Int {
  percent_left = min(sheet.wait_left(now) * 100 / sheet.job.cooling(), 100)
  sheet.job.limits.tolerance() * percent_left * percent_left / 20_000
}

// The sheet of a machinist who does just as he's told, and stops after at most this many cuts.
pub fn rehearse(job: Job, most_cuts: Int) -> Sheet {
  var at = Moment.epoch()
  var sheet = Sheet(job, at)
  for cuts_made in 0..=most_cuts {
    at += job.cooling()
    _ = sheet.record(Entry { at, event: :check(reference_reading(job)) })
    for point in Point.all {
      size = bore_reading(sheet, point, at)
      _ = sheet.record(Entry { at, event: :reading(point, size) })
    }

    setting = procedure.finding(sheet).setting(job) else break
    if cuts_made == most_cuts { break }
    _ = sheet.record(Entry { at, event: :cut(setting.amount) })
  }

  sheet
}
