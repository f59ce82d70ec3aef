// What the drawing and the shop ask for. A job doesn't change once its sheet is open.
import json { Json }
import ./length { Length, PositiveLength, Unit }
import ./setting { Dial }

pub const max_minutes = 7 * 24 * 60

pub type Minutes = Int where 1 <= it <= max_minutes
pub type MinutesAgo = Int where 0 <= it <= max_minutes

pub data Limits { lower: Length, upper: Length } where lower < upper

pub fn Limits.has(self, size: Int) -> Bool { @lower <= size <= @upper }

pub fn Limits.tolerance(self) -> Int { @upper - @lower }

// A middle that falls between two counts is rounded down, which leaves metal in the bore.
pub fn Limits.middle(self) -> Length { (@lower + @upper) / 2 }

pub data Gauge {
  name: Text,
  reference: Length,
  allowed_error: Length,
  // How long a good check stays current.
  check_minutes: Minutes,
}

// Whether the gauge is good, given what it showed in its reference.
pub fn Gauge.passes(self, shown: Length) -> Bool { (shown - @reference).abs() <= @allowed_error }

pub fn Gauge.check_life(self) -> Duration { 1m * @check_minutes }

pub data Job {
  part: Text,
  drawing: Text,
  unit: Unit,
  limits: Limits,
  cooling_minutes: Minutes,
  dial: Dial,
  // The most that one finishing pass should take off the diameter.
  heaviest_pass: PositiveLength,
  gauge: Gauge,
  // The bar springs away from the work, and gives that back on later passes.
  allows_for_spring: Bool = false,
  // The smallest advance that can be set with an indicator, in the dial's own sense.
  indicator_step: PositiveLength? = none,
} where (indicator_step else 0) < dial.division

// A job with neither choice is saved as it always was, so older sheets take no more room.
pub Job is Json { omits_defaults = true }

pub fn Job.cooling(self) -> Duration { 1m * @cooling_minutes }

// The seat for a 6205 ball bearing, which is 52 H7.
pub const sample_job = Job {
  part: "Bearing housing",
  drawing: "BH-6205 rev C",
  unit: :millimeter,
  limits: Limits { lower: 52_000, upper: 52_030 },
  cooling_minutes: 10,
  dial: Dial { sense: :radius, division: 1 },
  heaviest_pass: 50,
  gauge: Gauge { name: "Bore gauge BG-14", reference: 52_000, allowed_error: 2, check_minutes: 30 },
}

test "the middle of an odd tolerance leaves metal in" {
  expect Limits { lower: 47_000, upper: 47_025 }.middle() == 47_012
}

test "a gauge may be off by its allowed error either way, and no more" {
  expect sample_job.gauge.passes(each(51_998, 52_000, 52_002))
  expect not sample_job.gauge.passes(each(51_997, 52_003))
}
