import ./examples { entry, moment, sheet_with }
import ./job { Limits, sample_job }
import ./setting { Dial, Sense }

type Tolerance = Int where 8 <= it <= 100
type HeaviestPass = Int where 10 <= it <= 500

test "a warm bore reads large" {
  sheet = sheet_with([entry(0s, :cut(20))])
  cold = bore_reading(sheet, :back_0, moment(10m))
  expect bore_reading(sheet, :back_0, moment(0s)) == cold + 15
  expect bore_reading(sheet, :back_0, moment(5h)) == cold
}

fn suggestions_finish_the_bore(
  tolerance: Tolerance,
  heaviest_pass: HeaviestPass,
  sense: Sense,
) -> Bool {
  limits = Limits { lower: 52_000, upper: 52_000 + tolerance }
  job = Job { ..sample_job, limits, heaviest_pass, dial: Dial { sense, division: 1 } }
  rehearse(job, 7).conforms()
}

test "following the suggestions finishes the bore in a few passes" (
  tolerance: Tolerance,
  heaviest_pass: HeaviestPass,
  sense: Sense,
) {
  expect suggestions_finish_the_bore(tolerance, heaviest_pass, sense)
}

test "a wide tolerance with light passes can be rehearsed" {
  expect suggestions_finish_the_bore(60, 10, :radius)
}

test "heavy passes don't spring back past a close limit" {
  expect suggestions_finish_the_bore(8, each(311, 500), :radius)
}

test "a job with spring and an indicator can be rehearsed" (
  tolerance: Tolerance,
  heaviest_pass: HeaviestPass,
  sense: Sense,
) {
  job = Job {
    ..sample_job,
    limits: Limits { lower: 52_000, upper: 52_000 + tolerance },
    heaviest_pass,
    dial: Dial { sense, division: 10 },
    allows_for_spring: true,
    indicator_step: 1,
  }

  expect rehearse(job, 12).conforms()
}
