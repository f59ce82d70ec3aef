import ./examples { moment }
import ./job { sample_job }

test "the practice clock is fast only while the part cools" {
  var run = Run(1, sample_job, 1h, true, moment(0s))
  expect run.time(moment(20s)) == moment(20s)
  expect run.record(:cut(20), moment(20s))
  expect run.time(moment(25s)) == moment(5m + 20s)
  expect run.time(moment(30s)) == moment(10m + 20s)
  expect run.time(moment(45s)) == moment(10m + 35s)
}

test "a second cut during a practice wait gets a whole wait of its own" {
  var run = Run(1, sample_job, 0s, true, moment(0s))
  expect run.record(:cut(0), moment(4s))
  expect run.time(moment(14s)) == moment(14m)
  expect run.time(moment(15s)) == moment(14m + 1s)
}

type Seconds = Int where 0 <= it <= 100_000

test "a practice wait is a sixtieth of the shop's, whenever the cut is made" (
  cooling_minutes: job.Minutes,
  seconds_before_cut: Seconds,
) {
  var run = Run(1, Job { ..sample_job, cooling_minutes }, 0s, true, moment(0s))
  cut_at = moment(1s * seconds_before_cut)
  expect run.record(:cut(20), cut_at)
  ends_at = cut_at + 1s * cooling_minutes
  expect run.sheet.wait_left(run.time(ends_at - 1ms)) == 60ms and run.is_running_fast(ends_at - 1ms)
  expect run.sheet.wait_left(run.time(ends_at)) == 0s and not run.is_running_fast(ends_at)
}

test "a run reads back from its saved text" (saved_job: Job, is_practice: Bool, events: [Event]) {
  var run = Run(1, saved_job, 1h, is_practice, moment(1us))
  for index, event in events { expect run.record(event, moment(1_000_001us * index)) }
  expect json.try_decode<Run>(json.encode(run)) == run
}
