import ./examples { entry, moment }
import ./job { sample_job }
import ./survey { Point }

test "the practice clock is fast only while the part cools" {
  var run = Run(1, sample_job, 1h, true, moment(0s))
  expect run.time(moment(20s)) == moment(20s)
  expect run.record(:cut(20), moment(20s))
  expect run.time(moment(25s)) == moment(5m + 20s)
  expect run.time(moment(30s)) == moment(10m + 20s)
  expect run.time(moment(45s)) == moment(10m + 35s)
}

test "a second cut during a practice wait gets a whole wait of its own" {
  var run = Run(1, sample_job, 0s, true, moment(0s))
  expect run.record(:cut(0), moment(4s))
  expect run.time(moment(14s)) == moment(14m)
  expect run.time(moment(15s)) == moment(14m + 1s)
}

type Seconds = Int where 0 <= it <= 100_000

test "a practice wait is a sixtieth of the shop's, whenever the cut is made" (
  cooling_minutes: job.Minutes,
  seconds_before_cut: Seconds,
) {
  var run = Run(1, Job { ..sample_job, cooling_minutes }, 0s, true, moment(0s))
  cut_at = moment(1s * seconds_before_cut)
  expect run.record(:cut(20), cut_at)
  ends_at = cut_at + 1s * cooling_minutes
  expect run.sheet.wait_left(run.time(ends_at - 1ms)) == 60ms and run.is_running_fast(ends_at - 1ms)
  expect run.sheet.wait_left(run.time(ends_at)) == 0s and not run.is_running_fast(ends_at)
}

test "a run reads back from its saved text" (saved_job: Job, is_practice: Bool, events: [Event]) {
  var run = Run(1, saved_job, 1h, is_practice, moment(1us))
  for index, event in events { expect run.record(event, moment(1_000_001us * index)) }
  expect json.try_decode<Run>(json.encode(run)) == run
}

// It was roughed at -45m, and measured at 0.
fn measured_run(is_practice: Bool) -> Run {
  var run = Run(1, sample_job, 45m, is_practice, moment(0s))
  expect run.record(:check(52_000), moment(0s))
  for point in Point.all { expect run.record(:reading(point, 51_900), moment(0s)) }
  run
}

test "a late cut has both its times, and only the rest of its wait" {
  var run = measured_run(each(false, true))
  dialed: Length = each(19, 0)
  expect run.record_cut(dialed, 4, moment(6m))
  expect run.sheet.entries.last()
    == Entry { at: moment(2m), event: :cut(dialed), entered_at: moment(6m) }
  expect run.time(moment(6m)) == moment(6m) and run.sheet.wait_left(moment(6m)) == 6m
}

test "the practice clock hurries through just what's left of a late cut's wait" {
  var run = measured_run(true)
  expect run.record_cut(19, 2, moment(3m))
  expect run.time(moment(3m + 8s)) == moment(11m) and run.time(moment(3m + 9s)) == moment(11m + 1s)

  // Four real seconds into this wait, it's four minutes later on the practice clock.
  expect run.record_cut(0, 0, moment(3m + 9s))
  expect run.record_cut(0, 3, moment(3m + 13s))
  expect run.sheet.entries.last()?.at == moment(12m + 1s)

  expect run.record_cut(0, 20, moment(1h))
  expect run.time(moment(1h + 5s)) - run.time(moment(1h)) == 5s
}

test "a cut can't have ended before a cut, a reading or a gap" {
  event = each(Event.cut(5), Event.reading(:back_0, 51_900), Event.gap)
  var run = measured_run(false)
  expect run.record(event, moment(2m))
  expect run.record(:check(52_000), moment(5m))
  before = copy run
  expect run.record_cut(19, 4, moment(6m - 1us)) fails TooEarly {
    entry: entry(2m, event),
    most_minutes: 3,
  }

  expect run == before
  expect run.record_cut(19, 4, moment(6m))
}

test "a cut can't have ended before the roughing" {
  var run = Run(1, sample_job, 45m, false, moment(0s))
  expect run.record_cut(19, 46, moment(0s)) fails TooEarly { most_minutes: 45, .. }
  expect run.record_cut(19, 45, moment(0s))
}

test "a cut can have ended before a check, an amendment or the entering of the last cut" {
  var run = measured_run(false)
  expect run.record_cut(19, 4, moment(5m))
  expect run.record(:amendment(20), moment(5m)) and run.record(:check(52_000), moment(5m))
  expect run.record_cut(0, 4, moment(6m))
  expect run.sheet.wait_left(moment(6m)) == 6m
}

test "with the clock set back, a cut is still taken as having ended just now" {
  var run = measured_run(false)
  expect run.record_cut(19, 1, moment(-1h)) fails TooEarly { most_minutes: 0, .. }
  expect run.record_cut(19, 0, moment(-1h))
  expect run.sheet.entries.last() == entry(-1h, :cut(19))
}

// An entry as the page read it before a cut could be late.
data OlderEntry is Json { at: Moment, event: Event }

test "a late cut is saved whole, in a form that an older page can't take for one on time" {
  var run = measured_run(each(false, true))
  expect run.record_cut(19, 4, moment(6m)) and run.record_cut(0, 0, moment(7m))
  saved = json.encode(run)
  expect json.try_decode<Run>(saved) == run

  entries = json.parse(saved).at("sheet").at("entries")
  expect json.try_decode<OlderEntry>(entries.item(6).json()) is none
  expect json.try_decode<OlderEntry>(entries.item(7).json())?.at == run.time(moment(7m))
}

test "a saved late cut that has lost one of its times isn't read" {
  var run = measured_run(false)
  expect run.record_cut(19, 4, moment(6m))
  expect json.try_decode<Run>(json.encode(run).replace(each("ended_at", "entered_at"), "x")) is none
}
