import ./examples { moment }
import ./job { sample_job }

test "the practice clock is fast only while the part cools" {
  var run = Run(1, sample_job, 1h, true, moment(0s))
  expect run.time(moment(20s)) == moment(20s)
  expect run.record(:cut(20), moment(20s))
  expect run.time(moment(25s)) == moment(5m + 20s)
  expect run.time(moment(30s)) == moment(10m + 20s)
  expect run.time(moment(45s)) == moment(10m + 35s)
}

test "a second cut during a practice wait gets a whole wait of its own" {
  var run = Run(1, sample_job, 0s, true, moment(0s))
  expect run.record(:cut(0), moment(4s))
  expect run.time(moment(14s)) == moment(14m)
  expect run.time(moment(15s)) == moment(14m + 1s)
}
