// The sample job cools for 10 minutes, and its gauge check lasts 30.
import ./examples { entry, readings }
import ./job { sample_job }

const good_check = Event.check(52_001)
const bad_check = Event.check(52_003)
const front = Event.reading(:front_0, 52_010)

fn front_standing(entries: [Entry]) -> Standing? {
  final_reading(sample_job, [entry(0s, :roughing)] + entries, :front_0)?.standing
}

test "a reading counts from the very end of the wait" {
  expect front_standing([entry(0s, good_check), entry(10m - 1us, front)]) == :warm
  expect front_standing([entry(0s, good_check), entry(10m, front)]) == :counts
}

test "a spring pass starts the wait again, and an amendment doesn't" {
  cut: List<Entry> = [entry(0s, good_check), entry(1m, :cut(20))]
  expect front_standing(cut + [entry(5m, :cut(0)), entry(11m, front)]) == :warm
  expect front_standing(cut + [entry(5m, :amendment(2)), entry(11m, front)]) == :counts
}

test "a cut does away with the readings before it, even in the same instant" {
  measured: List<Entry> = [entry(0s, good_check), entry(10m, front)]
  expect front_standing(measured + [entry(10m, :cut(0))]) == :cut_since
}

test "a gauge check lapses" {
  expect front_standing([entry(0s, good_check), entry(30m - 1us, front)]) == :counts
  expect front_standing([entry(0s, good_check), entry(30m, front)]) == :unchecked
}

test "a check made afterward doesn't rescue a reading" {
  expect front_standing([entry(10m, front), entry(10m, good_check)]) == :unchecked
}

test "a failed check cancels a good one, and the readings that relied on it" {
  checked: List<Entry> = [entry(0s, good_check)]
  expect front_standing(checked + [entry(1m, bad_check), entry(10m, front)]) == :unchecked
  doubted = checked + [entry(10m, front), entry(11m, bad_check)]
  expect front_standing(doubted) == :doubted
  expect front_standing(doubted + [entry(12m, good_check)]) == :doubted
  expect front_standing(doubted + [entry(12m, good_check), entry(13m, front)]) == :counts
}

test "after a gap, a reading needs a new wait and a new check" {
  lost = [entry(0s, good_check), entry(10m, front), entry(11m, :gap)]
  expect front_standing(lost) == :gap_since
  expect front_standing(lost + [entry(21m, front)]) == :unchecked
  expect front_standing(lost + [entry(12m, good_check), entry(21m - 1us, front)]) == :warm
  expect front_standing(lost + [entry(12m, good_check), entry(21m, front)]) == :counts
}

test "a clock that's set back doesn't make a reading count" {
  expect front_standing([entry(900h, good_check), entry(20m, front)]) == :unchecked
  expect front_standing([entry(0s, good_check), entry(900h, :cut(5)), entry(20m, front)]) == :warm
}

test "a survey takes the last reading at each point, and needs all four to count" {
  start = [entry(0s, :roughing), entry(0s, good_check)]
  measured = start + readings(10m, [1, 2, 3, 4])
  expect final_survey(sample_job, []) is none
  expect final_survey(sample_job, measured[..5]) is none
  expect final_survey(sample_job, measured + [entry(11m, front)])
    == Survey { front_0: 52_010, front_90: 2, back_0: 3, back_90: 4 }
  expect final_survey(sample_job, measured + [entry(31m, front)]) is none
}
