import ./examples { all_at, entry, readings, sheet_with }
import ./job { sample_job }
import ./journal { Event }
import ./length { max_length }

fn after_roughing(entries: [Entry], job: Job = sample_job) -> List<Stage> {
  stages(sheet_with(all_at(0s, 51_900) + entries, job))
}

fn first_cut() -> List<Entry> {
  [entry(1m, :cut(20))] + readings(11m, [51_936, 51_934, 51_934, 51_932])
}

test "before any cut, the dial is taken at its word" {
  expect response(sample_job, after_roughing([])) == plan.as_dialed
}

test "a cut is compared on diameter, by the mean of each survey" {
  expect response(sample_job, after_roughing(first_cut())) == Response { dialed: 40, removed: 34 }
}

test "an amendment replaces what was entered for the latest cut only" {
  all = after_roughing(first_cut() + [entry(12m, :cut(210)), entry(13m, :amendment(21))])
  expect all.map(stage => stage.setting?.on_diameter() else -1) == [-1, 40, 42]
}

test "cuts that weren't measured apart are compared together" {
  cuts = [entry(1m, :cut(20)), entry(2m, :cut(5))]
  all = after_roughing(cuts + all_at(12m, 51_945))
  expect all[1].comparison is none
  expect all[2].comparison == Comparison {
    first_cut: 1,
    last_cut: 2,
    dialed: 50,
    removed: 45,
    is_light: false,
    doubt: none,
  }
}

test "warm readings correct nothing" {
  all = after_roughing([entry(1m, :cut(20))] + all_at(2m, 51_950))
  expect all[1].survey is none and response(sample_job, all) == plan.as_dialed
}

test "a spring pass leaves the correction as it was" {
  spring = [entry(12m, :cut(0))] + all_at(22m, 51_937)
  all = after_roughing(first_cut() + spring)
  expect all[2].comparison?.removed == 3
  expect response(sample_job, all) == Response { dialed: 40, removed: 34 }
}

test "a comparison across a failed gauge check doesn't raise the setting" {
  checks = [entry(1m, :cut(20)), entry(2m, :check(52_010)), entry(3m, :check(52_000))]
  all = after_roughing(checks + all_at(11m, 51_930))
  expect all[1].comparison?.doubt == :failed_check and response(sample_job, all) == plan.as_dialed
}

test "a failed check after any of the cuts that are compared together casts doubt on them all" {
  failed_after = each(1..=3)
  var entries = List<Entry>()
  for cut in 1..=3 {
    entries.push(entry(1m * cut, :cut(10)))
    if cut == failed_after { entries.push(entry(1m * cut, :check(52_010))) }
  }

  entries.push(entry(4m, :check(52_000)))
  all = after_roughing(entries + all_at(13m, 51_950))
  expect all[3].comparison == Comparison {
    first_cut: 1,
    last_cut: 3,
    dialed: 60,
    removed: 50,
    is_light: false,
    doubt: :failed_check,
  }

  expect response(sample_job, all) == plan.as_dialed
}

test "a comparison across a gap is in doubt, and a survey after it starts the next" {
  lost = [entry(1m, :cut(20)), entry(2m, :gap), entry(3m, :check(52_000))] + all_at(12m, 51_970)
  next = [entry(13m, :cut(10))] + all_at(23m, 51_988)
  expect after_roughing(lost)[1].comparison == Comparison {
    first_cut: 1,
    last_cut: 1,
    dialed: 40,
    removed: 70,
    is_light: false,
    doubt: :gap,
  }

  expect response(sample_job, after_roughing(lost + next)) == Response { dialed: 20, removed: 18 }
}

// Each is what's dialed on radius, and the size that's measured after it.
fn after_cuts(cuts: [(Length, Length)], job: Job = sample_job) -> List<Stage> {
  var entries = List<Entry>()
  for index, (dialed, size) in cuts {
    (cut_at, cool_at) = (10m * index, 10m * (index + 1))
    entries += [entry(cut_at, :cut(dialed)), entry(cool_at, :check(52_000))]
    entries += all_at(cool_at, size)
  }

  after_roughing(entries, job)
}

test "on a tie the earlier stands, and so does the dial's word" {
  tied = after_cuts([(20, 51_960), (2, 51_966)])
  expect guiding_comparison(tied)?.last_cut == 1 and passed_over_as_light(tied)?.last_cut == 2
  expect guiding_comparison(after_cuts([(2, 51_906), (4, 51_918)]))?.last_cut == 1
  expect guiding_comparison(after_cuts([(2, 51_904)])) is none
}

test "a spring pass isn't light, and doesn't hide that the cut before it was" {
  expect passed_over_as_light(after_cuts([(0, 51_901)])) is none
  expect passed_over_as_light(after_cuts([(1, 51_901), (0, 51_902)]))?.last_cut == 1
}

test "a doubted cut that took less doesn't undo a doubted one that took more" {
  first = [entry(1m, :cut(10)), entry(1m, :check(52_010)), entry(1m, :check(52_000))]
    + all_at(11m, 51_940)
  second = [entry(12m, :cut(10)), entry(12m, :check(52_010)), entry(12m, :check(52_000))]
    + all_at(22m, 51_950)
  all = after_roughing(first + second)
  expect response(sample_job, all) == Response { dialed: 20, removed: 40 }
  expect passed_over_as_light(all) is none
}

test "a skim doesn't raise the correction even after a total that no dial could reach" {
  absurd = [entry(1m, :cut(max_length)), entry(1m, :cut(max_length))] + all_at(11m, 51_940)
  skim = [entry(12m, :cut(1))] + all_at(22m, 51_941)
  expect response(sample_job, after_roughing(absurd + skim))
    == response(sample_job, after_roughing(absurd))
}

const springy = Job { ..sample_job, allows_for_spring: true }

fn held_at_each(all: [Stage]) -> List<Int> { all.map(stage => Int(stage.held)) }

test "what was dialed and didn't come off is held, and never less than nothing" {
  cuts: List<(Length, Length)> = [(20, 51_930), (20, 51_965), (5, 51_995), (5, 52_001)]
  expect held_at_each(after_cuts(cuts, springy)) == [0, 10, 15, 0, 4]
  expect held_at_each(after_cuts(cuts)) == [0, 0, 0, 0, 0]
}

test "after a spring pass, no more is held than it took" {
  (size, left) = each((51_919, 0), (51_920, 0), (51_925, 5), (51_935, 5), (51_945, 0))
  expect held(after_cuts([(20, 51_920), (0, size)], springy)) == left
}

test "the spring goes by the largest reading, and the correction by the mean" {
  all = after_roughing(first_cut(), springy)
  expect spring(springy, all) == Spring { largest: 51_936, held: 4 }
  expect spring(springy, all)?.reach() == 51_940
  expect all[1].comparison?.net_removed() == 34 and response(springy, all) == plan.as_dialed
}

test "a spring pass writes off nothing if it's in doubt, or is measured with a dialed cut" {
  other = each(Event.check(52_010), Event.gap, Event.cut(1))
  spring_pass = [entry(12m, :cut(0)), entry(12m, other), entry(13m, :check(52_000))]
  all = after_roughing(
    first_cut() + spring_pass + readings(22m, [51_936, 51_934, 51_934, 51_932]),
    springy,
  )
  expect held(all) == (if other is :cut(_) { 6 } else { 4 })
}

test "the reach starts at the first readings that count, and is unknown while there are none" {
  expect spring(springy, stages(sheet_with([entry(1m, :cut(20))], springy))) is none
  expect spring(springy, stages(sheet_with(first_cut(), springy)))
    == Spring { largest: 51_936, held: 0 }
}

test "spring that came back on a skim doesn't make it the guide" {
  all = after_cuts([(20, 51_930), (2, 51_942)], springy)
  expect guiding_comparison(all)?.last_cut == 1 and response(springy, all) == plan.as_dialed
}
