import ./examples { entry, readings, sheet_with }

fn after_roughing(entries: [Entry]) -> List<Stage> {
  stages(sheet_with(readings(0s, [51_900, 51_900, 51_900, 51_900]) + entries))
}

fn first_cut() -> List<Entry> {
  [entry(1m, :cut(20))] + readings(11m, [51_936, 51_934, 51_934, 51_932])
}

test "before any cut, the dial is taken at its word" {
  expect response(after_roughing([])) == plan.as_dialed
}

test "a cut is compared on diameter, by the mean of each survey" {
  expect response(after_roughing(first_cut())) == Response { dialed: 40, removed: 34 }
}

test "a correction replaces what was entered for the latest cut only" {
  all = after_roughing(first_cut() + [entry(12m, :cut(210)), entry(13m, :correction(21))])
  expect all.map(stage => stage.setting?.on_diameter() else -1) == [-1, 40, 42]
}

test "cuts that weren't measured apart are compared together" {
  cuts = [entry(1m, :cut(20)), entry(2m, :cut(5))]
  all = after_roughing(cuts + readings(12m, [51_945, 51_945, 51_945, 51_945]))
  expect all[1].outcome is none
  expect all[2].outcome
    == Outcome { first_cut: 1, last_cut: 2, dialed: 50, removed: 45, doubt: none }
}

test "warm readings correct nothing" {
  all = after_roughing([entry(1m, :cut(20))] + readings(2m, [51_950, 51_950, 51_950, 51_950]))
  expect all[1].survey is none and response(all) == plan.as_dialed
}

test "a spring pass leaves the correction as it was" {
  spring = [entry(12m, :cut(0))] + readings(22m, [51_937, 51_937, 51_937, 51_937])
  all = after_roughing(first_cut() + spring)
  expect all[2].outcome?.removed == 3
  expect response(all) == Response { dialed: 40, removed: 34 }
}

test "a comparison across a failed gauge check doesn't raise the setting" {
  checks = [entry(1m, :cut(20)), entry(2m, :check(52_010)), entry(3m, :check(52_000))]
  all = after_roughing(checks + readings(11m, [51_930, 51_930, 51_930, 51_930]))
  expect all[1].outcome?.doubt == :failed_check and response(all) == plan.as_dialed
}

test "a failed check after any of the cuts that are compared together casts doubt on them all" {
  failed_after = each(1..=3)
  var entries = List<Entry>()
  for cut in 1..=3 {
    entries.push(entry(1m * cut, :cut(10)))
    if cut == failed_after { entries.push(entry(1m * cut, :check(52_010))) }
  }

  entries.push(entry(4m, :check(52_000)))
  all = after_roughing(entries + readings(13m, [51_950, 51_950, 51_950, 51_950]))
  expect all[3].outcome
    == Outcome { first_cut: 1, last_cut: 3, dialed: 60, removed: 50, doubt: :failed_check }
  expect response(all) == plan.as_dialed
}

test "a comparison across a gap is in doubt, and a survey after it starts the next" {
  lost = [entry(1m, :cut(20)), entry(2m, :gap), entry(3m, :check(52_000))]
    + readings(12m, [51_970, 51_970, 51_970, 51_970])
  next = [entry(13m, :cut(10))] + readings(23m, [51_988, 51_988, 51_988, 51_988])
  expect after_roughing(lost)[1].outcome
    == Outcome { first_cut: 1, last_cut: 1, dialed: 40, removed: 70, doubt: :gap }
  expect response(after_roughing(lost + next)) == Response { dialed: 20, removed: 18 }
}
