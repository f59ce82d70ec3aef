// A plain model of a sheet: the notes that a machinist would keep as he goes, crossing out what no
// longer counts. It never looks back through a journal, and calls none of the rules.
import ./drawn_steps { Amount, Diameter, Pause, Step, Steps, measuring }
import ./examples { moment }
import ./history { Doubt, Comparison }
import ./job { Job, sample_job }
import ./journal { Event }
import ./length { PositiveLength }
import ./procedure
import ./run { Run, TooEarly }
import ./setting { Dial, Sense }
import ./sheet { Sheet }
import ./survey { Point }

type Feed = fine_dial | coarse_dial | indicator | too_heavy_a_dial

// One division, and the indicator's step.
table Feed.steps(self) -> (Int, Int?) {
  :fine_dial        => (1, none)
  :coarse_dial      => (10, none)
  :indicator        => (10, some(1))
  :too_heavy_a_dial => (26, some(3))
}

data Choices { feed: Feed, allows_for_spring: Bool }

fn job_with(sense: Sense, choices: Choices) -> Job {
  (division, step) = choices.feed.steps()
  Job {
    ..sample_job,
    dial: Dial { sense, division },
    indicator_step: step.map(size => PositiveLength(size)),
    allows_for_spring: choices.allows_for_spring,
  }
}

// Times are in minutes, and the figures are the sample job's.
type Notepad {
  sense: Sense,
  choices: Choices,
  now: Int = 0,
  cool_at: Int = 10,
  check_ends: Int = 0,
  // When the part was last cut or measured, or may have been.
  handled_at: Int = 0,
  sizes: Map<Point, Int> = Map(),
  cuts: Int = 0,
  // The last mean that was in hand when a cut was made, and what has happened since.
  earlier_mean: Int? = none,
  earlier_largest: Int = 0,
  earlier_reach: Int = 0,
  dialed: List<Int> = [],
  doubt: Doubt? = none,
  earlier_comparisons: List<Comparison> = [],
}

fn Notepad.note(edit self, event: Event) {
  if event is not :check(_) | :amendment(_) { @handled_at = @now }
  match event {
    :check(51_998..=52_002) => @check_ends = @now + 30
    :check(_) => {
      (@check_ends, @doubt) = (0, @doubt else :failed_check)
      @sizes.clear()
    }
    :reading(point, size) if @cool_at <= @now < @check_ends => @sizes[point] = size
    :reading(point, _) => _ = @sizes.swap_remove(point)
    :cut(amount) => {
      @earlier_comparisons = @comparisons()
      if @mean() is some(mean) {
        (@earlier_reach, @earlier_largest) = (@reach(), @largest())
        (@earlier_mean, @dialed, @doubt) = (mean, [], none)
      }

      @dialed.push(amount)
      (@cuts, @cool_at) = (@cuts + 1, @now + 10)
      @sizes.clear()
    }
    :amendment(amount) => if @dialed.pop() is not none { @dialed.push(amount) }
    :gap | :roughing => {
      (@doubt, @check_ends, @cool_at) = (:gap, 0, @now + 10)
      @sizes.clear()
    }
  }
}

// Returns false if the cut can't have ended that long ago.
fn Notepad.note_late_cut(edit self, amount: Amount, minutes_ago: Int) -> Bool {
  if @now - minutes_ago < @handled_at { return false }
  @now -= minutes_ago
  @note(:cut(amount))
  @now += minutes_ago
  true
}

fn Notepad.mean(self) -> Int? {
  if @sizes.size == 4 { (@sizes.values().sum() + 2) / 4 } else { none }
}

fn Notepad.largest(self) -> Int { @sizes.values().max() else panic("nothing is measured") }

fn Notepad.reach(self) -> Int {
  if not @choices.allows_for_spring or @earlier_mean is none { return @largest() }
  var reach = @earlier_reach + @on_diameter(@dialed.sum())
  if @dialed.sum() == 0 and @doubt is none {
    while reach - @largest() > @largest() - @earlier_largest { reach -= 1 }
  }

  max(reach, @largest())
}

fn Notepad.comparisons(self) -> List<Comparison> {
  (some(before), some(after)) = (@earlier_mean, @mean()) else return @earlier_comparisons
  if @dialed.sum() == 0 { return @earlier_comparisons }
  latest = Comparison {
    first_cut: @cuts - @dialed.size + 1,
    last_cut: @cuts,
    dialed: @on_diameter(@dialed.sum()),
    removed: after - before,
    held_before: @earlier_reach - @earlier_largest,
    is_light: @on_diameter(@dialed.sum()) <= 12,
    doubt: @doubt,
  }

  @earlier_comparisons + [latest]
}

// The comparison to correct the next setting by.
fn Notepad.guide(self) -> Comparison? {
  all = @comparisons()
  sure = all.find_last_where(comparison => comparison.doubt is none and not comparison.is_light)

  // None stands for the dial's word.
  since = all[sure else 0..].map(comparison => some(comparison))
  choices: List<Comparison?> = if sure is none { [none] + since } else { since }
  most = try choices.map(choice => share_taken(choice)).max()
  try choices.first_where(choice => share_taken(choice) == most)
}

// It's in trillionths, which is fine enough to tell any two of these comparisons apart.
fn share_taken(comparison: Comparison?) -> Int {
  (dialed, removed) = figures(comparison)
  1_000_000_000_000 * removed / dialed
}

// What was dialed and what came off, for the correction.
fn figures(comparison: Comparison?) -> (Int, Int) {
  seen = comparison else return (1, 1)
  (seen.dialed, seen.removed - seen.held_before)
}

// What should come off for an advance on diameter, rounded up.
fn Notepad.expected(self, growth: Int) -> Int {
  (dialed, removed) = figures(@guide())
  at_least = if @choices.allows_for_spring { growth } else { (2 * growth).ceil_div(3) }
  max((growth * removed).ceil_div(dialed), at_least)
}

// Deals out the divisions one at a time, among as few passes as will hold them.
fn Notepad.settings_in(self, division: Int) -> List<Int> {
  (step, reach) = (@on_diameter(division), @reach())
  var total = 0, most = 1
  while reach + @expected((total + 1) * step) <= 52_015 { total += 1 }
  if total == 0 or reach + step > 52_030 { return [] }

  while @expected((most + 1) * step) <= 50 and 11 * (most + 1) * step <= 10 * (52_030 - reach) {
    most += 1
  }

  var settings = List.filled(total.ceil_div(most), 0)
  for dealt in 0..total { settings[dealt % settings.size] += division }
  settings
}

// Each setting that's planned, and whether they're for the indicator.
fn Notepad.settings(self) -> (List<Int>, Bool) {
  (division, indicator) = @choices.feed.steps()
  by_dial = @settings_in(division)
  is_too_coarse = by_dial.size <= 1 or @expected(@on_diameter(division)) > 50
  (settings, uses_indicator) = if indicator is some(step) and is_too_coarse {
    (@settings_in(step), true)
  } else {
    (by_dial, false)
  }

  if settings.is_empty() and @largest() < @reach() <= 52_015 { return ([0], uses_indicator) }
  (settings, uses_indicator)
}

fn Notepad.on_diameter(self, amount: Int) -> Int {
  if @sense == :radius { 2 * amount } else { amount }
}

test "a sheet agrees with a machinist's notepad" (sense: Sense, choices: Choices, steps: Steps) {
  var run = Run(1, job_with(sense, choices), 0s, false, moment(0s))
  var notepad = Notepad { sense, choices }
  for step in steps { work_both(edit run, edit notepad, step.events()) }
}

// After a pause, a cut is entered with its minutes, and then the bore is measured at once.
data LateCut { pause: Pause, amount: Amount, minutes_ago: Pause, size: Diameter }
type StepsAndLateCuts = List<(Step, LateCut)> where it.size <= 8

test "it still agrees when cuts are entered late" (
  sense: Sense,
  choices: Choices,
  steps: StepsAndLateCuts,
) {
  var run = Run(1, job_with(sense, choices), 0s, false, moment(0s))
  var notepad = Notepad { sense, choices }
  for (step, late) in steps {
    work_both(edit run, edit notepad, step.events() + Step.pause(late.pause).events())
    now = moment(1m * notepad.now)
    if notepad.note_late_cut(late.amount, late.minutes_ago) {
      expect run.record_cut(late.amount, late.minutes_ago, now)
    } else {
      expect run.record_cut(late.amount, late.minutes_ago, now) fails TooEarly {
        most_minutes: notepad.now - notepad.handled_at,
        ..,
      }
    }

    expect run.sheet.wait_left(now) == 1m * max(notepad.cool_at - notepad.now, 0)
    work_both(edit run, edit notepad, [])
    work_both(edit run, edit notepad, measuring(late.size)[1..])
  }
}

fn work_both(edit run: Run, edit notepad: Notepad, events: [(Int, Event?)]) {
  for (minutes, happening) in events {
    notepad.now += minutes
    event = happening else continue
    notepad.note(event)
    expect run.record(event, moment(1m * notepad.now))
  }

  expect history.guiding_comparison(history.stages(run.sheet)) == notepad.guide()
  expect_same_finding(run.sheet, notepad)
}

fn expect_same_finding(sheet: Sheet, notepad: Notepad) {
  (finding, sizes) = (procedure.finding(sheet), notepad.sizes.values())
  expect (finding is :unmeasured) == (sizes.size < 4)
  if sizes.size < 4 { return }

  expect (finding is :within_limits) == sizes.all(size => 52_000 <= size <= 52_030)
  expect (finding is :oversize) == sizes.any(size => size > 52_030)
  spring = history.spring(sheet.job, history.stages(sheet))
  expect spring?.reach()
    == (if notepad.choices.allows_for_spring { some(notepad.reach()) } else { none })
  if finding is not :within_limits | :oversize { expect_same_passes(sheet, notepad) }

  // If the machine answers as it last did, the whole plan takes no reading past the middle.
  :undersize(plan) = finding else return
  settings = List.filled_by(plan.count, index => Int(plan.pass(index).setting.amount))
  (dialed, removed) = figures(notepad.guide())
  growth = notepad.on_diameter(settings.sum())
  expect sizes.all(size => growth * removed <= (52_015 - size) * dialed)
}

fn expect_same_passes(sheet: Sheet, notepad: Notepad) {
  finding = procedure.finding(sheet)
  (settings, uses_indicator) = notepad.settings()
  aims = List.filled_by(settings.size, index => {
    notepad.reach() + notepad.expected(notepad.on_diameter(settings[..index + 1].sum()))
  })

  expect finding.setting(sheet.job).map(next => Int(next.amount)) == settings.first()
  if finding is :spring_pass(aim) { expect aims == [aim] }
  if finding is :undersize(plan) {
    passes = List.filled_by(plan.count, index => plan.pass(index))
    expect passes.map(pass => Int(pass.setting.amount)) == settings
    expect passes.map(pass => pass.aim) == aims and plan.uses_indicator == uses_indicator
  }

  // The four readings differ, so this isn't just the last aim.
  smallest = notepad.sizes.values().min() else panic("nothing is measured")
  ending = aims.last().map(aim => smallest + aim - notepad.largest())
  is_final = uses_indicator or sheet.job.indicator_step is none
  is_warned = is_final and ending is some(size) and size < 52_000
  expect procedure.undersize_ending(sheet) == (if is_warned { ending } else { none })
}

type Roughed = Int where 51_800 <= it <= 52_000
type Percent = Int where 0 <= it <= 100
type Cuts = List<Percent> where it.size <= 12

// Each cut takes any share of the metal in its path, and leaves the rest in the bar. A spring pass
// takes at least half, since what it leaves beyond that is written off as backlash.
test "however a bar springs, the suggestions never set it to cut past the middle" (
  sense: Sense,
  feed: Feed,
  roughed: Roughed,
  cuts: Cuts,
) {
  choices = Choices { feed, allows_for_spring: true }
  var run = Run(1, job_with(sense, choices), 0s, false, moment(0s))
  var notepad = Notepad { sense, choices }
  var size = Int(roughed), in_the_bar = 0
  work_both(edit run, edit notepad, measuring(roughed))
  for percent in cuts {
    setting = procedure.finding(run.sheet).setting(run.sheet.job) else return
    in_the_bar += setting.on_diameter()
    expect size + in_the_bar <= 52_015

    taken =
      (in_the_bar * (if setting.amount == 0 { max(percent, 50) } else { percent })).ceil_div(100)
    (size, in_the_bar) = (size + taken, in_the_bar - taken)
    work_both(edit run, edit notepad, [(0, some(Event.cut(setting.amount)))] + measuring(size))
  }
}
