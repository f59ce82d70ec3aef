// A plain model of a sheet: the notes that a machinist would keep as he goes, crossing out what no
// longer counts. It never looks back through a journal, and calls none of the rules.
import ./examples { entry, moment }
import ./history { Doubt, Outcome }
import ./job { Job, sample_job }
import ./journal { Entry, Event }
import ./procedure
import ./setting { Dial, Sense }
import ./sheet { Sheet }
import ./survey { Point }

// Times are in minutes, and the figures are the sample job's.
type Notepad {
  sense: Sense,
  now: Int = 0,
  cool_at: Int = 10,
  check_ends: Int = 0,
  sizes: Map<Point, Int> = Map(),
  cuts: Int = 0,
  // The last mean that was in hand when a cut was made, and what has happened since.
  earlier_mean: Int? = none,
  dialed: List<Int> = [],
  doubt: Doubt? = none,
  earlier_comparisons: List<Outcome> = [],
}

fn Notepad.note(edit self, event: Event) {
  match event {
    :check(51_998..=52_002) => @check_ends = @now + 30
    :check(_) => {
      (@check_ends, @doubt) = (0, @doubt else :failed_check)
      @sizes.clear()
    }
    :reading(point, size) if @cool_at <= @now < @check_ends => @sizes[point] = size
    :reading(point, _) => _ = @sizes.swap_remove(point)
    :cut(amount) => {
      @earlier_comparisons = @comparisons()
      if @mean() is some(mean) { (@earlier_mean, @dialed, @doubt) = (mean, [], none) }

      @dialed.push(amount)
      (@cuts, @cool_at) = (@cuts + 1, @now + 10)
      @sizes.clear()
    }
    :correction(amount) => if @dialed.pop() is not none { @dialed.push(amount) }
    :gap | :roughing => {
      (@doubt, @check_ends, @cool_at) = (:gap, 0, @now + 10)
      @sizes.clear()
    }
  }
}

fn Notepad.mean(self) -> Int? {
  if @sizes.size == 4 { (@sizes.values().sum() + 2) / 4 } else { none }
}

fn Notepad.comparisons(self) -> List<Outcome> {
  (some(before), some(after)) = (@earlier_mean, @mean()) else return @earlier_comparisons
  if @dialed.sum() == 0 { return @earlier_comparisons }
  latest = Outcome {
    first_cut: @cuts - @dialed.size + 1,
    last_cut: @cuts,
    dialed: @on_diameter(@dialed.sum()),
    removed: after - before,
    is_light: @on_diameter(@dialed.sum()) <= 12,
    doubt: @doubt,
  }

  @earlier_comparisons + [latest]
}

// The comparison to correct the next setting by.
fn Notepad.guide(self) -> Outcome? {
  all = @comparisons()
  sure = all.find_last_where(outcome => outcome.doubt is none and not outcome.is_light)

  // None stands for the dial's word.
  since = all[sure else 0..].map(outcome => some(outcome))
  choices: List<Outcome?> = if sure is none { [none] + since } else { since }
  most = try choices.map(choice => share_taken(choice)).max()
  try choices.first_where(choice => share_taken(choice) == most)
}

// It's in trillionths, which is fine enough to tell any two of these comparisons apart.
fn share_taken(outcome: Outcome?) -> Int {
  1_000_000_000_000 * (outcome?.removed else 1) / (outcome?.dialed else 1)
}

fn Notepad.on_diameter(self, amount: Int) -> Int {
  if @sense == :radius { 2 * amount } else { amount }
}

type Amount = Int where 0 <= it <= 30
type Diameter = Int where 51_940 <= it <= 52_035
type Pause = Int where 0 <= it <= 31

type Step =
  | pause(Pause)
  | good_check
  | failed_check
  | read(Point, Diameter)
  | cut(Amount)
  | correct(Amount)
  | lose_entries
  // Single steps would seldom add up to four readings that count.
  | measure(Diameter)
  | cut_and_measure(Amount, Diameter)

// Each event, with the minutes that pass before it.
fn Step.events(self) -> List<(Int, Event?)> {
  match self {
    :pause(minutes) => [(minutes, none)]
    :good_check => [(0, :check(52_002))]
    :failed_check => [(0, :check(51_997))]
    :read(point, size) => [(0, :reading(point, size))]
    :cut(amount) => [(0, :cut(amount))]
    :correct(amount) => [(0, :correction(amount))]
    :lose_entries => [(0, :gap)]
    :measure(size) => Step.pause(10).events()
      + Step.good_check.events()
      + Point.all.map(point => (0, some(Event.reading(point, size - Int(point)))))
    :cut_and_measure(amount, size) => Step.cut(amount).events() + Step.measure(size).events()
  }
}

type Steps = List<Step> where it.size <= 24

test "a sheet agrees with a machinist's notepad" (sense: Sense, steps: Steps) {
  var sheet = Sheet(Job { ..sample_job, dial: Dial { sense, division: 1 } }, moment(0s))
  var notepad = Notepad { sense }
  for step in steps {
    for (minutes, happening) in step.events() {
      notepad.now += minutes
      event = happening else continue
      notepad.note(event)
      expect sheet.record(entry(1m * notepad.now, event))
    }

    expect history.guiding_outcome(history.stages(sheet)) == notepad.guide()
    expect_same_finding(sheet, notepad)
  }
}

fn expect_same_finding(sheet: Sheet, notepad: Notepad) {
  (finding, sizes) = (procedure.finding(sheet), notepad.sizes.values())
  expect (finding is :unmeasured) == (sizes.size < 4)
  if sizes.size < 4 { return }

  expect (finding is :within_limits) == sizes.all(size => 52_000 <= size <= 52_030)
  expect (finding is :oversize) == sizes.any(size => size > 52_030)

  // If the machine answers as it last did, the whole plan takes no reading past the middle.
  :undersize(plan) = finding else return
  settings = List.filled_by(plan.count, index => Int(plan.pass(index).setting.amount))
  (dialed, removed) = (notepad.guide()?.dialed else 1, notepad.guide()?.removed else 1)
  growth = notepad.on_diameter(settings.sum())
  expect sizes.all(size => growth * removed <= (52_015 - size) * dialed)
}

type Removed = Int where 0 <= it <= 90

test "whatever happens between two surveys, a cut like the last stops at the middle" (
  sense: Sense,
  amount: Amount,
  removed: Removed,
  meanwhile: Steps,
) {
  var sheet = Sheet(Job { ..sample_job, dial: Dial { sense, division: 1 } }, moment(0s))
  steps = [Step.measure(51_940), Step.cut(max(amount, 1))]
    + meanwhile.filter(step => step is not :cut(_) | :cut_and_measure(_, _) | :correct(_))
    + [Step.measure(51_940 + removed)]
  work(edit sheet, steps)

  :undersize(plan) = procedure.finding(sheet) else return
  to_dial = List.filled_by(plan.count, index => Int(plan.pass(index).setting.amount)).sum()
  expect to_dial * removed <= (52_015 - 51_940 - removed) * max(amount, 1)
}

// The sample job's heaviest pass is 0.050, so up to 0.006 on radius is light.
type Skim = Int where 0 <= it <= 6
type Unreliable = light(Skim) | across_a_failed_check(Amount) | across_a_gap(Amount)
type UnreliableCuts = List<(Unreliable, Diameter)> where it.size <= 6

fn Unreliable.steps(self) -> List<Step> {
  match self {
    :light(amount) => [:cut(amount)]
    :across_a_failed_check(amount) => [:cut(amount), :failed_check]
    :across_a_gap(amount) => [:cut(amount), :lose_entries]
  }
}

test "after any history, no run of light or doubted cuts makes the page expect less" (
  earlier: Steps,
  start: Diameter,
  cuts: UnreliableCuts,
) {
  var sheet = Sheet(sample_job, moment(0s))
  work(edit sheet, earlier + [Step.measure(start)])
  for (cut, size) in cuts {
    before = history.response(sample_job, history.stages(sheet))
    work(edit sheet, cut.steps() + [Step.measure(size)])
    after = history.response(sample_job, history.stages(sheet))
    expect after.removed * before.dialed >= before.removed * after.dialed
  }
}

fn work(edit sheet: Sheet, steps: [Step]) {
  var now = sheet.entries[sheet.entries.size - 1].at
  for (minutes, happening) in steps.flat_map(step => step.events()) {
    now += 1m * minutes
    if happening is some(event) { expect sheet.record(Entry { at: now, event }) }
  }
}
