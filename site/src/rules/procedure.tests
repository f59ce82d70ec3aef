import ./drawn_steps { Amount, Diameter, Step, Steps, work }
import ./examples { all_at, entry, moment, readings, sheet_with }
import ./job { sample_job }
import ./journal { Event }
import ./setting { Dial, Sense }

test "the sheet goes round: check, measure, cut, wait, measure, sign" {
  expect due_operation(Sheet(sample_job, moment(0s)), moment(0s)) == :check
  expect due_operation(sheet_with([]), moment(0s)) == :measure
  rough = all_at(1m, 51_975)
  expect due_operation(sheet_with(rough), moment(1m)) == :cut
  cut = rough + [entry(2m, :cut(20))]
  expect due_operation(sheet_with(cut), moment(12m - 1us)) == :wait
  expect due_operation(sheet_with(cut), moment(12m)) == :measure
  done = cut + all_at(13m, 52_015)
  expect due_operation(sheet_with(done), moment(each(13m, 9000h))) == :sign
}

test "a check that lapses during the wait is asked for after it" {
  sheet = sheet_with([entry(25m, :cut(20))])
  expect due_operation(sheet, moment(31m)) == :wait
  expect due_operation(sheet, moment(35m)) == :check
}

test "no pass is planned for a bore that's oversize anywhere" {
  expect finding(sheet_with(readings(1m, [52_031, 51_990, 51_990, 51_990]))) is :oversize
}

test "no pass is planned for a bore that's past the middle at one end" {
  expect finding(sheet_with(readings(1m, [52_020, 52_020, 51_998, 51_998]))) is :no_safe_pass
}

test "a cut that took double still halves the next setting after a failed check or a gap" {
  sheet = sheet_with(
    all_at(0s, 51_895)
      + [entry(1m, :cut(20))]
      + all_at(11m, 51_975)
      + [entry(12m, each(Event.check(52_003), Event.gap)), entry(13m, :check(52_000))]
      + all_at(22m, 51_975)
  )

  // At the dial's word the setting would be 0.020, and the bore would end at 52.055.
  expect finding(sheet) is :undersize(passes) and passes.pass(0).setting.amount == 10
}

type Removed = Int where 0 <= it <= 90

test "whatever happens between two surveys, a cut like the last stops at the middle" (
  sense: Sense,
  amount: Amount,
  removed: Removed,
  meanwhile: Steps,
) {
  var sheet = Sheet(Job { ..sample_job, dial: Dial { sense, division: 1 } }, moment(0s))
  steps = [Step.measure(51_940), Step.cut(max(amount, 1))]
    + meanwhile.filter(
      step => step is not :cut(_)
        | :cut_and_measure(_, _)
        | :spring_pass_and_measure(_, _)
        | :amend(_)
    )
    + [Step.measure(51_940 + removed)]
  work(edit sheet, steps)

  :undersize(plan) = finding(sheet) else return
  to_dial = List.filled_by(plan.count, index => Int(plan.pass(index).setting.amount)).sum()
  expect to_dial * removed <= (52_015 - 51_940 - removed) * max(amount, 1)
}

// The sample job's heaviest pass is 0.050, so up to 0.006 on radius is light.
type Skim = Int where 0 <= it <= 6
type Unreliable = light(Skim) | across_a_failed_check(Amount) | across_a_gap(Amount)
type UnreliableCuts = List<(Unreliable, Diameter)> where it.size <= 6

fn Unreliable.steps(self) -> List<Step> {
  match self {
    :light(amount) => [:cut(amount)]
    :across_a_failed_check(amount) => [:cut(amount), :failed_check]
    :across_a_gap(amount) => [:cut(amount), :lose_entries]
  }
}

test "after any history, no run of light or doubted cuts makes the page expect less" (
  earlier: Steps,
  start: Diameter,
  cuts: UnreliableCuts,
  allows_for_spring: Bool,
) {
  var sheet = Sheet(Job { ..sample_job, allows_for_spring }, moment(0s))
  work(edit sheet, earlier + [Step.measure(start)])
  for (cut, size) in cuts {
    before = history.response(sheet.job, history.stages(sheet))
    work(edit sheet, cut.steps() + [Step.measure(size)])
    after = history.response(sheet.job, history.stages(sheet))
    expect after.removed * before.dialed >= before.removed * after.dialed
  }
}
