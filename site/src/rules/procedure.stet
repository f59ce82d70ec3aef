// Decides what the machinist should do next.
import ./correction
import ./history { Comparison, Spring, Stage }
import ./job { Job }
import ./journal { Entry }
import ./plan { Plan, Response }
import ./requirements
import ./setting { Setting }
import ./sheet { Sheet }
import ./survey { Point, Survey }
import ./terms { middle, stock }

part procedure_claims

pub table Operation | number: Int | title: Str {
  check             | 10          | "Check the gauge"
  cut               | 20          | "Cut"
  wait              | 30          | "Let it cool"
  measure           | 40          | "Measure"
  sign              | 50          | "Sign off"
}

// What the final readings say about the bore.
pub type Finding =
  | unmeasured
  | undersize(Plan)
  // No dialed pass fits, but the bar has spring to give back, and that stops by the middle.
  | spring_pass(aim: Int)
  // Part of the bore is undersize, but even the finest step would be too much for another part.
  | no_safe_pass
  | oversize
  | within_limits

pub fn finding(sheet: Sheet) -> Finding {
  claim (result is :within_limits) == sheet.conforms()
  claim (result is :unmeasured) == (sheet.survey() is none)
  claim (result is :oversize)
    == (sheet.survey() is some(counted) and counted.largest() > sheet.job.limits.upper)
  claim if result is :undersize(_) | :spring_pass(_) | :no_safe_pass
      and sheet.survey() is some(counted) {
    is_planned_from_the_reach(sheet, counted, result)
  }

  survey = sheet.survey() else return :unmeasured
  if survey.is_within(sheet.job.limits) { return :within_limits }
  if survey.largest() > sheet.job.limits.upper { return :oversize }

  stages = history.stages(sheet)
  spring = Spring { largest: survey.largest(), held: history.held(stages) }
  reach = spring.reach()
  if plan.plan_passes(sheet.job, reach, history.response(sheet.job, stages)) is some(passes) {
    return :undersize(passes)
  }

  if spring.held > 0 and reach <= sheet.job.limits.middle() {
    :spring_pass(reach)
  } else {
    :no_safe_pass
  }
}

// What to dial next, if a pass is suggested.
pub fn Finding.setting(self, job: Job) -> Setting? {
  claim (result is not none) == (self is :undersize(_) | :spring_pass(_))
  claim if self is :spring_pass(_) { result?.amount == 0 }

  match self {
    :undersize(passes) => passes.pass(0).setting
    :spring_pass(_) => job.dial.setting(0)
    else => none
  }
}

// Where the suggested passes should leave the smallest reading, if that's undersize.
pub fn undersize_ending(sheet: Sheet) -> Int? {
  last_aim = match finding(sheet) {
    // The indicator's passes will go on from where the dial's stop.
    :undersize(passes) if sheet.job.indicator_step is not none and not passes.uses_indicator =>
      return none
    :undersize(passes) => passes.pass(passes.count - 1).aim
    :spring_pass(aim) => aim
    else => return none
  }

  survey = try sheet.survey()
  ending = survey.smallest() + last_aim - survey.largest()
  if ending < sheet.job.limits.lower { ending } else { none }
}

pub fn due_operation(sheet: Sheet, now: Moment) -> Operation {
  match finding(sheet) {
    :within_limits | :oversize => :sign
    :undersize(_) | :spring_pass(_) | :no_safe_pass => :cut
    :unmeasured => toward_measuring(
      journal.gauge_state(sheet.job, sheet.entries, now),
      journal.is_cool(sheet.job, sheet.entries, now),
    )
  }
}

// A check that has merely lapsed is left until the wait is over, so that it's fresh when needed.
table toward_measuring(gauge: journal.GaugeState, is_cool: Bool) -> Operation {
  :current(_)            | true  => :measure
  :current(_) or :lapsed | false => :wait
  _                      | _     => :check
}
