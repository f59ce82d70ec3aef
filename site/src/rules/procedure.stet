// Decides what the machinist should do next.
import ./correction
import ./history { Comparison, Spring, Stage }
import ./job { Job }
import ./journal { Entry }
import ./plan { Plan, Response }
import ./requirements
import ./setting { Setting }
import ./sheet { Sheet }
import ./survey { Point, Survey }

pub table Operation | number: Int | title: Str {
  check             | 10          | "Check the gauge"
  cut               | 20          | "Cut"
  wait              | 30          | "Let it cool"
  measure           | 40          | "Measure"
  sign              | 50          | "Sign off"
}

// What the final readings say about the bore.
pub type Finding =
  | unmeasured
  | undersize(Plan)
  // No dialed pass fits, but the bar has spring to give back, and that stops by the middle.
  | spring_pass(aim: Int)
  // Part of the bore is undersize, but even the finest step would be too much for another part.
  | no_safe_pass
  | oversize
  | within_limits

pub fn finding(sheet: Sheet) -> Finding {
  claim (result is :within_limits) == sheet.conforms()
  claim (result is :unmeasured) == (sheet.survey() is none)
  claim (result is :oversize)
    == (sheet.survey() is some(counted) and counted.largest() > sheet.job.limits.upper)

  // Passes are planned from the reach, and a spring pass waits until none fits.
  claim if result is :undersize(_) | :spring_pass(_) | :no_safe_pass
      and sheet.survey() is some(counted) {
    (job, all) = (sheet.job, history.stages(sheet))
    start = counted.largest() + history.held(all)
    match plan.plan_passes(job, start, history.response(job, all)) {
      some(planned) => result == :undersize(planned)
      none if history.held(all) > 0 and 2 * start <= job.limits.lower + job.limits.upper =>
        result == :spring_pass(start)
      none => result == :no_safe_pass
    }
  }

  survey = sheet.survey() else return :unmeasured
  if survey.is_within(sheet.job.limits) { return :within_limits }
  if survey.largest() > sheet.job.limits.upper { return :oversize }

  stages = history.stages(sheet)
  spring = Spring { largest: survey.largest(), held: history.held(stages) }
  reach = spring.reach()
  if plan.plan_passes(sheet.job, reach, history.response(sheet.job, stages)) is some(passes) {
    return :undersize(passes)
  }

  if spring.held > 0 and reach <= sheet.job.limits.middle() {
    :spring_pass(reach)
  } else {
    :no_safe_pass
  }
}

// What to dial next, if a pass is suggested.
pub fn Finding.setting(self, job: Job) -> Setting? {
  claim (result is not none) == (self is :undersize(_) | :spring_pass(_))
  claim if self is :spring_pass(_) { result?.amount == 0 }

  match self {
    :undersize(passes) => passes.pass(0).setting
    :spring_pass(_) => job.dial.setting(0)
    else => none
  }
}

// Where the suggested passes should leave the smallest reading, if that's undersize.
pub fn undersize_ending(sheet: Sheet) -> Int? {
  last_aim = match finding(sheet) {
    // The indicator's passes will go on from where the dial's stop.
    :undersize(passes) if sheet.job.indicator_step is not none and not passes.uses_indicator =>
      return none
    :undersize(passes) => passes.pass(passes.count - 1).aim
    :spring_pass(aim) => aim
    else => return none
  }

  survey = try sheet.survey()
  ending = survey.smallest() + last_aim - survey.largest()
  if ending < sheet.job.limits.lower { ending } else { none }
}

pub fn due_operation(sheet: Sheet, now: Moment) -> Operation {
  match finding(sheet) {
    :within_limits | :oversize => :sign
    :undersize(_) | :spring_pass(_) | :no_safe_pass => :cut
    :unmeasured => toward_measuring(
      journal.gauge_state(sheet.job, sheet.entries, now),
      journal.is_cool(sheet.job, sheet.entries, now),
    )
  }
}

// A check that has merely lapsed is left until the wait is over, so that it's fresh when needed.
table toward_measuring(gauge: journal.GaugeState, is_cool: Bool) -> Operation {
  :current(_)            | true  => :measure
  :current(_) or :lapsed | false => :wait
  _                      | _     => :check
}

// He's only told to measure when a reading that's taken there and then will count.
pub proof fn a_reading_in_turn_counts(sheet: Sheet, reading: Entry, with_reading: [Entry]) {
  require reading.event is :reading(_, _) and due_operation(sheet, reading.at) == :measure
  require with_reading == sheet.entries + [reading]

  claim requirements.counts(sheet.job, with_reading, sheet.entries.size)
}

// From the journal to the dial: if the machine answers just as it did in the latest reliable
// comparison, or in any since, then the bore stops at the middle, however many passes are made.
pub proof fn corrected_passes_stop_at_the_middle(
  sheet: Sheet,
  stages: [Stage],
  number: Size,
  seen: Comparison,
  survey: Survey,
  passes: Plan,
  made: Int,
) {
  require finding(sheet) == :undersize(passes) and 0 <= made <= passes.count
  require sheet.survey() == survey
  require history.stages(sheet) == stages and number < stages.size
  require stages[number].comparison == seen and correction.is_in_play(stages, number)

  spec job = sheet.job
  spec step = passes.step_amount(job) * (if job.dial.sense == :radius { 2 } else { 1 })
  spec growth = passes.steps_in_first(made) * step
  spec reach = survey.largest() + history.held(stages)
  spec stock = (job.limits.lower + job.limits.upper) / 2 - reach

  claim growth * (seen.removed - seen.held_before) <= stock * seen.dialed

  spec response = history.response(job, stages)
  plan.first_passes_stop_at_the_middle(job, reach, response, passes, made)
  history.response_expects_no_less(job, stages, number, seen, response)

  // The claim follows by way of the response, whose `dialed` then cancels.
  spec expected = growth * response.removed * seen.dialed
  prove growth * correction.net(seen) * response.dialed <= expected
  prove expected <= stock * seen.dialed * response.dialed
}

// Once a light or doubted comparison is added to the earlier stages, the page expects at least as
// much to come off, for what's dialed, as it did without it.
pub proof fn only_a_reliable_comparison_raises_the_correction(
  sheet: Sheet,
  stages: [Stage],
  number: Size,
  seen: Comparison,
  before: Response,
  after: Response,
) {
  require history.stages(sheet) == stages and number < stages.size
  require stages[number].comparison == seen
  require 4 * seen.dialed < sheet.job.heaviest_pass or seen.doubt is not none
  require history.response(sheet.job, stages[..number]) == before
  require history.response(sheet.job, stages[..number + 1]) == after

  claim after.removed * before.dialed >= before.removed * after.dialed

  spec guide_before = history.guiding_comparison(stages[..number])
  spec guide_after = history.guiding_comparison(stages[..number + 1])
  correction.new_guide_took_no_less(stages, number, guide_before, guide_after)
}

// Whether it's for the dial, the indicator or a spring pass.
pub proof fn every_setting_is_in_the_dials_sense(sheet: Sheet, next: Setting) {
  require finding(sheet).setting(sheet.job) == next

  claim next.sense == sheet.job.dial.sense
}

// The reach that the page shows is the one that it plans from.
pub proof fn the_reach_is_of_the_final_readings(sheet: Sheet, survey: Survey) {
  require sheet.job.allows_for_spring and sheet.survey() == survey

  spec stages = history.stages(sheet)
  claim history.spring(sheet.job, stages) is some(spring)
    and spring.held == history.held(stages)
    and spring.reach() == survey.largest() + spring.held
}

// With spring allowed for, no reading passes the middle if the bar gives back all that it holds and
// all of the next setting comes off as well.
pub proof fn the_next_pass_leaves_room_for_the_spring(sheet: Sheet, survey: Survey, next: Setting) {
  require sheet.job.allows_for_spring and sheet.survey() == survey
  require finding(sheet).setting(sheet.job) == next

  spec to_come = history.held(history.stages(sheet)) + correction.growth(next)
  claim every point: Point {
    2 * (survey.at(point) + to_come) <= sheet.job.limits.lower + sheet.job.limits.upper
  }

  if finding(sheet) is :undersize(passes) {
    the_plan_leaves_room_for_the_spring(sheet, survey, passes, 1)
    prove correction.growth(next)
      == passes.steps_in_first(1) * passes.step_amount(sheet.job)
        * (if sheet.job.dial.sense == :radius { 2 } else { 1 })
  }
}

// The same goes for all the planned passes together.
pub proof fn the_plan_leaves_room_for_the_spring(
  sheet: Sheet,
  survey: Survey,
  passes: Plan,
  made: Int,
) {
  require sheet.job.allows_for_spring and sheet.survey() == survey
  require finding(sheet) == :undersize(passes) and 0 <= made <= passes.count

  spec job = sheet.job
  spec stages = history.stages(sheet)
  spec reach = survey.largest() + history.held(stages)
  spec step = passes.step_amount(job) * (if job.dial.sense == :radius { 2 } else { 1 })

  claim 2 * (reach + passes.steps_in_first(made) * step) <= job.limits.lower + job.limits.upper

  plan.first_passes_stop_at_the_middle(job, reach, history.response(job, stages), passes, made)
}

// So such a job is planned from its largest reading, and corrected by all that came off.
pub proof fn nothing_is_held_unless_the_job_allows_for_it(sheet: Sheet) {
  require not sheet.job.allows_for_spring

  spec stages = history.stages(sheet)
  claim history.held(stages) == 0 and finding(sheet) is not :spring_pass(_)
  claim every stage in stages { (stage.comparison?.held_before else 0) == 0 }
}
