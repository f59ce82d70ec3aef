// What's proved of the advice that a sheet gives, from its journal to the dial, in the words of
// terms.stet.
part of procedure

// The claims add this up for themselves, and don't ask a Spring.
spec fn reach_of(sheet: Sheet, survey: Survey) -> Int {
  survey.largest() + history.held(history.stages(sheet))
}

// Passes are planned from the reach, and a spring pass waits until none fits.
spec fn is_planned_from_the_reach(sheet: Sheet, survey: Survey, found: Finding) -> Bool {
  (job, stages, reach) = (sheet.job, history.stages(sheet), reach_of(sheet, survey))
  match plan.plan_passes(job, reach, history.response(job, stages)) {
    some(planned) => found == :undersize(planned)
    none if history.held(stages) > 0 and reach <= middle(job) => found == :spring_pass(reach)
    none => found == :no_safe_pass
  }
}

// He's only told to measure when a reading that's taken there and then will count.
pub proof fn a_reading_in_turn_counts(sheet: Sheet, reading: Entry, with_reading: [Entry]) {
  require reading.event is :reading(_, _) and due_operation(sheet, reading.at) == :measure
  require with_reading == sheet.entries + [reading]

  claim requirements.counts(sheet.job, with_reading, sheet.entries.size)
}

// If the machine answers just as it did in the latest reliable comparison, or in any since, then
// the bore stops at the middle, however many passes are made.
pub proof fn corrected_passes_stop_at_the_middle(
  sheet: Sheet,
  stages: [Stage],
  number: Size,
  seen: Comparison,
  survey: Survey,
  passes: Plan,
  made: Int,
) {
  require finding(sheet) == :undersize(passes) and 0 <= made <= passes.count
  require sheet.survey() == survey
  require history.stages(sheet) == stages and number < stages.size
  require stages[number].comparison == seen and correction.is_in_play(stages, number)

  spec job = sheet.job
  spec reach = reach_of(sheet, survey)
  spec growth = passes.dialed_in_first(job, made)

  claim growth * (seen.removed - seen.held_before) <= stock(job, reach) * seen.dialed

  spec response = history.response(job, stages)
  plan.first_passes_stop_at_the_middle(job, reach, response, passes, made)
  history.response_expects_no_less(job, stages, number, seen, response)

  // The claim follows by way of the response, whose `dialed` then cancels.
  spec expected = growth * response.removed * seen.dialed
  prove growth * correction.net(seen) * response.dialed <= expected
  prove expected <= stock(job, reach) * seen.dialed * response.dialed
}

// Once a light or doubted comparison is added to the earlier stages, the page expects at least as
// much to come off, for what's dialed, as it did without it.
pub proof fn only_a_reliable_comparison_raises_the_correction(
  sheet: Sheet,
  stages: [Stage],
  number: Size,
  seen: Comparison,
  before: Response,
  after: Response,
) {
  require history.stages(sheet) == stages and number < stages.size
  require stages[number].comparison == seen
  require 4 * seen.dialed < sheet.job.heaviest_pass or seen.doubt is not none
  require history.response(sheet.job, stages[..number]) == before
  require history.response(sheet.job, stages[..number + 1]) == after

  claim after.removed * before.dialed >= before.removed * after.dialed

  spec guide_before = history.guiding_comparison(stages[..number])
  spec guide_after = history.guiding_comparison(stages[..number + 1])
  correction.new_guide_took_no_less(stages, number, guide_before, guide_after)
}

// Whether it's for the dial, the indicator or a spring pass.
pub proof fn every_setting_is_in_the_dials_sense(sheet: Sheet, next: Setting) {
  require finding(sheet).setting(sheet.job) == next

  claim next.sense == sheet.job.dial.sense
}

// The reach that the page shows is the one that it plans from.
pub proof fn the_reach_is_of_the_final_readings(sheet: Sheet, survey: Survey) {
  require sheet.job.allows_for_spring and sheet.survey() == survey

  spec stages = history.stages(sheet)
  claim history.spring(sheet.job, stages) is some(spring)
    and spring.held == history.held(stages)
    and spring.reach() == reach_of(sheet, survey)
}

// With spring allowed for, no reading passes the middle if the bar gives back all that it holds and
// all of the next setting comes off as well.
pub proof fn the_next_pass_leaves_room_for_the_spring(sheet: Sheet, survey: Survey, next: Setting) {
  require sheet.job.allows_for_spring and sheet.survey() == survey
  require finding(sheet).setting(sheet.job) == next

  spec to_come = history.held(history.stages(sheet)) + correction.growth(next)
  claim every point: Point { survey.at(point) + to_come <= middle(sheet.job) }

  if finding(sheet) is :undersize(passes) {
    the_plan_leaves_room_for_the_spring(sheet, survey, passes, 1)
    prove correction.growth(next) == passes.dialed_in_first(sheet.job, 1)
  }
}

// The same goes for all the planned passes together.
pub proof fn the_plan_leaves_room_for_the_spring(
  sheet: Sheet,
  survey: Survey,
  passes: Plan,
  made: Int,
) {
  require sheet.job.allows_for_spring and sheet.survey() == survey
  require finding(sheet) == :undersize(passes) and 0 <= made <= passes.count

  spec job = sheet.job
  spec reach = reach_of(sheet, survey)

  claim reach + passes.dialed_in_first(job, made) <= middle(job)

  spec response = history.response(job, history.stages(sheet))
  plan.first_passes_stop_at_the_middle(job, reach, response, passes, made)
}

// So such a job is planned from its largest reading, and corrected by all that came off.
pub proof fn nothing_is_held_unless_the_job_allows_for_it(sheet: Sheet) {
  require not sheet.job.allows_for_spring

  spec stages = history.stages(sheet)
  claim history.held(stages) == 0 and finding(sheet) is not :spring_pass(_)
  claim every stage in stages { (stage.comparison?.held_before else 0) == 0 }
}
