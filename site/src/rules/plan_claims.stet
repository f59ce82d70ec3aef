// What's proved of every plan, in the words of terms.stet.
part of plan

// What the plan's settings should be multiples of, in the dial's own sense.
spec fn Plan.step_for(self, job: Job) -> Int {
  if @uses_indicator { job.indicator_step else 0 } else { job.dial.division }
}

// What the first passes dial together, on diameter.
pub spec fn Plan.dialed_in_first(self, job: Job, passes: Int) -> Int {
  @steps_in_first(passes) * on_diameter(job, @step_for(job))
}

pub proof fn suggested_passes_are_safe(
  job: Job,
  reach: Reach,
  response: Response,
  plan: Plan,
  index: Int,
) {
  require plan_passes(job, reach, response) == plan and 0 <= index < plan.count

  spec pass = plan.pass(index)
  spec growth = on_diameter(job, pass.setting.amount)

  // No pass aims beyond the middle, whether you go by its stated aim or by its setting.
  claim pass.aim <= middle(job)
  claim takes_at_most(response, growth, stock(job, reach))

  // The part isn't scrapped even if the correction was needless, and all that's dialed comes off.
  claim reach + growth <= job.limits.upper

  // Each setting is in the dial's own sense, and within a step of the first.
  claim pass.setting.sense == job.dial.sense and pass.setting.amount >= plan.step_for(job)
  claim 0 <= plan.pass(0).setting.amount - pass.setting.amount <= plan.step_for(job)
}

pub proof fn passes_keep_to_the_heaviest(
  job: Job,
  reach: Reach,
  response: Response,
  plan: Plan,
  index: Int,
) {
  require plan_passes(job, reach, response) == plan and 0 <= index < plan.count

  spec pass = plan.pass(index)
  spec is_too_heavy =
    not takes_at_most(response, on_diameter(job, pass.setting.amount), job.heaviest_pass)

  // No pass is expected to take more than the heaviest, unless there's no finer step.
  claim if is_too_heavy { pass.setting.amount == finest_step(job) }

  // The page warns of such a pass by `removes`, which is over the heaviest in just those cases.
  claim (pass.removes > job.heaviest_pass) == is_too_heavy
  claim pass.setting.amount == pass.steps * plan.step_for(job)
}

// The passes don't aim past the middle when they're taken together, either.
pub proof fn first_passes_stop_at_the_middle(
  job: Job,
  reach: Reach,
  response: Response,
  plan: Plan,
  made: Int,
) {
  require plan_passes(job, reach, response) == plan and 0 <= made <= plan.count

  spec growth = plan.dialed_in_first(job, made)
  claim growth >= 0 and takes_at_most(response, growth, stock(job, reach))

  prove 0 <= plan.steps_in_first(made) <= plan.steps
}

// A plan that stopped far short, or understated its aims, would be safe by the rules above.
pub proof fn passes_add_up_to_the_stock(
  job: Job,
  reach: Reach,
  response: Response,
  plan: Plan,
  index: Int,
) {
  require plan_passes(job, reach, response) == plan and 0 <= index < plan.count

  // A pass's aim is where it and those before it should bring the reach.
  claim response.rounds_up_to(plan.dialed_in_first(job, index + 1), plan.pass(index).aim - reach)

  // After the last pass, one more step would go past the middle.
  spec with_one_more = plan.dialed_in_first(job, plan.count) + on_diameter(job, plan.step_for(job))
  claim not takes_at_most(response, with_one_more, stock(job, reach))
}

// A plan is only withheld when the finest step would aim past the middle, or has no room below the
// upper limit.
pub proof fn a_safe_pass_is_offered(job: Job, reach: Reach, response: Response) {
  spec growth = on_diameter(job, finest_step(job))

  require takes_at_most(response, growth, stock(job, reach)) and reach + growth <= job.limits.upper

  claim plan_passes(job, reach, response) is not none
}

// The indicator takes over exactly when the same job without it would get one pass or none, or when
// a division should take more than the heaviest pass. Until then it changes nothing.
pub proof fn the_indicator_takes_over(job: Job, reach: Reach, response: Response, plan: Plan) {
  require plan_passes(job, reach, response) == plan

  spec by_dial = plan_passes(Job { ..job, indicator_step: none }, reach, response)
  spec is_too_coarse = (by_dial?.count else 0) <= 1
    or not takes_at_most(response, on_diameter(job, job.dial.division), job.heaviest_pass)

  claim plan.uses_indicator == (job.indicator_step is not none and is_too_coarse)
  claim plan.uses_indicator or by_dial == plan
}
