// Splits the remaining stock into similar passes.
//
// The stock is measured from the largest reading and not from the mean, since that is where the
// bore would go oversize first. A plan starts from the reach, which is that reading and any spring
// that the bar holds.
import ./job { Job, Limits }
import ./length { Length, max_length }
import ./setting { Dial, Setting }

// An increase in diameter, which can be twice the largest setting.
pub type Growth = Int where 1 <= it <= 2 * max_length

// It has no upper bound, since any number of cuts can add to it.
pub type Reach = Int where it >= 0

// How the machine answers the dial: `removed` comes off the diameter for each `dialed`.
pub data Response { dialed: Growth, removed: Growth }

pub const as_dialed = Response { dialed: 1, removed: 1 }
const springing_back = Response { dialed: 10, removed: 11 }

// A cut that took much less than was dialed was probably taking up backlash, and the next one won't
// be. So a correction never adds more than half to a setting.
pub fn Response.seen(dialed: Int, removed: Int) -> Response {
  claim 2 * result.dialed <= 3 * result.removed

  if 3 * removed < 2 * dialed { return Response { dialed: 3, removed: 2 } }
  Response { dialed, removed }
}

// Dialing `growth` on diameter should take off `amount`, once that's rounded up to a whole count.
pub spec fn Response.rounds_up_to(self, growth: Int, amount: Int) -> Bool {
  (amount - 1) * @dialed < growth * @removed <= amount * @dialed
}

pub data Pass {
  setting: Setting,
  divisions: Int,
  // What's expected to come off the diameter, rounded up.
  removes: Int,
  // What the largest reading is expected to be afterward, once the bar has given everything back.
  aim: Int,
}

// A whole number of the dial's divisions, or of the indicator's steps, to be shared among `count`
// passes.
pub type Plan {
  limits: Limits,
  dial: Dial,
  pub readonly uses_indicator: Bool,
  response: Response,
  start: Length,
  divisions: Int,
  most_in_a_pass: Int,
  pub readonly count: Int,
}
  claim 1 <= @count <= @divisions <= @count * @most_in_a_pass
  claim @start + @most_in_a_pass * @dial.step() <= @limits.upper
  claim @divisions * @dial.step() * @response.removed
    <= (@limits.middle() - @start) * @response.dialed

// An indicator is slower to set than the dial, so it's kept for where the dial is too coarse.
pub fn plan_passes(job: Job, reach: Reach, response: Response) -> Plan? {
  by_dial = plan_with(job, job.dial, reach, response)
  indicator = job.indicator() else return by_dial
  is_too_heavy = divisions_to_remove(job.heaviest_pass, job.dial.step(), response) == 0
  if by_dial is some(plan) and plan.count > 1 and not is_too_heavy { return by_dial }
  plan_with(job, indicator, reach, response)
}

// There's no plan if even one division would be too much.
fn plan_with(job: Job, dial: Dial, reach: Reach, response: Response) -> Plan? {
  claim if result is some(plan) {
    plan.limits == job.limits
      and plan.dial == dial
      and plan.uses_indicator == (dial != job.dial)
      and plan.response == response
      and plan.start == reach
  }

  claim if result is some(plan) and plan.most_in_a_pass > 1 {
    plan.most_in_a_pass * dial.step() * response.removed <= job.heaviest_pass * response.dialed
  }

  claim if result is some(plan) {
    (plan.divisions + 1) * dial.step() * response.removed
      > (job.limits.middle() - plan.start) * response.dialed
  }

  limits = job.limits
  if reach >= limits.middle() { return none }
  start = Length(reach)
  divisions = divisions_to_remove(limits.middle() - start, dial.step(), response)

  // A bar that sprang away last time may not do so again. So whatever the correction, no pass dials
  // more than there's room for below the upper limit.
  room = divisions_to_remove(limits.upper - start, dial.step(), as_dialed)
  if divisions == 0 or room == 0 { return none }

  // It may even give some of its spring back, so passes are kept light enough to allow for that.
  lighter_than_room = divisions_to_remove(limits.upper - start, dial.step(), springing_back)
  heaviest = divisions_to_remove(job.heaviest_pass, dial.step(), response)
  most_in_a_pass = min(heaviest, lighter_than_room).clamp(1, room)
  count = divisions.ceil_div(most_in_a_pass)
  uses_indicator = dial != job.dial
  Plan { limits, dial, uses_indicator, response, start, divisions, most_in_a_pass, count }
}

// The most divisions that are expected to take off no more than `stock`.
fn divisions_to_remove(stock: Length, step: Growth, response: Response) -> Int {
  claim result >= 0 and result * step * response.removed <= stock * response.dialed
  claim (result + 1) * step * response.removed > stock * response.dialed
  claim (result == 0) == (step * response.removed > stock * response.dialed)

  stock * response.dialed / (step * response.removed)
}

// The next pass has index 0.
pub fn Plan.pass(self, index: Int) -> Pass {
  require 0 <= index < @count
  claim result.aim <= @limits.middle()
  claim result.setting.on_diameter() * @response.removed
    <= (@limits.middle() - @start) * @response.dialed
  claim @start + result.setting.on_diameter() <= @limits.upper
  claim 1 <= result.divisions <= @most_in_a_pass
  claim result.setting.on_diameter() * @response.removed
    <= @most_in_a_pass * @dial.step() * @response.removed
  claim @response.rounds_up_to(result.setting.on_diameter(), result.removes)
  claim @divisions_in_first(index + 1) == @divisions_in_first(index) + result.divisions
  claim @response.rounds_up_to(@divisions_in_first(index + 1) * @dial.step(), result.aim - @start)

  (divisions, so_far) = share_out(@divisions, @count, index)
  Pass {
    setting: @dial.setting(divisions * @dial.division),
    divisions,
    removes: @expected_from(divisions),
    aim: @start + @expected_from(so_far),
  }
}

// The divisions of the first passes together, as `pass` claims.
pub spec fn Plan.divisions_in_first(self, passes: Int) -> Int {
  claim if passes == 0 { result == 0 }
  claim if passes == @count { result == @divisions }

  @divisions / @count * passes + min(passes, @divisions % @count)
}

fn Plan.expected_from(self, divisions: Int) -> Int {
  claim @response.rounds_up_to(divisions * @dial.step(), result)

  (divisions * @dial.step() * @response.removed).ceil_div(@response.dialed)
}

// One share of a total, and the sum of the shares up to it. The earliest get what's left over.
fn share_out(total: Int, count: Int, index: Int) -> (Int, Int) {
  require 0 <= index < count <= total
  claim 1 <= result.0 <= result.1 <= total
  claim (result.0 - 1) * count < total

  (share, left_over) = (total / count, total % count)
  so_far = share * (index + 1) + min(index + 1, left_over)
  (if index < left_over { share + 1 } else { share }, so_far)
}

// What the plan's settings are multiples of, in the dial's own sense.
pub spec fn Plan.division(self, job: Job) -> Int {
  if @uses_indicator { job.indicator_step else 0 } else { job.dial.division }
}

pub proof fn suggested_passes_are_safe(
  job: Job,
  reach: Reach,
  response: Response,
  plan: Plan,
  index: Int,
) {
  require plan_passes(job, reach, response) == plan and 0 <= index < plan.count

  spec pass = plan.pass(index)
  spec growth = pass.setting.amount * (if job.dial.sense == :radius { 2 } else { 1 })
  spec twice_middle = job.limits.lower + job.limits.upper

  // No pass aims beyond the middle, whether you go by its stated aim or by its setting.
  claim 2 * pass.aim <= twice_middle
  claim 2 * (reach * response.dialed + growth * response.removed) <= twice_middle * response.dialed

  // The part isn't scrapped even if the correction was needless, and all that's dialed comes off.
  claim reach + growth <= job.limits.upper

  // Each setting is in the dial's own sense, and within a division of the first.
  claim pass.setting.sense == job.dial.sense and pass.setting.amount >= plan.division(job)
  claim 0 <= plan.pass(0).setting.amount - pass.setting.amount <= plan.division(job)
}

pub proof fn passes_keep_to_the_heaviest(
  job: Job,
  reach: Reach,
  response: Response,
  plan: Plan,
  index: Int,
) {
  require plan_passes(job, reach, response) == plan and 0 <= index < plan.count

  spec pass = plan.pass(index)
  spec growth = pass.setting.amount * (if job.dial.sense == :radius { 2 } else { 1 })

  // No pass is expected to take more than the heaviest, unless there's no finer step.
  claim growth * response.removed <= job.heaviest_pass * response.dialed
    or pass.setting.amount == (job.indicator_step else job.dial.division)

  // The page warns of such a pass by `removes`, which is over the heaviest in just those cases.
  claim (pass.removes > job.heaviest_pass)
    == (growth * response.removed > job.heaviest_pass * response.dialed)
  claim pass.setting.amount == pass.divisions * plan.division(job)
}

// The passes don't aim past the middle when they're taken together, either.
pub proof fn first_passes_stop_at_the_middle(
  job: Job,
  reach: Reach,
  response: Response,
  plan: Plan,
  made: Int,
) {
  require plan_passes(job, reach, response) == plan and 0 <= made <= plan.count

  spec step = plan.division(job) * (if job.dial.sense == :radius { 2 } else { 1 })
  spec stock = (job.limits.lower + job.limits.upper) / 2 - reach
  spec growth = plan.divisions_in_first(made) * step

  claim growth >= 0 and growth * response.removed <= stock * response.dialed

  prove 0 <= plan.divisions_in_first(made) <= plan.divisions
}

// A plan that stopped far short, or understated its aims, would be safe by the rules above.
pub proof fn passes_add_up_to_the_stock(
  job: Job,
  reach: Reach,
  response: Response,
  plan: Plan,
  index: Int,
) {
  require plan_passes(job, reach, response) == plan and 0 <= index < plan.count

  spec step = plan.division(job) * (if job.dial.sense == :radius { 2 } else { 1 })
  spec stock = (job.limits.lower + job.limits.upper) / 2 - reach
  spec growth_so_far = plan.divisions_in_first(index + 1) * step

  // A pass's aim is where it and those before it should bring the reach.
  claim response.rounds_up_to(growth_so_far, plan.pass(index).aim - reach)

  // After the last pass, one more division would go past the middle.
  claim (plan.divisions_in_first(plan.count) + 1) * step * response.removed
    > stock * response.dialed
}

// A plan is only withheld when the finest step would aim past the middle, or has no room below the
// upper limit.
pub proof fn a_safe_pass_is_offered(job: Job, reach: Reach, response: Response) {
  spec finest = job.indicator_step else job.dial.division
  spec growth = finest * (if job.dial.sense == :radius { 2 } else { 1 })
  spec middle = (job.limits.lower + job.limits.upper) / 2

  require growth * response.removed <= (middle - reach) * response.dialed
  require reach + growth <= job.limits.upper

  claim plan_passes(job, reach, response) is not none
}

// The indicator takes over exactly when the same job without it would get one pass or none, or when
// a division should take more than the heaviest pass. Until then it changes nothing.
pub proof fn the_indicator_takes_over(job: Job, reach: Reach, response: Response, plan: Plan) {
  require plan_passes(job, reach, response) == plan

  spec by_dial = plan_passes(Job { ..job, indicator_step: none }, reach, response)
  spec step = job.dial.division * (if job.dial.sense == :radius { 2 } else { 1 })
  spec is_too_coarse =
    (by_dial?.count else 0) <= 1 or step * response.removed > job.heaviest_pass * response.dialed

  claim plan.uses_indicator == (job.indicator_step is not none and is_too_coarse)
  claim plan.uses_indicator or by_dial == plan
}
