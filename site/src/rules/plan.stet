// Splits the remaining stock into similar passes.
//
// The stock is measured from the largest reading and not from the mean, since that is where the
// bore would go oversize first. A plan starts from the reach, which is that reading and any spring
// that the bar holds.
//
// A plan is made in *steps*. A step is one division of the dial, or the indicator's step once that
// has taken over.
import ./job { Job, Limits }
import ./length { Length, max_length }
import ./setting { Setting }
import ./terms { finest_step, middle, on_diameter, stock, takes_at_most }

part plan_claims

// An increase in diameter, which can be twice the largest setting.
pub type Growth = Int where 1 <= it <= 2 * max_length

// It has no upper bound, since any number of cuts can add to it.
pub type Reach = Int where it >= 0

// How the machine answers the dial: `removed` comes off the diameter for each `dialed`.
pub data Response { dialed: Growth, removed: Growth }

pub const as_dialed = Response { dialed: 1, removed: 1 }
const springing_back = Response { dialed: 10, removed: 11 }

// A cut that took much less than was dialed was probably taking up backlash, and the next one won't
// be. So a correction never adds more than half to a setting.
pub fn Response.seen(dialed: Int, removed: Int) -> Response {
  claim 2 * result.dialed <= 3 * result.removed

  if 3 * removed < 2 * dialed { return Response { dialed: 3, removed: 2 } }
  Response { dialed, removed }
}

// Dialing `growth` on diameter should take off `amount`, once that's rounded up to a whole count.
pub spec fn Response.rounds_up_to(self, growth: Int, amount: Int) -> Bool {
  (amount - 1) * @dialed < growth * @removed <= amount * @dialed
}

pub data Pass {
  setting: Setting,
  steps: Int,
  // What's expected to come off the diameter, rounded up.
  removes: Int,
  // What the largest reading is expected to be afterward, once the bar has given everything back.
  aim: Int,
}

// A whole number of steps, to be shared among `count` passes.
pub type Plan {
  limits: Limits,
  step: Setting,
  pub readonly uses_indicator: Bool,
  response: Response,
  start: Length,
  steps: Int,
  most_in_a_pass: Int,
  pub readonly count: Int,
}
  claim @step.amount > 0
  claim 1 <= @count <= @steps <= @count * @most_in_a_pass
  claim @start + @most_in_a_pass * @step.on_diameter() <= @limits.upper
  claim @steps * @step.on_diameter() * @response.removed
    <= (@limits.middle() - @start) * @response.dialed

// An indicator is slower to set than the dial, so it's kept for where the dial is too coarse.
pub fn plan_passes(job: Job, reach: Reach, response: Response) -> Plan? {
  division = job.dial.setting(job.dial.division)
  by_dial = plan_with(job, division, reach, response)
  indicator_step = job.indicator_step else return by_dial
  is_too_heavy = steps_to_remove(job.heaviest_pass, division.on_diameter(), response) == 0
  if by_dial is some(plan) and plan.count > 1 and not is_too_heavy { return by_dial }
  plan_with(job, job.dial.setting(indicator_step), reach, response)
}

// There's no plan if even one step would be too much.
fn plan_with(job: Job, step: Setting, reach: Reach, response: Response) -> Plan? {
  proved require step.amount > 0
  claim if result is some(plan) {
    plan.limits == job.limits
      and plan.step == step
      and plan.uses_indicator == (step.amount != job.dial.division)
      and plan.response == response
      and plan.start == reach
  }

  claim if result is some(plan) and plan.most_in_a_pass > 1 {
    plan.most_in_a_pass * step.on_diameter() * response.removed
      <= job.heaviest_pass * response.dialed
  }

  claim if result is some(plan) {
    (plan.steps + 1) * step.on_diameter() * response.removed
      > (job.limits.middle() - plan.start) * response.dialed
  }

  limits = job.limits
  if reach >= limits.middle() { return none }
  start = Length(reach)
  steps = steps_to_remove(limits.middle() - start, step.on_diameter(), response)

  // A bar that sprang away last time may not do so again. So whatever the correction, no pass dials
  // more than there's room for below the upper limit.
  room = steps_to_remove(limits.upper - start, step.on_diameter(), as_dialed)
  if steps == 0 or room == 0 { return none }

  // It may even give some of its spring back, so passes are kept light enough to allow for that.
  lighter_than_room = steps_to_remove(limits.upper - start, step.on_diameter(), springing_back)
  heaviest = steps_to_remove(job.heaviest_pass, step.on_diameter(), response)
  most_in_a_pass = min(heaviest, lighter_than_room).clamp(1, room)
  count = steps.ceil_div(most_in_a_pass)
  uses_indicator = step.amount != job.dial.division
  Plan { limits, step, uses_indicator, response, start, steps, most_in_a_pass, count }
}

// The most steps that are expected to take off no more than `metal`.
fn steps_to_remove(metal: Length, per_step: Growth, response: Response) -> Int {
  claim result >= 0 and result * per_step * response.removed <= metal * response.dialed
  claim (result + 1) * per_step * response.removed > metal * response.dialed
  claim (result == 0) == (per_step * response.removed > metal * response.dialed)

  metal * response.dialed / (per_step * response.removed)
}

// The next pass has index 0.
pub fn Plan.pass(self, index: Int) -> Pass {
  require 0 <= index < @count
  claim result.aim <= @limits.middle()
  claim result.setting.on_diameter() * @response.removed
    <= (@limits.middle() - @start) * @response.dialed
  claim @start + result.setting.on_diameter() <= @limits.upper
  claim 1 <= result.steps <= @most_in_a_pass
  claim result.setting.on_diameter() * @response.removed
    <= @most_in_a_pass * @step.on_diameter() * @response.removed
  claim @response.rounds_up_to(result.setting.on_diameter(), result.removes)
  claim @steps_in_first(index + 1) == @steps_in_first(index) + result.steps
  claim @response.rounds_up_to(
    @steps_in_first(index + 1) * @step.on_diameter(),
    result.aim - @start,
  )

  (steps, so_far) = share_out(@steps, @count, index)
  Pass {
    setting: Setting { ..@step, amount: steps * @step.amount },
    steps,
    removes: @expected_from(steps),
    aim: @start + @expected_from(so_far),
  }
}

// The steps of the first passes together, as `pass` claims.
pub spec fn Plan.steps_in_first(self, passes: Int) -> Int {
  claim if passes == 0 { result == 0 }
  claim if passes == @count { result == @steps }

  @steps / @count * passes + min(passes, @steps % @count)
}

fn Plan.expected_from(self, steps: Int) -> Int {
  claim @response.rounds_up_to(steps * @step.on_diameter(), result)

  (steps * @step.on_diameter() * @response.removed).ceil_div(@response.dialed)
}

// One share of a total, and the sum of the shares up to it. The earliest get what's left over.
fn share_out(total: Int, count: Int, index: Int) -> (Int, Int) {
  require 0 <= index < count <= total
  claim 1 <= result.0 <= result.1 <= total
  claim (result.0 - 1) * count < total

  (share, left_over) = (total / count, total % count)
  so_far = share * (index + 1) + min(index + 1, left_over)
  (if index < left_over { share + 1 } else { share }, so_far)
}
