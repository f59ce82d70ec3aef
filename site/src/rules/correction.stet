// The rules that tie the correction and the bar's spring to what was dialed and what came off. Like
// requirements.stet, they share no function with the code that is proved against them.
import ./history { Comparison, Stage }
import ./job { Job }
import ./journal { Entry }
import ./plan { Response }
import ./requirements
import ./setting { Setting }
import ./survey { Survey }

// The stages cover the whole journal in order, and each says truly what happened in it.
pub spec fn are_stages_of(job: Job, entries: [Entry], stages: [Stage]) -> Bool {
  stages.size > 0
    and stages[0].start == 0
    and stages[stages.size - 1].end == entries.size
    and every next in 1..stages.size { stages[next].start == stages[next - 1].end }
    and every number, stage in stages {
      stage.number == number
        and is_stage_of(job, entries, stage)
        and is_compared(job, stages[..number], stage, stage.comparison)
        and is_held(job, stages[..number], stage, stage.held)
    }
}

pub spec fn is_stage_of(job: Job, entries: [Entry], stage: Stage) -> Bool {
  if not stage.start < stage.end <= entries.size { return false }
  own = entries[stage.start..stage.end]
  every index, entry in own { (entry.event is :roughing | :cut(_)) == (index == 0) }
    and was_dialed(job, own, stage.setting)
    and requirements.is_survey_of(job, entries[..stage.end], stage.survey)
    and stage.has_gap == (any entry in own { entry.event is :gap })
    and stage.has_failed_check == (any entry in own {
      entry.event is :check(shown) and (shown - job.gauge.reference).abs() > job.gauge.allowed_error
    })
}

// The setting is the last figure that was entered for the cut, in the dial's own sense.
pub spec fn was_dialed(job: Job, own: [Entry], setting: Setting?) -> Bool {
  dialed = setting else return every entry in own { entry.event is not :cut(_) | :amendment(_) }
  dialed.sense == job.dial.sense and any last in 0..own.size {
    own[last].event is :cut(amount) | :amendment(amount)
      and amount == dialed.amount
      and every later in last + 1..own.size { own[later].event is not :cut(_) | :amendment(_) }
  }
}

// A stage is compared with the latest one before it that was measured, if there is one.
pub spec fn is_compared(job: Job, earlier: [Stage], stage: Stage, comparison: Comparison?) -> Bool {
  baseline =
    earlier.find_last_where(other => other.survey is not none) else return comparison is none
  (some(before), some(after)) =
    (earlier[baseline].survey, stage.survey) else return comparison is none
  unmeasured = earlier[baseline + 1..]
  has_gap = stage.has_gap or any cut in unmeasured { cut.has_gap }
  has_failed_check = stage.has_failed_check or any cut in unmeasured { cut.has_failed_check }

  comparison is some(found)
    and found.first_cut == baseline + 1
    and found.last_cut == stage.number
    and found.dialed == unmeasured.sum(cut => growth(cut.setting)) + growth(stage.setting)
    and found.removed == mean(after) - mean(before)
    and found.held_before == earlier[baseline].held
    and found.is_light == (found.dialed > 0 and 4 * found.dialed < job.heaviest_pass)
    and (found.doubt is not none) == (has_gap or has_failed_check)
    and (found.doubt == :gap) == has_gap
}

// The reach starts at the largest reading, gains all that's dialed, and is never below the largest.
// After a spring pass that's not in doubt, it's no further above the largest than that grew.
pub spec fn is_held(job: Job, earlier: [Stage], stage: Stage, held: Int) -> Bool {
  if not job.allows_for_spring { return held == 0 }
  baseline = earlier.find_last_where(other => other.survey is not none) else return held == 0
  (some(before), some(after), some(found)) =
    (earlier[baseline].survey, stage.survey, stage.comparison) else return held == 0

  carried = largest(before) + earlier[baseline].held + found.dialed
  written_off = min(carried, largest(after) + (largest(after) - largest(before)))
  reach = if found.dialed == 0 and found.doubt is none { written_off } else { carried }
  largest(after) + held == max(reach, largest(after))
}

spec fn largest(sizes: Survey) -> Int {
  max(sizes.front_0, max(sizes.front_90, max(sizes.back_0, sizes.back_90)))
}

pub spec fn growth(setting: Setting?) -> Int {
  dialed = setting else return 0
  if dialed.sense == :radius { 2 * dialed.amount } else { dialed.amount }
}

spec fn mean(sizes: Survey) -> Int {
  (sizes.front_0 + sizes.front_90 + sizes.back_0 + sizes.back_90 + 2) / 4
}

// It isn't a spring pass or light, and there was no failed check or gap during it.
spec fn is_reliable(comparison: Comparison?) -> Bool {
  comparison is some(found) and found.dialed > 0 and not found.is_light and found.doubt is none
}

// It's the latest comparison in which anything was dialed, whether or not that's reliable.
pub spec fn is_latest(stages: [Stage], comparison: Comparison?) -> Bool {
  if comparison is none {
    return every stage in stages { not is_dialed(stage.comparison) }
  }

  is_dialed(comparison) and any latest in 0..stages.size {
    stages[latest].comparison == comparison
      and every later in latest + 1..stages.size { not is_dialed(stages[later].comparison) }
  }
}

spec fn is_dialed(comparison: Comparison?) -> Bool {
  comparison is some(found) and found.dialed > 0
}

// This stage has the latest reliable comparison, or a light or doubted one that no reliable one has
// followed.
pub spec fn is_in_play(stages: [Stage], number: Int) -> Bool {
  require 0 <= number < stages.size

  is_dialed(stages[number].comparison)
    and every later in number + 1..stages.size { not is_reliable(stages[later].comparison) }
}

// Of the comparisons in play, it's the earliest that took most for what was dialed. Until there's a
// reliable one, the dial's word is in play too, as none, and comes before them all.
pub spec fn is_guide(stages: [Stage], chosen: Comparison?) -> Bool {
  has_reliable = any stage in stages { is_reliable(stage.comparison) }
  is_unbeaten = every number, stage in stages {
    if is_in_play(stages, number) { not took_more(stage.comparison, chosen) }
  }

  if chosen is none { return is_unbeaten and not has_reliable }
  is_unbeaten and (has_reliable or took_more(chosen, none)) and any number in 0..stages.size {
    stages[number].comparison == chosen
      and is_in_play(stages, number)
      and every earlier in 0..number {
        if is_in_play(stages, earlier) { took_more(chosen, stages[earlier].comparison) }
      }
  }
}

spec fn took_more(one: Comparison?, other: Comparison?) -> Bool {
  net(one) * (other?.dialed else 1) > net(other) * (one?.dialed else 1)
}

// For the correction, the spring that was held before a comparison is taken from what came off.
pub spec fn net(comparison: Comparison?) -> Int {
  found = comparison else return 1
  found.removed - found.held_before
}

// The machine is expected to answer the dial just as it did then, but to take at least two thirds
// of what's dialed, or all of it if spring is allowed for. With nothing to go by, it takes it all.
pub spec fn follows(job: Job, comparison: Comparison?, response: Response) -> Bool {
  found = comparison else return response.dialed == response.removed
  if job.allows_for_spring and net(found) < found.dialed {
    response.dialed == response.removed
  } else if 3 * net(found) < 2 * found.dialed {
    response.dialed == 3 and response.removed == 2
  } else {
    response.dialed == found.dialed and response.removed == net(found)
  }
}

// The old guide is still in play after a comparison that isn't reliable.
pub proof fn new_guide_took_no_less(
  stages: [Stage],
  number: Size,
  before: Comparison?,
  after: Comparison?,
) {
  require number < stages.size and not is_reliable(stages[number].comparison)
  require is_guide(stages[..number], before) and is_guide(stages[..number + 1], after)

  claim not took_more(before, after)
  claim (before?.dialed else 1) > 0 and (after?.dialed else 1) > 0
}
