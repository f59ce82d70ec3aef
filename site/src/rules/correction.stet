// The rule that ties a correction to what was dialed and what came off. Like requirements.stet, it
// shares no function with the code that is proved against it.
import ./history { Outcome, Stage }
import ./job { Job }
import ./journal { Entry }
import ./length { max_length }
import ./plan { Response }
import ./requirements
import ./setting { Setting }
import ./survey { Survey }

// The stages cover the whole journal in order, and each says truly what happened in it.
pub spec fn are_stages_of(job: Job, entries: [Entry], stages: [Stage]) -> Bool {
  stages.size > 0
    and stages[0].start == 0
    and stages[stages.size - 1].end == entries.size
    and every next in 1..stages.size { stages[next].start == stages[next - 1].end }
    and every number, stage in stages {
      stage.number == number
        and is_stage_of(job, entries, stage)
        and is_compared(stages[..number], stage, stage.outcome)
    }
}

pub spec fn is_stage_of(job: Job, entries: [Entry], stage: Stage) -> Bool {
  if not stage.start < stage.end <= entries.size { return false }
  own = entries[stage.start..stage.end]
  every index, entry in own { (entry.event is :roughing | :cut(_)) == (index == 0) }
    and was_dialed(job, own, stage.setting)
    and requirements.is_survey_of(job, entries[..stage.end], stage.survey)
    and stage.has_gap == (any entry in own { entry.event is :gap })
    and stage.has_failed_check == (any entry in own {
      entry.event is :check(shown) and (shown - job.gauge.reference).abs() > job.gauge.allowed_error
    })
}

// The setting is the last figure that was entered for the cut, in the dial's own sense.
pub spec fn was_dialed(job: Job, own: [Entry], setting: Setting?) -> Bool {
  dialed = setting else return every entry in own { entry.event is not :cut(_) | :correction(_) }
  dialed.sense == job.dial.sense and any last in 0..own.size {
    own[last].event is :cut(amount) | :correction(amount)
      and amount == dialed.amount
      and every later in last + 1..own.size { own[later].event is not :cut(_) | :correction(_) }
  }
}

// A stage is compared with the latest one before it that was measured, if there is one.
pub spec fn is_compared(earlier: [Stage], stage: Stage, outcome: Outcome?) -> Bool {
  baseline = earlier.find_last_where(other => other.survey is not none) else return outcome is none
  (some(before), some(after)) = (earlier[baseline].survey, stage.survey) else return outcome is none
  unmeasured = earlier[baseline + 1..]
  has_gap = stage.has_gap or any cut in unmeasured { cut.has_gap }
  has_failed_check = stage.has_failed_check or any cut in unmeasured { cut.has_failed_check }

  outcome is some(found)
    and found.first_cut == baseline + 1
    and found.last_cut == stage.number
    and found.dialed == unmeasured.sum(cut => growth(cut.setting)) + growth(stage.setting)
    and found.removed == mean(after) - mean(before)
    and (found.doubt is not none) == (has_gap or has_failed_check)
    and (found.doubt == :gap) == has_gap
}

pub spec fn growth(setting: Setting?) -> Int {
  dialed = setting else return 0
  if dialed.sense == :radius { 2 * dialed.amount } else { dialed.amount }
}

spec fn mean(sizes: Survey) -> Int {
  (sizes.front_0 + sizes.front_90 + sizes.back_0 + sizes.back_90 + 2) / 4
}

// It isn't a spring pass, and there was no failed check or gap during it.
spec fn is_reliable(outcome: Outcome?) -> Bool {
  outcome is some(found) and found.dialed > 0 and found.doubt is none
}

pub spec fn is_latest_reliable(stages: [Stage], outcome: Outcome?) -> Bool {
  if outcome is none {
    return every stage in stages { not is_reliable(stage.outcome) }
  }

  is_reliable(outcome) and any latest in 0..stages.size {
    stages[latest].outcome == outcome
      and every later in latest + 1..stages.size { not is_reliable(stages[later].outcome) }
  }
}

// It's the latest comparison in which anything was dialed, whether or not that's reliable.
pub spec fn is_latest(stages: [Stage], outcome: Outcome?) -> Bool {
  if outcome is none {
    return every stage in stages { not is_dialed(stage.outcome) }
  }

  is_dialed(outcome) and any latest in 0..stages.size {
    stages[latest].outcome == outcome
      and every later in latest + 1..stages.size { not is_dialed(stages[later].outcome) }
  }
}

spec fn is_dialed(outcome: Outcome?) -> Bool { outcome is some(found) and found.dialed > 0 }

// Of the two, it's the one that took more for what was dialed. With no reliable one, the dial's
// word stands in for that.
pub spec fn is_heavier_of(latest: Outcome?, reliable: Outcome?, chosen: Outcome?) -> Bool {
  last = latest else return chosen is none
  took_more = if reliable is some(sure) {
    last.removed * sure.dialed > sure.removed * last.dialed
  } else {
    last.removed > last.dialed
  }

  chosen == (if took_more { latest } else { reliable })
}

// The machine is expected to answer the dial just as it did then, but to take at least two thirds
// of what's dialed. With nothing to go by, or a total that no dial could reach, it takes it all.
pub spec fn follows(outcome: Outcome?, response: Response) -> Bool {
  if outcome is some(found) and found.dialed <= 2 * max_length {
    if 3 * found.removed < 2 * found.dialed {
      response.dialed == 3 and response.removed == 2
    } else {
      response.dialed == found.dialed and response.removed == found.removed
    }
  } else {
    response.dialed == response.removed
  }
}
