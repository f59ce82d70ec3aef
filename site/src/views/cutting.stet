// Operation 20.
import ../chime
import ../desk
import ../rules/history { Stage }
import ../rules/job { Job }
import ../rules/length { Length }
import ../rules/procedure
import ../rules/run { Run }
import ./length_form { LengthForm, Likely }
import ./suggestion { Suggestion }

pub view Cutting(run: Run, on.done) {
  live stages = history.stages(run.sheet)
  live finding = procedure.finding(run.sheet)
  live ending = procedure.undersize_ending(run.sheet)

  job = run.sheet.job
  suggested: Length? = if @finding is :undersize(plan) { plan.pass(0).setting.amount } else { none }

  match @finding {
    :undersize(plan) => <Suggestion
      job={job}
      plan={plan}
      stages={@stages}
      undersize_ending={@ending}
    />
    :no_safe_pass if job.indicator_step is not none => <p class="alert warning">
      "No pass is suggested. Part of the bore is undersize, but one step of the indicator would be "
      "too much for its largest reading. Consider a spring pass (dial 0), or a hone."
    </p>
    :no_safe_pass => <p class="alert warning">
      "No pass is suggested. Part of the bore is undersize, but one division of the dial would be "
      "too much for its largest reading. Consider a spring pass (dial 0), a finer advance set "
      "with an indicator, or a hone."
    </p>
    else => <p>
      "No pass is suggested now. Any cut, even a spring pass (dial 0), starts the wait again."
    </p>
  }
  <LengthForm
    key={suggested}
    label="What you dialed"
    unit={job.unit}
    suffix={job.dial.suffix(job.unit)}
    button="Cut done, start the wait"
    likely={likely_setting(job)}
    suggested={suggested}
    // If this had the focus, one Enter too many after the last reading would record a cut.
    takes_focus={false}
    on.enter={
      desk.record(run.id, :cut(value))
      chime.prepare()
      on.done()
    }
  />
  if @stages.last() is some(latest) and latest.number > 0 {
    <Correction key={latest.setting} run={run} stage={latest} on.done={on.done()}/>
  }
}

view Correction(run: Run, stage: Stage, on.done) {
  job = run.sheet.job

  <details>
    <summary>"Was cut {stage.number} entered wrongly?"</summary>
    <LengthForm
      label="Really dialed for cut {stage.number}"
      unit={job.unit}
      suffix={job.dial.suffix(job.unit)}
      button="Correct the record"
      likely={likely_setting(job)}
      takes_focus={false}
      on.enter={
        desk.record(run.id, :correction(value))
        on.done()
      }
    />
  </details>
}

fn likely_setting(job: Job) -> Likely {
  Likely {
    low: 0,
    high: max(4 * job.heaviest_pass, job.dial.division),
    query: "That's far more than a finishing pass. Enter a length, not a count of divisions.",
  }
}
