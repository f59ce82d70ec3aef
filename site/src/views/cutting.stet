// Operation 20.
import ../chime
import ../clock
import ../desk
import ../rules/begun_cut { BegunCut }
import ../rules/history { Stage }
import ../rules/job { Job }
import ../rules/length { Length }
import ../rules/minutes
import ../rules/procedure
import ../rules/run { Run, TooEarly }
import ./length_form { BoundLengthForm, LengthForm, Likely, Prompt }
import ./suggestion { Suggestion }
import ./words

pub view Cutting(run: Run, begun: BegunCut?, on.keep: BegunCut, on.done) {
  live stages = history.stages(run.sheet)
  live finding = procedure.finding(run.sheet)

  suggested = @finding.setting(run.sheet.job)?.amount

  <Suggestion sheet={run.sheet} stages={@stages} finding={@finding}/>
  <CutForm
    run={run}
    suggested={suggested}
    begun={begun}
    on.keep={on.keep(value)}
    on.done={on.done()}
  />
  if @stages.last() is some(latest) and latest.number > 0 {
    <Amendment key={(latest.number, latest.setting)} run={run} stage={latest} on.done={on.done()}/>
  }
}

view CutForm(run: Run, suggested: Length?, begun: BegunCut?, on.keep: BegunCut, on.done) {
  live cut = begun else BegunCut(run.sheet, suggested)

  fn record(dialed: Length) {
    minutes_ago = minutes.parse_ago(@cut.minutes) else {
      on.keep(@cut.with_problem(minutes.advice(0)))
      return
    }

    if desk.record_cut(run.id, dialed, minutes_ago) is some(refusal) {
      on.keep(@cut.with_problem(explain(refusal.why, run.time(clock.now))).after(refusal.newest))
      return
    }

    chime.prepare()
    on.done()
  }

  job = run.sheet.job

  // The key clears any complaint about an earlier figure.
  <BoundLengthForm
    key={(suggested, run.sheet.cuts().size)}
    prompt={setting_prompt(job, "What you dialed", "Cut done, start the wait")}
    typed={@cut.dialed}
    // If this had the focus, one Enter too many after the last reading would record a cut.
    takes_focus={false}
    on.type={on.keep(@cut.with_dialed(value, suggested))}
    on.enter={record(value)}
  >
    <label class="minutes">
      "Minutes since it ended"
      <input
        class="figure"
        aria-invalid={not @cut.problem.is_empty()}
        inputmode="numeric"
        autocomplete="off"
        placeholder="just now"
        value={@cut.minutes}
        on.input={on.keep(@cut.with_minutes(value))}
      />
    </label>
  </BoundLengthForm>
  if suggested is some(amount) and suggested != @cut.suggested {
    <p class="warning kept" role="status">
      "The suggestion is now {job.dial.setting(amount).show(job.unit)}. Your figure was kept."
    </p>
  }
  if not @cut.problem.is_empty() { <p class="danger" role="alert">{@cut.problem}</p> }
}

fn explain(refusal: TooEarly, now: Moment) -> Text {
  earlier = match refusal.entry.event {
    :reading(_, _) => "the reading"
    :gap => "the new wait that followed the lost entries"
    else => "the last cut, which ended"
  }

  advice = if refusal.most_minutes == 0 {
    "Leave the minutes empty."
  } else {
    "Enter at most {refusal.most_minutes.with_noun("minute", "minutes")}."
  }

  "This cut can't be put before {earlier} at {words.when(refusal.entry.at, now)}. {advice}"
}

view Amendment(run: Run, stage: Stage, on.done) {
  field = "Really dialed for cut {stage.number}"

  <details>
    <summary>"Was cut {stage.number} entered wrongly?"</summary>
    <LengthForm
      prompt={setting_prompt(run.sheet.job, field, "Correct the record")}
      takes_focus={false}
      on.enter={
        desk.record(run.id, :amendment(value))
        on.done()
      }
    />
  </details>
}

fn setting_prompt(job: Job, label: Str, button: Str) -> Prompt {
  Prompt {
    label,
    unit: job.unit,
    suffix: job.dial.suffix(job.unit),
    button,
    likely: Likely {
      low: 0,
      high: max(4 * job.heaviest_pass, job.dial.division),
      query: "That's far more than a finishing pass. Enter a length, not a count of divisions.",
    },
  }
}
