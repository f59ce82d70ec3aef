// What to cut next: a dialed pass, a spring pass, or nothing.
import ../rules/history { Spring, Stage }
import ../rules/job { Job }
import ../rules/plan { Plan }
import ../rules/procedure { Finding }
import ../rules/sheet { Sheet }
import ./reasoning { Reasoning }
import ./words

pub view Suggestion(sheet: Sheet, stages: List<Stage>, finding: Finding) {
  live ending = procedure.undersize_ending(sheet)

  job = sheet.job
  spring = history.spring(job, stages)

  match finding {
    :undersize(plan) => {
      <DialedPass job={job} plan={plan} number={stages.size} spring={spring}/>
      <HeavyPassWarning job={job} plan={plan}/>
      <EndingWarning job={job} ending={@ending}/>
      <Reasoning job={job} stages={stages}/>
    }
    :spring_pass(aim) => {
      <SpringPass job={job} aim={aim} number={stages.size} spring={spring}/>
      <EndingWarning job={job} ending={@ending}/>
    }
    else => <NoPass job={job} is_undersize={finding is :no_safe_pass} spring={spring}/>
  }
}

view DialedPass(job: Job, plan: Plan, number: Int, spring: Spring?) {
  (pass, unit) = (plan.pass(0), job.unit)

  <div class="suggestion">
    <div>
      <p class="caption">"Next: cut {number} of {number + plan.count - 1} planned"</p>
      <p class="setting">
        "Advance " <b>{pass.setting.show(unit)}</b>
        if plan.uses_indicator { " with the indicator" }
      </p>
      <p class="aim">
        if plan.uses_indicator {
          "Set it with the indicator, from where the tool was for the last cut"
        } else {
          "That's {pass.steps.with_noun("division", "divisions")} on from the last cut"
        }
        if pass.setting.sense == :radius {
          if plan.uses_indicator { ". That makes " } else { ", or " }
          {words.on_diameter(unit, pass.setting.on_diameter())}
        }
        ". It aims the largest reading at {unit.show(pass.aim)}."
      </p>
      <Reach job={job} spring={spring}/>
    </div>
    if not plan.uses_indicator { <Collar divisions={pass.steps}/> }
  </div>
}

view SpringPass(job: Job, aim: Int, number: Int, spring: Spring?) {
  <div class="suggestion">
    <div>
      <p class="caption">"Next: cut {number}, a spring pass"</p>
      <p class="setting">"Advance " <b>{job.dial.setting(0).show(job.unit)}</b></p>
      <p class="aim">
        "Leave the tool as it was for the last cut, and run it through again. It aims the largest "
        "reading at {job.unit.show(aim)}."
      </p>
      <Reach job={job} spring={spring}/>
    </div>
  </div>
}

view NoPass(job: Job, is_undersize: Bool, spring: Spring?) {
  if spring?.reach() is some(reach) and reach > job.limits.middle() {
    is_oversize = reach > job.limits.upper
    <p class="alert {if is_oversize { "danger" } else { "warning" }}">
      "No pass is suggested. The reach is beyond the middle of the tolerance. A spring pass could "
      "end at {job.unit.show(reach)}, which is "
      if is_oversize { "oversize." } else { "within the limits." }
    </p>
    <Reach job={job} spring={spring}/>
  } else if not is_undersize {
    <p>"No pass is suggested now. Any cut, even a spring pass (dial 0), starts the wait again."</p>
  } else if job.indicator_step is none {
    <p class="alert warning">
      "No pass is suggested. Part of the bore is undersize, but one division of the dial would be "
      "too much for its largest reading. Consider a spring pass (dial 0), a finer advance set "
      "with an indicator, or a hone."
    </p>
  } else {
    <p class="alert warning">
      "No pass is suggested. Part of the bore is undersize, but one step of the indicator would be "
      "too much for its largest reading. Consider a spring pass (dial 0), or a hone."
    </p>
  }
}

view Reach(job: Job, spring: Spring?) {
  known = spring else return

  <p class="reach">
    "The reach is {job.unit.show(known.reach())}, with "
    if known.held == 0 { "no spring" } else { "{words.on_diameter(job.unit, known.held)}" }
    " held in the bar."
  </p>
}

view HeavyPassWarning(job: Job, plan: Plan) {
  (pass, unit) = (plan.pass(0), job.unit)

  if pass.removes > job.heaviest_pass {
    <p class="alert warning">
      "Even one {if plan.uses_indicator { "step of the indicator" } else { "division" }} should "
      "take {words.on_diameter(unit, pass.removes)}, which is more than your heaviest pass of "
      "{words.on_diameter(unit, job.heaviest_pass)}."
      if not plan.uses_indicator { " Consider a finer advance, set with an indicator." }
    </p>
  }
}

view EndingWarning(job: Job, ending: Int?) {
  size = ending else return

  <p class="alert warning">
    "This plan should leave the smallest reading at {job.unit.show(size)}, which is undersize."
  </p>
}

// The dial's collar seen from the side, as it should stand if it was zeroed at the last cut.
view Collar(divisions: Int) {
  <svg viewBox="-80 0 160 74" role="img" aria-label="The dial, turned to {divisions}">
    <rect x="-79" y="16" width="158" height="56" rx="3"/>
    <path class="index" d="M0 15L-6 3H6Z"/>
    for offset in -12..=12 if divisions + offset >= 0 {
      mark = divisions + offset
      x = (79.0 * (F64(offset) / 10.0).sin()).round()
      <line
        x1={x}
        x2={x}
        y1="16"
        y2={if mark % 5 == 0 { 36 } else { 28 }}
        class.index={offset == 0}
      />
      if mark % 5 == 0 and offset.abs() < 11 { <text x={x} y="50">"{mark}"</text> }
    }
    <line class="knurl" x1="-77" x2="78" y1="65" y2="65"/>
  </svg>
}
