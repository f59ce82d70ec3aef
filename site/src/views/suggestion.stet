// The next setting, and the reasoning behind it.
import ../rules/history { Comparison, Spring, Stage }
import ../rules/job { Job }
import ../rules/plan { Plan, Response }
import ./words

pub view Suggestion(job: Job, plan: Plan, stages: List<Stage>, undersize_ending: Int?) {
  (pass, unit) = (plan.pass(0), job.unit)

  <div class="suggestion">
    <div>
      <p class="caption">"Next: cut {stages.size} of {stages.size + plan.count - 1} planned"</p>
      <p class="setting">
        "Advance " <b>{pass.setting.show(unit)}</b>
        if plan.uses_indicator { " with the indicator" }
      </p>
      <p class="aim">
        if plan.uses_indicator {
          "Set it with the indicator, from where the tool was for the last cut"
        } else {
          "That's {pass.steps.with_noun("division", "divisions")} on from the last cut"
        }
        if pass.setting.sense == :radius {
          if plan.uses_indicator { ". That makes " } else { ", or " }
          {words.on_diameter(unit, pass.setting.on_diameter())}
        }
        ". It aims the largest reading at {unit.show(pass.aim)}."
      </p>
      if history.spring(job, stages) is some(spring) { <Reach job={job} spring={spring}/> }
    </div>
    if not plan.uses_indicator { <Collar divisions={pass.steps}/> }
  </div>
  if pass.removes > job.heaviest_pass {
    <p class="alert warning">
      "Even one {if plan.uses_indicator { "step of the indicator" } else { "division" }} should "
      "take {words.on_diameter(unit, pass.removes)}, which is more than your heaviest pass of "
      "{words.on_diameter(unit, job.heaviest_pass)}."
      if not plan.uses_indicator { " Consider a finer advance, set with an indicator." }
    </p>
  }
  <EndingWarning job={job} ending={undersize_ending}/>
  <p class="comparison">
    if history.guiding_comparison(stages) is some(comparison) {
      <b>"{words.cuts(comparison)}: "</b>
      "you dialed {words.on_diameter(unit, comparison.dialed)}, and {unit.show(comparison.removed)} "
      "came off. "
      if comparison.held_before > 0 {
        "Less the {unit.show(comparison.held_before)} of spring that was held before, that's "
        "{unit.show(comparison.net_removed())}. "
      }
      {correction(job, comparison, history.response(job, stages))}
      if comparison.doubt is not none {
        " Those figures are in doubt, but it's safer to go by them than to ignore them."
      }
    } else {
      "There's no reliably measured cut to go by yet, so this setting takes the dial at its word."
    }
    if history.passed_over_as_light(stages) is some(light) {
      " {words.cuts(light)} {if light.first_cut == light.last_cut { "was" } else { "were" }} "
      "too light to go by."
    }
  </p>
  if history.guiding_comparison(stages) is some(comparison)
      and suspicion(comparison) is some(warning) {
    <p class="alert warning">{warning}</p>
  }
}

pub view SpringPass(job: Job, aim: Int, stages: List<Stage>, undersize_ending: Int?) {
  <div class="suggestion">
    <div>
      <p class="caption">"Next: cut {stages.size}, a spring pass"</p>
      <p class="setting">"Advance " <b>{job.dial.setting(0).show(job.unit)}</b></p>
      <p class="aim">
        "Leave the tool as it was for the last cut, and run it through again. It aims the largest "
        "reading at {job.unit.show(aim)}."
      </p>
      if history.spring(job, stages) is some(spring) { <Reach job={job} spring={spring}/> }
    </div>
  </div>
  <EndingWarning job={job} ending={undersize_ending}/>
}

pub view Reach(job: Job, spring: Spring) {
  <p class="reach">
    "The reach is {job.unit.show(spring.reach())}, with "
    if spring.held == 0 { "no spring" } else { "{words.on_diameter(job.unit, spring.held)}" }
    " held in the bar."
  </p>
}

view EndingWarning(job: Job, ending: Int?) {
  size = ending else return

  <p class="alert warning">
    "This plan should leave the smallest reading at {job.unit.show(size)}, which is undersize."
  </p>
}

fn correction(job: Job, comparison: Comparison, response: Response) -> Text {
  if job.allows_for_spring and comparison.net_removed() < comparison.dialed {
    return "This setting isn't raised, since the bar may give the rest back."
  }

  change = history.rounded_percent(response.dialed, response.removed) - 100
  if change == 0 { return "This setting needs no correction." }
  "This setting is {if change > 0 { "raised" } else { "lowered" }} by about {change.abs()}% to suit."
}

// Spring that came back explains a cut that took more, and can't make one look as if it took less.
fn suspicion(comparison: Comparison) -> Str? {
  net = Comparison { ..comparison, removed: comparison.net_removed() }
  warning_for(comparison.percent() else 100, net.percent() else 100)
}

table warning_for(percent_removed: Int, percent_net: Int) -> Str? {
  ..60 | _     => "Far less came off than was dialed. Look for backlash or a dull edge, and make sure whether the dial reads radius or diameter."
  _    | 160.. => "Far more came off than was dialed. Make sure whether the dial reads radius or diameter."
  _    | _     => none
}

// The dial's collar seen from the side, as it should stand if it was zeroed at the last cut.
view Collar(divisions: Int) {
  <svg viewBox="-80 0 160 74" role="img" aria-label="The dial, turned to {divisions}">
    <rect x="-79" y="16" width="158" height="56" rx="3"/>
    <path class="index" d="M0 15L-6 3H6Z"/>
    for offset in -12..=12 if divisions + offset >= 0 {
      mark = divisions + offset
      x = (79.0 * (F64(offset) / 10.0).sin()).round()
      <line
        x1={x}
        x2={x}
        y1="16"
        y2={if mark % 5 == 0 { 36 } else { 28 }}
        class.index={offset == 0}
      />
      if mark % 5 == 0 and offset.abs() < 11 { <text x={x} y="50">"{mark}"</text> }
    }
    <line class="knurl" x1="-77" x2="78" y1="65" y2="65"/>
  </svg>
}
