// Says which comparison the next setting is corrected by, and by how much.
import ../rules/history { Comparison, Stage }
import ../rules/job { Job }
import ../rules/plan { Response }
import ./words

pub view Reasoning(job: Job, stages: List<Stage>) {
  guide = history.guiding_comparison(stages)

  <p class="comparison">
    if guide is some(comparison) {
      <Guide job={job} comparison={comparison} response={history.response(job, stages)}/>
    } else {
      "There's no reliably measured cut to go by yet, so this setting takes the dial at its word."
    }
    if history.passed_over_as_light(stages) is some(light) {
      " {words.cuts(light)} {if light.first_cut == light.last_cut { "was" } else { "were" }} "
      "too light to go by."
    }
  </p>
  if guide is some(comparison) and suspicion(comparison) is some(warning) {
    <p class="alert warning">{warning}</p>
  }
}

view Guide(job: Job, comparison: Comparison, response: Response) {
  unit = job.unit

  <b>"{words.cuts(comparison)}: "</b>
  "you dialed {words.on_diameter(unit, comparison.dialed)}, and "
  "{unit.show(comparison.removed)} came off. "
  if comparison.held_before > 0 {
    "Less the {unit.show(comparison.held_before)} of spring that was held before, that's "
    "{unit.show(comparison.net_removed())}. "
  }
  {describe_correction(job, comparison, response)}
  if comparison.doubt is not none {
    " Those figures are in doubt, but it's safer to go by them than to ignore them."
  }
}

fn describe_correction(job: Job, comparison: Comparison, response: Response) -> Text {
  if job.allows_for_spring and comparison.net_removed() < comparison.dialed {
    return "This setting isn't raised, since the bar may give the rest back."
  }

  change = history.rounded_percent(response.dialed, response.removed) - 100
  if change == 0 { return "This setting needs no correction." }
  "This setting is {if change > 0 { "raised" } else { "lowered" }} by about {change.abs()}% to suit."
}

// Spring that came back explains a cut that took more, and can't make one look as if it took less.
fn suspicion(comparison: Comparison) -> Str? {
  net = Comparison { ..comparison, removed: comparison.net_removed() }
  warning_for(comparison.percent() else 100, net.percent() else 100)
}

table warning_for(percent_removed: Int, percent_net: Int) -> Str? {
  ..60 | _     => "Far less came off than was dialed. Look for backlash or a dull edge, and make sure whether the dial reads radius or diameter."
  _    | 160.. => "Far more came off than was dialed. Make sure whether the dial reads radius or diameter."
  _    | _     => none
}
