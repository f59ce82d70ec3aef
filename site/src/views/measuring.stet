// Operation 40.
import ../desk
import ../rules/bench
import ../rules/job { Job }
import ../rules/journal
import ../rules/length { Length }
import ../rules/round { Round, next_point }
import ../rules/run { Run }
import ../rules/sheet { Sheet }
import ../rules/survey { Point }
import ./length_form { LengthForm, Likely, Prompt }
import ./status { reading_status }

pub view Measuring(run: Run, now: Moment, takes_focus: Bool, round: Round?, on.measure: Point) {
  // It starts at the first point with no reading that counts, even in a round.
  var point = next_point(run.sheet, :back_90, none)

  fn record(size: Length) {
    desk.record(run.id, :reading(@point, size))
    on.measure(@point)
    go_to(next_point(run.sheet, @point, round))
  }

  fn go_to(next: Point) {
    @point = next
    Window.focus_match("#op-measure input", 0)
  }

  (job, entries) = (run.sheet.job, run.sheet.entries)
  is_cool = journal.is_cool(job, entries, now)
  gauge = journal.gauge_state(job, entries, now)

  if not is_cool {
    <p class="alert warning">"The part is still warm. A reading is logged, but won't count."</p>
  } else if gauge is not :current(_) {
    <p class="alert warning">"The gauge needs a check. A reading is logged, but won't count."</p>
  } else {
    <p>"Measure at both ends, in two directions. Mark 0° on the part, and keep to it."</p>
  }
  <div class="points">
    for choice in Point.all {
      <PointButton
        sheet={run.sheet}
        point={choice}
        is_chosen={choice == @point}
        on.choose={go_to(choice)}
      />
    }
  </div>

  // The key empties the field when conditions change, so that a figure which was typed while the
  // part was warm can't be entered once it has cooled.
  <LengthForm
    key={(@point, is_cool, gauge)}
    prompt={reading_prompt(job, @point)}
    takes_focus={takes_focus}
    practice_reading={
      if run.is_practice() { bench.bore_reading(run.sheet, @point, now) } else { none }
    }
    on.enter={record(value)}
  />
}

fn reading_prompt(job: Job, point: Point) -> Prompt {
  Prompt {
    label: "Reading at {point.label}",
    unit: job.unit,
    suffix: job.unit.symbol,
    button: "Record the reading",
    likely: Likely {
      low: job.limits.lower - 10 * job.heaviest_pass,
      high: job.limits.upper + job.heaviest_pass,
      query: "That's a long way from this bore's size. Check the figure.",
    },
  }
}

view PointButton(sheet: Sheet, point: Point, is_chosen: Bool, on.choose) {
  reading = sheet.reading(point)
  standing = reading_status(sheet.job, reading)

  <button class="plain point" aria-pressed={is_chosen} on.click={on.choose()}>
    <svg viewBox="-12 -12 24 24" aria-hidden="true" class.turned={point is :front_90 | :back_90}>
      <circle r="10.5" class.far={point is :back_0 | :back_90}/>
      <path d="M0 -9V9M-3 -6L0 -9L3 -6M-3 6L0 9L3 6"/>
    </svg>
    <span class="caption">{point.label}</span>
    <b class="figure" class.struck={reading is some(taken) and taken.standing != :counts}>
      if reading is some(taken) { {sheet.job.unit.figure(taken.size)} } else { "—" }
    </b>
    <small class="{standing.tone.name}">{standing.text}</small>
  </button>
}
