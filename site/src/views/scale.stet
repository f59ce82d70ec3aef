// Scales that show the bore against its limits. They're laid out in percentages, so their lettering
// stays the same size on a phone.
import ../rules/history { Stage }
import ../rules/job { Job }
import ../rules/procedure
import ../rules/sheet { Sheet }
import ../rules/survey { Point, Survey }
import ./axis { Axis }

const most_planned_rows = 4

type Mark =
  | blank
  | measured(smallest: Int, largest: Int)
  | reach(largest: Int, reach: Int)
  | planned(aim: Int)

data Row { key label: Text, mark: Mark }

// A row for each cut that has been made, for the reach, and for the cuts that are planned.
pub view Approach(sheet: Sheet) {
  live stages = history.stages(sheet)
  live reach = reach_rows(sheet.job, @stages)
  live rows = @stages.map(stage_row) + @reach + planned_rows(sheet, @stages.size)

  <div class="approach">
    <Scale job={sheet.job} rows={@rows} heading="Largest"/>
    <p class="legend muted">
      <span><i class="key-measured"></i>"Readings"</span>
      if not @reach.is_empty() { <span><i class="key-held"></i>"Spring held"</span> }
      <span><i class="key-planned"></i>"Planned aim"</span>
      <span>
        <i class="key-limits"></i>
        "Limits, middle {sheet.job.unit.figure(sheet.job.limits.middle())}"
      </span>
    </p>
  </div>
}

// A row for each of the four readings.
pub view CloseUp(job: Job, survey: Survey) {
  rows = Point.all.map(point => Row {
    label: point.label,
    mark: :measured(survey.at(point), survey.at(point)),
  })

  <div class="close-up"><Scale job={job} rows={rows} heading="Reading"/></div>
}

fn stage_row(stage: Stage) -> Row {
  survey = stage.survey else return Row { label: stage.title(), mark: :blank }
  Row { label: stage.title(), mark: :measured(survey.smallest(), survey.largest()) }
}

fn reach_rows(job: Job, stages: [Stage]) -> List<Row> {
  spring = history.spring(job, stages) else return []
  [Row { label: "Reach", mark: :reach(spring.largest, spring.reach()) }]
}

fn planned_rows(sheet: Sheet, next_cut: Int) -> List<Row> {
  finding = procedure.finding(sheet)
  if finding is :spring_pass(aim) {
    return [Row { label: "Cut {next_cut}", mark: :planned(aim) }]
  }

  :undersize(plan) = finding else return []
  shown = min(plan.count, most_planned_rows)
  List.filled_by(shown, row => {
    // A long plan skips ahead to its last pass.
    index = if row == shown - 1 { plan.count - 1 } else { row }
    Row { label: "Cut {next_cut + index}", mark: :planned(plan.pass(index).aim) }
  })
}

fn Mark.sizes(self) -> List<Int> {
  match self {
    :blank => []
    :measured(smallest, largest) => [smallest, largest]
    :reach(largest, reach) => [largest, reach]
    :planned(aim) => [aim]
  }
}

view Scale(job: Job, rows: List<Row>, heading: Str) {
  axis = Axis.around(job.limits, rows.flat_map(row => row.mark.sizes()))

  <div class="line">
    <span class="caption">"Ø " <span class="unit">{job.unit.symbol}</span></span>
    <svg class="ruler" aria-hidden="true">
      for size in axis.graduations() {
        <line x1="{axis.percent(size)}%" x2="{axis.percent(size)}%" y1="70%" y2="100%"/>
        <text x="{axis.percent(size)}%" y="55%">{job.unit.figure(size)}</text>
      }
    </svg>
    <span class="caption size">{heading}</span>
  </div>
  for row in rows {
    <div class="line scale-row" class.muted={row.mark is not :measured(_, _)}>
      <span>{row.label}</span>
      <Track job={job} axis={axis} mark={row.mark}/>
      <span class="figure size">
        match row.mark {
          :blank => "—"
          :measured(_, largest) => "{job.unit.figure(largest)}"
          :reach(_, size) | :planned(size) => "({job.unit.figure(size)})"
        }
      </span>
    </div>
  }
}

view Track(job: Job, axis: Axis, mark: Mark) {
  (lower, upper) = (axis.percent(job.limits.lower), axis.percent(job.limits.upper))

  <svg aria-hidden="true">
    <rect class="band" x="{lower}%" width="{upper - lower}%" height="100%"/>
    <rect class="scrap" x="{upper}%" width="{100.0 - upper}%" height="100%"/>
    for size in axis.graduations() { <Upright class="grid" percent={axis.percent(size)}/> }
    <Upright class="limit lower" percent={lower}/>
    <Upright class="limit upper" percent={upper}/>
    <Upright class="limit middle" percent={axis.percent(job.limits.middle())}/>
    match mark {
      :blank => {}
      :reach(largest, reach) => {
        (from, to) = (axis.percent(largest), axis.percent(reach))
        <line class="held" x1="{from}%" x2="{to}%" y1="50%" y2="50%"/>
        <line class="reach-mark" x1="{to}%" x2="{to}%" y1="16%" y2="84%"/>
      }
      :planned(aim) => {
        <line class="lead planned" x2="{axis.percent(aim)}%" y1="50%" y2="50%"/>
        <circle class="planned-aim" cx="{axis.percent(aim)}%" cy="50%" r="5"/>
      }
      :measured(smallest, largest) => {
        <line class="lead" x2="{axis.percent(smallest)}%" y1="50%" y2="50%"/>
        <g
          class="readings"
          class.within={job.limits.has(smallest) and job.limits.has(largest)}
          class.over={largest > job.limits.upper}
        >
          <line
            class="spread"
            x1="{axis.percent(smallest)}%"
            x2="{axis.percent(largest)}%"
            y1="50%"
            y2="50%"
          />
          <line
            class="needle"
            x1="{axis.percent(largest)}%"
            x2="{axis.percent(largest)}%"
            y1="16%"
            y2="84%"
          />
        </g>
      }
    }
  </svg>
}

view Upright(percent: F64, ...line) {<line x1="{percent}%" x2="{percent}%" y2="100%" .../>}
