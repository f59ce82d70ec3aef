// What's known about the bore so far, beside the operations.
import ../rules/history
import ../rules/sheet { Sheet }
import ./scale { Approach, CloseUp }
import ./shape { Shape }

pub view Bore(sheet: Sheet) {
  live last_measured = history.stages(sheet).last_where(stage => stage.survey is not none)

  <aside class="paper" aria-label="The bore">
    <section class="panel">
      <h2 class="caption">"Approach to size"</h2>
      <Approach sheet={sheet}/>
    </section>
    if sheet.survey() is some(survey) and survey.largest() >= sheet.job.limits.lower {
      <section class="panel">
        <h2 class="caption">"The limits, close up"</h2>
        <CloseUp job={sheet.job} survey={survey}/>
      </section>
    }
    <section class="panel">
      if @last_measured is some(stage) and stage.survey is some(survey) {
        when = if stage.number == 0 { "as roughed" } else { "after cut {stage.number}" }
        <h2 class="caption">"Shape {when}, exaggerated"</h2>
        <Shape job={sheet.job} survey={survey}/>
      } else {
        <h2 class="caption">"Shape"</h2>
        <p class="muted">
          "The passes, the taper and the ovality are drawn once four readings count."
        </p>
      }
    </section>
  </aside>
}
