// The inspection record. It can be printed at any stage, so its stamp says what it's worth.
import locale
import ../rules/procedure
import ../rules/run { Run }
import ../rules/sheet { Sheet }
import ../rules/survey { Point }
import ./cuts_table { CutsTable }
import ./journal_table { JournalTable }
import ./scale { CloseUp }
import ./shape { Shape }
import ./status { Tone, reading_status }

pub view Record(run: Run) {
  sheet = run.sheet

  <article class="paper">
    if run.is_practice() { <PracticeNotice/> }
    <Verdict sheet={sheet}/>
    <section class="panel">
      <h2 class="caption">"Final readings"</h2>
      <FinalReadings sheet={sheet}/>
      if sheet.survey() is some(survey) {
        <div class="drawings">
          <CloseUp job={sheet.job} survey={survey}/>
          <Shape job={sheet.job} survey={survey}/>
        </div>
      }
    </section>
    <CutsTable sheet={sheet}/>
  </article>
  <article class="paper second-page">
    if run.is_practice() { <PracticeNotice/> }
    <JournalTable sheet={sheet} title="Journal of sheet no. {run.id}, {sheet.job.part}"/>
  </article>
}

view PracticeNotice() {
  <p class="practice-notice">
    "Practice run on a fast clock. This is not the record of a real part."
  </p>
}

view Verdict(sheet: Sheet) {
  (tone, stamp) = stamp_for(sheet)

  <section class="panel verdict">
    <dl>
      <div><dt class="caption">"Roughed"</dt><dd>{locale.date_time(sheet.entries[0].at)}</dd></div>
      <div><dt class="caption">"Signed off by"</dt><dd>{sheet.signature?.name else "—"}</dd></div>
      <div>
        <dt class="caption">"Signed off"</dt>
        <dd>{sheet.signature.map(signature => locale.date_time(signature.at)) else "—"}</dd>
      </div>
    </dl>
    <p class="stamp {tone.name}">{stamp}</p>
  </section>
}

fn stamp_for(sheet: Sheet) -> (Tone, Text) {
  if sheet.is_signed() { return (:success, "Accepted") }
  if procedure.finding(sheet) is :oversize { return (:danger, "Hold: oversize") }
  (:muted, "Not signed off")
}

view FinalReadings(sheet: Sheet) {
  <dl class="finals">
    for point in Point.all {
      reading = sheet.reading(point)
      standing = reading_status(sheet.job, reading)
      <div>
        <dt class="caption">{point.label}</dt>
        <dd class="figure">{reading.map(taken => sheet.job.unit.show(taken.size)) else "—"}</dd>
        <dd class="{standing.tone.name}">{standing.text}</dd>
      </div>
    }
  </dl>
}
