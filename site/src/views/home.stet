import icons { Icon }
import router
import ../desk
import ../rules/bench
import ../rules/job { sample_job }
import ../rules/procedure { Operation }
import ../rules/run { practice_speed }
import ./bore { Bore }
import ./sheet_list { SheetList, UnreadableNotice }
import ./words

pub view Home() {
  <title>"Finishing a Close Bore"</title>
  <main>
    <div class="opening">
      <div class="pitch">
        <p class="caption">"A toolroom process sheet"</p>
        <h1>"Finishing a Close Bore"</h1>
        <p class="lead">
          "Hours are in the part, only the last cuts are left, and a warm bore reads large. This "
          "sheet times each wait, works out each pass from what the last one really took, and "
          "keeps the record."
        </p>
        <div class="row">
          <button class="primary" on.click={practice_sample()}>
            <Icon name={icons.fast_forward}/>"Practice on the sample job"
          </button>
          <a class="button outlined" href="?job=new">"Set up your own job"</a>
        </div>
        <p class="muted">
          "Practice uses a made-up part, and its waits run {practice_speed}× fast."
        </p>
      </div>
      if desk.runs.is_empty() { <Preview/> }
    </div>
    if desk.is_unreadable {
      <p class="alert danger" role="alert">
        "The sheets that were saved in this browser can't be read."
      </p>
    }
    <UnreadableNotice/>
    if not desk.runs.is_empty() { <SheetList/> }
    <ol class="paper outline">
      for operation in Operation.all {
        <li>
          <h2><span class="figure">"{operation.number} "</span>{operation.title}</h2>
          <p class="muted">{summary(operation)}</p>
        </li>
      }
    </ol>
  </main>
}

fn practice_sample() {
  // The sample was roughed long enough ago that it can be measured at once.
  router.push("?sheet={desk.open_sheet(sample_job, 45m, true)}")
}

view Preview() {
  <div class="preview">
    <p class="muted">"The sample job, one cut from size: Ø {words.limits(sample_job)}"</p>
    <Bore sheet={bench.rehearse(sample_job, 2)}/>
  </div>
}

table summary(operation: Operation) -> Str {
  :check   => "Against its reference. No reading counts without a current check."
  :cut     => "In similar passes, never aimed beyond the middle of the tolerance."
  :wait    => "For your shop's full time, after every cut."
  :measure => "In two directions at both ends, to show taper and ovality."
  :sign    => "When all four readings count and lie within limits. Then print."
}
