// Operation 50.
import ../desk
import ../rules/run { Run }
import ./words

pub view Signing(run: Run) {
  (sheet, job) = (run.sheet, run.sheet.job)
  survey = sheet.survey() else return

  if sheet.is_signed() {
    <p>"The bore is finished, and this sheet is closed."</p>
  } else if sheet.conforms() {
    <p class="alert success">
      "All four readings count. They run from {job.unit.figure(survey.smallest())} to "
      "{job.unit.show(survey.largest())}, within the limits of {words.limits(job)}."
    </p>
    <SignatureForm on.sign={desk.sign(run.id, value)}/>
  } else {
    <p class="alert danger" role="alert">
      "Stop. The largest reading is {job.unit.show(survey.largest() - job.limits.upper)} over the "
      "upper limit, so this bore can't be signed off."
    </p>
    <p>"Check the gauge and measure again. If the reading stands, hold the part for review."</p>
  }
}

view SignatureForm(on.sign: Text) {
  var name = ""
  var was_tried = false

  <form on.submit={if @name.is_blank() { @was_tried = true } else { on.sign(@name.trim()) }}>
    <label>"Your name" <input autocomplete="name" value={edit @name}/></label>
    <button class="primary">"Sign and close the sheet"</button>
    if @was_tried and @name.is_blank() {
      <p class="danger" role="alert">"Enter your name to sign."</p>
    }
  </form>
}
