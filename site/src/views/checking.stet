// Operation 10.
import ../desk
import ../rules/bench
import ../rules/job { Job }
import ../rules/journal
import ../rules/run { Run }
import ./length_form { LengthForm, Likely, Prompt }

pub view Checking(run: Run, now: Moment, takes_focus: Bool, on.done) {
  job = run.sheet.job
  gauge = job.gauge

  if journal.gauge_state(job, run.sheet.entries, now) is :failed(_) {
    <p class="alert danger" role="alert">
      "The gauge is out. Reset it and check again. Any readings since the latest cut must be retaken."
    </p>
  }
  <p>
    "Wipe the gauge and try it in the {job.unit.show(gauge.reference)} reference. "
    "It has to agree within {job.unit.show(gauge.allowed_error)}."
  </p>
  <LengthForm
    prompt={check_prompt(job)}
    takes_focus={takes_focus}
    practice_reading={if run.is_practice() { bench.reference_reading(job) } else { none }}
    on.enter={
      desk.record(run.id, :check(value))
      if gauge.passes(value) { on.done() }
    }
  />
}

fn check_prompt(job: Job) -> Prompt {
  leeway = job.gauge.allowed_error + job.limits.tolerance()
  Prompt {
    label: "Gauge in the reference",
    unit: job.unit,
    suffix: job.unit.symbol,
    button: "Record the check",
    likely: Likely {
      low: job.gauge.reference - leeway,
      high: job.gauge.reference + leeway,
      query: "That's a long way from the reference. Enter the whole size, not the difference.",
    },
  }
}
