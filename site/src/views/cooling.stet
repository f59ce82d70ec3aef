// Operation 30.
import ../chime
import ../rules/bench
import ../rules/run { Run }
import ./words

pub view Cooling(run: Run, now: Moment) {
  job = run.sheet.job
  left = run.sheet.wait_left(now)
  waited = max(job.cooling() - left, 0s)

  <p class="countdown">
    <b class="figure" role="timer">{words.countdown(left)}</b>
    <span class="muted">"left of {job.cooling_minutes} min"</span>
  </p>
  <progress aria-label="Cooling" max={job.cooling().seconds()} value={waited.seconds()}></progress>
  <p>
    "Leave the part and the dial alone. A warm bore reads larger than it will be when it's cold."
  </p>
  if run.is_practice() {
    <p class="warning swelling">
      "Right now the practice bore reads {job.unit.show(bench.swelling(run.sheet, now))} too large."
    </p>
  }
  <label>
    <input type="checkbox" role="switch" checked={chime.is_on} on.change={chime.turn(checked)}/>
    "Chime when the wait is over"
  </label>
  if chime.is_silenced {
    <p class="alert warning" role="alert">
      "The browser won't let the chime sound yet. Click or tap anywhere on this page."
    </p>
  }
}
