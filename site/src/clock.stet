// The real time. A sheet's own clock is reckoned from it, by `Run.time`.
import ./desk

// The time as the page last drew it.
pub var now = Clock.now()

live is_running_fast = desk.runs.any(run => run.is_running_fast(@now))

task keep_time {
  // Starting over at each entry keeps the ticks in step with the countdown's seconds.
  restart on desk.runs

  loop {
    @now = Clock.now()
    await sleep(if @is_running_fast { 100ms } else { 1s })
  }
}

// The time at this instant, which the page then draws too.
pub fn read() -> Moment {
  @now = Clock.now()
  @now
}
