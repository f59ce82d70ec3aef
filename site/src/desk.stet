// The page's state: the sheets that are saved in this browser, and the time.
import json { Json }
import storage
import ./rules/job { Job }
import ./rules/journal { Event }
import ./rules/run { Run }

data Saved { runs: List<Run> = [], next_id: Int = 1 }
Saved is Json

// This area outlasts a crash of the browser. Forgetting a cut would make stale readings count.
live store = storage.slot("close-bore", Saved {}, area: :unsent)

pub live runs = @store.value.runs
pub live is_unreadable = @store.is_unreadable

// The real time, as the page last drew it.
pub var now = Clock.now()

live is_running_fast = @runs.any(run => run.is_running_fast(@now))

task keep_time {
  // Starting over at each entry keeps the ticks in step with the countdown's seconds.
  restart on @runs

  loop {
    @now = Clock.now()
    await sleep(if @is_running_fast { 100ms } else { 1s })
  }
}

pub fn find(number: Str) -> Run? { @runs.first_where(run => run.id == number.to_int()) }

// Returns the new sheet's number.
pub fn open_sheet(job: Job, since_roughing: Duration, is_practice: Bool) -> Int {
  real = read_clock()
  @store.change(saved => {
    id = saved.next_id
    saved.runs.push(Run(id, job, since_roughing, is_practice, real))
    saved.next_id += 1
    id
  })
}

pub fn record(id: Int, event: Event) {
  // A reading was taken before it was typed, so it gets the time that was showing. Otherwise one
  // that was entered under a warning of heat could count, if the wait ended between two ticks.
  real = if event is :reading(_, _) { @now } else { read_clock() }
  @store.change(saved => {
    for edit run in saved.runs {
      if run.id == id { _ = run.record(event, real) }
    }
  })
}

pub fn sign(id: Int, name: Str) {
  real = read_clock()
  @store.change(saved => {
    for edit run in saved.runs {
      if run.id == id { _ = run.sign(name, real) }
    }
  })
}

pub fn delete(id: Int) {
  @store.change(saved => saved.runs.retain(run => run.id != id))
}

fn read_clock() -> Moment {
  @now = Clock.now()
  @now
}
