// The page's state: the sheets that are saved in this browser, and the time.
import storage
import ./filing { Saved }
import ./rules/job { Job, MinutesAgo }
import ./rules/journal { Event }
import ./rules/length { Length }
import ./rules/run { Run, TooEarly }
import ./rules/sheet { Sheet }
import ./seals

const store_key = "close-bore"

// This area outlasts a crash of the browser. Forgetting a cut would make stale readings count.
live store = storage.slot(
  store_key,
  Saved {},
  from_text: filing.read,
  to_text: filing.write,
  area: :unsent,
  shows_notice: false,
  on.outside_change: notice_overwrite(),
)

live other_tabs = storage.watch(store_key, on.outside_change: look_again())

pub live runs = @store.value.runs
pub live is_unreadable = @store.is_unreadable
pub live unreadable_sheets = @store.value.unreadable.size
pub live is_unsaved = @store.has_failed or not @unsealed.is_empty()

// The sheets that this tab has yet to seal. It has all their entries, so it can go on.
var unsealed = Set<Int>()

// The sheets that have entries in storage which this tab lacks. Once a save has failed, the slot
// takes nothing more from other tabs.
var behind = Set<Int>()

// The sheet that this tab last changed, as it left it.
var last_changed: Run? = none

// The real time, as the page last drew it.
pub var now = Clock.now()

live is_running_fast = @runs.any(run => run.is_running_fast(@now))

task keep_time {
  // Starting over at each entry keeps the ticks in step with the countdown's seconds.
  restart on @runs

  loop {
    @now = Clock.now()
    await sleep(if @is_running_fast { 100ms } else { 1s })
  }
}

task seal_sheets_that_have_no_seal {
  for run in @runs {
    if not run.sheet.is_signed() and not needs_seal(run.id) { seals.seal(run.id) }
  }
}

task save_once_there_is_room {
  run while @is_unsaved

  loop {
    await sleep(2s)
    @store.change(_ => {})
    seal_if_saved()
  }
}

// Something was entered on this sheet that this tab doesn't have. It may have been a cut.
pub fn has_lost_entries(run: Run) -> Bool {
  @behind.has(run.id) or (not run.sheet.is_signed() and not is_whole(run.id))
}

fn is_whole(id: Int) -> Bool {
  @unsealed.has(id) or seals.is_intact(id) or not needs_seal(id)
}

fn needs_seal(id: Int) -> Bool {
  seals.was_sealed(id) or (@store.value.needs_seal_from is some(first) and id >= first)
}

pub fn find(number: Str) -> Run? { @runs.first_where(run => run.id == number.to_int()) }

// Returns the new sheet's number.
pub fn open_sheet(job: Job, since_roughing: Duration, is_practice: Bool) -> Int {
  real = read_clock()
  opened = @store.change(saved => {
    id = saved.unused_id()
    saved.runs.push(Run(id, job, since_roughing, is_practice, real))
    saved.next_id = id + 1
    saved.needs_seal_from = saved.needs_seal_from else id
    id
  })

  @unsealed.add(opened)
  seal_if_saved()
  opened
}

pub fn record(id: Int, event: Event) {
  // A reading was taken before it was typed, so it gets the time that was showing. Otherwise one
  // that was entered under a warning of heat could count, if the wait ended between two ticks.
  real = if event is :reading(_, _) { @now } else { read_clock() }
  @store.change(saved => {
    for edit run in saved.runs {
      if run.id == id { _ = run.record(event, real) }
    }
  })

  note_change(id)
}

// A cut is judged by the newest saved sheet, which may have entries that the one drawn lacks.
pub data Refusal { why: TooEarly, newest: Sheet }

pub fn record_cut(id: Int, dialed: Length, minutes_ago: MinutesAgo) -> Refusal? {
  real = read_clock()
  refusal: Refusal? = @store.change(saved => {
    for edit run in saved.runs {
      if run.id == id {
        _ = run.record_cut(dialed, minutes_ago, real) catch why {
          return Refusal { why, newest: run.sheet }
        }
      }
    }

    none
  })

  if refusal is none { note_change(id) }
  refusal
}

// The sheet stays shut until its gap has been saved.
pub fn go_on_after_loss(id: Int) {
  record(id, :gap)
  if @store.has_failed { return }
  @unsealed.add(id)
  seal_if_saved()
}

pub fn sign(id: Int, name: Str) {
  // A tab that was asleep may not have heard of a loss.
  look_again()
  if @behind.has(id) or not is_whole(id) { return }

  real = read_clock()
  @store.change(saved => {
    for edit run in saved.runs {
      if run.id == id { _ = run.sign(name, real) }
    }
  })

  note_change(id)
}

pub fn delete(id: Int) {
  @store.change(saved => saved.runs.retain(run => run.id != id))
  _ = @unsealed.swap_remove(id)
  if not @store.has_failed { seals.forget(id) }
  seal_if_saved()
}

fn look_again() {
  seals.look_again()
  unseen: List<Run> = if @store.has_failed { stored()?.runs else [] } else { [] }
  @behind = Set.of(unseen.filter(run => lacks_some_of(run)).map(run => run.id))
}

fn stored() -> Saved? { filing.read(try Storage.get(:unsent, store_key)) }

fn lacks_some_of(known: Run) -> Bool {
  @runs.any(run => run.id == known.id and not run.sheet.has_all_of(known.sheet))
}

// Storage has no lock, so of two tabs that save together, one can write over the other's entry.
fn notice_overwrite() {
  if @last_changed is some(ours) and lacks_some_of(ours) {
    note_loss(ours.id)
    @last_changed = none
  }
}

fn note_loss(id: Int) {
  _ = @unsealed.swap_remove(id)
  seals.break_seal(id)
}

fn note_change(id: Int) {
  @last_changed = @runs.first_where(run => run.id == id)

  // A sheet that has just become unreadable took no entry, which matters if it's ever mended.
  if @last_changed is none { note_loss(id) }
  look_again()
  if @store.has_failed and is_whole(id) {
    @unsealed.add(id)
    seals.break_seal(id)
  }

  seal_if_saved()
}

fn seal_if_saved() {
  if @store.has_failed { return }
  for id in @unsealed { seals.seal(id) }
  @unsealed.retain(id => not seals.is_intact(id))
}

fn read_clock() -> Moment {
  @now = Clock.now()
  @now
}
