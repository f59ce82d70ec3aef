// The sheets that are saved in this browser, and all that can be done to them.
import storage
import ./clock
import ./filing { Saved }
import ./losses
import ./rules/job { Job, MinutesAgo }
import ./rules/journal { Event }
import ./rules/length { Length }
import ./rules/run { Run, TooEarly }
import ./rules/sheet { Sheet }

const store_key = "close-bore"

// This area outlasts a crash of the browser. Forgetting a cut would make stale readings count.
live store = storage.slot(
  store_key,
  Saved {},
  from_text: filing.read,
  to_text: filing.write,
  area: :unsent,
  shows_notice: false,
  on.outside_change: take_in_another_tabs_save(),
)

live other_tabs = storage.watch(store_key, on.outside_change: losses.look_again())

pub live runs = @store.value.runs
pub live needs_seal_from = @store.value.needs_seal_from
pub live is_unreadable = @store.is_unreadable
pub live unreadable_sheets = @store.value.unreadable.size
pub live has_failed_to_save = @store.has_failed

fn take_in_another_tabs_save() {
  // Its entry may be newer than this tab's last tick. By that time, a late cut whose wait is over
  // could seem to have a moment left, and end in a chime.
  _ = clock.read()
  losses.look_for_an_overwrite()
}

pub fn find(number: Str) -> Run? { @runs.first_where(run => run.id == number.to_int()) }

// What's in storage, which isn't what this tab has once a save has failed.
pub fn stored() -> Saved? { filing.read(try Storage.get(:unsent, store_key)) }

pub fn save_again() {
  @store.change(_ => {})
}

// Returns the new sheet's number.
pub fn open_sheet(job: Job, since_roughing: Duration, is_practice: Bool) -> Int {
  real = clock.read()
  opened = @store.change(saved => {
    id = saved.unused_id()
    saved.runs.push(Run(id, job, since_roughing, is_practice, real))
    saved.next_id = id + 1
    saved.needs_seal_from = saved.needs_seal_from else id
    id
  })

  losses.vouch_for(opened)
  opened
}

pub fn record(id: Int, event: Event) {
  // A reading was taken before it was typed, so it gets the time that was showing. Otherwise one
  // that was entered under a warning of heat could count, if the wait ended between two ticks.
  real = if event is :reading(_, _) { clock.now } else { clock.read() }
  _ = change_sheet(id, run => run.record(event, real))
}

pub fn record_cut(id: Int, dialed: Length, minutes_ago: MinutesAgo) -> Refusal? {
  real = clock.read()
  change_sheet(id, run => run.record_cut(dialed, minutes_ago, real))
}

// The sheet stays shut until its gap has been saved.
pub fn go_on_after_loss(id: Int) {
  record(id, :gap)
  if not @store.has_failed { losses.vouch_for(id) }
}

pub fn sign(id: Int, name: Str) {
  // A tab that was asleep may not have heard of a loss.
  losses.look_again()
  if not losses.has_every_entry(id) { return }

  real = clock.read()
  _ = change_sheet(id, run => run.sign(name, real))
}

pub fn delete(id: Int) {
  @store.change(saved => saved.runs.retain(run => run.id != id))
  losses.note_deletion(id)
}

// Why a cut was refused, and the sheet that it was judged by.
pub data Refusal { why: TooEarly, newest: Sheet }

// The change is made to the newest saved sheet, which may have entries that the one drawn lacks.
fn change_sheet(id: Int, change: pure fn(edit Run) -> Bool fails TooEarly) -> Refusal? {
  refusal: Refusal? = @store.change(saved => {
    for edit run in saved.runs {
      if run.id == id {
        _ = change(edit run) catch why { return Refusal { why, newest: run.sheet } }
      }
    }

    none
  })

  if refusal is none { losses.note_change(id) }
  refusal
}
