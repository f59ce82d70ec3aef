// Notices when a sheet lacks something that was entered on it. That may have been a cut, so the
// sheet is shut until the entry turns up, or he goes on with a gap in the journal.
//
// A sheet is trusted while its *seal* is intact. Every tab sees the seals, they outlast a reload,
// and one can be broken even when storage is full (seals.stet). An entry can go missing in three
// ways, and each has a var here.
//
// 1. This tab's save fails. It breaks the seal, which shuts the sheet everywhere else. It has the
//    entry itself, so it lists the sheet as `unsealed` and goes on. It tries to save every two
//    seconds, and seals the sheet again once it has.
// 2. Another tab saves while this one can't. The slot then takes nothing more from storage, so this
//    tab reads the stored text for itself, and shuts any sheet that it's `behind` on.
// 3. Two tabs save together, and one writes over the other, since storage has no lock. The loser
//    sees that its `last_changed` sheet has lost an entry, and breaks the seal for every tab,
//    itself included.
import ./desk
import ./rules/run { Run }
import ./seals

var unsealed = Set<Int>()
var behind = Set<Int>()
var last_changed: Run? = none

pub live is_unsaved = desk.has_failed_to_save or not @unsealed.is_empty()

// A sheet that's signed needs no seal, since nothing more can be entered on it.
pub fn is_shut(run: Run) -> Bool {
  if run.sheet.is_signed() { @behind.has(run.id) } else { not has_every_entry(run.id) }
}

pub fn has_every_entry(id: Int) -> Bool { is_trusted(id) and not @behind.has(id) }

fn is_trusted(id: Int) -> Bool {
  @unsealed.has(id) or seals.is_intact(id) or not needs_seal(id)
}

// A sheet from before there were seals is trusted without one, until it's been given one.
fn needs_seal(id: Int) -> Bool {
  seals.was_sealed(id) or (desk.needs_seal_from is some(first) and id >= first)
}

task seal_sheets_from_before_seals {
  for run in desk.runs {
    if not run.sheet.is_signed() and not needs_seal(run.id) { seals.seal(run.id) }
  }
}

task save_once_there_is_room {
  run while @is_unsaved

  loop {
    await sleep(2s)
    desk.save_again()
    seal_if_saved()
  }
}

// The sheet lacks nothing, since it's new or its loss is on record as a gap.
pub fn vouch_for(id: Int) {
  @unsealed.add(id)
  seal_if_saved()
}

// Call this after each try at saving an entry or a signature.
pub fn note_change(id: Int) {
  @last_changed = desk.runs.first_where(run => run.id == id)

  // A sheet that has just become unreadable took no entry, which matters if it's ever mended.
  if @last_changed is none { shut_everywhere(id) }
  look_again()
  if desk.has_failed_to_save and is_trusted(id) {
    @unsealed.add(id)
    seals.break_seal(id)
  }

  seal_if_saved()
}

pub fn note_deletion(id: Int) {
  _ = @unsealed.swap_remove(id)
  if not desk.has_failed_to_save { seals.forget(id) }
  seal_if_saved()
}

// Catches up with the seals, and with what other tabs have saved while this one couldn't.
pub fn look_again() {
  seals.look_again()
  unseen: List<Run> = if desk.has_failed_to_save { desk.stored()?.runs else [] } else { [] }
  @behind = Set.of(unseen.filter(run => lacks_some_of(run)).map(run => run.id))
}

// Call this when the sheets have been replaced by another tab's.
pub fn look_for_an_overwrite() {
  if @last_changed is some(ours) and lacks_some_of(ours) {
    shut_everywhere(ours.id)
    @last_changed = none
  }
}

fn lacks_some_of(known: Run) -> Bool {
  desk.runs.any(run => run.id == known.id and not run.sheet.has_all_of(known.sheet))
}

fn shut_everywhere(id: Int) {
  _ = @unsealed.swap_remove(id)
  seals.break_seal(id)
}

// There may have been room for a sheet and not for its seal, and then it stays unsealed.
fn seal_if_saved() {
  if desk.has_failed_to_save { return }
  for id in @unsealed { seals.seal(id) }
  @unsealed.retain(id => not seals.is_intact(id))
}
