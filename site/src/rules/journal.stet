// The journal lists everything that was done to the part, in order. Nothing in it says whether a
// reading counts. That is worked out here, from the entries around the reading.
import json { Json }
import ./job { Job }
import ./length { Length }
import ./requirements
import ./survey { Point, Survey }

pub type Event =
  // The last cut before the sheet was opened, which left the part warm as any other does.
  | roughing
  | check(shown: Length)
  | cut(dialed: Length)
  // Mends a slip in what was entered for the latest cut. The cut itself can't be taken back.
  | amendment(dialed: Length)
  | reading(point: Point, size: Length)
  // Entries were lost before this one, since the browser couldn't save them. They may have included
  // a cut or a failed check.
  | gap

// Sheets have always been saved with this name, though here a correction is of the next setting.
pub Event is Json { amendment as "correction" }

// A cut is at the time that it ended. It has `entered_at` only if it was entered later than that.
pub data Entry { at: Moment, event: Event, entered_at: Moment? = none }

pub data SavedEntry { at: Moment?, event: Event, ended_at: Moment?, entered_at: Moment? }

// A late cut is saved with no `at`. A tab that's still on an older page then can't read its sheet,
// and keeps the text as it is. Otherwise that tab would drop `entered_at` at its next save.
pub Entry is StandIn {
  fn stand_in(self) -> SavedEntry {
    if @entered_at is none {
      SavedEntry { at: @at, event: @event, ended_at: none, entered_at: none }
    } else {
      SavedEntry { at: none, event: @event, ended_at: @at, entered_at: @entered_at }
    }
  }

  fn from_stand_in(take saved: SavedEntry) -> Entry? {
    match (saved.at, saved.ended_at, saved.entered_at) {
      (some(at), none, none) => Entry { at, event: saved.event }
      (none, some(at), some(entered_at)) => Entry { at, event: saved.event, entered_at }
      else => none
    }
  }
}

// Saving and loading never loses the time that a cut was entered.
pub proof fn every_entry_loads_again(entry: Entry) {
  claim Entry.from_stand_in(entry.stand_in()) == entry
}

pub fn Entry.is_cut(self) -> Bool { @event is :roughing | :cut(_) }

pub fn Entry.starts_a_wait(self) -> Bool { @is_cut() or @event is :gap }

pub fn Entry.is_failed_check(self, job: Job) -> Bool {
  @event is :check(shown) and not job.gauge.passes(shown)
}

// When the part will have cooled from its latest cut.
pub fn cool_at(job: Job, entries: [Entry]) -> Moment? {
  latest = try entries.find_last_where(entry => entry.starts_a_wait())
  entries[latest].at + job.cooling()
}

pub fn is_cool(job: Job, entries: [Entry], now: Moment) -> Bool {
  cool_at(job, entries) is some(cool) and now >= cool
}

// The latest entry that a new cut has to have come after. Ending before a cut or a gap would cut
// their wait short, and a reading from after the cut would be taken for the size before it.
pub fn cut_must_follow(entries: [Entry]) -> Entry? {
  entries
    .filter(entry => entry.starts_a_wait() or entry.event is :reading(_, _))
    .max_by(entry => entry.at)
}

pub type GaugeState = unchecked | failed(shown: Length) | lapsed | current(until: Moment)

pub fn gauge_state(job: Job, entries: [Entry], now: Moment) -> GaugeState {
  latest = entries.find_last_where(entry => entry.event is :check(_) | :gap) else return :unchecked
  entry = entries[latest]
  if entry.event is :gap { return :lapsed }
  if entry.event is :check(shown) and not job.gauge.passes(shown) { return :failed(shown) }

  // A check that seems to be in the future has an unknown age, since the clock was set back.
  until = entry.at + job.gauge.check_life()
  if entry.at <= now < until { :current(until) } else { :lapsed }
}

pub type Standing =
  | counts
  | cut_since
  | gap_since
  | warm
  | unchecked
  // The gauge failed a later check, and nobody knows when it went out.
  | doubted

// Whether the reading at this index counts, or else why not.
pub fn standing(job: Job, entries: [Entry], index: Size) -> Standing {
  require index < entries.size
  claim (result == :counts) == requirements.counts(job, entries, index)

  (before, after) = (entries[..index], entries[index..])
  taken_at = entries[index].at
  if after.any(entry => entry.is_cut()) { return :cut_since }
  if after.any(entry => entry.event is :gap) { return :gap_since }
  if not is_cool(job, before, taken_at) { return :warm }
  if gauge_state(job, before, taken_at) is not :current(_) { return :unchecked }
  if after.any(entry => entry.is_failed_check(job)) { return :doubted }
  :counts
}

pub data Reading { size: Length, standing: Standing }

// The last reading that was taken at a point. It replaces the earlier ones even if it doesn't
// count, so that a good reading can't be kept in the face of a later, worse one.
pub fn final_reading(job: Job, entries: [Entry], point: Point) -> Reading? {
  index = try entries.find_last_where(entry => entry.event is :reading(at, _) and at == point)
  :reading(_, size) = entries[index].event else return none
  Reading { size, standing: standing(job, entries, index) }
}

pub fn counted_size(job: Job, entries: [Entry], point: Point) -> Length? {
  claim if result is some(size) { requirements.finally_reads(job, entries, point, size) }
  claim (result is not none) == requirements.is_measured_at(job, entries, point)

  reading = try final_reading(job, entries, point)
  if reading.standing == :counts { reading.size } else { none }
}

// The four final readings, if they all count.
pub fn final_survey(job: Job, entries: [Entry]) -> Survey? {
  claim requirements.is_survey_of(job, entries, result)

  Survey {
    front_0: try counted_size(job, entries, :front_0),
    front_90: try counted_size(job, entries, :front_90),
    back_0: try counted_size(job, entries, :back_0),
    back_90: try counted_size(job, entries, :back_90),
  }
}
