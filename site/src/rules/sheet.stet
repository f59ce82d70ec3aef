// A process sheet is a job, its journal and, in the end, a signature.
import ./job { Job }
import ./journal { Entry, Reading }
import ./requirements
import ./survey { Point, Survey }

pub data Signature { name: Text, at: Moment }

pub type Sheet {
  pub readonly job: Job,
  pub readonly entries: List<Entry>,
  pub readonly signature: Signature? = none,
}
  // No signature ever stands on a bad bore, or on readings that don't count.
  claim @signature is none or requirements.conforms(@job, @entries)
  claim @entries.size > 0 and @entries[0].event == :roughing
  // No method, even one that's added later, rewrites the journal or touches a signed sheet.
  claim every method { @job == old @job and @entries.starts_with(old @entries) }
  claim every method { old @signature is none or identical(self, old self) }

pub fn Sheet.new(job: Job, roughed_at: Moment) -> Sheet {
  Sheet { job, entries: [Entry { at: roughed_at, event: :roughing }] }
}

pub fn Sheet.is_signed(self) -> Bool { @signature is not none }

// A sheet takes any entry until it's signed, since the journal is a record of what happened.
pub fn Sheet.record(edit self, entry: Entry) -> Bool {
  claim result == (old @signature is none)
  claim if result { @entries == old @entries + [entry] } else { identical(self, old self) }
  claim @job == old @job and @signature == old @signature

  if @is_signed() { return false }
  @entries.push(entry)
  true
}

// Whether this is the other sheet, or a later state of it.
pub fn Sheet.has_all_of(self, other: Sheet) -> Bool {
  if other.is_signed() { return self == other }
  @job == other.job and @entries.starts_with(other.entries)
}

pub fn Sheet.cuts(self) -> List<Entry> { @entries.filter(entry => entry.is_cut()) }

pub fn Sheet.wait_left(self, now: Moment) -> Duration {
  max((journal.cool_at(@job, @entries) else now) - now, 0s)
}

// The last reading at a point since the latest cut.
pub fn Sheet.reading(self, point: Point) -> Reading? {
  last = try journal.final_reading(@job, @entries, point)
  if last.standing == :cut_since { none } else { last }
}

pub fn Sheet.survey(self) -> Survey? {
  claim requirements.is_survey_of(@job, @entries, result)

  journal.final_survey(@job, @entries)
}

pub fn Sheet.conforms(self) -> Bool {
  claim result == requirements.conforms(@job, @entries)

  @survey() is some(survey) and survey.is_within(@job.limits)
}

pub fn Sheet.sign(edit self, signature: Signature) -> Bool {
  claim result == (old @signature is none and requirements.conforms(old @job, old @entries))
  claim if result { @signature == signature } else { identical(self, old self) }
  claim @job == old @job and @entries == old @entries

  if @is_signed() or not @conforms() { return false }
  @signature = signature
  true
}

pub data SavedSheet { job: Job, entries: List<Entry>, signature: Signature? }

// A saved sheet is signed afresh as it's loaded, so a signature that wasn't earned is refused.
pub Sheet is StandIn {
  fn stand_in(self) -> SavedSheet {
    SavedSheet { job: @job, entries: @entries, signature: @signature }
  }

  fn from_stand_in(take saved: SavedSheet) -> Sheet? {
    claim if result is some(loaded) { loaded.stand_in() == saved }

    if saved.entries.first()?.event != :roughing { return none }
    var sheet = Sheet { job: saved.job, entries: saved.entries }
    if saved.signature is some(signature) and not sheet.sign(signature) { return none }
    sheet
  }
}

// The checks on loading refuse no sheet that the page could have saved.
pub proof fn every_sheet_loads_again(sheet: Sheet) {
  claim Sheet.from_stand_in(sheet.stand_in()) == sheet
}
