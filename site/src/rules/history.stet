// Reads the journal a cut at a time, and compares what was dialed with what came off.
import ./correction
import ./job { Job }
import ./journal { Entry }
import ./length { Length }
import ./plan { Response }
import ./setting { Setting }
import ./sheet { Sheet }
import ./survey { Survey }

// Why a comparison can't be relied on: the gauge failed a check between its two surveys, or entries
// were lost there, so that more may have been dialed than is known.
pub type Doubt = failed_check | gap

// What happened to the diameter between two surveys. It spans several cuts if the bore wasn't
// measured between them.
pub data Comparison {
  first_cut: Int,
  last_cut: Int,
  dialed: Int,
  removed: Int,
  // The spring that the bar held at the first of the two surveys.
  held_before: Int = 0,
  // So little was dialed that the gauge's scatter and the bar's spring could swamp it.
  is_light: Bool,
  doubt: Doubt?,
}

// What came off, less what the bar may only have been giving back.
pub fn Comparison.net_removed(self) -> Int { @removed - @held_before }

// How much of what was dialed came off. A spring pass has no such figure.
pub fn Comparison.percent(self) -> Int? {
  if @dialed > 0 { rounded_percent(@removed, @dialed) } else { none }
}

pub fn rounded_percent(part: Int, whole: Int) -> Int { (200 * part + whole).floor_div(2 * whole) }

// How much more would come off the largest reading if the bar gave everything back.
pub type Held = Int where it >= 0

// A cut, and all that followed it until the next. Stage 0 is the bore as it was roughed.
pub data Stage {
  key number: Int,
  // Its entries in the journal are start..end.
  start: Size,
  end: Size,
  cut_at: Moment,
  setting: Setting?,
  survey: Survey?,
  comparison: Comparison?,
  // It's as of the survey, and zero unless the job allows for spring.
  held: Held,
  has_failed_check: Bool,
  has_gap: Bool,
}

pub fn Stage.title(self) -> Text {
  if @number == 0 { "As roughed" } else { "Cut {@number}" }
}

pub fn stages(sheet: Sheet) -> List<Stage> {
  claim correction.are_stages_of(sheet.job, sheet.entries, result)

  var found = List<Stage>()
  for start, cut in sheet.entries {
    // The last stage that was found runs up to the next cut, so no entry is left out.
    invariant (found.size == 0) == (start == 0)
    invariant if found.last() is some(last) {
      found[0].start == 0
        and start <= last.end <= sheet.entries.size
        and every index in start..last.end { not sheet.entries[index].is_cut() }
        and (last.end == sheet.entries.size or sheet.entries[last.end].is_cut())
    }

    if cut.is_cut() {
      found.push(read_stage(sheet.job, sheet.entries, start, found))
    }
  }

  found
}

fn read_stage(job: Job, entries: [Entry], start: Size, earlier: [Stage]) -> Stage {
  proved require start < entries.size and entries[start].is_cut()
  claim result.number == earlier.size
  claim result.start == start and result.end == end_of_stage(entries, start)
  claim correction.is_stage_of(job, entries, result)
  claim correction.is_compared(job, earlier, result, result.comparison)
  claim correction.is_held(job, earlier, result, result.held)

  end = end_of_stage(entries, start)
  own = entries[start..end]
  var stage = Stage {
    number: earlier.size,
    start,
    end,
    cut_at: entries[start].at,
    setting: last_setting(job, own),
    survey: journal.final_survey(job, entries[..end]),
    comparison: none,
    held: 0,
    has_failed_check: own.any(entry => entry.is_failed_check(job)),
    has_gap: own.any(entry => entry.event is :gap),
  }

  stage.comparison = compare(job, earlier, stage)
  if job.allows_for_spring { stage.held = held_after(earlier, stage) }
  stage
}

// Where the first cut after this entry is, or else where the journal ends.
pub fn end_of_stage(entries: [Entry], index: Size) -> Size {
  require index < entries.size
  claim index < result <= entries.size
  claim every between in index + 1..result { not entries[between].is_cut() }
  claim result == entries.size or entries[result].is_cut()

  later = entries[index + 1..]
  index + 1 + (later.find_where(entry => entry.is_cut()) else later.size)
}

fn last_setting(job: Job, entries: [Entry]) -> Setting? {
  claim correction.was_dialed(job, entries, result)

  for entry in reverse entries {
    if entry.event is :cut(dialed) | :amendment(dialed) { return job.dial.setting(dialed) }
  }

  none
}

fn compare(job: Job, earlier: [Stage], stage: Stage) -> Comparison? {
  claim correction.is_compared(job, earlier, stage, result)

  baseline = try earlier.find_last_where(other => other.survey is not none)
  (before, after) = (try earlier[baseline].survey, try stage.survey)
  between = earlier[baseline + 1..] + [stage]
  dialed = between.sum(cut => cut.setting?.on_diameter() else 0)
  Comparison {
    first_cut: baseline + 1,
    last_cut: stage.number,
    dialed,
    removed: after.mean() - before.mean(),
    held_before: earlier[baseline].held,
    is_light: 0 < 4 * dialed < job.heaviest_pass,
    doubt: doubt_about(between),
  }
}

fn doubt_about(cuts: [Stage]) -> Doubt? {
  if cuts.any(cut => cut.has_gap) { return :gap }
  if cuts.any(cut => cut.has_failed_check) { :failed_check } else { none }
}

// What was dialed and hasn't come off is taken to be still in the bar.
fn held_after(earlier: [Stage], stage: Stage) -> Held {
  before = earlier.last_where(other => other.survey is not none)?.survey else return 0
  (some(after), some(comparison)) = (stage.survey, stage.comparison) else return 0
  grew = after.largest() - before.largest()
  var held = comparison.held_before + comparison.dialed - grew

  // A bar that holds much gives much back on a spring pass, so the rest must have been backlash.
  if comparison.dialed == 0 and comparison.doubt is none { held = min(held, grew) }
  max(held, 0)
}

// The spring that's held at the final readings.
pub fn held(all: [Stage]) -> Held {
  claim if all.size > 0 { result == all[all.size - 1].held }

  all.last()?.held else 0
}

// The largest of the final readings, and what the bar held then.
pub data Spring { largest: Length, held: Held }

// Where the largest reading would end if the bar gave everything back.
pub fn Spring.reach(self) -> Int { @largest + @held }

// It's known if the job allows for it, and the four final readings count.
pub fn spring(job: Job, all: [Stage]) -> Spring? {
  if not job.allows_for_spring { return none }
  latest = try all.last()
  Spring { largest: (try latest.survey).largest(), held: latest.held }
}

// The comparison that the next setting is corrected by. One that's light or in doubt may still be
// true, and metal can't be put back, so it's heeded if it calls for a lighter setting.
pub fn guiding_comparison(all: [Stage]) -> Comparison? {
  claim correction.is_guide(all, result)

  var guide: Comparison? = none
  for number, stage in all {
    invariant correction.is_guide(all[..number], guide)

    comparison = stage.comparison else continue
    if comparison.dialed > 0 and (comparison.is_reliable() or comparison.took_more_than(guide)) {
      guide = comparison
    }
  }

  guide
}

fn Comparison.is_reliable(self) -> Bool { not @is_light and @doubt is none }

// With no other comparison, it's set against the dial's word.
fn Comparison.took_more_than(self, other: Comparison?) -> Bool {
  @net_removed() * (other?.dialed else 1) > (other?.net_removed() else 1) * @dialed
}

// The latest comparison, if it's light and the correction doesn't go by it.
pub fn passed_over_as_light(all: [Stage]) -> Comparison? {
  latest = try latest_comparison(all)
  if latest.is_light and guiding_comparison(all) != latest { latest } else { none }
}

// A spring pass says nothing about the dial.
fn latest_comparison(all: [Stage]) -> Comparison? {
  claim correction.is_latest(all, result)

  for stage in reverse all {
    comparison = stage.comparison else continue
    if comparison.dialed > 0 { return comparison }
  }

  none
}

pub fn response(job: Job, all: [Stage]) -> Response {
  claim correction.follows(job, guiding_comparison(all), result)
  claim if job.allows_for_spring { result.removed >= result.dialed }

  comparison = guiding_comparison(all) else return plan.as_dialed

  // What a springing bar left behind will come off later, so dialing more would take it twice.
  if job.allows_for_spring and comparison.net_removed() < comparison.dialed {
    return plan.as_dialed
  }

  Response.seen(comparison.dialed, comparison.net_removed())
}

// Where the response differs from what was seen, it expects more to come off.
pub proof fn response_expects_no_less(
  job: Job,
  all: [Stage],
  number: Size,
  seen: Comparison,
  expected: Response,
) {
  require response(job, all) == expected
  require number < all.size
    and all[number].comparison == seen
    and correction.is_in_play(all, number)

  claim correction.net(seen) * expected.dialed <= expected.removed * seen.dialed

  if guiding_comparison(all) is some(guide) {
    prove correction.net(seen) * guide.dialed <= correction.net(guide) * seen.dialed
  }
}
