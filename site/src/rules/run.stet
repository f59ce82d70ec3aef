// A run is a sheet together with the clock that it's worked by. The clock is chosen once, so a real
// part's wait can't be hurried by switching to the practice clock.
import json { Json }
import ./job { Job, MinutesAgo }
import ./journal { Entry, Event }
import ./length { Length }
import ./requirements
import ./sheet { Sheet, Signature }

// The practice clock runs this many times faster while the part cools. The rest of the time it runs
// normally, or the gauge check would lapse while the readings were being typed.
pub const practice_speed = 60

// A practice clock is reckoned from what it showed as the latest cut was entered, and when that
// really was.
type Timekeeping = shop | practice(shown: Moment, real: Moment)

pub type Run { pub readonly id: Int, pub readonly sheet: Sheet, clock: Timekeeping }
pub Run is Json

pub fn Run.new(
  id: Int,
  job: Job,
  since_roughing: Duration,
  is_practice: Bool,
  real: Moment,
) -> Run {
  claim result.id == id and result.is_practice() == is_practice
  claim result.sheet.job == job and result.sheet.signature is none
  claim result.sheet.entries == [Entry { at: real - since_roughing, event: :roughing }]
  claim result.time(real) == real

  clock: Timekeeping = if is_practice { :practice(real, real) } else { :shop }
  Run { id, sheet: Sheet(job, real - since_roughing), clock }
}

pub fn Run.is_practice(self) -> Bool { @clock is not :shop }

// What this run's clock shows at a real moment.
pub fn Run.time(self, real: Moment) -> Moment {
  claim if not @is_practice() { result == real }

  :practice(shown, since) = @clock else return real
  elapsed = max(real - since, 0s)
  wait = @sheet.wait_left(shown)
  shown + min(elapsed * practice_speed, wait + elapsed - wait / practice_speed)
}

pub fn Run.is_running_fast(self, real: Moment) -> Bool {
  @is_practice() and @sheet.wait_left(@time(real)) > 0s
}

// On either clock, an open sheet gains just this entry, at the time that its clock was showing.
pub fn Run.record(edit self, event: Event, real: Moment) -> Bool {
  claim @is_practice() == old @is_practice()
  claim @id == old @id and @sheet.job == old @sheet.job and @sheet.signature == old @sheet.signature
  claim result == (old @sheet.signature is none)
  claim if result {
    @sheet.entries == old @sheet.entries + [Entry { at: old @time(real), event }]
  } else {
    identical(self, old self)
  }

  // The clock doesn't jump, so none of a new wait has gone by.
  claim @time(real) == old @time(real)
  claim if result and not @is_practice() {
    @sheet.entries == old @sheet.entries + [Entry { at: real, event }]
  }

  @add(Entry { at: @time(real), event }, real)
}

// The cut would have ended before this entry, unless it was at most this many minutes ago.
pub data TooEarly { entry: Entry, most_minutes: Int }

// The minutes are on this run's own clock.
pub fn Run.record_cut(edit self, dialed: Length, minutes_ago: MinutesAgo, real: Moment) -> Bool {
  spec shown = old @time(real)
  spec ended = shown - 1m * minutes_ago

  claim fails
    == (minutes_ago > 0 and any earlier in old @sheet.entries {
      earlier.event is not :check(_) | :amendment(_) and earlier.at > ended
    })

  claim if succeeds { result == (old @sheet.signature is none) }
  claim if succeeds and result {
    entered_at = if minutes_ago > 0 { some(shown) } else { none }
    @sheet.entries == old @sheet.entries + [Entry { at: ended, event: :cut(dialed), entered_at }]
  } else {
    identical(self, old self)
  }

  claim @is_practice() == old @is_practice() and @time(real) == shown
  claim @id == old @id and @sheet.job == old @sheet.job and @sheet.signature == old @sheet.signature

  // Whatever is typed, a part that was warm isn't called cool any sooner.
  claim if minutes_ago > 0 { @sheet.wait_left(shown) >= (old @sheet).wait_left(shown) }

  // Nor does a reading that was entered before the cut count after it.
  claim if succeeds and result {
    every index in 0..(old @sheet.entries).size {
      not requirements.counts(@sheet.job, @sheet.entries, index)
    }
  }

  // This is never refused, even if the clock has been set back.
  if minutes_ago == 0 { return @record(:cut(dialed), real) }

  now = @time(real)
  ended_at = now - 1m * minutes_ago
  if journal.cut_must_follow(@sheet.entries) is some(entry) and ended_at < entry.at {
    fail TooEarly { entry, most_minutes: max(now - entry.at, 0s) / 1m }
  }

  @add(Entry { at: ended_at, event: :cut(dialed), entered_at: now }, real)
}

fn Run.add(edit self, entry: Entry, real: Moment) -> Bool {
  shown = @time(real)
  if not @sheet.record(entry) { return false }
  if @is_practice() and entry.starts_a_wait() { @clock = :practice(shown, real) }
  true
}

pub fn Run.sign(edit self, name: Str, real: Moment) -> Bool {
  claim @is_practice() == old @is_practice()
  claim result == (old @sheet.conforms() and not old @sheet.is_signed())
  claim @id == old @id and @clock == old @clock
  claim @sheet.job == old @sheet.job and @sheet.entries == old @sheet.entries
  claim if result {
    @sheet.signature is some(signed) and signed.name == name and signed.at == old @time(real)
  } else {
    identical(self, old self)
  }

  signature = Signature { name, at: @time(real) }
  @sheet.sign(signature)
}
