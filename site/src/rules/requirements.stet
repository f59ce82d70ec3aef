// The rules about readings and sign-off, written out from the brief. They share no function with
// the code that is proved against them.
import ./job { Job }
import ./journal { Entry }
import ./survey { Point, Survey }

// The latest cut of all came before this entry, by at least the cooling time. A gap in the journal
// may hide a cut, so it's taken for one.
pub spec fn has_waited(job: Job, entries: [Entry], index: Int) -> Bool {
  require 0 <= index < entries.size

  any cut in 0..index {
    entries[cut].event is :roughing | :cut(_) | :gap
      and entries[index].at >= entries[cut].at + 1m * job.cooling_minutes
      and every later in cut + 1..entries.size {
        entries[later].event is not :roughing | :cut(_) | :gap
      }
  }
}

// The last check before this entry was recent, and neither it nor any since was out, or could
// have been lost in a gap.
pub spec fn has_current_check(job: Job, entries: [Entry], index: Int) -> Bool {
  require 0 <= index < entries.size

  any last in 0..index {
    entries[last].event is :check(_)
      and entries[last].at <= entries[index].at < entries[last].at + 1m * job.gauge.check_minutes
      and every later in last + 1..index { entries[later].event is not :check(_) }
      and every since in last..entries.size { entries[since].event is not :gap }
      and every since in last..entries.size {
        if entries[since].event is :check(shown) {
          -job.gauge.allowed_error <= shown - job.gauge.reference <= job.gauge.allowed_error
        }
      }
  }
}

pub spec fn counts(job: Job, entries: [Entry], index: Int) -> Bool {
  require 0 <= index < entries.size

  has_waited(job, entries, index) and has_current_check(job, entries, index)
}

spec fn is_last_at(entries: [Entry], point: Point, index: Int) -> Bool {
  require 0 <= index

  every later in index + 1..entries.size {
    if entries[later].event is :reading(other, _) { other != point }
  }
}

// The last reading at this point counts, and has this size.
pub spec fn finally_reads(job: Job, entries: [Entry], point: Point, size: Int) -> Bool {
  any last in 0..entries.size {
    entries[last].event is :reading(at, shown)
      and at == point
      and shown == size
      and counts(job, entries, last)
      and is_last_at(entries, point, last)
  }
}

pub spec fn is_measured_at(job: Job, entries: [Entry], point: Point) -> Bool {
  any last in 0..entries.size {
    entries[last].event is :reading(at, _)
      and at == point
      and counts(job, entries, last)
      and is_last_at(entries, point, last)
  }
}

// The survey has the four final readings if they all count, and is none if they don't.
pub spec fn is_survey_of(job: Job, entries: [Entry], survey: Survey?) -> Bool {
  if survey is some(sizes) {
    every point: Point { finally_reads(job, entries, point, sizes.at(point)) }
  } else {
    any point: Point { not is_measured_at(job, entries, point) }
  }
}

// The last reading at this point counts, and lies within the limits.
pub spec fn ends_well(job: Job, entries: [Entry], point: Point) -> Bool {
  any last in 0..entries.size {
    entries[last].event is :reading(at, size)
      and at == point
      and job.limits.lower <= size <= job.limits.upper
      and counts(job, entries, last)
      and is_last_at(entries, point, last)
  }
}

pub spec fn conforms(job: Job, entries: [Entry]) -> Bool {
  every point: Point { ends_well(job, entries, point) }
}
