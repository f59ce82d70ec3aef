// Short ways to write a journal in a test.
import ./job { Job, sample_job }
import ./journal { Entry, Event }
import ./length { Length }
import ./sheet { Sheet }
import ./survey { Point }

pub fn moment(since_start: Duration) -> Moment { Moment.from_seconds(1_800_000_000) + since_start }

pub fn entry(since_start: Duration, event: Event) -> Entry {
  Entry { at: moment(since_start), event }
}

pub fn readings(since_start: Duration, sizes: [Length]) -> List<Entry> {
  Point.all.map(point => entry(since_start, :reading(point, sizes[Int(point)])))
}

// The same size at all four points.
pub fn all_at(since_start: Duration, size: Length) -> List<Entry> {
  readings(since_start, [size, size, size, size])
}

pub fn sheet_with(entries: [Entry], job: Job = sample_job) -> Sheet {
  var sheet = Sheet(job, moment(-1h))
  for each_entry in [entry(0s, :check(job.gauge.reference))] + entries {
    expect sheet.record(each_entry)
  }

  sheet
}
