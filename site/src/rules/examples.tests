// Short ways to write a journal in a test.
import ./journal { Entry, Event }
import ./length { Length }
import ./survey { Point }

pub fn moment(since_start: Duration) -> Moment { Moment.from_seconds(1_800_000_000) + since_start }

pub fn entry(since_start: Duration, event: Event) -> Entry {
  Entry { at: moment(since_start), event }
}

pub fn readings(since_start: Duration, sizes: [Length]) -> List<Entry> {
  Point.all.map(point => entry(since_start, :reading(point, sizes[Int(point)])))
}
