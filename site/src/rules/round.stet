// Measuring that he has chosen to do out of turn. Its form closes when the sheet moves on, but he
// types with his eyes on the gauge, so a reading can't do that until he's been round all four
// points.
import ./journal
import ./procedure { Operation }
import ./sheet { Sheet }
import ./survey { Point }

pub type Round {
  // The points that he has yet to enter.
  left: List<Point> = Point.all,
  // Whether what's due has changed since he began.
  has_moved_on: Bool = false,
  // How the sheet stood when it was last followed.
  due: Operation,
  entries_seen: Size,
}

pub fn Round.new(sheet: Sheet, due: Operation) -> Round {
  claim every point: Point { result.left.has(point) }
  claim result.entries_seen == sheet.entries.size

  Round { due, entries_seen: sheet.entries.size }
}

pub fn Round.enter(edit self, point: Point) {
  claim every other: Point {
    @left.has(other) == (other != point and old @left.has(other))
  }

  claim @entries_seen == old @entries_seen

  @left.retain(other => other != point)
}

// Call this whenever the sheet or what's due has changed. It returns whether the form stays open.
pub fn Round.follow(edit self, sheet: Sheet, due: Operation) -> Bool {
  spec has_new_reading = any index in old @entries_seen..sheet.entries.size {
    sheet.entries[index].event is :reading(_, _)
  }

  claim if has_new_reading and old @left.size > 0 { result == (sheet.signature is none) }
  claim every point in old @left { @left.has(point) }
  claim @entries_seen == sheet.entries.size

  // There's nothing new if another tab's save has written over some entries.
  news = sheet.entries[min(@entries_seen, sheet.entries.size)..]
  is_by_reading = news.any(entry => entry.event is :reading(_, _))
  has_just_moved = due != @due
  @due = due
  @entries_seen = sheet.entries.size
  @has_moved_on = @has_moved_on or has_just_moved

  // A signed sheet takes no more readings.
  if sheet.is_signed() { return false }

  // A cut, a check or the clock has called him away to something other than measuring.
  if has_just_moved and not is_by_reading and due != :measure { return false }

  // He has been all the way round, so whatever fell due on the way can now have its turn.
  is_complete = @left.is_empty()
  if is_complete and @has_moved_on { return false }

  // He may want to go round again, and after a cut or a gap every point has to be taken afresh.
  if is_complete or news.any(entry => entry.starts_a_wait()) { @left = Point.all }
  true
}

// Goes round from a point to the first that the round lacks, or else to the first with no reading
// that counts, or else just to the next. The round is never taken to lack the point that he leaves.
pub fn next_point(sheet: Sheet, after: Point, going: Round?) -> Point {
  in_turn = List.filled_by(4, ahead => Point.all[(Int(after) + 1 + ahead) % 4])
  if in_turn[..3].first_where(point => going?.left.has(point) else false) is some(lacking) {
    return lacking
  }

  in_turn.first_where(point => journal.counted_size(sheet.job, sheet.entries, point) is none)
    else in_turn[0]
}
