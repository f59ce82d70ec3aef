// The sheets as the browser keeps them. They're one text, but each is read by itself, so that one
// that's damaged costs no other.
import json { Json, RawJson }
import ./rules/run { Run }

pub data Saved {
  runs: List<Run> = [],
  next_id: Int = 1,
  // From this number on, a sheet isn't trusted without a seal, even if there was never room for
  // one.
  needs_seal_from: Int? = none,
  unreadable: List<Unreadable> = [],
}

pub Saved is Json {
  is_saved = true
  skip unreadable
}

// It's written back as it was found, in case it can be mended. It keeps its place too, after the
// sheet of that number, or the slot would take the move for a loss and store a second copy of all.
pub data Unreadable { text: RawJson, follows: Int }

// The same text as a Saved, with its parts left unread.
data Parts is Json { runs: List<RawJson> = [], next_id: RawJson?, needs_seal_from: RawJson? }

// Returns none if the sheets can't even be told apart.
pub fn read(text: Str) -> Saved? {
  if json.try_decode<Saved>(text) is some(whole) and whole.ids().size == whole.runs.size {
    return whole
  }

  salvage(try json.try_decode<Parts>(text))
}

fn salvage(parts: Parts) -> Saved {
  // Either count can start over: `unused_id` skips the numbers in use, and every sheet then needs
  // its seal.
  var saved = Saved {
    next_id: parts.next_id?.text().to_int() else 1,
    needs_seal_from: parts.needs_seal_from.map(first => first.text().to_int() else 1),
  }

  var ids = Set<Int>(), highest = 0
  for text in parts.runs {
    // Two sheets with one number would share their entries, and be deleted together.
    if json.try_decode<Run>(text.text()) is some(run) and ids.add(run.id) {
      highest = max(highest, run.id)
      saved.runs.push(run)
    } else {
      saved.unreadable.push(Unreadable { text, follows: highest })
    }
  }

  saved
}

pub fn write(saved: Saved) -> Text {
  if saved.unreadable.is_empty() { return json.encode(saved) }

  sheets = saved.runs.map(run => (run.id, json.encode_raw(run)))
    + saved.unreadable.map(sheet => (sheet.follows, sheet.text))
  json.encode(Parts {
    runs: sheets.sorted_by(sheet => sheet.0).map(sheet => sheet.1),
    next_id: json.encode_raw(saved.next_id),
    needs_seal_from: saved.needs_seal_from.map(first => json.encode_raw(first)),
  })
}

// That's `next_id`, unless it or a sheet's number was damaged.
pub fn Saved.unused_id(self) -> Int {
  claim every run in @runs { run.id != result }

  taken = @ids()
  var id = @next_id
  while taken.has(id) { id += 1 }
  id
}

// The sheets' numbers, as far as they can be read.
fn Saved.ids(self) -> Set<Int> {
  damaged = @unreadable.filter_map(sheet => json.try_decode<Numbered>(sheet.text.text())?.id)
  Set.of(@runs.map(run => run.id) + damaged)
}

data Numbered is Json { id: Int }
