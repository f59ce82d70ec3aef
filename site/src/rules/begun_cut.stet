// What's in the form for a cut. The cut is *begun* once he has typed in either field, and from then
// on the page keeps this as he left it, until it's over.
import ./journal { Entry }
import ./length { Length }
import ./sheet { Sheet }

pub data BegunCut {
  dialed: Text,
  minutes: Text = "",
  // Why it was refused, if it was.
  problem: Text = "",
  // What the page was suggesting when `dialed` was filled in or typed.
  suggested: Length?,
  // The cuts on record that this one comes after.
  follows: List<Entry>,
}

pub fn BegunCut.new(sheet: Sheet, suggested: Length?) -> BegunCut {
  claim result.is_over(sheet) == sheet.is_signed()

  dialed = suggested.map(length => sheet.job.unit.figure(length)) else ""
  BegunCut { dialed, suggested, follows: sheet.cuts() }
}

// Any cut that's recorded ends it, whichever tab that's in. Losing one doesn't.
pub fn BegunCut.is_over(self, sheet: Sheet) -> Bool {
  sheet.is_signed() or not @follows.starts_with(sheet.cuts())
}

// No check, reading, amendment or gap ends a begun cut, and it never outlasts a recorded one.
pub proof fn only_a_cut_or_a_signature_ends_it(
  began_on: Sheet,
  suggested: Length?,
  since: [Entry],
  now: Sheet,
) {
  require now.entries == began_on.entries + since

  claim BegunCut(began_on, suggested).is_over(now)
    == (now.signature is not none or any entry in since { entry.event is :cut(_) | :roughing })
}
