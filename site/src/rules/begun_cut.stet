// What's in the form for a cut. The cut is *begun* once he has typed in either field, and from then
// on the page keeps this as he left it, until it's over.
import ./journal { Entry }
import ./length { Length }
import ./sheet { Sheet }

pub type BegunCut {
  pub readonly dialed: Text,
  pub readonly minutes: Text = "",
  // Why it was refused, if it was.
  pub readonly problem: Text = "",
  // What the page was suggesting when `dialed` was filled in or typed.
  pub readonly suggested: Length?,
  // The cuts on record that this one comes after.
  follows: List<Entry>,
}

// The form as it stands before he types.
pub fn BegunCut.new(sheet: Sheet, suggested: Length?) -> BegunCut {
  claim result.is_over(sheet) == sheet.is_signed()

  dialed = suggested.map(length => sheet.job.unit.figure(length)) else ""
  BegunCut { dialed, suggested, follows: sheet.cuts() }
}

pub fn BegunCut.with_dialed(self, dialed: Str, suggested: Length?) -> BegunCut {
  BegunCut { ..self, dialed, suggested }
}

// A refusal is always of the minutes, so typing new ones clears it.
pub fn BegunCut.with_minutes(self, minutes: Str) -> BegunCut {
  BegunCut { ..self, minutes, problem: "" }
}

pub fn BegunCut.with_problem(self, problem: Str) -> BegunCut { BegunCut { ..self, problem } }

// A refusal can bring news of another tab's cut. This one stays, as the cut after that.
pub fn BegunCut.after(self, newest: Sheet) -> BegunCut {
  BegunCut { ..self, follows: newest.cuts() }
}

// Any cut that's recorded ends it, whichever tab that's in. Losing one doesn't.
pub fn BegunCut.is_over(self, sheet: Sheet) -> Bool {
  sheet.is_signed() or not @follows.starts_with(sheet.cuts())
}

// No check, reading, amendment or gap ends a begun cut, and it never outlasts a recorded one.
pub proof fn only_a_cut_or_a_signature_ends_it(
  began_on: Sheet,
  suggested: Length?,
  since: [Entry],
  now: Sheet,
) {
  require now.entries == began_on.entries + since

  claim BegunCut(began_on, suggested).is_over(now)
    == (now.signature is not none or any entry in since { entry.event is :cut(_) | :roughing })
}
