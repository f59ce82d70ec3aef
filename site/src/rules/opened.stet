// What he has open besides the operation that's due, and everything that closes it.
import ./begun_cut { BegunCut }
import ./procedure { Operation }
import ./round { Round }
import ./sheet { Sheet }
import ./survey { Point }

// Measuring is opened as a round, and the wait and the sign-off can't be opened at all.
table Form | operation: Operation {
  check    | :check
  cut      | :cut
}

pub type Opened {
  // The form that he last opened out of turn. It gives way to whatever he opens next, and closes
  // once he's done with any form but measuring.
  form: Form? = none,
  // "Measure now". It gives way to another form, and otherwise lasts as `Round.follow` says.
  pub readonly round: Round? = none,
  // A cut that he has typed in. It gives way to nothing, and lasts until it's closed or is over.
  pub readonly begun: BegunCut? = none,
}

pub fn Opened.new() -> Opened { Opened {} }

pub fn Opened.has(self, operation: Operation) -> Bool {
  match operation {
    :check => @form == :check
    :cut => @form == :cut or @begun is not none
    :measure => @round is not none
    :wait | :sign => false
  }
}

// What he's doing out of turn, if anything.
pub fn Opened.in_hand(self, due: Operation) -> Operation? {
  if @form is some(form) { return form.operation }
  if @round is not none { return :measure }
  if @begun is not none and due != :cut { :cut } else { none }
}

pub fn Opened.open(edit self, operation: Operation, sheet: Sheet, due: Operation) {
  claim @begun == old @begun

  match operation {
    :check | :cut => {
      @form = if operation == :check { :check } else { :cut }

      // Measuring that's due stays in sight, so its round goes on.
      if due != :measure { @round = none }
    }
    :measure => (@form, @round) = (none, Round(sheet, due))
    :wait | :sign => {}
  }
}

pub fn Opened.close(edit self, operation: Operation) {
  claim not @has(operation)
  claim if operation != :cut { @begun == old @begun }

  if @form?.operation == operation { @form = none }
  if operation == :cut { @begun = none }
  if operation == :measure { @round = none }
}

// He has recorded a good check, a cut or an amendment, on whichever form.
pub fn Opened.note_done(edit self) { @form = none }

pub fn Opened.note_reading(edit self, point: Point) {
  if edit @round is some(going) { going.enter(point) }
}

pub fn Opened.keep(edit self, cut: BegunCut) { @begun = cut }

// Call this whenever the sheet or what's due has changed, in this tab or another.
pub fn Opened.follow(edit self, sheet: Sheet, due: Operation) {
  claim if old @begun is some(cut) and not cut.is_over(sheet) {
    @begun == cut
  } else {
    @begun is none
  }

  // A form outlasts a change in what's due, since a check or a cut that went unrecorded would leave
  // readings counting that shouldn't.
  if sheet.is_signed() { @form = none }
  if @begun is some(cut) and cut.is_over(sheet) { @begun = none }
  goes_on = edit @round is some(going) and going.follow(sheet, due)
  if not goes_on { @round = none }
}

// The sheet has been shut for missing entries. A begun cut is kept for when it comes back.
pub fn Opened.shut(edit self) { (@form, @round) = (none, none) }
