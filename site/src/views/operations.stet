// The numbered operations. The one that's due is always open, and one other can be opened too.
// A begun cut stays open besides.
import ../chime
import ../rules/journal
import ../rules/begun_cut { BegunCut }
import ../rules/procedure { Operation }
import ../rules/round { Round }
import ../rules/run { Run }
import ./checking { Checking }
import ./cooling { Cooling }
import ./cutting { Cutting }
import ./measuring { Measuring }
import ./signing { Signing }
import ./status { Status, status_of }

pub view Operations(run: Run, now: Moment, edit begun: BegunCut?) {
  live due = procedure.due_operation(run.sheet, now)
  live is_signed = run.sheet.is_signed()

  // A check or a cut that he has opened. Measuring out of turn is a round.
  var out_of_turn: Operation? = none
  var round: Round? = none

  live gauge = journal.gauge_state(run.sheet.job, run.sheet.entries, now)
  live focus = place_of_focus(in_hand(), @due, @gauge)

  task close_when_the_sheet_moves_on {
    restart on @due, @is_signed, run.sheet.entries.size

    // A cut or a check that's being entered stays open. One that went unrecorded would leave
    // readings counting that shouldn't.
    if @is_signed { @out_of_turn = none }
    stays_open = edit @round is some(going) and going.follow(run.sheet, @due)
    if not stays_open { @round = none }
  }

  // What he's doing out of turn, if anything.
  fn in_hand() -> Operation? {
    if @out_of_turn is not none { return @out_of_turn }
    if @round is not none { return :measure }
    if @begun is not none and @due != :cut { :cut } else { none }
  }

  fn is_open(operation: Operation) -> Bool {
    if operation == @due or operation == @out_of_turn { return true }
    match operation {
      :cut => @begun is not none
      // A gauge check can be due during the wait, which still has to say that it can't chime.
      :wait => chime.is_silenced and run.sheet.wait_left(now) > 0s
      :measure => @round is not none
      else => false
    }
  }

  fn open(operation: Operation) {
    if operation == :measure {
      @out_of_turn = none
      @round = Round(run.sheet, @due)
    } else {
      @out_of_turn = operation
      if @due != :measure { @round = none }
    }
  }

  fn close(operation: Operation) {
    if operation == @out_of_turn { @out_of_turn = none }
    if operation == :cut { @begun = none }
    if operation == :measure { @round = none }
  }

  // A signed sheet shows how things stood when it was signed.
  as_of = run.sheet.signature?.at else now

  <ol class="paper operations">
    for operation in Operation.all {
      <OperationRow
        operation={operation}
        status={status_of(operation, run.sheet, as_of)}
        is_due={operation == @due}
        is_open={is_open(operation)}
        takes_focus={@focus == :row(operation)}
        can_toggle={operation != @due and not @is_signed}
        on.toggle={if is_open(operation) { close(operation) } else { open(operation) }}
      >
        match operation {
          :check => <Checking
            run={run}
            now={now}
            takes_focus={@focus == :check_field}
            on.done={@out_of_turn = none}
          />
          :cut => <Cutting run={run} begun={edit @begun} on.done={@out_of_turn = none}/>
          :wait => <Cooling run={run} now={now}/>
          :measure => <Measuring
            // A late cut may have no wait to close this, and a figure from before it mustn't stay.
            key={run.sheet.cuts().size}
            run={run}
            now={now}
            takes_focus={@focus == :reading_field}
            round={edit @round}
          />
          :sign => <Signing run={run}/>
        }
      </OperationRow>
    }
  </ol>
}

type Focus = check_field | reading_field | row(Operation)

// A wait can end or a check lapse while he's typing. That mustn't move the focus from one field to
// another, since a check and a reading are much the same figure.
table place_of_focus(in_hand: Operation?, due: Operation, gauge: journal.GaugeState) -> Focus? {
  some(:check)   | _        | _       => :check_field
  some(:measure) | _        | _       => :reading_field
  some(_)        | _        | _       => none
  none           | :check   | :lapsed => :row(:check)
  none           | :check   | _       => :check_field
  none           | :measure | _       => :reading_field
  none           | _        | _       => :row(due)
}

view OperationRow(
  operation: Operation,
  status: Status,
  is_due: Bool,
  is_open: Bool,
  takes_focus: Bool,
  can_toggle: Bool,
  on.toggle,
  children: view(),
) {
  <li
    id="op-{operation.name}"
    aria-current={if is_due { "step" }}
    tabindex="-1"
    autofocus={takes_focus}
  >
    <span class="figure op-number">"{operation.number}"</span>
    <header>
      <div>
        <h2>{operation.title}</h2>
        <p class="standing {status.tone.name}">{status.text}</p>
      </div>
      if can_toggle and opener(operation) is some(label) {
        <button class="ghost small" aria-expanded={is_open} on.click={on.toggle()}>
          if is_open { "Close" } else { {label} }
        </button>
      }
    </header>
    if is_open { <div class="body">children()</div> }
  </li>
}

table opener(operation: Operation) -> Str? {
  :check   => "Check now"
  :cut     => "Record a cut"
  :measure => "Measure now"
  else     => none
}
