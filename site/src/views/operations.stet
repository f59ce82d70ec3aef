// The numbered operations. The one that's due is always open, and opened.stet says which others
// are.
import ../chime
import ../rules/journal
import ../rules/opened { Opened }
import ../rules/procedure { Operation }
import ../rules/run { Run }
import ./checking { Checking }
import ./cooling { Cooling }
import ./cutting { Cutting }
import ./measuring { Measuring }
import ./signing { Signing }
import ./status { Status, status_of }

pub view Operations(run: Run, now: Moment, due: Operation, edit opened: Opened) {
  live gauge = journal.gauge_state(run.sheet.job, run.sheet.entries, now)
  live focus = place_of_focus(@opened.in_hand(due), due, @gauge)

  fn is_open(operation: Operation) -> Bool {
    if operation == due or @opened.has(operation) { return true }

    // A gauge check can be due during the wait, which still has to say that it can't chime.
    operation == :wait and chime.is_silenced and run.sheet.wait_left(now) > 0s
  }

  fn toggle(operation: Operation) {
    if is_open(operation) {
      @opened.close(operation)
    } else {
      @opened.open(operation, run.sheet, due)
    }
  }

  // A signed sheet shows how things stood when it was signed.
  as_of = run.sheet.signature?.at else now

  <ol class="paper operations">
    for operation in Operation.all {
      <OperationRow
        operation={operation}
        status={status_of(operation, run.sheet, as_of)}
        is_due={operation == due}
        is_open={is_open(operation)}
        takes_focus={@focus == :row(operation)}
        can_toggle={operation != due and not run.sheet.is_signed()}
        on.toggle={toggle(operation)}
      >
        match operation {
          :check => <Checking
            run={run}
            now={now}
            takes_focus={@focus == :check_field}
            on.done={@opened.note_done()}
          />
          :cut => <Cutting
            run={run}
            begun={@opened.begun}
            on.keep={@opened.keep(value)}
            on.done={@opened.note_done()}
          />
          :wait => <Cooling run={run} now={now}/>
          :measure => <Measuring
            // A late cut may have no wait to close this, and a figure from before it mustn't stay.
            key={run.sheet.cuts().size}
            run={run}
            now={now}
            takes_focus={@focus == :reading_field}
            round={@opened.round}
            on.measure={@opened.note_reading(value)}
          />
          :sign => <Signing run={run}/>
        }
      </OperationRow>
    }
  </ol>
}

type Focus = check_field | reading_field | row(Operation)

// A wait can end or a check lapse while he's typing. That mustn't move the focus from one field to
// another, since a check and a reading are much the same figure.
table place_of_focus(in_hand: Operation?, due: Operation, gauge: journal.GaugeState) -> Focus? {
  some(:check)   | _        | _       => :check_field
  some(:measure) | _        | _       => :reading_field
  some(_)        | _        | _       => none
  none           | :check   | :lapsed => :row(:check)
  none           | :check   | _       => :check_field
  none           | :measure | _       => :reading_field
  none           | _        | _       => :row(due)
}

view OperationRow(
  operation: Operation,
  status: Status,
  is_due: Bool,
  is_open: Bool,
  takes_focus: Bool,
  can_toggle: Bool,
  on.toggle,
  children: view(),
) {
  <li
    id="op-{operation.name}"
    aria-current={if is_due { "step" }}
    tabindex="-1"
    autofocus={takes_focus}
  >
    <span class="figure op-number">"{operation.number}"</span>
    <header>
      <div>
        <h2>{operation.title}</h2>
        <p class="standing {status.tone.name}">{status.text}</p>
      </div>
      if can_toggle and opener(operation) is some(label) {
        <button class="ghost small" aria-expanded={is_open} on.click={on.toggle()}>
          if is_open { "Close" } else { {label} }
        </button>
      }
    </header>
    if is_open { <div class="body">children()</div> }
  </li>
}

table opener(operation: Operation) -> Str? {
  :check   => "Check now"
  :cut     => "Record a cut"
  :measure => "Measure now"
  else     => none
}
