// The numbered operations. The one that's due is always open, and one other can be opened too.
import ../rules/procedure { Operation }
import ../rules/run { Run }
import ./checking { Checking }
import ./cooling { Cooling }
import ./cutting { Cutting }
import ./measuring { Measuring }
import ./signing { Signing }
import ./status { Status, status_of }

pub view Operations(run: Run, now: Moment) {
  live due = procedure.due_operation(run.sheet, now)
  live is_signed = run.sheet.is_signed()
  var out_of_turn: Operation? = none

  task close_when_the_sheet_moves_on {
    restart on @due, @is_signed

    // A cut that's being entered stays open, since one that went unrecorded would skip its wait.
    if @out_of_turn != :cut or @is_signed { @out_of_turn = none }
  }

  // A signed sheet shows how things stood when it was signed.
  as_of = run.sheet.signature?.at else now

  <ol class="paper operations">
    for operation in Operation.all {
      <Step
        operation={operation}
        status={status_of(operation, run.sheet, as_of)}
        is_due={operation == @due}
        is_open={operation == @due or operation == @out_of_turn}
        can_toggle={operation != @due and not @is_signed}
        on.toggle={@out_of_turn = if operation == @out_of_turn { none } else { operation }}
      >
        match operation {
          :check => <Checking run={run} now={now} on.done={@out_of_turn = none}/>
          :cut => <Cutting run={run} on.done={@out_of_turn = none}/>
          :wait => <Cooling run={run} now={now}/>
          :measure => <Measuring run={run} now={now}/>
          :sign => <Signing run={run}/>
        }
      </Step>
    }
  </ol>
}

view Step(
  operation: Operation,
  status: Status,
  is_due: Bool,
  is_open: Bool,
  can_toggle: Bool,
  on.toggle,
  children: view(),
) {
  // The other operations give the focus to their own field.
  takes_focus = is_due and operation is :cut | :wait | :sign

  <li
    id="op-{operation.name}"
    aria-current={if is_due { "step" }}
    tabindex="-1"
    autofocus={takes_focus}
  >
    <span class="figure op-number">"{operation.number}"</span>
    <header>
      <div>
        <h2>{operation.title}</h2>
        <p class="standing {status.tone.name}">{status.text}</p>
      </div>
      if can_toggle and opener(operation) is some(label) {
        <button class="ghost small" aria-expanded={is_open} on.click={on.toggle()}>
          if is_open { "Close" } else { {label} }
        </button>
      }
    </header>
    if is_open { <div class="body">children()</div> }
  </li>
}

table opener(operation: Operation) -> Str? {
  :check   => "Check now"
  :cut     => "Record a cut"
  :measure => "Measure now"
  else     => none
}
