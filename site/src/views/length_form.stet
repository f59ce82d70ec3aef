// A form for one length, which is how every check, cut and reading is entered.
import icons { Icon }
import ../rules/length { Length, Unit }

// A figure outside this range is more likely a slip than a fact, so it has to be entered twice.
pub data Likely { low: Int, high: Int, query: Text }

pub view LengthForm(
  label: Str,
  unit: Unit,
  suffix: Str,
  button: Str,
  likely: Likely,
  on.enter: Length,
  suggested: Length? = none,
  practice_reading: Length? = none,
  takes_focus: Bool = true,
  // For a caller that may refuse the entry, and otherwise closes the form.
  keeps_figure: Bool = false,
  // Any other field that's entered with the length.
  children: view(),
) {
  var typed = suggested.map(length => unit.figure(length)) else ""
  var problem = ""
  var is_queried = false

  fn submit() {
    length = unit.parse(@typed) catch unreadable {
      @problem = unreadable.advice(unit)
      return
    }

    if @is_queried or likely.low <= length <= likely.high { return enter(length) }
    @problem = likely.query
    @is_queried = true
  }

  fn enter(length: Length) {
    if not keeps_figure { @typed = "" }
    forget_problem()
    on.enter(length)
  }

  fn forget_problem() {
    @problem = ""
    @is_queried = false
  }

  <form on.submit={submit()}>
    <label>
      {label}
      <span class="input">
        <input
          class="figure"
          aria-label={label}
          aria-invalid={not @problem.is_empty()}
          inputmode="decimal"
          autocomplete="off"
          autofocus={takes_focus}
          value={edit @typed}
          on.input={forget_problem()}
        />
        <span class="suffix">{suffix}</span>
      </span>
    </label>
    children()
    // The second half of a double click would answer the query before he'd seen it.
    <button
      class="primary"
      on.click={if @is_queried and event.click_count > 1 { event.prevent_default() }}
    >
      if @is_queried { "Record it anyway" } else { {button} }
    </button>
    if not @problem.is_empty() { <p class="danger" role="alert">{@problem}</p> }
    if practice_reading is some(shown) {
      <p class="practice-gauge">
        <Icon name={icons.gauge}/>
        <span>"The practice gauge shows " <b class="figure">{unit.figure(shown)}</b></span>
        <button type="button" class="small" data-allow-double-press="" on.click={enter(shown)}>
          "Use this figure"
        </button>
      </p>
    }
  </form>
}
