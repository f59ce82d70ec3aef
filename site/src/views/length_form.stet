// A form for one length, which is how every check, cut and reading is entered.
import icons { Icon }
import ../rules/length { Length, Unit }

// A figure outside this range is more likely a slip than a fact, so it has to be entered twice.
pub data Likely { low: Int, high: Int, query: Text }

pub view LengthForm(
  label: Str,
  unit: Unit,
  suffix: Str,
  button: Str,
  likely: Likely,
  on.enter: Length,
  // For a caller that keeps what's in the field itself, and follows it by `on.type`.
  figure: Str? = none,
  on.type: Text,
  practice_reading: Length? = none,
  takes_focus: Bool = true,
  // Any other field that's entered with the length.
  children: view(),
) {
  var own_figure = ""
  live typed: Text = figure else @own_figure
  var problem = ""
  var is_queried = false

  fn submit() {
    length = unit.parse(@typed) catch unreadable {
      @problem = unreadable.advice(unit)
      return
    }

    if @is_queried or likely.low <= length <= likely.high { return enter(length) }
    @problem = likely.query
    @is_queried = true
  }

  fn enter(length: Length) {
    @own_figure = ""
    forget_problem()
    on.enter(length)
  }

  fn forget_problem() {
    @problem = ""
    @is_queried = false
  }

  <form on.submit={submit()}>
    <label>
      {label}
      <span class="input">
        <input
          class="figure"
          aria-label={label}
          aria-invalid={not @problem.is_empty()}
          inputmode="decimal"
          autocomplete="off"
          autofocus={takes_focus}
          value={@typed}
          on.input={
            @own_figure = value
            forget_problem()
            on.type(value)
          }
        />
        <span class="suffix">{suffix}</span>
      </span>
    </label>
    children()
    // The second half of a double click would answer the query before he'd seen it.
    <button
      class="primary"
      on.click={if @is_queried and event.click_count > 1 { event.prevent_default() }}
    >
      if @is_queried { "Record it anyway" } else { {button} }
    </button>
    if not @problem.is_empty() { <p class="danger" role="alert">{@problem}</p> }
    if practice_reading is some(shown) {
      <p class="practice-gauge">
        <Icon name={icons.gauge}/>
        <span>"The practice gauge shows " <b class="figure">{unit.figure(shown)}</b></span>
        <button type="button" class="small" data-allow-double-press="" on.click={enter(shown)}>
          "Use this figure"
        </button>
      </p>
    }
  </form>
}
