// A form for one length, which is how every check, cut and reading is entered.
import icons { Icon }
import ../rules/length { Length, Unit }

// A figure outside this range is more likely a slip than a fact, so it has to be entered twice.
pub data Likely { low: Int, high: Int, query: Text }

// What a form asks for.
pub data Prompt { label: Text, unit: Unit, suffix: Text, button: Text, likely: Likely }

// It keeps what's typed itself, and empties once that's entered.
pub view LengthForm(
  prompt: Prompt,
  takes_focus: Bool,
  practice_reading: Length? = none,
  on.enter: Length,
) {
  var typed = ""

  <BoundLengthForm
    prompt={prompt}
    takes_focus={takes_focus}
    practice_reading={practice_reading}
    typed={@typed}
    on.type={@typed = value}
    on.enter={
      @typed = ""
      on.enter(value)
    }
  />
}

// The same form, with what's typed kept by its caller.
pub view BoundLengthForm(
  prompt: Prompt,
  takes_focus: Bool,
  practice_reading: Length? = none,
  typed: Str,
  on.type: Text,
  on.enter: Length,
  // Any other field that's entered with the length.
  children: view(),
) {
  var problem = ""
  var is_queried = false

  fn submit() {
    length = prompt.unit.parse(typed) catch unreadable {
      @problem = unreadable.advice(prompt.unit)
      return
    }

    if @is_queried or prompt.likely.low <= length <= prompt.likely.high { return enter(length) }
    @problem = prompt.likely.query
    @is_queried = true
  }

  fn enter(length: Length) {
    forget_problem()
    on.enter(length)
  }

  fn forget_problem() {
    @problem = ""
    @is_queried = false
  }

  <form on.submit={submit()}>
    <label>
      {prompt.label}
      <span class="input">
        <input
          class="figure"
          aria-label={prompt.label}
          aria-invalid={not @problem.is_empty()}
          inputmode="decimal"
          autocomplete="off"
          autofocus={takes_focus}
          value={typed}
          on.input={
            forget_problem()
            on.type(value)
          }
        />
        <span class="suffix">{prompt.suffix}</span>
      </span>
    </label>
    children()
    // The second half of a double click would answer the query before he'd seen it.
    <button
      class="primary"
      on.click={if @is_queried and event.click_count > 1 { event.prevent_default() }}
    >
      if @is_queried { "Record it anyway" } else { {prompt.button} }
    </button>
    if not @problem.is_empty() { <p class="danger" role="alert">{@problem}</p> }
    if practice_reading is some(shown) {
      <p class="practice-gauge">
        <Icon name={icons.gauge}/>
        <span>"The practice gauge shows " <b class="figure">{prompt.unit.figure(shown)}</b></span>
        <button type="button" class="small" data-allow-double-press="" on.click={enter(shown)}>
          "Use this figure"
        </button>
      </p>
    }
  </form>
}
