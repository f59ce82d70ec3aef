// The form for a new job.
import router
import ../desk
import ../rules/draft { Draft, Field }
import ../rules/job { Job, sample_job }
import ../rules/length { Unit }

pub view SetupScreen(like: Job?) {
  live untouched = like.map(job => Draft.for_next_part(job)) else Draft {}
  var entered = @untouched
  var was_tried = false
  live problems = if @was_tried { problems_in(@entered) } else { Map<Field, Text>() }

  task ask_before_losing_the_form {
    run while @entered != @untouched

    await router.ask_before_leaving("Leave, and lose what you've entered for this job?")
  }

  fn start(is_practice: Bool) {
    setup = @entered.finish() catch found {
      @was_tried = true
      first = Field.all.first_where(field => found.by_field.has(field)) else return
      return Window.focus("field-{first.name}")
    }

    router.replace("?sheet={desk.open_sheet(setup.job, setup.since_roughing, is_practice)}")
  }

  <title>"Set up a job"</title>
  <main class="setup">
    <header class="row">
      <h1>"Set up a job"</h1>
      <button class="outlined end" on.click={@entered = Draft.from_job(sample_job)}>
        "Fill in the sample job"
      </button>
    </header>
    <form class="paper" on.submit={start(false)}>
      for group in Group.all {
        <section class="panel">
          <h2 class="caption">{group.title}</h2>
          <div class="fields">
            if group == :part { <UnitChoice unit={edit @entered.unit}/> }
            for field in Field.all if group_of(field) == group {
              if field == :spring {
                <TickBox field={field} entered={edit @entered}/>
              } else {
                <Question
                  field={field}
                  entered={edit @entered}
                  problem={@problems.get(field) else ""}
                />
              }
            }
          </div>
        </section>
      }
      <div class="row buttons">
        <button class="primary">"Start on the shop clock"</button>
        <button type="button" on.click={start(true)}>"Rehearse on the practice clock"</button>
        <a class="end" href="?">"Cancel"</a>
      </div>
    </form>
  </main>
}

fn problems_in(entered: Draft) -> Map<Field, Text> {
  _ = entered.finish() catch found { return found.by_field }
  Map()
}

view UnitChoice(edit unit: Unit) {
  <label>
    "Units"
    <select value={edit @unit}>
      for choice in Unit.all { <option value={choice.name}>{choice.label}</option> }
    </select>
  </label>
}

view TickBox(field: Field, edit entered: Draft) {
  (label, hint) = wording(field)

  <div class="tick-box">
    <label>
      <input
        type="checkbox"
        id="field-{field.name}"
        aria-describedby="hint-{field.name}"
        checked={@entered.is_ticked(field)}
        on.change={@entered.typed[field] = draft.tick(checked)}
      />
      {label}
    </label>
    <small id="hint-{field.name}" class="muted">{hint}</small>
  </div>
}

view Question(field: Field, edit entered: Draft, problem: Str) {
  (label, hint) = wording(field)
  is_invalid = not problem.is_empty()

  <label>
    {label}
    if field == :sense {
      // There's no default, since a wrong guess would double the first cut.
      <select
        id="field-{field.name}"
        aria-label={label}
        aria-describedby="hint-{field.name}"
        aria-invalid={is_invalid}
        value={@entered.text(field)}
        on.change={@entered.typed[field] = value}
      >
        <option value="">"Choose…"</option>
        <option value="radius">"Radius"</option>
        <option value="diameter">"Diameter"</option>
      </select>
    } else {
      ending = suffix(field, @entered)
      <span class="input">
        <input
          id="field-{field.name}"
          aria-label={label}
          aria-describedby="unit-{field.name} hint-{field.name}"
          aria-invalid={is_invalid}
          autocomplete="off"
          inputmode={if ending.is_empty() { "text" } else { "decimal" }}
          value={@entered.text(field)}
          on.input={@entered.typed[field] = value}
        />
        <span class="suffix" id="unit-{field.name}">{ending}</span>
      </span>
    }
    <small id="hint-{field.name}" class.danger={is_invalid}>
      {if is_invalid { problem } else { hint }}
    </small>
  </label>
}

fn suffix(field: Field, entered: Draft) -> Text {
  (symbol, sense) = (entered.unit.symbol, entered.text(:sense))
  match field {
    :part | :drawing | :gauge | :sense => ""
    :cooling | :since_roughing | :check_life => "min"
    :heaviest_pass => "{symbol} on diameter"
    :division | :indicator_step if not sense.is_empty() => "{symbol} on {sense}"
    else => symbol
  }
}

table Group | title: Str {
  part      | "The part"
  cooling   | "Cooling"
  machine   | "The machine"
  gauge     | "The gauge"
}

table group_of(field: Field) -> Group {
  :part or :drawing or :lower or :upper                               => :part
  :cooling or :since_roughing                                         => :cooling
  :sense or :division or :indicator_step or :heaviest_pass or :spring => :machine
  :gauge or :reference or :allowed_error or :check_life               => :gauge
}

// Each field's label and hint.
table wording(field: Field) -> (Str, Str) {
  :part           => ("Part", "Optional. It heads the record.")
  :drawing        => ("Drawing or serial number", "Optional.")
  :lower          => ("Lower limit", "The smallest diameter allowed.")
  :upper          => ("Upper limit", "The largest diameter allowed.")
  :cooling        => ("Cooling time", "Your shop's wait after a cut.")
  :since_roughing => ("Time since the last cut", "Leave it blank to wait in full first.")
  :sense          => ("The dial reads", "On radius, the bore grows by double.")
  :division       => ("One division", "The finest step that the dial can set.")
  :indicator_step => ("Indicator step", "Optional. The smallest advance that you can set with an indicator, in the dial's own sense.")
  :heaviest_pass  => ("Heaviest pass", "The most that one cut should take off.")
  :spring         => ("Allow for spring", "Optional, for a slender bar. The page can't know what roughing left in the bar, so end roughing with spring passes until nothing comes off.")
  :gauge          => ("Gauge name or number", "Optional.")
  :reference      => ("Reference size", "Your setting ring or gauge blocks.")
  :allowed_error  => ("Allowed error", "Often a tenth of the tolerance.")
  :check_life     => ("A check lasts", "After that, the sheet asks for another.")
}
