// Does things in any order, and compares the cut's form with a plain account of what was typed.
import random
import test_tabs { BrowserTab, css, open_tab, wait }
import ../chime { Bell }
import ../machinist {
  SilentBell, amend, check_gauge, cut, cut_fields, latest_cut, measure, rehearse, sign, text,
}

with test_tabs, Bell = SilentBell {}

type Step =
  | type_figure
  | type_minutes
  | record
  | close
  | leave
  | cut_in_another_tab
  | open_check
  | open_measuring
  | pass_check
  | fail_check
  | take_readings
  | amend_last_cut
  | let_it_cool
  | look_at_the_record
  | lose_entries

// `suggested` is what the page suggested when the figure was last typed, or else when it was begun.
data Typed { figure: Text, minutes: Text, suggested: Text }

data Model { tab: BrowserTab, cuts: Int = 0, typed: Typed? = none }

const too_many_minutes = "99"

fn suggestion(tab: BrowserTab) -> Text { text(tab, ".setting b").cut(' ').0 }

fn open(tab: BrowserTab, opener: Str) {
  if tab.is_visible(opener) { tab.press_in(opener, "enter") }
}

fn Model.begin(edit self) -> Typed {
  open(@tab, "Record a cut")
  @typed else Typed { figure: suggestion(@tab), minutes: "", suggested: suggestion(@tab) }
}

fn Model.expect_recorded(edit self, figure: Str) {
  @cuts += 1
  @typed = none
  expect latest_cut(@tab) == "Cut {@cuts}: dialed {figure} mm on radius"
}

// `choice` picks among the figures that a step can use.
fn Model.take_step(edit self, step: Step, choice: Int) {
  tab = @tab
  figure = ["0.005", "0.017", "0.030"][choice]
  match step {
    :type_figure => {
      begun = @begin()
      @typed = Typed { ..begun, figure, suggested: suggestion(tab) }
      tab.type("What you dialed", figure)
    }
    :type_minutes => {
      (begun, minutes) = (@begin(), ["", "0", too_many_minutes][choice])
      @typed = Typed { ..begun, minutes }

      // Emptying a field takes something to empty.
      tab.type("Minutes since it ended", "1")
      tab.type("Minutes since it ended", minutes)
    }
    :record => {
      entered = @begin()
      if entered.figure.is_empty() { return }
      tab.press_in("What you dialed", "enter")
      if entered.minutes != too_many_minutes { return @expect_recorded(entered.figure) }
      expect text(tab, "#op-cut .danger").starts_with("This cut can't be put before")
    }
    :close => if text(tab, "#op-cut header button") == "Close" {
      tab.press_in(css("#op-cut header button"), "enter")
      @typed = none
      expect cut_fields(tab) is none
    }
    :leave => {
      tab.click("All sheets")
      tab.back()
      @typed = none
    }
    :cut_in_another_tab => {
      other = open_tab("/?sheet=1")
      open(other, "Record a cut")
      cut(other, figure)
      other.close()
      @expect_recorded(figure)
    }
    :open_check => open(tab, "Check now")
    :open_measuring => open(tab, "Measure now")
    :pass_check | :fail_check => {
      open(tab, "Check now")
      check_gauge(tab, if step == :pass_check { "52.000" } else { "52.009" })
    }
    :take_readings => {
      @take_step(:let_it_cool, choice)
      @take_step(:pass_check, choice)
      for _ in 0..4 {
        open(tab, "Measure now")
        measure(tab, ["51.900", "51.950", "52.010"][choice])
      }
    }
    :amend_last_cut => if @cuts > 0 {
      open(tab, "Record a cut")
      amend(tab, @cuts, figure)
    }
    :let_it_cool => wait(1.2s)
    :look_at_the_record => {
      tab.click("Inspection record")
      tab.click("Process sheet")
    }
    :lose_entries => {
      tab.store(:unsent, "close-bore-seals/1/intact", none)
      tab.press_in("Go on with a new wait", "enter")
    }
  }
}

fn Model.expect_form(self) {
  (now_suggested, says_kept) = (suggestion(@tab), @tab.is_visible(css("#op-cut .kept")))
  if @typed is some(typed) {
    expect cut_fields(@tab) == (typed.figure, typed.minutes)
    expect says_kept == (not now_suggested.is_empty() and now_suggested != typed.suggested)
  } else if cut_fields(@tab) is some(fields) {
    expect fields == (now_suggested, "") and not says_kept
    expect not @tab.is_visible(css("#op-cut p.danger:not(.alert)"))
  }
}

test "whatever else is done, the cut's form holds what was typed for that cut, and nothing else" {
  set_time_limit(180s)
  var dice = random.new(each(0..16))
  tab = rehearse([("Cooling time", "1")])

  // Typing and measuring come up more often, so that there's usually something to lose.
  steps = Step.all[..] + [:type_figure, :type_minutes, :take_readings, :take_readings]
  var model = Model { tab }
  for _ in 0..30 {
    model.take_step(steps[dice.below(steps.size)], dice.below(3))
    model.expect_form()
  }

  model.take_step(:take_readings, 2)
  model.take_step(:type_figure, 0)
  sign(tab, "R. Ode")
  tab.click("Process sheet")
  expect cut_fields(tab) is none
}
