import icons { Icon }
import widgets/tabs
import ../chime
import ../clock
import ../losses
import ../rules/opened { Opened }
import ../rules/procedure { Operation }
import ../rules/run { Run, practice_speed }
import ./bore { Bore }
import ./cuts_table { CutsTable }
import ./operations { Operations }
import ./record { Record }
import ./title_block { TitleBlock }
import ./unsaved { LostEntries }
import ./words

pub view SheetScreen(run: Run) {
  live now = run.time(clock.now)
  live wait_left = run.sheet.wait_left(@now)
  live is_cooling = @wait_left > 0s
  var was_cooling = false

  live due = procedure.due_operation(run.sheet, @now)
  live is_shut = losses.is_shut(run)

  // It's kept here, and not with the operations, so that a begun cut lasts while the sheet is shut.
  var opened = Opened()

  task follow_the_sheet {
    restart on run.sheet, @due

    @opened.follow(run.sheet, @due)
  }

  task close_the_forms {
    run while @is_shut

    @opened.shut()
  }

  task prepare_to_chime {
    run while @is_cooling and chime.is_on

    chime.prepare()
  }

  task chime_when_cool {
    restart on @is_cooling

    if @was_cooling and not @is_cooling { chime.ring() }
    @was_cooling = @is_cooling
  }

  <title>{tab_title(run, @wait_left)}</title>
  <ClockBar is_practice={run.is_practice()} now={@now}/>
  if @is_shut {
    <LostEntries run={run}/>
  } else {
    <Papers run={run} now={@now} due={@due} opened={edit @opened}/>
  }
}

table Paper | title: Str {
  process   | "Process sheet"
  record    | "Inspection record"
}

view Papers(run: Run, now: Moment, due: Operation, edit opened: Opened) {
  live is_signed = run.sheet.is_signed()
  var paper = Paper.process

  task turn_to_the_record {
    run while @is_signed

    @paper = :record
    Window.scroll_to("papers")
  }

  <main id="papers">
    <TitleBlock run={run} kind={@paper.title}/>
    <div class="tab-bar">
      <tabs.Tabs
        id="paper"
        aria-label="Papers"
        items={Paper.all}
        selected={@paper}
        on.select={@paper = value}
      >
        view label(choice) { {choice.title} }
      </tabs.Tabs>
      if @paper == :record {
        <button class="primary" on.click={Window.print()}>
          <Icon name={icons.printer}/>"Print"
        </button>
      }
    </div>
    <tabs.Panel id="paper" class="pages">
      // The operations are only hidden, so that they keep what's been typed.
      <div class="bench" hidden={@paper == :record}>
        <Operations run={run} now={now} due={due} opened={edit @opened}/>
        if @paper == :process { <Bore sheet={run.sheet}/> }
      </div>
      if @paper == :record {
        <Record run={run}/>
      } else {
        <div class="paper"><CutsTable sheet={run.sheet}/></div>
      }
    </tabs.Panel>
  </main>
}

// The countdown is in the title so that it can be watched from another tab.
fn tab_title(run: Run, wait_left: Duration) -> Text {
  name = run.sheet.job.part + (if run.is_practice() { " (practice)" } else { "" })
  if wait_left > 0s { "{words.countdown(wait_left)} · {name}" } else { name }
}

view ClockBar(is_practice: Bool, now: Moment) {
  <header class="clock-bar" class.practice={is_practice}>
    <a href="?"><Icon name={icons.arrow_left}/>"All sheets"</a>
    <p>
      if is_practice {
        <strong>"Practice clock"</strong>
        <span class="detail">"Waits run {practice_speed}× fast. Not for a real part."</span>
      } else {
        <strong>"Shop clock"</strong>
      }
    </p>
    <span class="figure time">{words.time_of_day(now)}</span>
  </header>
}
