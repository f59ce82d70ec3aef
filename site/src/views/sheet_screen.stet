import icons { Icon }
import ../chime
import ../desk
import ../rules/run { Run, practice_speed }
import ./bore { Bore }
import ./cuts_table { CutsTable }
import ./operations { Operations }
import ./title_block { TitleBlock }
import ./words

pub view SheetScreen(run: Run) {
  live now = run.time(desk.now)
  live wait_left = run.sheet.wait_left(@now)
  live is_cooling = @wait_left > 0s
  var was_cooling = false

  task chime_when_cool {
    restart on @is_cooling

    if @was_cooling and not @is_cooling { chime.ring() }
    @was_cooling = @is_cooling
  }

  <title>{tab_title(run, @wait_left)}</title>
  <ClockBar is_practice={run.is_practice()} now={@now}/>
  <main>
    <TitleBlock run={run} kind="Process sheet"/>
    <div class="bench">
      <Operations run={run} now={@now}/>
      <Bore sheet={run.sheet}/>
    </div>
    <div class="paper"><CutsTable sheet={run.sheet}/></div>
  </main>
}

// The countdown is in the title so that it can be watched from another tab.
fn tab_title(run: Run, wait_left: Duration) -> Text {
  name = run.sheet.job.part + (if run.is_practice() { " (practice)" } else { "" })
  if wait_left > 0s { "{words.countdown(wait_left)} · {name}" } else { name }
}

view ClockBar(is_practice: Bool, now: Moment) {
  <header class="clock-bar" class.practice={is_practice}>
    <a href="?"><Icon name={icons.arrow_left}/>"All sheets"</a>
    <p>
      if is_practice {
        <strong>"Practice clock"</strong>
        <span class="detail">"Waits run {practice_speed}× fast. Not for a real part."</span>
      } else {
        <strong>"Shop clock"</strong>
      }
    </p>
    <span class="figure time">{words.time_of_day(now)}</span>
  </header>
}
