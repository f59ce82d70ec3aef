import icons { Icon }
import ../desk
import ../rules/run { Run, practice_speed }
import ./operations { Operations }
import ./title_block { TitleBlock }
import ./words

pub view SheetScreen(run: Run) {
  live now = run.time(desk.now)

  <ClockBar is_practice={run.is_practice()} now={@now}/>
  <main>
    <TitleBlock run={run} kind="Process sheet"/>
    <Operations run={run} now={@now}/>
  </main>
}

view ClockBar(is_practice: Bool, now: Moment) {
  <header class="clock-bar" class.practice={is_practice}>
    <a href="?"><Icon name={icons.arrow_left}/>"All sheets"</a>
    <p>
      if is_practice {
        <strong>"Practice clock"</strong>
        <span class="detail">"Waits run {practice_speed}× fast. Not for a real part."</span>
      } else {
        <strong>"Shop clock"</strong>
      }
    </p>
    <span class="figure time">{words.time_of_day(now)}</span>
  </header>
}
