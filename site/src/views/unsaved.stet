// What's shown while entries can't be saved, and once some have been lost.
import router
import ../desk
import ../losses
import ../rules/run { Run }
import ./journal_table { JournalTable }
import ./title_block { TitleBlock }

pub view UnsavedWarning() {
  live leaving = router.hold_before_leaving(true, "Leave, and lose your latest entries?")

  // The browser asks before a reload or a close. The page's own links lose nothing.
  task follow_links {
    run while @leaving.is_held

    @leaving.go_on()
  }

  <p class="alert danger unsaved" role="alert">
    "This browser couldn't save your latest entries. Keep this tab open, and work in no other. "
    "To make room, print an old sheet and delete it."
  </p>
}

// This takes the place of the whole sheet, whose readings and next pass may be a cut out of date.
pub view LostEntries(run: Run) {
  <main>
    <TitleBlock run={run} kind="Process sheet"/>
    <section class="paper panel">
      <h2 class="caption">"Entries are missing"</h2>
      <p class="alert danger" role="alert">
        "Something was entered on this sheet that this tab doesn't have. It may have been a "
        "cut, so don't cut or sign by the readings below."
      </p>
      <p>
        "If the tab where it was entered is still open, go back to that. Otherwise go on from "
        "here: record any cut that's missing below, then wait, check the gauge and measure again."
      </p>
      <div>
        <button
          class="primary"
          disabled={losses.is_unsaved}
          on.click={desk.go_on_after_loss(run.id)}
        >
          "Go on with a new wait"
        </button>
      </div>
    </section>
    <div class="paper"><JournalTable sheet={run.sheet} title="What's left of the journal"/></div>
  </main>
}
