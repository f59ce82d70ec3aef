// Screens are chosen by the query string, so the page works from any folder of a plain file host.
import router
import site
import widgets/dialog
import ./chime { Bell, Loudspeaker }
import ./desk
import ./losses
import ./rules/run { Run }
import ./views/home { Home }
import ./views/setup { SetupScreen }
import ./views/sheet_list { UnreadableNotice }
import ./views/sheet_screen { SheetScreen }
import ./views/unsaved { UnsavedWarning }

with Bell = Loudspeaker {}

const config = site.Config { base: "./" }

// Whichever handler opens, adds to or signs a sheet reads the clock itself, and passes on that
// time. Only a reading is let off, since it gets the time that was showing.
claim before Run.new(_, _, _, _, real) { Clock.now() returned real }
claim before Run.record(_, event, real) { event is :reading(_, _) or Clock.now() returned real }
claim before Run.record_cut(_, _, _, real) { Clock.now() returned real }
claim before Run.sign(_, _, real) { Clock.now() returned real }

// A sheet is only deleted once the machinist has agreed.
claim before desk.delete(_) { dialog.confirm returned true }

// Nothing goes round the rules on when the chime is rung.
claim never uses Bell.ring except [chime.ring]

view Page() {
  if router.query("sheet") is some(number) {
    if desk.find(number) is some(run) {
      <SheetScreen key={run.id} run={run}/>
    } else {
      <MissingSheet/>
    }
  } else if router.query("job") is some(number) {
    // The number of an earlier sheet fills the form in with its job.
    <SetupScreen key={number} like={desk.find(number)?.sheet.job}/>
  } else {
    <Home/>
  }

  if losses.is_unsaved { <UnsavedWarning/> }
}

view MissingSheet() {
  <main>
    <h1>"That sheet isn't here"</h1>
    <p>"A sheet is kept only in the browser that opened it. " <a href="?">"All sheets"</a></p>
    <UnreadableNotice/>
  </main>
}
