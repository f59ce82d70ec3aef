// Screens are chosen by the query string, so the page works from any folder of a plain file host.
import router
import site
import ./desk
import ./views/home { Home }
import ./views/setup { SetupScreen }
import ./views/sheet_screen { SheetScreen }

const config = site.Config { base: "./" }

view Page() {
  if router.query("sheet") is some(number) {
    if desk.find(number) is some(run) {
      <SheetScreen key={run.id} run={run}/>
    } else {
      <MissingSheet/>
    }
  } else if router.query("job") is some(number) {
    // The number of an earlier sheet fills the form in with its job.
    <SetupScreen key={number} like={desk.find(number)?.sheet.job}/>
  } else {
    <Home/>
  }
}

view MissingSheet() {
  <main>
    <h1>"That sheet isn't here"</h1>
    <p>"A sheet is kept only in the browser that opened it. " <a href="?">"All sheets"</a></p>
  </main>
}
