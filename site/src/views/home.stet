import router
import ../desk
import ../rules/job { sample_job }

fn practice_sample() {
  // The sample was roughed long enough ago that it can be measured at once.
  router.push("?sheet={desk.open_sheet(sample_job, 45m, true)}")
}

pub view Home() {
  <title>"Finishing a Close Bore"</title>
  <main>
    <h1>"Finishing a Close Bore"</h1>
    <button class="primary" on.click={practice_sample()}>"Practice on the sample job"</button>
    <a class="button" href="?job=new">"Set up your own job"</a>
  </main>
}
