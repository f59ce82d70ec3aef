// The job, laid out like the title block of a drawing.
import ../rules/run { Run }
import ../rules/setting { Setting }
import ./words

pub view TitleBlock(run: Run, kind: Str) {
  job = run.sheet.job
  heaviest = Setting { amount: job.heaviest_pass, sense: :diameter }

  <section class="paper title-block" aria-label="Job">
    <div class="name">
      <p class="caption">
        "{kind} no. {run.id}{if run.is_practice() { " · practice" } else { "" }}"
      </p>
      <h1>{job.part}</h1>
      <p class="muted">{job.drawing}</p>
    </div>
    <dl>
      <Fact term="Bore limits" text="Ø {words.limits(job)}"/>
      <Fact term="Cooling wait" text="{job.cooling_minutes} min after each cut"/>
      <Fact term="Heaviest pass" text={heaviest.show(job.unit)}/>
      <Fact
        term="Gauge reference"
        text="{job.unit.figure(job.gauge.reference)} ± {job.unit.show(job.gauge.allowed_error)}"
      />
      <Fact term={job.gauge.name} text="A check lasts {job.gauge.check_minutes} min"/>
      <Fact term="One dial division" text={job.dial.setting(job.dial.division).show(job.unit)}/>
      if job.indicator_step is some(step) {
        <Fact term="Indicator step" text={job.dial.setting(step).show(job.unit)}/>
      }
      if job.allows_for_spring { <Fact term="Allow for spring" text="Yes"/> }
    </dl>
  </section>
}

view Fact(term: Str, text: Str) {
  <div><dt class="caption">{term}</dt><dd>{text}</dd></div>
}
