// Draws the bore's taper and ovality, much exaggerated, and calls them out.
import ../rules/job { Job }
import ../rules/survey { Survey }

pub view Shape(job: Job, survey: Survey) {
  (taper, ovality) = (survey.taper(), survey.ovality())

  <div class="shape">
    <figure class="taper">
      <Section job={job} survey={survey}/>
      <Callout
        job={job}
        name="Taper"
        error={taper}
        larger={if taper > 0 { "the front" } else { "the back" }}
      />
    </figure>
    <figure class="ovality">
      <EndView job={job} survey={survey}/>
      <Callout
        job={job}
        name="Ovality"
        error={ovality}
        larger={if ovality > 0 { "0°" } else { "90°" }}
      />
    </figure>
  </div>
}

view Callout(job: Job, name: Str, error: Int, larger: Str) {
  <figcaption>
    <b>"{name} {job.unit.show(error.abs())}"</b>
    <span class="muted">
      if error == 0 { "None measured" } else { "Larger at {larger}" }
    </span>

    // With this much, bringing the largest reading to the middle would leave another undersize.
    if 2 * error.abs() > job.limits.tolerance() {
      <span class="badge warning">"Over half the tolerance"</span>
    }
  </figcaption>
}

// How far a wall is drawn from its true place. It stops growing at a whole tolerance.
fn exaggerated(job: Job, error: Int) -> Int { (14 * error / job.limits.tolerance()).clamp(-14, 14) }

view Section(job: Job, survey: Survey) {
  (front, back) = survey.most_tapered()
  lean = exaggerated(job, survey.taper())
  (front_radius, back_radius) = (34 + lean, 34 - lean)

  <svg viewBox="-120 -62 240 124" role="img" aria-label="A section along the bore">
    <pattern
      id="hatch"
      width="6"
      height="6"
      patternUnits="userSpaceOnUse"
      patternTransform="rotate(45)"
    >
      <line class="hatch" y2="6"/>
    </pattern>
    for side in [-1, 1] {
      <polygon
        class="metal"
        points="-55,{side * 58} 55,{side * 58} 55,{side * back_radius} -55,{side * front_radius}"
      />
    }
    <path class="outline" d="M-55 -58V58M55 -58V58"/>
    <path class="center" d="M-60 0H60"/>
    <path class="measured" d="M-55 {-front_radius}V{front_radius}M55 {-back_radius}V{back_radius}"/>
    <Dimension x={-90} y={0} name={front.label} size={job.unit.figure(survey.at(front))}/>
    <Dimension x={90} y={0} name={back.label} size={job.unit.figure(survey.at(back))}/>
  </svg>
}

view EndView(job: Job, survey: Survey) {
  (upright, across) = survey.most_oval()
  stretch = exaggerated(job, survey.ovality())
  (half_height, half_width) = (40 + stretch, 40 - stretch)

  <svg viewBox="-88 -62 240 124" role="img" aria-label="The bore from its end">
    <circle class="face" r="58"/>
    <ellipse rx={half_width} ry={half_height}/>
    <path class="measured" d="M0 {-half_height}V{half_height}M{-half_width} 0H{half_width}"/>
    <path class="leader" d="M0 -16L16 -32H72M16 0L48 32H72"/>
    <Dimension x={104} y={-32} name={upright.label} size={job.unit.figure(survey.at(upright))}/>
    <Dimension x={104} y={32} name={across.label} size={job.unit.figure(survey.at(across))}/>
  </svg>
}

view Dimension(x: Int, y: Int, name: Str, size: Str) {
  <text class="name" x={x} y={y - 3}>{name}</text>
  <text class="figure" x={x} y={y + 12}>{size}</text>
}
