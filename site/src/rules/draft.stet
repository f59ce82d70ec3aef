// A job as it's being typed, and what's wrong with it.
import ./job { Gauge, Job, Limits, Minutes }
import ./length { Length, PositiveLength, Unit }
import ./minutes
import ./setting { Dial, Sense }

// These are in the order of the form.
pub type Field =
  | part
  | drawing
  | lower
  | upper
  | cooling
  | since_roughing
  | sense
  | division
  | indicator_step
  | heaviest_pass
  | spring
  | gauge
  | reference
  | allowed_error
  | check_life

pub data Draft { unit: Unit = :millimeter, typed: Map<Field, Text> = Map() }

pub data Setup { job: Job, since_roughing: Duration }

pub data Problems { by_field: Map<Field, Text> }

pub fn Draft.text(self, field: Field) -> Text { @typed.get(field) else "" }

// A box that's ticked has some text, and one that isn't has none.
pub fn tick(is_ticked: Bool) -> Text {
  if is_ticked { "yes" } else { "" }
}

pub fn Draft.is_ticked(self, field: Field) -> Bool { not @text(field).is_empty() }

// The time since roughing belongs to one part, so it's never carried over to the next.
pub fn Draft.from_job(job: Job) -> Draft {
  Draft { unit: job.unit, typed: Map.of(Field.all, field => (field, written(job, field))) }
}

// Nor is the drawing or serial number, or two records could share one.
pub fn Draft.for_next_part(job: Job) -> Draft { Draft.from_job(Job { ..job, drawing: "" }) }

fn written(job: Job, field: Field) -> Text {
  match field {
    :part => job.part
    :drawing => job.drawing
    :lower => job.unit.figure(job.limits.lower)
    :upper => job.unit.figure(job.limits.upper)
    :cooling => "{job.cooling_minutes}"
    :since_roughing => ""
    :sense => job.dial.sense.name
    :division => job.unit.figure(job.dial.division)
    :indicator_step => job.indicator_step.map(step => job.unit.figure(step)) else ""
    :heaviest_pass => job.unit.figure(job.heaviest_pass)
    :spring => tick(job.allows_for_spring)
    :gauge => job.gauge.name
    :reference => job.unit.figure(job.gauge.reference)
    :allowed_error => job.unit.figure(job.gauge.allowed_error)
    :check_life => "{job.gauge.check_minutes}"
  }
}

// Every field is read before it fails, so that all the problems can be shown at once.
pub fn Draft.finish(self) -> Setup fails Problems {
  var reader = Reader { draft: self }
  reader.setup() else fail Problems { by_field: reader.problems }
}

type Reader { draft: Draft, problems: Map<Field, Text> = Map() }

fn Reader.setup(edit self) -> Setup? {
  limits = @limits()
  cooling = @minutes(:cooling)
  since_roughing = @minutes_ago(:since_roughing)
  dial = @dial()
  has_indicator = not @draft.text(:indicator_step).is_blank()
  indicator_step = if has_indicator { @indicator_step(dial) } else { none }
  heaviest_pass = @positive_length(:heaviest_pass)
  gauge = @gauge(limits)
  if has_indicator and indicator_step is none { return none }

  job = Job {
    part: @name(:part, "Unnamed part"),
    drawing: @name(:drawing, ""),
    unit: @draft.unit,
    limits: try limits,
    cooling_minutes: try cooling,
    dial: try dial,
    heaviest_pass: try heaviest_pass,
    gauge: try gauge,
    allows_for_spring: @draft.is_ticked(:spring),
    indicator_step,
  }

  Setup { job, since_roughing: 1m * (try since_roughing) }
}

fn Reader.limits(edit self) -> Limits? {
  (some(lower), some(upper)) = (@positive_length(:lower), @positive_length(:upper)) else return none
  if lower >= upper {
    return @refuse(:upper, "This has to be above the lower limit.")
  }

  Limits { lower, upper }
}

fn Reader.dial(edit self) -> Dial? {
  division = @positive_length(:division)
  sense =
    Sense.from_name(@draft.text(:sense)) else return @refuse(:sense, "Choose radius or diameter.")
  Dial { sense, division: try division }
}

fn Reader.indicator_step(edit self, dial: Dial?) -> PositiveLength? {
  step = try @positive_length(:indicator_step)
  if dial is some(known) and step >= known.division {
    return @refuse(:indicator_step, "This has to be less than one division.")
  }

  step
}

fn Reader.gauge(edit self, limits: Limits?) -> Gauge? {
  reference = @positive_length(:reference)
  check_life = @minutes(:check_life)
  allowed_error = try @length(:allowed_error)
  if limits is some(known) and allowed_error >= known.tolerance() {
    return @refuse(:allowed_error, "This has to be less than the bore's tolerance.")
  }

  Gauge {
    name: @name(:gauge, "Bore gauge"),
    reference: try reference,
    allowed_error,
    check_minutes: try check_life,
  }
}

fn Reader.name(self, field: Field, if_blank: Str) -> Text {
  typed = @draft.text(field)
  if typed.is_blank() { if_blank } else { typed.trim() }
}

fn Reader.length(edit self, field: Field) -> Length? {
  unit = @draft.unit
  unit.parse(@draft.text(field)) catch unreadable { return @refuse(field, unreadable.advice(unit)) }
}

fn Reader.positive_length(edit self, field: Field) -> Length? {
  size = try @length(field)
  if size > 0 { size } else { @refuse(field, "This has to be more than zero.") }
}

fn Reader.minutes(edit self, field: Field) -> Int? {
  if @draft.text(field).trim().to_int() is some(count) and Minutes.of(count) is some(whole) {
    return whole
  }

  @refuse(field, minutes.advice(1))
}

fn Reader.minutes_ago(edit self, field: Field) -> Int? {
  if minutes.parse_ago(@draft.text(field)) is some(ago) { return ago }
  @refuse(field, minutes.advice(0))
}

fn Reader.refuse<T>(edit self, field: Field, why: Str) -> T? {
  @problems[field] = why
  none
}
