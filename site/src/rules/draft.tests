import ./job { sample_job }

fn faults(draft: Draft) -> List<Field> {
  _ = draft.finish() catch problems {
    return Field.all.filter(field => problems.by_field.has(field))
  }

  []
}

fn sample_with(field: Field, text: Str) -> Draft {
  var draft = Draft.from_job(sample_job)
  draft.typed[field] = text
  draft
}

test "a job comes back from its draft, as a part that has only just been roughed" {
  expect Draft.from_job(sample_job).finish() == Setup { job: sample_job, since_roughing: 0s }
}

test "any job's figures come back from its draft, or the bad one is named" (any_job: Job) {
  gauge = Gauge { ..any_job.gauge, name: "BG-2" }
  named = Job { ..any_job, part: "Housing", drawing: "H-1", gauge }
  if named.limits.lower == 0 or gauge.reference == 0 {
    expect faults(Draft.from_job(named)).any(field => field is :lower | :reference)
  } else if gauge.allowed_error < named.limits.upper - named.limits.lower {
    expect Draft.from_job(named).finish().job == named
  } else {
    expect faults(Draft.from_job(named)).has(:allowed_error)
  }
}

test "an empty form names every figure that it needs, and assumes none" {
  expect faults(Draft {}) == [
    :lower, :upper, :cooling, :sense, :division, :heaviest_pass, :reference, :allowed_error,
    :check_life,
  ]
}

test "figures that make no sense are refused" {
  (field, text) = each(
    (Field.upper, "52.000"),
    (Field.cooling, "0"),
    (Field.cooling, "2.5"),
    (Field.since_roughing, "-1"),
    (Field.division, "0"),
    (Field.allowed_error, "0.030"),
  )

  expect faults(sample_with(field, text)) == [field]
}

test "a draft is never refused without a reason" (field: Field, text: Text) {
  _ = sample_with(field, text).finish() catch problems { expect problems.by_field.size > 0 }
}
