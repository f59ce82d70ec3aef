// The sample job's middle is 52.015, its heaviest pass is 0.050, and its dial reads radius.
import ./job { sample_job }
import ./survey { Survey }

fn round_bore(size: Length) -> Survey {
  Survey { front_0: size, front_90: size, back_0: size, back_90: size }
}

// Each pass's amount to dial, and its aim.
fn passes(survey: Survey, response: Response, job: Job = sample_job) -> List<(Int, Int)> {
  plan = plan_passes(job, survey.largest(), response) else return []
  List.filled_by(plan.count, index => (Int(plan.pass(index).setting.amount), plan.pass(index).aim))
}

test "the stock is shared evenly, with no sliver at the end" {
  expect passes(round_bore(51_911), as_dialed) == [(18, 51_947), (17, 51_981), (17, 52_015)]
}

test "a dial that reads diameter is turned twice as far" {
  job = Job { ..sample_job, dial: setting.Dial { sense: :diameter, division: 1 } }
  expect passes(round_bore(51_975), as_dialed, job) == [(40, 52_015)]
  expect passes(round_bore(51_975), as_dialed) == [(20, 52_015)]
}

test "the largest reading sets the stock" {
  expect passes(Survey { ..round_bore(51_975), back_90: 51_985 }, as_dialed) == [(15, 52_015)]
}

test "the setting goes up after a light cut, and down after a heavy one" {
  expect passes(round_bore(51_975), Response.seen(40, 32)) == [(25, 52_015)]
  expect passes(round_bore(51_975), Response.seen(40, 80)) == [(10, 52_015)]
}

test "a cut that took nothing off adds only half to the next" {
  expect passes(round_bore(51_995), Response.seen(40, each(-3, 0, 26))) == [(15, 52_015)]
}

test "a corrected pass is split if it could run past the upper limit" {
  close = Job { ..sample_job, limits: Limits { lower: 52_010, upper: 52_020 } }
  expect passes(round_bore(51_975), Response.seen(40, 32), close) == [(13, 51_996), (12, 52_015)]
}

test "a coarse dial stops short" {
  coarse = Job { ..sample_job, dial: setting.Dial { sense: :radius, division: 10 } }
  expect passes(round_bore(51_976), as_dialed, coarse) == [(10, 51_996)]
  expect passes(round_bore(51_996), as_dialed, coarse) == []
}

test "nothing is suggested from the middle onward" {
  expect passes(round_bore(each(52_014, 52_015, 52_016, 52_500)), as_dialed) == []
}

test "the heaviest pass limits what's expected to come off, and not what's dialed" {
  expect passes(round_bore(51_965), as_dialed) == [(25, 52_015)]
  expect passes(round_bore(51_963), as_dialed) == [(13, 51_989), (13, 52_015)]
  expect passes(round_bore(51_915), Response.seen(60, 50)) == [(30, 51_965), (30, 52_015)]
  expect passes(round_bore(51_915), Response.seen(20, 50)) == [(10, 51_965), (10, 52_015)]
}

test "a dial that's coarser than the heaviest pass goes a division at a time" {
  coarse = Job { ..sample_job, dial: setting.Dial { sense: :radius, division: 50 } }
  expect passes(round_bore(51_800), as_dialed, coarse) == [(50, 51_900), (50, 52_000)]
}

fn with_indicator(division: Length, step: Length) -> Job {
  Job { ..sample_job, dial: setting.Dial { sense: :radius, division }, indicator_step: step }
}

test "the indicator takes over once the dial has one pass or none" {
  job = with_indicator(10, 1)
  expect passes(round_bore(51_955), as_dialed, job) == [(20, 51_995), (10, 52_015)]
  expect passes(round_bore(51_956), as_dialed, job) == [(15, 51_986), (14, 52_014)]
  expect passes(round_bore(52_013), as_dialed, job) == [(1, 52_015)]
  expect passes(round_bore(52_014), as_dialed, job) == []
}

test "the indicator takes over when the correction makes a division too heavy" {
  job = with_indicator(25, 5)
  expect passes(round_bore(51_900), as_dialed, job) == [(25, 51_950), (25, 52_000)]
  expect passes(round_bore(51_900), Response.seen(50, 51), job)
    == [(20, 51_941), (20, 51_982), (15, 52_013)]
}
