// The terms in which the claims about planning are stated. Like requirements.stet, they share no
// function with the code that is proved against them.
import ./job { Job }
import ./plan { Response }

// What an advance in the dial's own sense adds to the diameter.
pub spec fn on_diameter(job: Job, advance: Int) -> Int {
  advance * (if job.dial.sense == :radius { 2 } else { 1 })
}

pub spec fn finest_step(job: Job) -> Int { job.indicator_step else job.dial.division }

// It's rounded down, so whatever stops by it also stops by the true middle.
pub spec fn middle(job: Job) -> Int { (job.limits.lower + job.limits.upper) / 2 }

// What's left to come off the diameter.
pub spec fn stock(job: Job, reach: Int) -> Int { middle(job) - reach }

// Dialing this growth on diameter should take off no more than the limit.
pub spec fn takes_at_most(response: Response, growth: Int, limit: Int) -> Bool {
  growth * response.removed <= limit * response.dialed
}
