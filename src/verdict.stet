// Decides whether a run has a decay constant that can be quoted.
import ./fit { Fit, NoFit, Sample, is_widening }
import ./gates { Time }
import ./run { Run }
import ./silence { Silence }

// Only one reason is given, which is the first of these that applies.
pub type Refusal = paused(Silence) | no_fit(NoFit)

pub fn accepted_fit(run: Run, samples: [Sample], dead_time: Time) -> Fit {
  proved require is_widening(samples)

  // A fit is accepted if the run has no pause and the fit passed its own checks, and only then.
  claim succeeds == (run.pause is none and fit.fit returned _)
  claim if succeeds {
    any fit.fit(_, _) returned found { identical(result, found) }
  }

  // A pause comes before any other reason, whatever the range.
  claim (fails :paused(_)) == (run.pause is not none)
  claim if fails :paused(named) { run.pause == named }

  if run.pause is some(pause) { fail Refusal.paused(pause) }
  fit.fit(samples, dead_time) catch e { fail Refusal.no_fit(e) }
}
