// Decides whether a run has a decay constant that can be quoted.
import ./curve { Spread }
import ./dead_time { DeadTime }
import ./fit { Estimate, Fit, NoFit, Sample, is_widening }
import ./promises { has_chains, has_one_rate, is_precise, is_the_fit, starts_early }
import ./run { Run }
import ./silence { Pause }
import ./tube { SilentTube }

// Only one reason is given, which is the first of these that applies.
pub type Refusal =
  | paused(Pause)
  | silent(SilentTube)
  | no_fit(NoFit)
  | starts_late
  | too_few_chains
  | unsteady
  | imprecise

pub fn accepted_fit(run: Run, samples: [Sample], dead_time: DeadTime) -> Fit {
  proved require is_widening(samples)

  claim if succeeds { is_the_fit(result) }

  // A pause comes before any other reason, whatever the range.
  claim (fails :paused(_)) == (run.pause is not none)
  claim if fails :paused(named) { run.pause == named }

  // Only a pause comes before a tube that falls silent.
  claim (fails :silent(_)) == (run.pause is none and run.has_silent_tube())
  claim if fails :silent(named) { run.is_first_silent(named) }

  // The fit's own reasons come next.
  claim if run.pause is none and not run.has_silent_tube() {
    fit.fit called and (fails :no_fit(_)) == (fit.fit failed _)
  }

  // A fit that passed those is refused for the first limit that it's past, and otherwise accepted.
  claim every fit.fit(_, _) returned found {
    if not starts_early(found) {
      fails :starts_late
    } else if not has_chains(found, run) {
      fails :too_few_chains
    } else if not has_one_rate(samples[samples.size - 1].spread) {
      fails :unsteady
    } else if not is_precise(found) {
      fails :imprecise
    } else {
      succeeds
    }
  }

  if run.pause is some(pause) { fail Refusal.paused(pause) }
  if run.silent_tube() is some(tube) { fail Refusal.silent(tube) }
  found = fit.fit(samples, dead_time) catch e { fail Refusal.no_fit(e) }
  if not starts_early_enough(found) { fail Refusal.starts_late }
  if not has_enough_chains(found, run.events()) { fail Refusal.too_few_chains }
  if not is_steady(samples[samples.size - 1].spread) { fail Refusal.unsteady }
  if not is_precise_enough(found.amplitude) { fail Refusal.imprecise }
  found
}

// Whether a time is at most this many times the fitted 1 / alpha. It doesn't divide, so that a time
// that's exactly at the limit isn't rounded past it.
fn is_within(nanoseconds: F64, decay_times: F64, found: Fit) -> Bool {
  nanoseconds * found.decay_constant.value <= decay_times * 1e9
}

// Later than this, the curve is so flat that noise can look like its bend.
fn starts_early_enough(found: Fit) -> Bool { is_within(F64(found.widths[0]), 2.0, found) }

// A chain gives about 1 + Y_infinity events. With fewer chains than this, the errors are too small.
fn has_enough_chains(found: Fit, events: Size) -> Bool {
  F64(events) >= 150.0 * (1.0 + found.amplitude.value)
}

// A change in the count rate adds to the excess in proportion to the width, so it shows most at the
// widest.
fn is_steady(widest: Spread) -> Bool { widest.drift <= 2.0 * widest.error }

// A larger error means too few chains, or a range that ends before the curve levels off. The fits
// that pass the other checks then are mostly those whose Y_infinity came out low.
fn is_precise_enough(amplitude: Estimate) -> Bool { amplitude.value >= 10.0 * amplitude.error }

// Whether the dead time is long enough that the correction's bias may exceed the errors.
pub fn may_be_biased(found: Fit) -> Bool { not is_within(found.dead_time.mean, 0.01, found) }
