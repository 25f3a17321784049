// Fits the prompt decay constant to a Feynman curve, by weighted least squares.
import extra/dual { Dual, Elementary }
import ./curve { Point, Spread }
import ./dead_time { DeadTime }
import ./gates { Time, Width, seconds }
import ./jackknife

pub data Sample { width: Width, excess: F64, spread: Spread }
pub data Range { from: Width, to: Width }
pub data Estimate { value: F64, error: F64 }

pub data Fit {
  decay_constant: Estimate,  // Alpha, per second.
  amplitude: Estimate,       // The excess that very wide gates tend to.
  widths: List<Width>,       // Those that were fitted.
  dead_time: DeadTime,
}

// How far a point is from the fitted curve, above or below, in its own errors.
pub data Miss { width: Width, errors: F64 }

pub type NoFit = too_few_widths | no_excess | undetermined | missed(Miss)

pub fn Fit.excess_at(self, width: Width) -> F64 {
  @amplitude.value * shape(@decay_constant.value, width, @dead_time)
}

// With fewer pairs than this, a point that's low by chance gets a small error too, and so enough
// weight to drag the curve down.
const min_pairs = 50

// Whether the samples are in order of width, with none listed twice.
pub spec fn is_widening(samples: [Sample]) -> Bool {
  every i in 1..samples.size { samples[i - 1].width < samples[i].width }
}

// Returns the points that a fit can use. The dead time's correction doesn't hold for gates much
// narrower than twice its length, and a point needs an error to have a weight.
pub fn select(points: [Point], range: Range, dead_time: Time) -> List<Sample> {
  claim every sample in result {
    range.from <= sample.width <= range.to and sample.width >= 2 * dead_time
  }

  claim if (every i in 1..points.size { points[i - 1].width < points[i].width }) {
    is_widening(result)
  }

  // A width is fitted only if 50 pairs share its gates, and none is left out without a reason.
  claim every sample in result {
    any point in points { point.width == sample.width and point.pairs >= 50 }
  }

  // What's fitted is the corrected excess, with its own error.
  claim every sample in result {
    any point in points {
      point.width == sample.width
        and identical(sample.excess, point.corrected)
        and point.spread is some(spread)
        and identical(sample.spread, spread)
    }
  }

  claim every point in points {
    if range.from <= point.width <= range.to and point.width >= 2 * dead_time {
      point.spread is none
        or point.pairs < 50
        or any sample in result { sample.width == point.width }
    }
  }

  points.filter_map(point => {
    spread = try point.spread
    if point.width < range.from or point.width > range.to { return none }
    if point.width / 2 < dead_time or point.pairs < min_pairs { return none }
    Sample { width: point.width, excess: point.corrected, spread }
  })
}

// A tube's dead time only hides pairs of its own counts. Those from two tubes are all seen.
fn shape<T: Elementary>(alpha: T, width: Width, dead_time: DeadTime) -> T {
  between_tubes = 1.0 - dead_time.parts.sum(part => part.weight)
  var total = between_tubes * shape_beyond(alpha, width, 0)
  for part in dead_time.parts {
    total += part.weight * shape_beyond(alpha, width, part.length)
  }

  total
}

// With no dead time, this is Feynman's 1 - (1 - exp(-alpha T)) / (alpha T). That adds up the pairs
// of counts from one chain, by how far apart they are. A detector never sees the pairs that are
// closer than its dead time, and no correction can put them back without knowing alpha, so they're
// left out of the sum here.
fn shape_beyond<T: Elementary>(alpha: T, width: Width, dead_time: Time) -> T {
  live = seconds(width - dead_time)
  decays = live * alpha
  (live / seconds(width)) * (-seconds(dead_time) * alpha).exp() * ((-decays).expm1() / decays + 1.0)
}

// Fitting the logarithm of alpha keeps it positive, and makes the fit the same on any time scale.
data Guess { log_alpha: F64, amplitude: F64 }
data Problem { samples: [Sample], dead_time: DeadTime }

// How many standard errors from zero a value has to be. Nearer than that, noise often looks like a
// bend in the curve, and the error stops being a fair guide.
const significance = 4.0

pub fn fit(samples: [Sample], dead_time: DeadTime) -> Fit {
  proved require is_widening(samples)
  require every sample in samples { sample.width > dead_time.longest }

  // A decay constant is only reported if the data determine it.
  claim if succeeds {
    samples.size >= 3
      and (any sample in samples { sample.excess > 4.0 * sample.spread.error })
      and result.decay_constant.value > 4.0 * result.decay_constant.error
      and result.amplitude.value > 4.0 * result.amplitude.error
  }

  // Three widths are enough to try, and so is one point that's four errors above zero.
  claim if fails :too_few_widths { samples.size < 3 }
  claim if fails :no_excess {
    every sample in samples { not (sample.excess > 4.0 * sample.spread.error) }
  }

  claim if succeeds { identical(result.dead_time, dead_time) }

  // The curve that's reported is within five errors of every point that it was fitted to.
  claim if succeeds {
    result.widths == samples.map(sample => sample.width) and every sample in samples {
      (sample.excess - result.excess_at(sample.width)).abs() / sample.spread.error <= 5.0
    }
  }

  if samples.size < 3 { fail NoFit.too_few_widths }
  if not samples.any(sample => sample.excess > significance * sample.spread.error) {
    fail NoFit.no_excess
  }

  problem = Problem { samples, dead_time }
  best = problem.refine(problem.scan())

  // Leaving out a segment moves the curve so little that one step refits it.
  refits = List.filled_by(
    jackknife.segment_count,
    segment => problem.step(best, sample => sample.spread.replicates[segment]),
  )

  alpha = best.log_alpha.exp()
  alpha_error = alpha * jackknife.standard_error(refits.map(step => step.log_alpha))
  amplitude_error = jackknife.standard_error(refits.map(step => step.amplitude))
  if not (alpha > significance * alpha_error and best.amplitude > significance * amplitude_error) {
    fail NoFit.undetermined
  }

  found = Fit {
    decay_constant: Estimate { value: alpha, error: alpha_error },
    amplitude: Estimate { value: best.amplitude, error: amplitude_error },
    widths: samples.map(sample => sample.width),
    dead_time,
  }

  // This comes last, since the other reasons take precedence.
  if found.worst_miss(samples) is some(miss) { fail NoFit.missed(miss) }
  found
}

// A curve that's more errors than this from a point is the wrong shape for the run. Alpha's own
// error doesn't show that, since every segment of the run is fitted just as badly.
const max_miss = 5.0

// Returns none if the curve is near enough to every sample. A tie goes to the earlier one.
fn Fit.worst_miss(self, samples: [Sample]) -> Miss? {
  misses = samples.map(sample => Miss {
    width: sample.width,
    errors: (sample.excess - @excess_at(sample.width)).abs() / sample.spread.error,
  })

  if misses.all(miss => miss.errors <= max_miss) { return none }
  misses.max_by(miss => miss.errors)
}

fn Sample.weight(self) -> F64 { 1.0 / @spread.error.powi(2) }

fn Problem.chi_square(self, guess: Guess) -> F64 {
  @samples.sum(sample => {
    model = guess.amplitude * shape(guess.log_alpha.exp(), sample.width, @dead_time)
    sample.weight() * (sample.excess - model).powi(2)
  })
}

// Tries decay times from far below the narrowest gate to far above the widest. If the best is at
// either end, the curve is just flat or straight.
fn Problem.scan(self) -> Guess {
  slowest = (0.01 / seconds(@samples[@samples.size - 1].width)).ln()
  fastest = (100.0 / seconds(@samples[0].width)).ln()
  steps = 500
  guesses = List.filled_by(
    steps + 1,
    at => @with_best_amplitude(slowest + (fastest - slowest) * F64(at) / F64(steps)),
  )

  best = guesses.find_min_by(guess => @chi_square(guess)) else panic("there are guesses")
  if best == 0 or best == steps { fail NoFit.undetermined }
  guesses[best]
}

// The model is linear in the amplitude, so that needs no search.
fn Problem.with_best_amplitude(self, log_alpha: F64) -> Guess {
  var overlap = 0.0, norm = 0.0
  for sample in @samples {
    unit = shape(log_alpha.exp(), sample.width, @dead_time)
    overlap += sample.weight() * unit * sample.excess
    norm += sample.weight() * unit * unit
  }

  Guess { log_alpha, amplitude: overlap / norm }
}

// Takes steps until none improves the fit. A step that overshoots is halved.
fn Problem.refine(self, start: Guess) -> Guess {
  var best = start, scale = 1.0
  for _ in 0..1000 {
    change = scale * @step(best, sample => sample.excess).log_alpha
    if change.abs() < 1e-10 { return best }
    next = @with_best_amplitude(best.log_alpha + change)
    if @chi_square(next) < @chi_square(best) { best = next } else { scale /= 2.0 }
  }

  fail NoFit.undetermined
}

// Returns the change that one Gauss-Newton step makes to a guess, to fit the given excesses.
fn Problem.step(self, guess: Guess, excess: fn(Sample) -> F64) -> Guess {
  [log_alpha, amplitude] = Dual.variables([guess.log_alpha, guess.amplitude])

  // These are the normal equations, [xx xy; xy yy] change = [xr; yr].
  var xx = 0.0, xy = 0.0, yy = 0.0, xr = 0.0, yr = 0.0
  for sample in @samples {
    model = amplitude * shape(log_alpha.exp(), sample.width, @dead_time)
    [x, y] = model.d
    residual = excess(sample) - model.v
    weight = sample.weight()
    xx += weight * x * x
    xy += weight * x * y
    yy += weight * y * y
    xr += weight * x * residual
    yr += weight * y * residual
  }

  determinant = xx * yy - xy * xy
  Guess {
    log_alpha: (yy * xr - xy * yr) / determinant,
    amplitude: (xx * yr - xy * xr) / determinant,
  }
}
