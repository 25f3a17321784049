import ./assembly { Assembly, dead_for, multiplying, of_tubes, of_whole, record, record_tubes }

const never_dead = dead_for(0)

fn feynman(alpha: F64, width: Width) -> F64 {
  decays = alpha * F64(width) * 1e-9
  1.0 - (1.0 - (-decays).exp()) / decays
}

// Returns a curve with no noise, at ten widths from 16 microseconds.
fn exact_curve(excess: fn(Width) -> F64) -> List<Sample> {
  List.filled_by(10, level => {
    width = 16_000 << level
    replicates = List.filled(64, excess(width))
    Sample { width, excess: excess(width), spread: Spread { replicates, error: 1e-4, drift: 0.0 } }
  })
}

fn samples_of(arrivals: [Int], dead_time: Time, range: Range) -> List<Sample> {
  run = record(arrivals, dead_time, range.from)
  detector = of_whole(dead_time, run) catch _ { panic("it counted them") }
  select(curve.points(run.ladder, detector), range, dead_time)
}

test "an exact curve gives back its parameters" {
  alpha = each(20.0, 500.0, 30_000.0, 400_000.0)
  found = fit(exact_curve(width => 1.5 * feynman(alpha, width)), never_dead)
  expect found.decay_constant.value.is_near(alpha, 1e-7 * alpha)
  expect found.amplitude.value.is_near(1.5, 1e-7)
  expect found.excess_at(50_000).is_near(1.5 * feynman(alpha, 50_000), 1e-7)
}

// Adds up the pairs of counts that a gate sees, by Simpson's rule and not by the model's formula.
// The chance of a pair falls as exp(-alpha lag), a gate has `width - lag` of room for it, and no
// lag is below the dead time.
fn seen_pairs(alpha: F64, width: Width, dead_time: Time) -> F64 {
  steps = 20_000
  step = F64(width - dead_time) / F64(steps)
  var total = 0.0
  for at in 0..=steps {
    lag = F64(dead_time) + F64(at) * step
    weight = if at == 0 or at == steps { 1.0 } else if at % 2 == 1 { 4.0 } else { 2.0 }
    total += weight * (-alpha * 1e-9 * lag).exp() * (F64(width) - lag)
  }

  alpha * 1e-9 / F64(width) * total * step / 3.0
}

test "with dead time, a curve of the pairs that are seen gives back its parameters" {
  alpha = each(500.0, 30_000.0)
  dead_time = each(100, 2000, 8000)
  found = fit(exact_curve(width => 1.5 * seen_pairs(alpha, width, dead_time)), dead_for(dead_time))
  expect found.decay_constant.value.is_near(alpha, 1e-7 * alpha)
  expect found.amplitude.value.is_near(1.5, 1e-7)
  expect found.excess_at(50_000).is_near(1.5 * seen_pairs(alpha, 50_000, dead_time), 1e-7)
}

test "Y_infinity includes the pairs that a simulated detector was too dead to see" {
  // A dead time of a fifth of the decay time hides 18% of the pairs. These chains are so short
  // that it does little else, and the fit comes out some 3% low.
  brief = Assembly { source: 400.0, detection: 25_000.0, capture: 1500.0, fission: 1500.0 }
  range = Range { from: 16_000, to: 2_000_000 }
  found = fit(samples_of(brief.arrivals(600.0, 1), 8000, range), dead_for(8000))
  expect found.amplitude.value.is_near(brief.amplitude(), 0.08 * brief.amplitude())
}

test "a curve that says nothing about alpha isn't fitted" {
  expect fit(exact_curve(_ => 1.0), never_dead) fails :undetermined
  expect fit(exact_curve(width => F64(width) * 1e-6), never_dead) fails :undetermined
  expect fit(exact_curve(width => -feynman(500.0, width)), never_dead) fails :no_excess
  expect fit(exact_curve(width => feynman(500.0, width))[..2], never_dead) fails :too_few_widths
}

test "three widths are enough" {
  found = fit(exact_curve(width => feynman(500.0, width))[7..], never_dead)
  expect found.decay_constant.value.is_near(500.0, 1e-4)
}

test "the decay time has to be within a factor of 100 of the widths" {
  (inside, outside) = each((16e-6 / 95.0, 16e-6 / 105.0), (8.192e-3 * 95.0, 8.192e-3 * 105.0))
  found = fit(exact_curve(width => feynman(1.0 / inside, width)), never_dead)
  expect (found.decay_constant.value * inside).is_near(1.0, 1e-5)
  expect fit(exact_curve(width => feynman(1.0 / outside, width)), never_dead) fails :undetermined
}

test "some point has to be more than four errors above zero" {
  one_error = 1e-4 / feynman(500.0, 8_192_000)  // At the widest point, which is the highest.
  expect fit(exact_curve(width => 4.01 * one_error * feynman(500.0, width)), never_dead) succeeds
  expect fit(
    exact_curve(width => 3.99 * one_error * feynman(500.0, width)),
    never_dead,
  ) fails :no_excess
}

// Returns a curve with an alpha of 500 and a Y_infinity of 2, whose errors are these shares of
// them. Half of the replicates are above by some amount and half below, and a jackknife over 64
// multiplies that amount by the square root of 63.
fn uncertain_curve(alpha_share: F64, amplitude_share: F64) -> List<Sample> {
  var samples = exact_curve(width => 2.0 * feynman(500.0, width))
  for edit sample in samples {
    sample.spread.replicates = List.filled_by(64, segment => {
      side = (if segment % 2 == 0 { 1.0 } else { -1.0 }) / F64(63).sqrt()
      alpha = 500.0 * (1.0 + side * alpha_share)
      2.0 * (1.0 + side * amplitude_share) * feynman(alpha, sample.width)
    })
  }

  samples
}

test "each error is the jackknife's, of that parameter alone" {
  found = fit(uncertain_curve(0.01, 0.03), never_dead)
  expect found.decay_constant.error.is_near(5.0, 1e-4)
  expect found.amplitude.error.is_near(0.06, 1e-6)
}

test "alpha and Y_infinity each have to be more than four errors above zero" {
  expect fit(uncertain_curve(1.0 / 4.05, 0.01), never_dead) succeeds
  expect fit(uncertain_curve(1.0 / 3.95, 0.01), never_dead) fails :undetermined
  expect fit(uncertain_curve(0.01, 1.0 / 4.05), never_dead) succeeds
  expect fit(uncertain_curve(0.01, 1.0 / 3.95), never_dead) fails :undetermined
}

// Returns an exact curve with each point moved by a number of its errors.
fn moved_curve(offset: fn(Size) -> F64) -> List<Sample> {
  var samples = exact_curve(width => feynman(500.0, width))
  for level in 0..samples.size {
    samples[level].excess += offset(level) * samples[level].spread.error
  }

  samples
}

test "whatever the curve's shape, a fit is within five errors of every point" (offsets: [i8; 10]) {
  scale = each(0.05, 1.0, 100.0)
  samples = moved_curve(level => scale * F64(offsets[level]))
  found = fit(samples, never_dead) catch _ {
    // The best fit is no worse than the true curve, so this little noise can't excuse a refusal.
    expect offsets.sum(offset => (scale * F64(offset)).powi(2)) > 24.0
    return
  }

  for sample in samples {
    fitted = found.amplitude.value * feynman(found.decay_constant.value, sample.width)
    expect (sample.excess - fitted).abs() <= 5.0 * sample.spread.error
  }
}

test "no nearby curve fits better, when each miss is in its point's errors" (offsets: [i8; 10]) {
  var samples = exact_curve(width => feynman(500.0, width))
  for level in 0..10 {
    samples[level].spread.error *= F64(1 + level * level)
    samples[level].excess += F64(offsets[level]) / 100.0 * samples[level].spread.error
  }

  found = fit(samples, never_dead)
  (alpha, amplitude) = (found.decay_constant.value, found.amplitude.value)
  nearby =
    chi_square_of(samples, alpha * each(0.9999, 1.0, 1.0001), amplitude * each(0.9999, 1.0, 1.0001))
  expect chi_square_of(samples, alpha, amplitude) <= nearby
}

fn chi_square_of(samples: [Sample], alpha: F64, amplitude: F64) -> F64 {
  samples.sum(sample => {
    ((sample.excess - amplitude * feynman(alpha, sample.width)) / sample.spread.error).powi(2)
  })
}

test "one stray point is named, on either side of the curve" {
  stray = each(0..8)
  offset = each(-40.0, 40.0)
  samples = moved_curve(level => if level == stray { offset } else { 0.0 })
  expect fit(samples, never_dead) fails :missed(Miss { width, .. })
    and width == samples[stray].width
}

// Returns the worst miss of a curve that's zero everywhere, so that nothing is rounded.
fn worst_of(offsets: [F64]) -> Miss? {
  samples = List.filled_by(offsets.size, level => Sample {
    width: 1000 << level,
    excess: offsets[level] / 4.0,
    spread: Spread { replicates: [], error: 0.25, drift: 0.0 },
  })

  zero = Fit {
    decay_constant: Estimate { value: 500.0, error: 1.0 },
    amplitude: Estimate { value: 0.0, error: 1.0 },
    widths: samples.map(sample => sample.width),
    dead_time: never_dead,
  }

  zero.worst_miss(samples)
}

test "exactly five errors is near enough, and any more isn't" {
  expect worst_of([5.0, -5.0, 0.0]) is none
  expect worst_of([5.0, -5.001, 0.0]) == Miss { width: 2000, errors: 5.001 }
}

test "the worst miss is the one that's named, or the narrowest of a tie" {
  expect worst_of([6.0, 0.0, 7.0]) == Miss { width: 4000, errors: 7.0 }
  expect worst_of([6.0, -7.0, 7.0, 7.0]) == Miss { width: 2000, errors: 7.0 }
}

test "any other reason for no decay constant comes before a miss" {
  expect fit(
    moved_curve(level => if level == 0 { 40.0 } else { 0.0 })[..2],
    never_dead,
  ) fails :too_few_widths
  expect fit(
    exact_curve(width => if width == 64_000 { -1.0 } else { 0.0 }),
    never_dead,
  ) fails :no_excess

  // The segments disagree so much about the widest point that alpha isn't four errors above zero.
  var samples = moved_curve(level => if level == 0 { 40.0 } else { 0.0 })
  samples[9].spread.replicates[0] += 10.0
  expect fit(samples, never_dead) fails :undetermined
}

test "the range includes its ends, but not widths that can't be used" {
  // This is busy enough that every width has 50 pairs.
  arrivals = Assembly { ..multiplying, source: 20_000.0 }.arrivals(1.0, 1)
  inner = samples_of(arrivals, 0, Range { from: 1000, to: 8000 })
  expect inner.map(sample => sample.width) == [1000, 2000, 4000, 8000]

  all = samples_of(arrivals, 2000, Range { from: 1000, to: Int.max_value() })
  expect all[0].width == 4000 and all[all.size - 1].width == 8_192_000
}

test "events with no chains have no decay constant" {
  plain = Assembly { source: 10_000.0, detection: 1e6, capture: 0.0, fission: 0.0 }
  samples = samples_of(plain.arrivals(1.0, each(0..20)), 2000, Range { from: 4000, to: 10_000_000 })
  expect fit(samples, dead_for(2000)) fails :no_excess
}

test "noise isn't taken for a bend in a range far below the decay time" {
  arrivals = multiplying.arrivals(10.0, each(0..20))
  expect fit(
    samples_of(arrivals, 0, Range { from: 4000, to: 300_000 }),
    never_dead,
  ) fails :undetermined
}

fn fit_runs(
  assembly: Assembly,
  duration: F64,
  dead_time: Time,
  range: Range,
  runs: Size,
) -> List<Fit> {
  List.filled_by(
    runs,
    seed => fit(
      samples_of(assembly.arrivals(duration, seed), dead_time, range),
      dead_for(dead_time),
    ),
  )
}

// Returns how far each alpha was from the truth, in its own standard errors.
fn pulls(fits: [Fit], assembly: Assembly) -> List<F64> {
  fits.map(
    found => (found.decay_constant.value - assembly.decay_constant()) / found.decay_constant.error
  )
}

// Returns the estimates' standard deviation, over their typical error. That ignores any bias.
fn scatter_in_errors(estimates: [Estimate]) -> F64 {
  size = F64(estimates.size)
  mean = estimates.sum(estimate => estimate.value) / size
  variance = estimates.sum(estimate => (estimate.value - mean).powi(2)) / (size - 1.0)
  (variance / (estimates.sum(estimate => estimate.error.powi(2)) / size)).sqrt()
}

test "the uncertainty matches the scatter about the true decay constant" {
  set_time_limit(120s)
  fits = fit_runs(multiplying, 10.0, each(0, 4000), Range { from: 16_000, to: 40_000_000 }, 100)
  found = pulls(fits, multiplying)
  expect (found.sum() / 100.0).abs() < 0.4
  expect 0.8 < (found.sum(pull => pull * pull) / 100.0).sqrt() < 1.25

  amplitudes = fits.map(one => one.amplitude)
  expect (amplitudes.sum(one => one.value) / 100.0).is_near(multiplying.amplitude(), 0.12)
  expect 0.8 < scatter_in_errors(amplitudes) < 1.25
}

test "the uncertainties match the scatter when the detector is dead for an eighth of the time" {
  set_time_limit(120s)
  fits = fit_runs(multiplying, 10.0, 40_000, Range { from: 160_000, to: 40_000_000 }, 100)
  expect 0.8 < scatter_in_errors(fits.map(one => one.decay_constant)) < 1.25
  expect 0.8 < scatter_in_errors(fits.map(one => one.amplitude)) < 1.25
}

// Returns an assembly with a Y_infinity of 0.5.
fn quiet(rate: F64, alpha: F64) -> Assembly {
  Assembly { source: 2.0 * rate, detection: alpha / 2.0, capture: alpha, fission: alpha / 2.0 }
}

test "at low rates too, the uncertainty matches the scatter, however narrow the first gate" {
  set_time_limit(120s)
  (assembly, duration, to) = each(
    (quiet(3.0, 250_000.0), 400.0, 100_000),
    (quiet(20.0, 25_000.0), 300.0, 1_000_000),
    (quiet(10.0, 500.0), 600.0, 50_000_000),
  )

  fits = fit_runs(assembly, duration, 0, Range { from: each(1, 100, 1000), to }, 100)
  found = pulls(fits, assembly)
  expect (found.sum() / 100.0).abs() < 0.4
  expect 0.8 < (found.sum(pull => pull * pull) / 100.0).sqrt() < 1.25
  expect 0.8 < scatter_in_errors(fits.map(one => one.amplitude)) < 1.25
}

test "gates too narrow to have caught a pair don't dominate the fit" {
  fits = fit_runs(multiplying, 10.0, 0, Range { from: 1, to: 40_000_000 }, 1)
  expect pulls(fits, multiplying)[0].abs() < 3.0
}

test "with tubes, only the pairs within one tube are hidden, by its own dead time" {
  arrivals = Assembly { ..multiplying, source: 20_000.0 }.arrivals(0.1, 1)
  run = record_tubes(arrivals, [500, 8000, 3000], 1000)

  // These are README.md's s (1 - p), whose sum is A.
  live = run.tubes.map(tube => {
    share = F64(tube.events()) / F64(run.events())
    share * (1.0 - share * run.rate() * F64(tube.dead_time else 0) * 1e-9)
  })

  [a, b, c] = live.map(part => (part / live.sum()).powi(2)) else panic("there are three")
  alpha = each(500.0, 30_000.0)
  samples = exact_curve(width => {
    within = a * seen_pairs(alpha, width, 500)
      + b * seen_pairs(alpha, width, 8000)
      + c * seen_pairs(alpha, width, 3000)
    1.5 * (within + (1.0 - a - b - c) * seen_pairs(alpha, width, 0))
  })

  found = fit(samples, of_tubes(run))
  expect found.decay_constant.value.is_near(alpha, 1e-7 * alpha)
  expect found.amplitude.value.is_near(1.5, 1e-7)
  expect found.dead_time.mean.is_near(500.0 * a + 8000.0 * b + 3000.0 * c, 1e-9)
}

test "with 15 unequal tubes, the uncertainty matches the scatter about the true decay constant" {
  set_time_limit(120s)
  dead_times = List.filled_by(15, number => Time(20_000 + 2000 * number))
  fits = List.filled_by(100, seed => {
    run = record_tubes(multiplying.arrivals(10.0, seed), dead_times, 100_000)
    detector = of_tubes(run)
    range = Range { from: 100_000, to: 40_000_000 }
    fit(select(curve.points(run.ladder, detector), range, detector.longest), detector)
  })

  found = pulls(fits, multiplying)
  expect (found.sum() / 100.0).abs() < 0.4
  expect 0.8 < (found.sum(pull => pull * pull) / 100.0).sqrt() < 1.25

  amplitudes = fits.map(one => one.amplitude)
  expect (amplitudes.sum(one => one.value) / 100.0).is_near(multiplying.amplitude(), 0.12)
  expect 0.8 < scatter_in_errors(amplitudes) < 1.25
}
