// What the program promises its user. main.stet claims these, and none of them is ever run. They
// spell out their own numbers and share no test with the code, so that one slip can't change both.
import ./acquisition { EventBuffer }
import ./close_events
import ./counting
import ./curve { Point, Spread }
import ./dead_time { DeadTime }
import ./detector { Detector }
import ./fit { Fit, Range, Sample }
import ./options { Options }
import ./report
import ./run { Run }
import ./stretch { Stretch }
import ./verdict { Refusal }

// Nothing is printed unless each dead time is below the mean time between events. That's 1 / R for
// a whole detector, and 1 / (s R) for a tube.
pub spec fn can_count(detector: Detector, run: Run) -> Bool {
  intervals = run.events() - 1
  match detector {
    :whole(length) => length * intervals < run.ladder.span
    :tubes(_) => every tube in run.tubes {
      if tube.dead_time is some(length) {
        tube.silences.events * intervals * length < run.events() * run.ladder.span
      }
    }
  }
}

// A decay constant is only printed if the run has no pause and no named tube that falls silent, and
// the fit passed its own checks and is within the four limits below.
pub spec fn may_be_quoted(shown: Fit, run: Run) -> Bool {
  not run.has_pause()
    and not run.has_silent_tube()
    and is_the_fit(shown)
    and starts_early(shown)
    and has_chains(shown, run)
    and is_precise(shown)
    and any curve.points(_, _) returned points { is_steady_at_widest(shown, points) }
}

// The narrowest fitted width, in nanoseconds, is at most twice 1 / alpha.
pub spec fn starts_early(found: Fit) -> Bool {
  found.widths.first() is some(width) and F64(width) * found.decay_constant.value <= 2e9
}

pub spec fn has_chains(found: Fit, run: Run) -> Bool {
  F64(run.events()) >= 150.0 * (1.0 + found.amplitude.value)
}

pub spec fn is_steady_at_widest(found: Fit, points: [Point]) -> Bool {
  any point in points {
    found.widths.last() == point.width and point.spread is some(widest) and has_one_rate(widest)
  }
}

pub spec fn has_one_rate(widest: Spread) -> Bool { widest.drift <= 2.0 * widest.error }

pub spec fn is_precise(found: Fit) -> Bool { found.amplitude.value >= 10.0 * found.amplitude.error }

// A run with a pause is always refused for that, with its longest silence named. Otherwise it's
// refused for the lowest named tube that falls silent, if there is one. Neither is given wrongly.
pub spec fn is_right_reason(refusal: Refusal, run: Run) -> Bool {
  match refusal {
    :paused(named) => run.has_pause() and run.is_longest(named.silence)
    :silent(named) => not run.has_pause() and run.is_first_silent(named)
    else => not run.has_pause() and not run.has_silent_tube()
  }
}

// The table shows the curve that was worked out, with the fit that was checked or else none.
pub spec fn is_right_table(points: [Point], fitted: Fit?) -> Bool {
  (any curve.points(_, _) returned made { identical(points, made) })
    and if fitted is some(shown) { is_the_fit(shown) }
}

// A decay constant comes with a line on standard error if the dead time is over 1% of 1 / alpha,
// another if two events are under half the dead time apart, and no more.
pub spec fn gave_right_cautions(detector: Detector, run: Run) -> Bool {
  report.estimates.calls.size == 1 and any report.estimates(shown) returned _ {
    mean = if detector is :whole(length) { F64(length) } else { shown.dead_time.mean }
    for_bias = if mean * shown.decay_constant.value <= 1e7 { 0 } else { 1 }
    Log.line.calls.size == for_bias + if close_events.are_in(run, detector) { 1 } else { 0 }
  }
}

// The rest say that each stage is given the user's options, and what the stage before it found.

pub spec fn counts_as_asked(
  buffer: EventBuffer,
  detector: Detector,
  base: Int,
  stretch: Stretch,
) -> Bool {
  (any Detector.open(_, _) returned opened { buffer == opened })
    and any Options.detector(options) returned chosen {
      detector == chosen
        and base == options.gate.ns
        and stretch.start == options.start?.ns
        and stretch.stop == options.stop?.ns
    }
}

pub spec fn analyzes_as_asked(run: Run, detector: Detector, range: Range) -> Bool {
  (any counting.count(_, _, _, _, _) returned made { identical(run, made) })
    and any Options.detector(options) returned chosen {
      detector == chosen and range.from == options.fit_from.ns and range.to == options.fit_to.ns
    }
}

// The correction is for the user's detector, in this run.
pub spec fn is_own_dead_time(given: DeadTime, detector: Detector, run: Run) -> Bool {
  any DeadTime.new(kind, counted) returned own {
    kind == detector and identical(counted, run) and identical(given, own)
  }
}

pub spec fn is_the_curve(points: [Point], longest_dead_time: Int) -> Bool {
  any curve.points(_, dead_time) returned made {
    identical(points, made) and longest_dead_time == dead_time.longest
  }
}

pub spec fn is_the_selection(samples: [Sample], dead_time: DeadTime) -> Bool {
  (any curve.points(_, corrected_for) returned _ { identical(dead_time, corrected_for) })
    and any fit.select(_, _, _) returned chosen { identical(samples, chosen) }
}

pub spec fn is_the_fit(shown: Fit) -> Bool {
  any fit.fit(_, _) returned checked { identical(shown, checked) }
}
