// feynman RUN --gate TIME (--dead-time TIME | --tubes LIST) --fit-from TIME --fit-to TIME
//   [--start TIME] [--stop TIME]
//
// Prints a run's Feynman variance-to-mean curve, and the prompt decay constant that fits it.
import cli
import grants
import io
import system
import ./acquisition { EventBuffer }
import ./curve
import ./dead_time { DeadTime }
import ./detector { Detector }
import ./fit { Fit }
import ./options { Options }
import ./report
import ./counting
import ./silence { has_pause, is_longest }
import ./tube { CloseEvents }
import ./verdict

// Only a small window of the run crosses over from C at a time, however long the run is.
claim before EventBuffer.window(_, _, size, _) { size <= 8192 }
claim before EventBuffer.tube_window(_, _, size, _) { size <= 8192 }

// No decay constant is reported from a run with a pause, wherever it falls.
claim before report.estimates(_) {
  any counting.count(_, _, _, _, _) returned made {
    not has_pause(made.ladder.times, made.ladder.span)
  }
}

// Nor if a named tube falls silent.
claim before report.estimates(_) {
  any counting.count(_, _, _, _, _) returned made { not made.has_silent_tube() }
}

// Nor from a fit whose widths, in nanoseconds, are all more than twice its 1 / alpha.
claim before report.estimates(shown) {
  any width in shown.widths { F64(width) * shown.decay_constant.value <= 2e9 }
}

// Nor from one that rests on too few chains.
claim before report.estimates(shown) {
  any counting.count(_, _, _, _, _) returned made {
    F64(made.events) >= 150.0 * (1.0 + shown.amplitude.value)
  }
}

// Nor if the count rate drifts by more than twice the error of the widest fitted width.
claim before report.estimates(shown) {
  any curve.points(_, _) returned points {
    any point in points {
      shown.widths.last() == point.width
        and point.spread is some(spread)
        and spread.drift <= 2.0 * spread.error
    }
  }
}

// Nor if Y_infinity is less than ten times its error.
claim before report.estimates(shown) { shown.amplitude.value >= 10.0 * shown.amplitude.error }

// A run is refused for a pause only if it has one, and then always, with its longest silence named.
claim before report.reason(refusal) {
  any counting.count(_, _, _, _, _) returned made {
    if refusal is :paused(named) {
      has_pause(made.ladder.times, made.ladder.span)
        and is_longest(named.silence, made.ladder.times, made.ladder.span)
    } else {
      not has_pause(made.ladder.times, made.ladder.span)
    }
  }
}

// Otherwise it's refused for the lowest named tube that falls silent, if there is one.
claim before report.reason(refusal) {
  any counting.count(_, _, _, _, _) returned made {
    if refusal is :silent(named) {
      made.is_first_silent(named)
    } else {
      refusal is :paused(_) or not made.has_silent_tube()
    }
  }
}

// Returns the exit code.
fn analyze(buffer: EventBuffer, options: Options, detector: Detector) -> u8 {
  // The only decay constant that's reported is one that passed the fit's checks.
  claim before report.estimates(shown) {
    any fit.fit(_, _) returned checked { identical(shown, checked) }
  }

  // It's also within the verdict's limits.
  claim before report.estimates(shown) {
    (any width in shown.widths { F64(width) * shown.decay_constant.value <= 2e9 })
      and shown.amplitude.value >= 10.0 * shown.amplitude.error
  }

  // An exit code of 0 tells a script that there's a decay constant to quote.
  claim if succeeds { (result == 0) == (verdict.accepted_fit returned _) }

  // It comes with a line on standard error if the dead time is over 1% of 1 / alpha, another if two
  // events are under half the dead time apart, and no more.
  claim if succeeds and result == 0 {
    report.estimates.calls.size == 1 and any report.estimates(shown) returned _ {
      mean = if detector is :whole(length) { F64(length) } else { shown.dead_time.mean }
      for_bias = if mean * shown.decay_constant.value <= 1e7 { 0 } else { 1 }
      any counting.count(_, _, _, _, _) returned made {
        Log.line.calls.size == for_bias + if detector.is_too_quick(made) { 1 } else { 0 }
      }
    }
  }

  // That gives the shortest interval in the stretch, or else in the lowest such tube.
  claim before report.close_caution(named) {
    any counting.count(_, _, _, _, _) returned made { detector.is_closest(named, made) }
  }

  // A dead time that isn't below the mean time between events is refused, with nothing printed.
  claim before report.summary(shown, _) { detector.can_count(shown) }

  // Each stage is given the user's options, and what the stage before it found.
  claim before counting.count(read_from, kind, base, part, _) {
    read_from == buffer and kind == detector and base == options.gate.ns and options.asks_for(part)
  }

  claim before report.summary(shown, _) {
    any counting.count(_, _, _, _, _) returned made { identical(shown, made) }
  }

  claim before curve.points(ladder, given) {
    any counting.count(_, _, _, _, _) returned made {
      identical(ladder, made.ladder)
        and if detector is :whole(length) {
          given.longest == length
            and DeadTime.at_rate(length, made.rate()) is some(at_own_rate)
            and identical(given, at_own_rate)
        } else {
          any DeadTime.of_tubes(counted) returned own {
            identical(counted, made) and identical(given, own)
          }
        }
    }
  }

  claim before fit.select(offered, limits, length) {
    limits.from == options.fit_from.ns
      and limits.to == options.fit_to.ns
      and any curve.points(_, corrected_for) returned made {
        identical(offered, made) and length == corrected_for.longest
      }
  }

  claim before verdict.accepted_fit(judged, _, _) {
    any counting.count(_, _, _, _, _) returned made { identical(judged, made) }
  }

  claim before fit.fit(samples, given) {
    (any curve.points(_, corrected_for) returned _ { identical(given, corrected_for) })
      and any fit.select(_, _, _) returned chosen { identical(samples, chosen) }
  }

  claim before report.curve_table(shown, fitted) {
    (any curve.points(_, _) returned made { identical(shown, made) })
      and if fitted is some(one) {
        any fit.fit(_, _) returned checked { identical(one, checked) }
      }
  }

  counted = counting.count(buffer, detector, options.gate.ns, options.stretch()) catch e {
    return io.report(2, "feynman: {options.run}: {e}")
  }

  dead_time = detector.dead_time(counted) catch e { return io.report(2, "feynman: {e}") }
  points = curve.points(counted.ladder, dead_time)
  summary = report.summary(counted, dead_time)
  samples = fit.select(points, options.range(), dead_time.longest)
  found = verdict.accepted_fit(counted, samples, dead_time) catch e {
    // The curve is what shows which range to try next.
    io.write_stdout("{summary}\n{report.curve_table(points, none)}")
    return io.report(1, "feynman: no decay constant: {system.unquoted_line(report.reason(e))}")
  }

  // The widest fitted width's drift is that of a point on the curve.
  prove any point in points {
    found.widths.last() == point.width
      and point.spread is some(spread)
      and spread.drift <= 2.0 * spread.error
  }

  io.write_stdout("{summary}\n{report.estimates(found)}\n{report.curve_table(points, found)}")
  prove if detector is :whole(length) { identical(found.dead_time.mean, F64(length)) }
  print_cautions(found, detector.close_events(counted))
  0
}

fn print_cautions(found: Fit, close: CloseEvents?) {
  claim Log.line.calls.size
    == (if verdict.may_be_biased(found) { 1 } else { 0 }) + if close is none { 0 } else { 1 }
  claim before report.close_caution(named) { close == named }

  if verdict.may_be_biased(found) {
    Log.line("feynman: caution: {system.unquoted_line(report.bias_caution)}")
  }

  if close is some(events) {
    Log.line("feynman: caution: {system.unquoted_line(report.close_caution(events))}")
  }
}

fn main() -> u8 {
  claim before analyze(_, given, kind) {
    any Options.detector(asked) returned chosen { identical(asked, given) and chosen == kind }
  }

  options = cli.read<Options>("feynman") catch e { return cli.report(e) }
  detector = options.detector() catch e { return cli.report(e) }
  buffer = detector.open(grants.readable(options.run.path())) catch e {
    return io.report(2, "feynman: {options.run}: {system.unquoted_line(e.message)}")
  }

  analyze(buffer, options, detector) catch e { io.report(3, "feynman: output was lost: {e}") }
}
