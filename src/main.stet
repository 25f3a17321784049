// feynman RUN --gate TIME (--dead-time TIME | --tubes LIST) --fit-from TIME --fit-to TIME
//   [--start TIME] [--stop TIME]
//
// Prints a run's Feynman variance-to-mean curve, and the prompt decay constant that fits it.
//
// The claims here are the program's promises to its user, in terms that promises.stet defines.
import cli
import grants
import io
import system
import ./acquisition { EventBuffer }
import ./close_events { CloseEvents }
import ./counting
import ./curve
import ./dead_time { DeadTime }
import ./detector { Detector }
import ./fit { Fit, Range }
import ./options { Options }
import ./promises
import ./report
import ./run { Run }
import ./verdict

// Only a small window of the run crosses over from C at a time, however long the run is.
claim before EventBuffer.window(_, _, size, _) { size <= 8192 }
claim before EventBuffer.tube_window(_, _, size, _) { size <= 8192 }

// Only `analyze` gives a decay constant or refuses one, so its promises cover the whole program.
claim never uses report.estimates except [analyze]
claim never uses report.reason except [analyze]

fn main() -> u8 {
  claim before counting.count(buffer, detector, base, stretch, _) {
    promises.counts_as_asked(buffer, detector, base, stretch)
  }

  claim before analyze(run, detector, range) { promises.analyzes_as_asked(run, detector, range) }

  options = cli.read<Options>("feynman") catch e { return cli.report(e) }
  detector = options.detector() catch e { return cli.report(e) }
  buffer = detector.open(grants.readable(options.run.path())) catch e {
    return io.report(2, "feynman: {options.run}: {system.unquoted_line(e.message)}")
  }

  run = counting.count(buffer, detector, options.gate.ns, options.stretch()) catch e {
    return io.report(2, "feynman: {options.run}: {e}")
  }

  analyze(run, detector, options.range()) catch e { io.report(3, "feynman: output was lost: {e}") }
}

// Corrects the run's curve, fits it and prints the outcome. Returns the exit code.
fn analyze(run: Run, detector: Detector, range: Range) -> u8 {
  proved require run.is_consistent()

  // What's printed is right for this run.
  claim before report.summary(shown, _) {
    identical(shown, run) and promises.can_count(detector, run)
  }

  claim before report.estimates(shown) { promises.may_be_quoted(shown, run) }
  claim before report.reason(refusal) { promises.is_right_reason(refusal, run) }
  claim before report.curve_table(points, fitted) { promises.is_right_table(points, fitted) }
  claim before report.close_caution(named) { close_events.are_closest(named, run, detector) }

  // An exit code of 0 tells a script that there's a decay constant to quote.
  claim if succeeds { (result == 0) == (verdict.accepted_fit returned _) }
  claim if succeeds and result == 0 { promises.gave_right_cautions(detector, run) }

  // Each stage is given the user's options, and what the stage before it found.
  claim before curve.points(ladder, dead_time) {
    identical(ladder, run.ladder) and promises.is_own_dead_time(dead_time, detector, run)
  }

  claim before fit.select(points, limits, longest) {
    limits == range and promises.is_the_curve(points, longest)
  }

  claim before verdict.accepted_fit(judged, _, _) { identical(judged, run) }
  claim before fit.fit(samples, dead_time) { promises.is_the_selection(samples, dead_time) }

  dead_time = DeadTime(detector, run) catch e { return io.report(2, "feynman: {e}") }
  points = curve.points(run.ladder, dead_time)
  samples = fit.select(points, range, dead_time.longest)
  summary = report.summary(run, dead_time)
  found = verdict.accepted_fit(run, samples, dead_time) catch e {
    // The curve is what shows which range to try next.
    io.write_stdout("{summary}\n{report.curve_table(points, none)}")
    return io.report(1, "feynman: no decay constant: {system.unquoted_line(report.reason(e))}")
  }

  // This step is only for the prover. The verdict judged the widest sample's drift, and the promise
  // is about the point of the curve that it came from.
  prove promises.is_steady_at_widest(found, points)
  io.write_stdout("{summary}\n{report.estimates(found)}\n{report.curve_table(points, found)}")
  print_cautions(found, close_events.find(detector, run))
  0
}

fn print_cautions(found: Fit, close: CloseEvents?) {
  if verdict.may_be_biased(found) {
    Log.line("feynman: caution: {system.unquoted_line(report.bias_caution)}")
  }

  if close is some(events) {
    Log.line("feynman: caution: {system.unquoted_line(report.close_caution(events))}")
  }
}
