// feynman RUN --gate TIME --dead-time TIME
//
// Prints a run's Feynman variance-to-mean curve.
import cli
import grants
import io
import system
import time { NanoDuration }
import ./acquisition { EventBuffer }
import ./curve
import ./dead_time { DeadTime }
import ./report
import ./run

// Computes the Feynman curve of a run. Times have units, as in 250ns, 1.5us or 20ms.
data Options {
  run: cli.File,           // 64-bit little-endian timestamps, in nanoseconds
  gate: Positive,          // the base gate width
  dead_time: NotNegative,  // how long the detector is dead after each count, or 0
}

Options is cli.Cli {
  run as "RUN", gate as "--gate TIME", dead_time as "--dead-time TIME"
}

type Positive = NanoDuration where it.ns > 0, "must be at least 1ns"
type NotNegative = NanoDuration where it.ns >= 0, "can't be negative"

fn main() -> u8 {
  options = cli.read<Options>("feynman") catch e { return cli.report(e) }
  buffer = EventBuffer.open(grants.readable(options.run.path())) catch e {
    return io.report(2, "feynman: {options.run}: {system.unquoted_line(e.message)}")
  }

  counted = run.count(buffer, options.gate.ns) catch e {
    return io.report(2, "feynman: {options.run}: {e}")
  }

  dead_time = DeadTime.at_rate(options.dead_time.ns, counted.rate())
    else return io.report(2, "feynman: --dead-time must be less than the mean time between events")

  points = curve.points(counted.ladder, dead_time)
  text = "{report.summary(counted, dead_time)}\n{report.curve_table(points)}"
  io.write_stdout(text) catch e { return io.report(3, "feynman: output was lost: {e}") }
  0
}
