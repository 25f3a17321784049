// The command line.
import cli
import time { NanoDuration }
import ./detector { Detector }
import ./fit { Range }
import ./stretch { Stretch }
import ./tube_list

// Fits the prompt decay constant to a run's Feynman curve. Times have units: 250ns, 1.5us, 20ms.
pub data Options {
  run: cli.File,            // 64-bit little-endian timestamps, in nanoseconds
  gate: Positive,           // the base gate width
  dead_time: NotNegative?,  // how long the detector is dead after each count, or 0
  tubes: Text?,             // or else each tube's dead time, as in 0-13:4us,15:2.5us,20:0
  fit_from: Positive,       // the narrowest gate width to fit
  fit_to: Positive,         // the widest gate width to fit
  start: NotNegative?,      // where to start, counting from the run's first event
  stop: NotNegative?,       // where to stop, counted the same way, if not at its last event
}
  where fit_from.ns <= fit_to.ns, "--fit-from is above --fit-to",
    not (stop is some(end) and end.ns <= (start?.ns else 0)), "--stop isn't after the start"

pub Options is cli.Cli {
  run as "RUN",
  gate as "--gate TIME",
  dead_time as "--dead-time TIME",
  tubes as "--tubes LIST",
  fit_from as "--fit-from TIME",
  fit_to as "--fit-to TIME",
  start as "--start TIME",
  stop as "--stop TIME"
}

pub type Positive = NanoDuration where it.ns > 0, "must be at least 1ns"
pub type NotNegative = NanoDuration where it.ns >= 0, "can't be negative"

pub fn Options.detector(self) -> Detector {
  claim if succeeds {
    match result {
      :whole(length) => @tubes is none and @dead_time?.ns == length
      :tubes(list) => @dead_time is none
        and any tube_list.parse(text) returned parsed { @tubes == text and parsed == list }
    }
  }

  match (@dead_time, @tubes) {
    (some(length), none) => :whole(length.ns)
    (none, some(list)) =>
      :tubes(tube_list.parse(list) catch e { fail cli.invalid("feynman", "--tubes {e}") })
    (none, none) => fail cli.invalid("feynman", "--tubes or --dead-time is needed")
    (some(_), some(_)) => fail cli.invalid("feynman", "--tubes and --dead-time can't both be given")
  }
}

pub fn Options.stretch(self) -> Stretch { Stretch { start: @start?.ns, stop: @stop?.ns } }

pub fn Options.range(self) -> Range { Range { from: @fit_from.ns, to: @fit_to.ns } }
