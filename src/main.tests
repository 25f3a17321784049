// Runs the whole program. This file has the helpers, and the tests of what's printed. The other
// tests are in cases/, with a file for each subject.
import system { FakeEnv, FakeLog, FakeStdout }

pub data Outcome { exit_code: u8, stdout: Text, stderr: List<Text> }

// Runs the program on a command line that begins with the name of a file in testdata/.
pub fn run_command(line: Str) -> Outcome {
  with Env = FakeEnv.new(), Log = FakeLog.new(), Stdout, Console = FakeStdout.new() {
    Env.arguments = "testdata/{line}".words().map(word => Text(word))
    exit_code = main()
    Outcome { exit_code, stdout: Stdout.out.utf8_lossy(), stderr: Log.lines }
  }
}

pub const any_range = "--fit-from 1ns --fit-to 1s"
pub const from_2_to_64us = "--gate 2us --fit-from 2us --fit-to 64us"

pub const too_few_widths = "the fitting range has fewer than three usable gate widths"
pub const unsteady = "the count rate isn't steady, so take a shorter stretch or end the range lower"

pub const may_be_biased = "feynman: caution: the dead time is over 1% of 1 / alpha, "
  + "so alpha may be high and Y_infinity low by more than their errors"

const expected = embed "../testdata/expected/"

fn expected_output(name: Str) -> Text {
  (_, bytes) = expected.first_where(file => file.0 == name) else panic("there's no such file")
  bytes.utf8_lossy()
}

// The outcome of a fit, given a file in testdata/expected/ and the lines of any cautions.
pub fn fitted(name: Str, cautions: [Text] = []) -> Outcome {
  Outcome { exit_code: 0, stdout: expected_output(name), stderr: cautions }
}

pub fn no_fit(name: Str, reason: Str) -> Outcome {
  stderr: List<Text> = ["feynman: no decay constant: {reason}"]
  Outcome { exit_code: 1, stdout: expected_output(name), stderr }
}

// Whether there's no decay constant for this reason, whatever the curve.
pub fn Outcome.is_no_fit(self, reason: Str) -> Bool {
  @exit_code == 1
    and @stderr == ["feynman: no decay constant: {reason}"]
    and not @stdout.contains("alpha")
}

test "the curve is printed even if it can't be fitted" {
  ran = run_command("small.run --gate 10ns --dead-time 0 {any_range}")
  expect ran.is_no_fit(too_few_widths)
  expect ran.stdout == """
    10 events in 0.000000055 s, at 163636364 per s
    The detector was dead for 0.000% of the time

    width/us  gates  events  Y_measured  Y_corrected  error  Y_fitted
        0.01      5       8   -0.187500    -0.187500      -         -
        0.02      2       6    1.666667     1.666667      -         -

    """
}

test "with dead time, the measured and the corrected excess each have their own column" {
  // These are from README.md's formula, with p = 2 ns * 9 / 55 ns.
  ran = run_command("small.run --gate 10ns --dead-time 2ns {any_range}")
  expect ran.exit_code == 1
  expect ran.stdout == """
    10 events in 0.000000055 s, at 163636364 per s
    The detector was dead for 32.727% of the time

    width/us  gates  events  Y_measured  Y_corrected  error  Y_fitted
        0.01      5       8   -0.187500     1.049562      -         -
        0.02      2       6    1.666667     7.206110      -         -

    """
}

test "a time is rounded down to whole nanoseconds" {
  options = "--gate 12.5ns --dead-time 0ns --stop 400ns --fit-from 12ns --fit-to 1000ns"
  expect run_command("off-tick.run {options}") == no_fit("off-tick.txt", too_few_widths)
}

test "gates begin at the start, and an event at the stop is in the summary but in no gate" {
  options = "--gate 250ns --dead-time 10ns --fit-from 250ns --fit-to 1000ns"
  expect run_command("stretch-small.run {options} --start 200ns --stop 1200ns")
    == no_fit("stretch-small.txt", too_few_widths)
}

test "lost output has its own exit code, with or without a fit" {
  widest = each("6us", "100us")
  Stdout.write_unbuffered.answer_next(:failed(:full))
  ran = run_command("sparse.run --gate 10ns --dead-time 0 --fit-from 10ns --fit-to {widest}")
  expect ran.exit_code == 3 and ran.stderr.any(line => line.contains("output was lost"))
}

test "there's no caution if the decay constant was lost" {
  Stdout.write_unbuffered.answer_next(:failed(:full))
  ran = run_command("sparse.run --gate 2560ns --dead-time 50ns --fit-from 2560ns --fit-to 100us")
  expect ran.exit_code == 3 and ran.stderr.size == 1 and ran.stderr[0].contains("output was lost")
}
