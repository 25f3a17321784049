import random
import system { FakeEnv, FakeLog, FakeStdout }
import ./acquisition { Acquisition, Event, Timestamp }
import ./recording { Recording, event }

with Env = FakeEnv.new(), Log = FakeLog.new(), Stdout, Console = FakeStdout.new()

pub const any_range = "--fit-from 1ns --fit-to 1s"
pub const from_2_to_64us = "--gate 2us --fit-from 2us --fit-to 64us"

pub data Outcome { exit_code: u8, stdout: Text, stderr: List<Text> }

// Runs the program on a command line that begins with the name of a file in testdata/.
pub fn run_command(line: Str) -> Outcome {
  with Env = FakeEnv.new(), Log = FakeLog.new(), Stdout, Console = FakeStdout.new() {
    Env.arguments = "testdata/{line}".words().map(word => Text(word))
    exit_code = main()
    Outcome { exit_code, stdout: Stdout.out.utf8_lossy(), stderr: Log.lines }
  }
}

fn feynman(arguments: Str) -> u8 {
  Env.arguments = arguments.words().map(word => Text(word))
  main()
}

test "the curve is printed even if it can't be fitted" {
  expect feynman("testdata/small.run --gate 10ns --dead-time 0 {any_range}") == 1
  expect Log.lines.any(line => line.contains("fewer than three usable gate widths"))
  expect Stdout.out == """
    10 events in 0.000000055 s, at 163636364 per s
    The detector was dead for 0.000% of the time

    width/us  gates  events  Y_measured  Y_corrected  error  Y_fitted
        0.01      5       8   -0.187500    -0.187500      -         -
        0.02      2       6    1.666667     1.666667      -         -

    """
}

test "with dead time, the measured and the corrected excess each have their own column" {
  // These are from README.md's formula, with p = 2 ns * 9 / 55 ns.
  expect feynman("testdata/small.run --gate 10ns --dead-time 2ns {any_range}") == 1
  expect Stdout.out == """
    10 events in 0.000000055 s, at 163636364 per s
    The detector was dead for 32.727% of the time

    width/us  gates  events  Y_measured  Y_corrected  error  Y_fitted
        0.01      5       8   -0.187500     1.049562      -         -
        0.02      2       6    1.666667     7.206110      -         -

    """
}

const expected = embed "../testdata/expected/"

fn expected_output(name: Str) -> Text {
  (_, bytes) = expected.first_where(file => file.0 == name) else panic("there's no such file")
  bytes.utf8_lossy()
}

pub const too_few_widths = "the fitting range has fewer than three usable gate widths"
pub const unsteady = "the count rate isn't steady, so take a shorter stretch or end the range lower"

// The outcome of a fit, given a file in testdata/expected/ and the words of each caution.
pub fn fitted(name: Str, cautions: [Text] = []) -> Outcome {
  stderr = cautions.map(words => "feynman: caution: {words}")
  Outcome { exit_code: 0, stdout: expected_output(name), stderr }
}

pub fn no_fit(name: Str, reason: Str) -> Outcome {
  stderr: List<Text> = ["feynman: no decay constant: {reason}"]
  Outcome { exit_code: 1, stdout: expected_output(name), stderr }
}

// Whether there's no decay constant for this reason, whatever the curve.
pub fn Outcome.is_no_fit(self, reason: Str) -> Bool {
  @exit_code == 1
    and @stderr == ["feynman: no decay constant: {reason}"]
    and not @stdout.contains("alpha")
}

// Analyzes a run with no dead time, and fits from its base gate.
fn fit_between(run: Str, from: Str, to: Str) -> u8 {
  feynman("testdata/{run} --gate {from} --dead-time 0 --fit-from {from} --fit-to {to}")
}

const caution = "feynman: caution: the dead time is over 1% of 1 / alpha, "
  + "so alpha may be high and Y_infinity low by more than their errors"

// Analyzes sparse.run, whose 1 / alpha is about 4.13 us.
fn fit_with_dead_time(length: Str) -> u8 {
  feynman("testdata/sparse.run --gate 2560ns --dead-time {length} --fit-from 2560ns --fit-to 100us")
}

fn too_close(events: Str, interval: Str) -> Text {
  "feynman: caution: two {events} are {interval} us apart, which is under half the dead time"
}

test "a long dead time gets a caution, and the same output" {
  expect fit_with_dead_time("50ns") == 0 and Log.lines == [caution, too_close("events", "0.012")]
  expect Stdout.out == expected_output("sparse-dead-50ns.txt")
}

test "the caution starts between 0.99% and 1.01% of 1 / alpha" {
  close = too_close("events", "0.012")
  expect fit_with_dead_time("41ns") == 0 and Log.lines == [close]
  expect fit_with_dead_time("42ns") == 0 and Log.lines == [close, caution, close]
}

test "events that are under half the dead time apart get a second caution, and the same output" {
  options = "--gate 2000ns --dead-time 100ns --fit-from 2000ns --fit-to 64000ns"
  expect feynman("testdata/close.run {options}") == 0
  expect Log.lines == [caution, too_close("events", "0.001")]
  expect Stdout.out == expected_output("close.txt")
}

test "there's no caution without a decay constant" {
  // The fit is made, and then refused for too few chains.
  expect feynman("testdata/few.run --gate 2us --dead-time 100ns --fit-from 2us --fit-to 64us") == 1
  expect Log.lines.size == 1 and Log.lines[0].contains("too few chains")
}

test "there's no caution if the decay constant was lost" {
  Stdout.write_unbuffered.answer_next(:failed(:full))
  expect fit_with_dead_time("50ns") == 3
  expect Log.lines.size == 1 and Log.lines[0].contains("output was lost")
}

test "lost output has its own exit code, with or without a fit" {
  Stdout.write_unbuffered.answer_next(:failed(:full))
  expect fit_between("sparse.run", "10ns", each("6us", "100us")) == 3
  expect Log.lines.any(line => line.contains("output was lost"))
}

// Analyzes the named tubes, and fits from the base gate.
fn fit_tubes(run: Str, list: Str, from: Str, to: Str) -> u8 {
  feynman("testdata/{run} --gate {from} --tubes {list} --fit-from {from} --fit-to {to}")
}

test "each tube that's named or in the file has a line, even without a decay constant" {
  expect fit_tubes("tubes-small.run", "1-2:100ns,5:0,0:300ns", "250ns", "1000ns") == 1
  expect Stdout.out == expected_output("tubes-small.txt")
  expect Log.lines.any(line => line.contains("fewer than three usable"))
}

test "four tubes are fitted from twice the longest dead time, which alone brings no caution" {
  expect fit_tubes("tubes-four.run", "0-2:40ns,3:0.6us", "1000ns", "64000ns") == 0
  expect Stdout.out == expected_output("tubes-four.txt") and Log.lines.is_empty()
}

test "with two of the four, that dead time weighs enough for a caution" {
  expect fit_tubes("tubes-four.run", "0:40ns,3:0.6us", "1000ns", "64000ns") == 0
  expect Stdout.out == expected_output("tubes-two-of-four.txt") and Log.lines == [caution]
}

test "the longest named dead time limits the widths, even if its tube has no events" {
  expect fit_tubes("tubes-four.run", "0-3:0,7:1001ns", "1000ns", "64000ns") == 0
  expect Stdout.out.contains("Fitted to 5 widths, from 4 to 64 us") and Log.lines.is_empty()
}

test "the lowest tube with events under half its own dead time apart is named" {
  // Tube 0's closest are exactly half of its dead time apart, and tube 2's are at the same time
  // too.
  expect fit_tubes("double.run", "0:96ns,1-2:20ns", "2000ns", "64000ns") == 0
  expect Log.lines == [too_close("events of tube 1", "0")]
  expect Stdout.out == expected_output("double.txt")
}

test "two of a tube's events at the same time are an interval of 0" {
  with Acquisition = Recording.listed([event(200, 5), event(200, 5), event(200, 9)]) {
    expect fit_tubes("empty.run", "200:0", "1ns", "1s") == 1
  }

  expect Stdout.out.contains("Tube 200: 3 events, dead for 0.000%, shortest interval 0 us\n")
}

const four_run: [u8] = embed "../testdata/tubes-four.run"

fn without_left_out(output: Str) -> List<Str> {
  output.lines().filter(line => not line.ends_with(" events, left out"))
}

test "a tube that's left out changes only its own line" (added: List<(u8, u32)>) {
  // The added events are before, among and after the file's, which are moved 1 s later.
  own = four_run.chunks(8).map(bytes => (bytes.le64(0) else panic("it's whole")) + 1_000_000_000)
  others = added
    .filter(pair => pair.0 != 0 and pair.0 != 3)
    .map(((tube, time)) => event(tube, 40 * Int(time)))
  events = (own + others).sorted_by(one => acquisition.time_of(one))
  with Acquisition = Recording.listed(events) {
    expect fit_tubes("empty.run", "0:40ns,3:0.6us", "1000ns", "64000ns") == 0
  }

  expect without_left_out(Stdout.out.utf8_lossy())
    == without_left_out(expected_output("tubes-two-of-four.txt"))
  expect Log.lines == [caution]
}

test "gates begin at the start, and an event at the stop is in the summary but in no gate" {
  options = "--gate 250ns --dead-time 10ns --fit-from 250ns --fit-to 1000ns"
  expect feynman("testdata/stretch-small.run {options} --start 200ns --stop 1200ns") == 1
  expect Stdout.out == expected_output("stretch-small.txt")
  expect Log.lines.any(line => line.contains("fewer than three usable"))
}

fn fit_tubes_in(run: Str, list: Str, stretch: Str) -> u8 {
  feynman("testdata/{run} --gate 2us --tubes {list} --fit-from 2us --fit-to 64us {stretch}")
}

test "with either option, a tube that's left out is counted only inside the stretch" {
  // Tube 9's events are 100 ns before the run, 500 ns into it and 500 ns after it.
  (stretch, events) = each(
    ("", 3),
    ("--start 0", 1),
    ("--stop 2000ns", 1),
    ("--stop 2500ns", 2),
    ("--start 501ns", 0),
  )
  expect feynman("testdata/tubes-small.run --gate 250ns --tubes 0-2:0 {any_range} {stretch}") == 1
  expect events == 0 or Stdout.out.contains("Tube 9: {events} events, left out")
  expect Stdout.out.contains("Tube 9") == (events > 0)
}

type Nanoseconds = Int where 0 <= it <= 20

// Pairs of events 4 us apart on average, each pair at least 50 us after the last, on tubes 0 to 2.
// No two are closer than 20 ns.
fn spaced_events() -> List<Event> {
  var rng = random.new(1), events = List<Event>(), time = 0
  for at in 0..2000 {
    (least, mean) = if at % 2 == 0 { (50_000, 50e6) } else { (20, 4000.0) }
    time += least + ((-mean * (1.0 - rng.float()).ln()).to_int() else panic("it's under a day"))
    events.push(event(u8(rng.below(3)), time))
  }

  events
}

// Returns the shortest interval among these events, if it's under half the dead time.
fn plain_too_close(events: [Event], dead_time: Int) -> Text? {
  times = events.map(one => acquisition.time_of(one))
  shortest = try List.filled_by(times.size - 1, at => times[at + 1] - times[at]).min()
  if F64(shortest) < F64(dead_time) / 2.0 { "{F64(shortest) / 1000.0}" } else { none }
}

test "any events under half their dead time apart get a caution, if they're in the stretch" (
  echoes: [(u16, Nanoseconds); 4],
  dead_times: [Nanoseconds; 2],
  has_tubes: Bool,
) {
  set_time_limit(120s)

  // Some events are repeated a little later. The stretch is from the 200th of the rest on.
  spaced = spaced_events()
  repeats = echoes.map(((place, delay)) => spaced[97 * Int(place) % 2000] + u64(delay))
  events = (spaced + repeats).sorted_by(one => acquisition.time_of(one))
  start = acquisition.time_of(spaced[199])
  own = events.filter(one => acquisition.time_of(one) >= start)
  options = "--gate 2us --fit-from 2us --fit-to 64us testdata/empty.run"

  var cautions = List<Text>()
  if has_tubes {
    // Tube 0 is left out.
    first = try events.first_where(one => acquisition.tube_of(one) != 0)
    list = "2:{dead_times[1]}ns,1:{dead_times[0]}ns"
    with Acquisition = Recording.listed(events) {
      expect feynman("{options} --tubes {list} --start {start - acquisition.time_of(first)}ns") == 0
    }

    for tube in 1..=2 {
      from_tube = own.filter(one => acquisition.tube_of(one) == tube)
      if plain_too_close(from_tube, dead_times[tube - 1]) is some(interval) {
        cautions.push(too_close("events of tube {tube}", interval))
      }
    }
  } else {
    timestamps = events.map(one => acquisition.time_of(one))
    with Acquisition = Recording.of(timestamps) {
      expect feynman("{options} --dead-time {dead_times[0]}ns --start {start - timestamps[0]}ns")
        == 0
    }

    if plain_too_close(own, dead_times[0]) is some(interval) {
      cautions.push(too_close("events", interval))
    }
  }

  expect Log.lines == cautions.first_items(1)
}

test "a time is rounded down to whole nanoseconds" {
  options = "--gate 12.5ns --dead-time 0ns --stop 400ns --fit-from 12ns --fit-to 1000ns"
  expect feynman("testdata/off-tick.run {options}") == 1
  expect Stdout.out == expected_output("off-tick.txt")
  expect Log.lines.any(line => line.contains("fewer than three usable"))
}

test "with a start of 0, a left-out tube whose events are all after the run has no line" {
  options = "--gate 250ns --tubes 0-2:50ns --start 0ns --fit-from 250ns --fit-to 1000ns"
  expect feynman("testdata/tubes-outside.run {options}") == 1
  expect Stdout.out == expected_output("tubes-outside.txt")
  expect Log.lines.any(line => line.contains("fewer than three usable"))
}

test "only a tube's intervals inside the stretch count for the caution about close events" {
  expect fit_tubes_in("double-stretch.run", "0-1:8ns,2:20ns", "--start 10s --stop 130s") == 0
  expect Stdout.out == expected_output("double-stretch.txt")
  expect Log.lines == [too_close("events of tube 2", "0")]
}
