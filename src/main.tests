import random
import system { FakeEnv, FakeLog, FakeStdout }
import ./acquisition { Acquisition, Event, Timestamp }
import ./recording { Recording, event }

with Env = FakeEnv.new(), Log = FakeLog.new(), Stdout, Console = FakeStdout.new()

pub const any_range = "--fit-from 1ns --fit-to 1s"

pub data Outcome { exit_code: u8, stdout: Text, stderr: List<Text> }

// Runs the program on a command line that begins with the name of a file in testdata/.
pub fn run_command(line: Str) -> Outcome {
  with Env = FakeEnv.new(), Log = FakeLog.new(), Stdout, Console = FakeStdout.new() {
    Env.arguments = "testdata/{line}".words().map(word => Text(word))
    exit_code = main()
    Outcome { exit_code, stdout: Stdout.out.utf8_lossy(), stderr: Log.lines }
  }
}

fn feynman(arguments: Str) -> u8 {
  Env.arguments = arguments.words().map(word => Text(word))
  main()
}

test "the curve is printed even if it can't be fitted" {
  expect feynman("testdata/small.run --gate 10ns --dead-time 0 {any_range}") == 1
  expect Log.lines.any(line => line.contains("fewer than three usable gate widths"))
  expect Stdout.out == """
    10 events in 0.000000055 s, at 163636364 per s
    The detector was dead for 0.000% of the time

    width/us  gates  events  Y_measured  Y_corrected  error  Y_fitted
        0.01      5       8   -0.187500    -0.187500      -         -
        0.02      2       6    1.666667     1.666667      -         -

    """
}

test "with dead time, the measured and the corrected excess each have their own column" {
  // These are from README.md's formula, with p = 2 ns * 9 / 55 ns.
  expect feynman("testdata/small.run --gate 10ns --dead-time 2ns {any_range}") == 1
  expect Stdout.out == """
    10 events in 0.000000055 s, at 163636364 per s
    The detector was dead for 32.727% of the time

    width/us  gates  events  Y_measured  Y_corrected  error  Y_fitted
        0.01      5       8   -0.187500     1.049562      -         -
        0.02      2       6    1.666667     7.206110      -         -

    """
}

const expected = embed "../testdata/expected/"

fn expected_output(name: Str) -> Text {
  (_, bytes) = expected.first_where(file => file.0 == name) else panic("there's no such file")
  bytes.utf8_lossy()
}

pub const too_few_widths = "the fitting range has fewer than three usable gate widths"
pub const unsteady = "the count rate isn't steady, so take a shorter stretch or end the range lower"

// The outcome of a fit, given a file in testdata/expected/ and the words of each caution.
pub fn fitted(name: Str, cautions: [Text] = []) -> Outcome {
  stderr = cautions.map(words => "feynman: caution: {words}")
  Outcome { exit_code: 0, stdout: expected_output(name), stderr }
}

pub fn no_fit(name: Str, reason: Str) -> Outcome {
  stderr: List<Text> = ["feynman: no decay constant: {reason}"]
  Outcome { exit_code: 1, stdout: expected_output(name), stderr }
}

// Whether there's no decay constant for this reason, whatever the curve.
pub fn Outcome.is_no_fit(self, reason: Str) -> Bool {
  @exit_code == 1
    and @stderr == ["feynman: no decay constant: {reason}"]
    and not @stdout.contains("alpha")
}

// Analyzes a run with no dead time, and fits from its base gate.
fn fit_between(run: Str, from: Str, to: Str) -> u8 {
  feynman("testdata/{run} --gate {from} --dead-time 0 --fit-from {from} --fit-to {to}")
}

test "a silence of exactly 200 times the mean isn't a pause" {
  expect fit_between("edge.run", "2000ns", "64000ns") == 0 and Log.lines.is_empty()
  expect Stdout.out == expected_output("edge.txt")
}

const paused = "feynman: no decay constant: the run has a pause of "

test "a run with a pause has no decay constant" {
  expect fit_between("over.run", "2000ns", "64000ns") == 1
  expect Stdout.out == expected_output("over.txt")
  expect Log.lines == [paused + "1.057355035 s after event 400, at 1.057355034 s"]
}

test "the earlier of two equal pauses is named, ahead of a range with too few widths" {
  expect fit_between("twice.run", "1ms", "1ms") == 1
  expect Stdout.out == expected_output("twice.txt")
  expect Log.lines == [paused + "3296.439245001 s after event 160, at 2.095638327 s"]
}

test "a pause is found wherever it falls, and a nanosecond less isn't one" (clock: u32) {
  set_time_limit(120s)

  // The first and last places, and those around the end of each window.
  (after, time) = each(
    (1, "0"),
    (2, "0.000081"),
    (5000, "0.404919"),
    (8191, "0.66339"),
    (8192, "0.663471"),
    (8193, "0.663552"),
    (16_384, "1.327023"),
    (16_400, "1.328319"),
  )
  extra = each(0, 1)

  // The other 16,399 silences are 81 us each. One of 16.399 ms makes the mean 1 / 200 of that.
  timestamps = List.filled_by(16_401, at => {
    Timestamp(clock + 81_000 * at + if at < after { 0 } else { 16_399_000 + extra - 81_000 })
  })

  with Acquisition = Recording.of(timestamps) { expect fit_between("empty.run", "1ms", "1s") == 1 }
  reason = if extra == 0 {
    "the fitting range has no significant excess variance"
  } else {
    "the run has a pause of 0.016399001 s after event {after}, at {time} s"
  }

  expect Log.lines == ["feynman: no decay constant: " + reason]
}

const caution = "feynman: caution: the dead time is over 1% of 1 / alpha, "
  + "so alpha may be high and Y_infinity low by more than their errors"

// Analyzes sparse.run, whose 1 / alpha is about 4.13 us.
fn fit_with_dead_time(length: Str) -> u8 {
  feynman("testdata/sparse.run --gate 2560ns --dead-time {length} --fit-from 2560ns --fit-to 100us")
}

fn too_close(events: Str, interval: Str) -> Text {
  "feynman: caution: two {events} are {interval} us apart, which is under half the dead time"
}

test "a long dead time gets a caution, and the same output" {
  expect fit_with_dead_time("50ns") == 0 and Log.lines == [caution, too_close("events", "0.012")]
  expect Stdout.out == expected_output("sparse-dead-50ns.txt")
}

test "the caution starts between 0.99% and 1.01% of 1 / alpha" {
  close = too_close("events", "0.012")
  expect fit_with_dead_time("41ns") == 0 and Log.lines == [close]
  expect fit_with_dead_time("42ns") == 0 and Log.lines == [close, caution, close]
}

test "events that are under half the dead time apart get a second caution, and the same output" {
  options = "--gate 2000ns --dead-time 100ns --fit-from 2000ns --fit-to 64000ns"
  expect feynman("testdata/close.run {options}") == 0
  expect Log.lines == [caution, too_close("events", "0.001")]
  expect Stdout.out == expected_output("close.txt")
}

test "there's no caution without a decay constant" {
  // The fit is made, and then refused for too few chains.
  expect feynman("testdata/few.run --gate 2us --dead-time 100ns --fit-from 2us --fit-to 64us") == 1
  expect Log.lines.size == 1 and Log.lines[0].contains("too few chains")
}

test "there's no caution if the decay constant was lost" {
  Stdout.write_unbuffered.answer_next(:failed(:full))
  expect fit_with_dead_time("50ns") == 3
  expect Log.lines.size == 1 and Log.lines[0].contains("output was lost")
}

test "lost output has its own exit code, with or without a fit" {
  Stdout.write_unbuffered.answer_next(:failed(:full))
  expect fit_between("sparse.run", "10ns", each("6us", "100us")) == 3
  expect Log.lines.any(line => line.contains("output was lost"))
}

// Analyzes the named tubes, and fits from the base gate.
fn fit_tubes(run: Str, list: Str, from: Str, to: Str) -> u8 {
  feynman("testdata/{run} --gate {from} --tubes {list} --fit-from {from} --fit-to {to}")
}

test "each tube that's named or in the file has a line, even without a decay constant" {
  expect fit_tubes("tubes-small.run", "1-2:100ns,5:0,0:300ns", "250ns", "1000ns") == 1
  expect Stdout.out == expected_output("tubes-small.txt")
  expect Log.lines.any(line => line.contains("fewer than three usable"))
}

test "four tubes are fitted from twice the longest dead time, which alone brings no caution" {
  expect fit_tubes("tubes-four.run", "0-2:40ns,3:0.6us", "1000ns", "64000ns") == 0
  expect Stdout.out == expected_output("tubes-four.txt") and Log.lines.is_empty()
}

test "with two of the four, that dead time weighs enough for a caution" {
  expect fit_tubes("tubes-four.run", "0:40ns,3:0.6us", "1000ns", "64000ns") == 0
  expect Stdout.out == expected_output("tubes-two-of-four.txt") and Log.lines == [caution]
}

test "the longest named dead time limits the widths, even if its tube has no events" {
  expect fit_tubes("tubes-four.run", "0-3:0,7:1001ns", "1000ns", "64000ns") == 0
  expect Stdout.out.contains("Fitted to 5 widths, from 4 to 64 us") and Log.lines.is_empty()
}

test "the lowest tube with events under half its own dead time apart is named" {
  // Tube 0's closest are exactly half of its dead time apart, and tube 2's are at the same time
  // too.
  expect fit_tubes("double.run", "0:96ns,1-2:20ns", "2000ns", "64000ns") == 0
  expect Log.lines == [too_close("events of tube 1", "0")]
  expect Stdout.out == expected_output("double.txt")
}

test "a pause is numbered among all the file's events" {
  expect fit_tubes("tubes-pause.run", "0-1:0", "1000000ns", "100000000ns") == 1
  expect Stdout.out == expected_output("tubes-pause.txt")
  expect Log.lines == [paused + "1097.376599077 s after event 301, at 2.135028699 s"]
}

test "two of a tube's events at the same time are an interval of 0" {
  with Acquisition = Recording.listed([event(200, 5), event(200, 5), event(200, 9)]) {
    expect fit_tubes("empty.run", "200:0", "1ns", "1s") == 1
  }

  expect Stdout.out.contains("Tube 200: 3 events, dead for 0.000%, shortest interval 0 us\n")
}

const four_run: [u8] = embed "../testdata/tubes-four.run"

fn without_left_out(output: Str) -> List<Str> {
  output.lines().filter(line => not line.ends_with(" events, left out"))
}

test "a tube that's left out changes only its own line" (added: List<(u8, u32)>) {
  // The added events are before, among and after the file's, which are moved 1 s later.
  own = four_run.chunks(8).map(bytes => (bytes.le64(0) else panic("it's whole")) + 1_000_000_000)
  others = added
    .filter(pair => pair.0 != 0 and pair.0 != 3)
    .map(((tube, time)) => event(tube, 40 * Int(time)))
  events = (own + others).sorted_by(one => acquisition.time_of(one))
  with Acquisition = Recording.listed(events) {
    expect fit_tubes("empty.run", "0:40ns,3:0.6us", "1000ns", "64000ns") == 0
  }

  expect without_left_out(Stdout.out.utf8_lossy())
    == without_left_out(expected_output("tubes-two-of-four.txt"))
  expect Log.lines == [caution]
}

test "the lowest tube that falls silent is named, ahead of a range with too few widths" {
  expect fit_tubes("tubes-trip.run", "0-2:0,4:0", "2000ns", each("64000ns", "2000ns")) == 1
  expect Stdout.out == expected_output("tubes-trip.txt")
  expect Log.lines == ["feynman: no decay constant: tube 2 is silent for 51.544600063 s"]
}

test "tubes that fall silent can be left out" {
  expect fit_tubes("tubes-trip.run", "0-1:0", "2000ns", "64000ns") == 0 and Log.lines.is_empty()
  expect Stdout.out == expected_output("tubes-trip-left-out.txt")
}

test "a tube's silence is found wherever it falls, and a nanosecond less is allowed" (clock: u32) {
  // Tube 9 spans 4 s, and tube 7 has 401 events. So the limit on its silences is 2 s.
  before = each(0, 1, 200, 400, 401)
  extra = each(0, 1)
  steady = List.filled_by(1001, at => event(9, clock + 4_000_000 * at))
  tripped = List.filled_by(401, at => {
    shift = if at < before { 0 } else { 1_996_000_000 + extra }
    event(
      7,
      clock + 4_000_000 * (at + 1) + shift + if before == 401 { 396_000_000 - extra } else { 0 },
    )
  })

  // The run's ends are the named tubes', and not this one's.
  left_out = [event(3, 0), event(3, clock + 9_000_000_000)]
  events = (steady + tripped + left_out).sorted_by(one => acquisition.time_of(one))
  with Acquisition = Recording.listed(events) {
    expect fit_tubes("empty.run", "7:0,9:0", "1ms", "1ms") == 1
  }

  reason = if extra == 0 {
    "the fitting range has fewer than three usable gate widths"
  } else {
    "tube 7 is silent for 2.000000001 s"
  }

  expect Log.lines == ["feynman: no decay constant: " + reason]
}

// Analyzes a stretch with no dead time, and fits from 2 to 64 us.
fn fit_stretch(run: Str, stretch: Str) -> u8 {
  feynman("testdata/{run} --gate 2us --dead-time 0 --fit-from 2us --fit-to 64us {stretch}")
}

test "gates begin at the start, and an event at the stop is in the summary but in no gate" {
  options = "--gate 250ns --dead-time 10ns --fit-from 250ns --fit-to 1000ns"
  expect feynman("testdata/stretch-small.run {options} --start 200ns --stop 1200ns") == 1
  expect Stdout.out == expected_output("stretch-small.txt")
  expect Log.lines.any(line => line.contains("fewer than three usable"))
}

test "a pause in a stretch is placed in the whole run" {
  options = "--gate 100ms --dead-time 0 --fit-from 100ms --fit-to 1s"
  expect feynman("testdata/stretch-pause.run {options} --start 1s") == 1
  expect Stdout.out == expected_output("stretch-across-pause.txt")
  expect Log.lines == [paused + "66.581305191 s after event 1000, at 2.138494967 s"]
}

test "a stretch that stops at a pause has a decay constant" {
  expect fit_stretch("stretch-pause.run", "--stop 2.138494967s") == 0 and Log.lines.is_empty()
  expect Stdout.out == expected_output("stretch-before-pause.txt")
}

test "so has one that starts after it" {
  expect fit_stretch("stretch-pause.run", "--start 68.719800158s") == 0 and Log.lines.is_empty()
  expect Stdout.out == expected_output("stretch-after-pause.txt")
}

fn fit_tubes_in(run: Str, list: Str, stretch: Str) -> u8 {
  feynman("testdata/{run} --gate 2us --tubes {list} --fit-from 2us --fit-to 64us {stretch}")
}

test "a tube that falls silent outside the stretch does no harm" {
  expect fit_tubes_in("stretch-trip.run", "0-2:0", "--start 5s --stop 65s") == 0
  expect Stdout.out == expected_output("stretch-trip.txt") and Log.lines.is_empty()
}

test "a pause in a stretch of tubes is numbered in the file, and timed from the first named event" {
  expect fit_tubes_in("tubes-pause.run", "0-1:0", "--start 10ms") == 1
  expect Log.lines == [paused + "1097.376599077 s after event 301, at 2.135028699 s"]
}

test "with either option, a tube that's left out is counted only inside the stretch" {
  // Tube 9's events are 100 ns before the run, 500 ns into it and 500 ns after it.
  (stretch, events) = each(
    ("", 3),
    ("--start 0", 1),
    ("--stop 2000ns", 1),
    ("--stop 2500ns", 2),
    ("--start 501ns", 0),
  )
  expect feynman("testdata/tubes-small.run --gate 250ns --tubes 0-2:0 {any_range} {stretch}") == 1
  expect events == 0 or Stdout.out.contains("Tube 9: {events} events, left out")
  expect Stdout.out.contains("Tube 9") == (events > 0)
}

test "a stretch that starts or stops well inside a pause has no decay constant" {
  stretch = each("--stop 4s", "--start 67s", "--start 2.138494967s")
  expect fit_stretch("stretch-pause.run", stretch) == 1 and not Stdout.out.contains("alpha")
  expect Log.lines == [paused + "66.581305191 s after event 1000, at 2.138494967 s"]
}

test "with tubes too, that's a pause, and not a tube that falls silent" {
  expect fit_tubes_in("tubes-pause.run", "0-1:0", each("--stop 100s", "--start 1000s")) == 1
  expect Log.lines == [paused + "1097.376599077 s after event 301, at 2.135028699 s"]
}

test "only the part of a pause that's in the stretch is judged" {
  stretch = each("--stop 2.2s", "--start 68.7s", "--start 68.7s --stop 70.9s")
  expect fit_stretch("stretch-pause.run", stretch) == 0 and Log.lines.is_empty()
}

test "a stop may be 200 mean silences past the run's end, and no more" {
  // The events span 0.8 s. With 0.2 s more, the mean silence is 1 ms.
  events = List.filled_by(1001, at => event(0, 77 + 800_000 * at))
  (has_tubes, extra) = (each(false, true), each(0, 1))
  stop = "--stop {1_000_000_000 + extra}ns"
  if has_tubes {
    with Acquisition = Recording.listed(events) {
      expect fit_tubes_in("empty.run", "0:0", stop) == 1
    }
  } else {
    timestamps = events.map(one => acquisition.time_of(one))
    with Acquisition = Recording.of(timestamps) { expect fit_stretch("empty.run", stop) == 1 }
  }

  reason = if extra == 0 {
    "the fitting range has fewer than three usable gate widths"
  } else {
    "--stop is past the run's end, which leaves a pause of 0.200000001 s after event 1001, at 0.8 s"
  }

  expect Stdout.out.starts_with("1001 events in 1")
    and Log.lines == ["feynman: no decay constant: " + reason]
}

type Nanoseconds = Int where 0 <= it <= 20

// Pairs of events 4 us apart on average, each pair at least 50 us after the last, on tubes 0 to 2.
// No two are closer than 20 ns.
fn spaced_events() -> List<Event> {
  var rng = random.new(1), events = List<Event>(), time = 0
  for at in 0..2000 {
    (least, mean) = if at % 2 == 0 { (50_000, 50e6) } else { (20, 4000.0) }
    time += least + ((-mean * (1.0 - rng.float()).ln()).to_int() else panic("it's under a day"))
    events.push(event(u8(rng.below(3)), time))
  }

  events
}

// Returns the shortest interval among these events, if it's under half the dead time.
fn plain_too_close(events: [Event], dead_time: Int) -> Text? {
  times = events.map(one => acquisition.time_of(one))
  shortest = try List.filled_by(times.size - 1, at => times[at + 1] - times[at]).min()
  if F64(shortest) < F64(dead_time) / 2.0 { "{F64(shortest) / 1000.0}" } else { none }
}

test "any events under half their dead time apart get a caution, if they're in the stretch" (
  echoes: [(u16, Nanoseconds); 4],
  dead_times: [Nanoseconds; 2],
  has_tubes: Bool,
) {
  set_time_limit(120s)

  // Some events are repeated a little later. The stretch is from the 200th of the rest on.
  spaced = spaced_events()
  repeats = echoes.map(((place, delay)) => spaced[97 * Int(place) % 2000] + u64(delay))
  events = (spaced + repeats).sorted_by(one => acquisition.time_of(one))
  start = acquisition.time_of(spaced[199])
  own = events.filter(one => acquisition.time_of(one) >= start)
  options = "--gate 2us --fit-from 2us --fit-to 64us testdata/empty.run"

  var cautions = List<Text>()
  if has_tubes {
    // Tube 0 is left out.
    first = try events.first_where(one => acquisition.tube_of(one) != 0)
    list = "2:{dead_times[1]}ns,1:{dead_times[0]}ns"
    with Acquisition = Recording.listed(events) {
      expect feynman("{options} --tubes {list} --start {start - acquisition.time_of(first)}ns") == 0
    }

    for tube in 1..=2 {
      from_tube = own.filter(one => acquisition.tube_of(one) == tube)
      if plain_too_close(from_tube, dead_times[tube - 1]) is some(interval) {
        cautions.push(too_close("events of tube {tube}", interval))
      }
    }
  } else {
    timestamps = events.map(one => acquisition.time_of(one))
    with Acquisition = Recording.of(timestamps) {
      expect feynman("{options} --dead-time {dead_times[0]}ns --start {start - timestamps[0]}ns")
        == 0
    }

    if plain_too_close(own, dead_times[0]) is some(interval) {
      cautions.push(too_close("events", interval))
    }
  }

  expect Log.lines == cautions.first_items(1)
}

test "a time is rounded down to whole nanoseconds" {
  options = "--gate 12.5ns --dead-time 0ns --stop 400ns --fit-from 12ns --fit-to 1000ns"
  expect feynman("testdata/off-tick.run {options}") == 1
  expect Stdout.out == expected_output("off-tick.txt")
  expect Log.lines.any(line => line.contains("fewer than three usable"))
}

test "with a start of 0, a left-out tube whose events are all after the run has no line" {
  options = "--gate 250ns --tubes 0-2:50ns --start 0ns --fit-from 250ns --fit-to 1000ns"
  expect feynman("testdata/tubes-outside.run {options}") == 1
  expect Stdout.out == expected_output("tubes-outside.txt")
  expect Log.lines.any(line => line.contains("fewer than three usable"))
}

test "a stop far past the run's end is a pause, and brings no gate wider than the run" {
  options = "--gate 1000000ns --dead-time 0ns --fit-from 1000000ns --fit-to 4000000ns"
  expect feynman("testdata/pulser-pairs.run {options} --stop 0.05s") == 1
  expect Stdout.out == expected_output("pulser-pairs-late-stop.txt")
  expect Log.lines == [
    "feynman: no decay constant: --stop is past the run's end, "
      + "which leaves a pause of 0.041660544 s after event 256, at 0.008339456 s",
  ]
}

test "a stretch of tubes that starts inside a pause names all of it, and the event before it" {
  options = "--gate 100000000ns --tubes 0-1:0 --fit-from 100000000ns --fit-to 1000000000ns"
  expect feynman("testdata/tubes-ends.run {options} --start 31s") == 1
  expect Stdout.out == expected_output("tubes-ends.txt")
  expect Log.lines == [paused + "32.222694944 s after event 201, at 2.132788271 s"]
}

test "only a tube's intervals inside the stretch count for the caution about close events" {
  expect fit_tubes_in("double-stretch.run", "0-1:8ns,2:20ns", "--start 10s --stop 130s") == 0
  expect Stdout.out == expected_output("double-stretch.txt")
  expect Log.lines == [too_close("events of tube 2", "0")]
}
