// Pauses in a run or a stretch, and tubes that fall silent.
import ../acquisition { Acquisition, time_of }
import ../main { fitted, from_2_to_64us, no_fit, run_command, too_few_widths }
import ../recording { Recording, event }

const pause_of = "the run has a pause of"
const past_the_end = "--stop is past the run's end, which leaves a pause of"

// The pauses in stretch-pause.run and tubes-pause.run.
const plain_pause = "{pause_of} 66.581305191 s after event 1000, at 2.138494967 s"
const tubes_pause = "{pause_of} 1097.376599077 s after event 301, at 2.135028699 s"

test "a silence of exactly 200 times the mean isn't a pause" {
  expect run_command("edge.run --dead-time 0 {from_2_to_64us}") == fitted("edge.txt")
}

test "a run with a pause has no decay constant" {
  expect run_command("over.run --dead-time 0 {from_2_to_64us}")
    == no_fit("over.txt", "{pause_of} 1.057355035 s after event 400, at 1.057355034 s")
}

test "the earlier of two equal pauses is named, ahead of a range with too few widths" {
  expect run_command("twice.run --gate 1ms --dead-time 0 --fit-from 1ms --fit-to 1ms")
    == no_fit("twice.txt", "{pause_of} 3296.439245001 s after event 160, at 2.095638327 s")
}

test "a pause is found wherever it falls, and a nanosecond less isn't one" (clock: u32) {
  set_time_limit(120s)

  // The first and last places, and those around the end of each window.
  (after, time) = each(
    (1, "0"),
    (2, "0.000081"),
    (5000, "0.404919"),
    (8191, "0.66339"),
    (8192, "0.663471"),
    (8193, "0.663552"),
    (16_384, "1.327023"),
    (16_400, "1.328319"),
  )
  extra = each(0, 1)

  // The other 16,399 silences are 81 us each. One of 16.399 ms makes the mean 1 / 200 of that.
  timestamps = List.filled_by(16_401, at => {
    clock + 81_000 * at + if at < after { 0 } else { 16_399_000 + extra - 81_000 }
  })

  reason = if extra == 0 {
    "the fitting range has no significant excess variance"
  } else {
    "{pause_of} 0.016399001 s after event {after}, at {time} s"
  }

  with Acquisition = Recording.of(timestamps) {
    ran = run_command("empty.run --gate 1ms --dead-time 0 --fit-from 1ms --fit-to 1s")
    expect ran.is_no_fit(reason)
  }
}

test "a pause in a stretch is placed in the whole run" {
  options = "--gate 100ms --dead-time 0 --fit-from 100ms --fit-to 1s"
  expect run_command("stretch-pause.run {options} --start 1s")
    == no_fit("stretch-across-pause.txt", plain_pause)
}

test "a stretch that stops where a pause begins has a decay constant" {
  expect run_command("stretch-pause.run --dead-time 0 {from_2_to_64us} --stop 2.138494967s")
    == fitted("stretch-before-pause.txt")
}

test "a stretch that starts where a pause ends has a decay constant" {
  expect run_command("stretch-pause.run --dead-time 0 {from_2_to_64us} --start 68.719800158s")
    == fitted("stretch-after-pause.txt")
}

test "a stretch that starts or stops well inside a pause has no decay constant" {
  stretch = each("--stop 4s", "--start 67s", "--start 2.138494967s")
  ran = run_command("stretch-pause.run --dead-time 0 {from_2_to_64us} {stretch}")
  expect ran.is_no_fit(plain_pause)
}

test "only the part of a pause that's in the stretch is judged" {
  stretch = each("--stop 2.2s", "--start 68.7s", "--start 68.7s --stop 70.9s")
  ran = run_command("stretch-pause.run --dead-time 0 {from_2_to_64us} {stretch}")
  expect ran.exit_code == 0 and ran.stderr.is_empty()
}

test "a stop may be 200 mean silences past the run's end, and no more" {
  (detector, extra) = (each("--dead-time 0", "--tubes 0:0"), each(0, 1))
  reason = if extra == 0 {
    Text(too_few_widths)
  } else {
    "{past_the_end} 0.200000001 s after event 1001, at 0.8 s"
  }

  // The events span 0.8 s. With 0.2 s more, the mean silence is 1 ms.
  with Acquisition = Recording.of(List.filled_by(1001, at => 77 + 800_000 * at)) {
    ran = run_command("empty.run {detector} {from_2_to_64us} --stop {1_000_000_000 + extra}ns")
    expect ran.is_no_fit(reason) and ran.stdout.starts_with("1001 events in 1")
  }
}

test "a stop far past the run's end is a pause, and brings no gate wider than the run" {
  options = "--gate 1ms --dead-time 0ns --fit-from 1ms --fit-to 4ms"
  reason = "{past_the_end} 0.041660544 s after event 256, at 0.008339456 s"
  expect run_command("pulser-pairs.run {options} --stop 0.05s")
    == no_fit("pulser-pairs-late-stop.txt", reason)
}

test "with tubes, a pause is numbered among all the file's events" {
  expect run_command("tubes-pause.run --gate 1ms --tubes 0-1:0 --fit-from 1ms --fit-to 100ms")
    == no_fit("tubes-pause.txt", tubes_pause)
}

test "a pause in a stretch of tubes is numbered in the file, and timed from the first named event" {
  ran = run_command("tubes-pause.run --tubes 0-1:0 {from_2_to_64us} --start 10ms")
  expect ran.is_no_fit(tubes_pause)
}

test "a stretch of tubes that starts or stops inside a pause is refused for that, and not a tube" {
  stretch = each("--stop 100s", "--start 1000s")
  ran = run_command("tubes-pause.run --tubes 0-1:0 {from_2_to_64us} {stretch}")
  expect ran.is_no_fit(tubes_pause)
}

test "a stretch of tubes that starts inside a pause names all of it, and the event before it" {
  options = "--gate 100ms --tubes 0-1:0 --fit-from 100ms --fit-to 1s"
  expect run_command("tubes-ends.run {options} --start 31s")
    == no_fit("tubes-ends.txt", "{pause_of} 32.222694944 s after event 201, at 2.132788271 s")
}

test "the lowest tube that falls silent is named, ahead of a range with too few widths" {
  widest = each("64us", "2us")
  expect run_command("tubes-trip.run --gate 2us --tubes 0-2:0,4:0 --fit-from 2us --fit-to {widest}")
    == no_fit("tubes-trip.txt", "tube 2 is silent for 51.544600063 s")
}

test "tubes that fall silent can be left out" {
  expect run_command("tubes-trip.run --tubes 0-1:0 {from_2_to_64us}")
    == fitted("tubes-trip-left-out.txt")
}

test "a tube that falls silent outside the stretch does no harm" {
  expect run_command("stretch-trip.run --tubes 0-2:0 {from_2_to_64us} --start 5s --stop 65s")
    == fitted("stretch-trip.txt")
}

test "a tube's silence is found wherever it falls, and a nanosecond less is allowed" (clock: u32) {
  // Tube 9 spans 4 s, and tube 7 has 401 events. So the limit on its silences is 2 s.
  before = each(0, 1, 200, 400, 401)
  extra = each(0, 1)
  steady = List.filled_by(1001, at => event(9, clock + 4_000_000 * at))
  tripped = List.filled_by(401, at => {
    shift = if at < before { 0 } else { 1_996_000_000 + extra }
    event(
      7,
      clock + 4_000_000 * (at + 1) + shift + if before == 401 { 396_000_000 - extra } else { 0 },
    )
  })

  // The run's ends are the named tubes', and not this one's.
  left_out = [event(3, 0), event(3, clock + 9_000_000_000)]
  events = (steady + tripped + left_out).sorted_by(one => time_of(one))
  reason = if extra == 0 { too_few_widths } else { "tube 7 is silent for 2.000000001 s" }
  with Acquisition = Recording.listed(events) {
    ran = run_command("empty.run --gate 1ms --tubes 7:0,9:0 --fit-from 1ms --fit-to 1ms")
    expect ran.is_no_fit(reason)
  }
}
