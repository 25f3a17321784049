// The options and the files that are refused, with exit code 2 and nothing on standard output.
import ../acquisition { Acquisition }
import ../main { Outcome, any_range, run_command }
import ../recording { Recording }

table Refused              | arguments: Str                                 | message: Str {
  torn_file                | "torn.run --gate 1ns --dead-time 0"            | "whole number of 8-byte timestamps"
  out_of_order             | "out-of-order.run --gate 1ns --dead-time 0"    | "event 4 is earlier than"
  wide_gate                | "small.run --gate 1us --dead-time 0"           | "doesn't span two gates"
  wide_gate_and_pause      | "over.run --gate 2s --dead-time 0"             | "doesn't span two gates"
  zero_gate                | "small.run --gate 0s --dead-time 0"            | "must be at least 1ns"
  negative_dead_time       | "small.run --gate 1ns --dead-time -1ns"        | "can't be negative"
  always_dead              | "small.run --gate 1ns --dead-time 7ns"         | "mean time between events"
  always_dead_and_pause    | "over.run --gate 1us --dead-time 6ms"          | "mean time between events"
  rounded_to_dead          | "longest.run --gate 1ns --dead-time 3074457345618258602ns" | "mean time between events"
  no_detector              | "tubes-small.run --gate 250ns"                 | "--tubes or --dead-time is needed"
  both_detectors           | "tubes-small.run --gate 250ns --tubes 0:0 --dead-time 0" | "--tubes and --dead-time can't both be given"
  list_empty               | "tubes-small.run --gate 250ns --tubes="        | "--tubes has to be a list"
  list_malformed           | "tubes-small.run --gate 250ns --tubes 0:4"     | "--tubes has to be a list"
  list_backward            | "tubes-small.run --gate 250ns --tubes 2-1:0"   | "--tubes has a backward range"
  list_too_high            | "tubes-small.run --gate 250ns --tubes 0-256:0" | "--tubes has a number over 255"
  list_repeated            | "tubes-small.run --gate 250ns --tubes 0-2:100ns,2:100ns" | "--tubes names tube 2 twice"
  tubes_out_of_order       | "tubes-order.run --gate 250ns --tubes 0-1:0"   | "event 6 is earlier than the one before it"
  tubes_with_no_events     | "tubes-small.run --gate 250ns --tubes 5:0"     | "doesn't span two gates"
  tube_always_dead         | "tubes-small.run --gate 250ns --tubes 2:1s,1:440ns,0:439ns" | "the dead time of tube 1 must be less"
  tube_dead_and_left_out   | "tubes-outside.run --gate 250ns --tubes 2:1s,1:440ns,0:439ns" | "the dead time of tube 1 must be less"
  tube_rounded_to_dead     | "tubes-high.run --gate 250ns --tubes 255:54043195528445951ns,128:0" | "the dead time of tube 255 must be less"
  negative_start           | "stretch-small.run --gate 1ns --start -1ns --dead-time 10ns" | "--start"
  negative_stop            | "stretch-small.run --gate 1ns --stop -1ns --dead-time 10ns" | "--stop"
  stop_at_zero             | "stretch-small.run --gate 1ns --stop 0 --dead-time 10ns" | "--stop isn't after the start"
  stop_at_start            | "stretch-small.run --gate 250ns --start 700ns --stop 700ns --dead-time 10ns" | "--stop isn't after the start"
  stop_before_start        | "stretch-small.run --gate 1ns --start 2ns --stop 1ns --dead-time 10ns" | "--stop isn't after the start"
  stretch_too_short        | "stretch-small.run --gate 50ns --start 801ns --stop 900ns --dead-time 10ns" | "doesn't span two gates"
  start_past_the_end       | "stretch-small.run --gate 1ns --start 1s --dead-time 10ns" | "doesn't span two gates"
  stretch_with_no_events   | "stretch-small.run --gate 50ns --start 800ns --stop 900ns --dead-time 10ns" | "too few events"
  stretch_with_one_event   | "stretch-small.run --gate 50ns --start 800ns --stop 1100ns --dead-time 10ns" | "too few events"
  stretch_with_empty_gates | "stretch-small.run --gate 30ns --start 500ns --stop 710ns --dead-time 10ns" | "too few events"
  stretch_out_of_order     | "stretch-order.run --gate 250ns --stop 1000ns --dead-time 10ns" | "event 12 is earlier than the one before it"
  stretch_always_dead      | "stretch-small.run --gate 1ns --start 700ns --stop 720ns --dead-time 10ns" | "mean time between events"
}

test "a bad option, file, list of tubes or stretch is refused with the reason" {
  refused = each(Refused.all)
  ran = run_command("{refused.arguments} {any_range}")
  expect ran.exit_code == 2 and ran.stdout.is_empty()
  expect ran.stderr.any(line => line.contains(refused.message))
}

test "a fitting range can't be backward" {
  ran = run_command("small.run --gate 1ns --dead-time 0 --fit-from 2us --fit-to 1us")
  expect ran.exit_code == 2
    and ran.stderr.any(line => line.contains("--fit-from is above --fit-to"))
}

const too_slow = Outcome {
  exit_code: 2,
  stdout: "",
  stderr: ["feynman: --dead-time must be less than the mean time between events"],
}

test "a dead time of 2,048 ns is refused for a pulser with just that period" {
  options = "--gate 4096ns --dead-time 2048ns --fit-from 4096ns --fit-to 16384ns"
  expect run_command("pulser.run {options}") == too_slow
}

test "a dead time of 2 us is refused for events 2 us apart, though their rate is rounded down" {
  with Acquisition = Recording.of(List.filled_by(11, at => 2000 * at)) {
    expect run_command("empty.run --gate 4us --dead-time 2us {any_range}") == too_slow
  }
}

test "any dead time is refused from the mean time between events up" (more: u8, period: u32) {
  (intervals, mean) = (Int(more) + 2, Int(period) + 1)
  (length, exit_code) = each((mean - 1, 1), (mean, 2), (mean + 1, 2))
  with Acquisition = Recording.of(List.filled_by(intervals + 1, at => mean * at)) {
    ran = run_command("empty.run --gate {mean}ns --dead-time {length}ns {any_range}")
    expect ran.exit_code == exit_code
  }
}
