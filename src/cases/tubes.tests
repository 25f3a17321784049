// Detectors of several tubes: their lines, their dead times and those that are left out.
import ../acquisition { Acquisition, time_of }
import ../main { any_range, fitted, may_be_biased, no_fit, run_command, too_few_widths }
import ../recording { Recording, event }

const from_1_to_64us = "--gate 1us --fit-from 1us --fit-to 64us"
const from_250ns_to_1us = "--gate 250ns --fit-from 250ns --fit-to 1us"

test "each tube that's named or in the file has a line, even without a decay constant" {
  expect run_command("tubes-small.run --tubes 1-2:100ns,5:0,0:300ns {from_250ns_to_1us}")
    == no_fit("tubes-small.txt", too_few_widths)
}

test "two of a tube's events at the same time are an interval of 0" {
  with Acquisition = Recording.listed([event(200, 5), event(200, 5), event(200, 9)]) {
    ran = run_command("empty.run --gate 1ns --tubes 200:0 {any_range}")
    expect ran.exit_code == 1
    expect ran.stdout.contains("Tube 200: 3 events, dead for 0.000%, shortest interval 0 us\n")
  }
}

test "four tubes are fitted from twice the longest dead time, which alone brings no caution" {
  expect run_command("tubes-four.run --tubes 0-2:40ns,3:0.6us {from_1_to_64us}")
    == fitted("tubes-four.txt")
}

test "a long dead time in one of only two tubes weighs enough for a caution" {
  expect run_command("tubes-four.run --tubes 0:40ns,3:0.6us {from_1_to_64us}")
    == fitted("tubes-two-of-four.txt", [may_be_biased])
}

test "the longest named dead time limits the widths, even if its tube has no events" {
  ran = run_command("tubes-four.run --tubes 0-3:0,7:1001ns {from_1_to_64us}")
  expect ran.exit_code == 0 and ran.stderr.is_empty()
  expect ran.stdout.contains("Fitted to 5 widths, from 4 to 64 us")
}

const four_run: [u8] = embed "../../testdata/tubes-four.run"

fn without_left_out(output: Str) -> List<Str> {
  output.lines().filter(line => not line.ends_with(" events, left out"))
}

test "a tube that's left out changes only its own line" (added: List<(u8, u32)>) {
  // The added events are before, among and after the file's, which are moved 1 s later.
  own = four_run.chunks(8).map(bytes => (bytes.le64(0) else panic("it's whole")) + 1_000_000_000)
  others = added
    .filter(pair => pair.0 != 0 and pair.0 != 3)
    .map(((tube, time)) => event(tube, 40 * Int(time)))
  before = fitted("tubes-two-of-four.txt", [may_be_biased])
  with Acquisition = Recording.listed((own + others).sorted_by(one => time_of(one))) {
    ran = run_command("empty.run --tubes 0:40ns,3:0.6us {from_1_to_64us}")
    expect ran.exit_code == 0 and ran.stderr == before.stderr
    expect without_left_out(ran.stdout) == without_left_out(before.stdout)
  }
}

test "with --start or --stop, a tube that's left out is counted only inside the stretch" {
  // Tube 9's events are 100 ns before the run, 500 ns into it and 500 ns after it.
  (stretch, events) = each(
    ("", 3),
    ("--start 0", 1),
    ("--stop 2000ns", 1),
    ("--stop 2500ns", 2),
    ("--start 501ns", 0),
  )
  ran = run_command("tubes-small.run --gate 250ns --tubes 0-2:0 {any_range} {stretch}")
  expect ran.exit_code == 1 and ran.stdout.contains("Tube 9") == (events > 0)
  expect events == 0 or ran.stdout.contains("Tube 9: {events} events, left out")
}

test "with a start of 0, a left-out tube whose events are all after the run has no line" {
  expect run_command("tubes-outside.run --tubes 0-2:50ns --start 0ns {from_250ns_to_1us}")
    == no_fit("tubes-outside.txt", too_few_widths)
}
