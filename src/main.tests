import system { FakeEnv, FakeLog, FakeStdout }

with Env = FakeEnv.new(), Log = FakeLog.new(), Stdout, Console = FakeStdout.new()

const any_range = "--fit-from 1ns --fit-to 1s"

fn feynman(arguments: Str) -> u8 {
  Env.arguments = arguments.words().map(word => Text(word))
  main()
}

test "the curve is printed even if it can't be fitted" {
  expect feynman("testdata/small.run --gate 10ns --dead-time 0 {any_range}") == 1
  expect Log.lines.any(line => line.contains("fewer than three usable gate widths"))
  expect Stdout.out == """
    10 events in 0.000000055 s, at 163636364 per s
    The detector was dead for 0.000% of the time

    width/us  gates  events  Y_measured  Y_corrected  error  Y_fitted
        0.01      5       8   -0.187500    -0.187500      -         -
        0.02      2       6    1.666667     1.666667      -         -

    """
}

table Refused   | arguments: Str                              | message: Str {
  torn          | "torn.run --gate 1ns --dead-time 0"         | "whole number of 8-byte timestamps"
  out_of_order  | "out-of-order.run --gate 1ns --dead-time 0" | "event 4 is earlier than"
  wide_gate     | "small.run --gate 1us --dead-time 0"        | "doesn't span two gates"
  zero_gate     | "small.run --gate 0s --dead-time 0"         | "must be at least 1ns"
  negative_dead | "small.run --gate 1ns --dead-time -1ns"     | "can't be negative"
  always_dead   | "small.run --gate 1ns --dead-time 7ns"      | "mean time between events"
}

test "bad input is refused with the reason" {
  refused = each(Refused.all)
  expect feynman("testdata/{refused.arguments} {any_range}") == 2 and Stdout.out.is_empty()
  expect Log.lines.any(line => line.contains(refused.message))
}

test "a fitting range can't be backward" {
  expect feynman("testdata/small.run --gate 1ns --dead-time 0 --fit-from 2us --fit-to 1us") == 2
  expect Log.lines.any(line => line.contains("--fit-from is above --fit-to"))
}
