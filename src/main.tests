import system { FakeEnv, FakeLog, FakeStdout }

with Env = FakeEnv.new(), Log = FakeLog.new(), Stdout, Console = FakeStdout.new()

fn feynman(arguments: Str) -> u8 {
  Env.arguments = arguments.words().map(word => Text(word))
  main()
}

test "the curve is printed" {
  expect feynman("testdata/small.run --gate 10ns") == 0
  expect Stdout.out == """
    10 events in 0.000000055 s, at 163636364 per s

    width/us  gates  events          Y
        0.01      5       8  -0.187500
        0.02      2       6   1.666667

    """
}

table Refused  | arguments: Str                         | message: Str {
  torn         | "testdata/torn.run --gate 1ns"         | "whole number of 8-byte timestamps"
  out_of_order | "testdata/out-of-order.run --gate 1ns" | "event 4 is earlier than the one before it"
  wide_gate    | "testdata/small.run --gate 1us"        | "doesn't span two gates"
  zero_gate    | "testdata/small.run --gate 0s"         | "must be at least 1ns"
}

test "bad input is refused with the reason" {
  refused = each(Refused.all)
  expect feynman(refused.arguments) == 2 and Stdout.out.is_empty()
  expect Log.lines.any(line => line.contains(refused.message))
}
