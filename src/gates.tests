fn listed(gates: [Gate]) -> List<(Int, Int)> { gates.map(gate => (gate.index, gate.count)) }

expect count([], 10).is_empty() and doubled([]).is_empty()

test "an event on a boundary is in the later gate" {
  expect listed(count([0, 9, 10, 10, 19, 20, 50], 10)) == [(0, 2), (1, 3), (2, 1), (5, 1)]
}

test "doubling adds adjacent pairs" {
  expect listed(doubled(count([0, 9, 10, 10, 19, 20, 50], 10))) == [(0, 5), (1, 1), (2, 1)]
}

test "the latest possible time has a gate" {
  latest = Int.max_value()
  expect listed(doubled(count([0, latest], 1))) == [(0, 1), (latest / 2, 1)]
}

test "doubling agrees with counting at twice the width" (ticks: List<u8>, width: u8) {
  times = ticks.sorted().map(tick => Time(tick))
  expect doubled(count(times, Int(width) + 1)) == count(times, 2 * (Int(width) + 1))
}
