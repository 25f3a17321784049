import ./assembly { Assembly }

fn curve_of(times: [gates.Time], base: Width) -> List<Point> {
  var ladder = Ladder(base, times.last() else 0)
  ladder.add(times)
  points(ladder, DeadTime.at_rate(0, 1.0) else panic("it's never dead"))
}

test "the excess is as worked out by hand" {
  [narrow, wide] = curve_of([0, 9, 10, 10, 10, 39, 40, 49, 50, 55], 10) else panic("two widths")
  expect narrow.measured.is_near(1.3 / 1.6 - 1.0, 1e-12)  // The counts are 2, 3, 0, 1 and 2.
  expect wide.measured.is_near(8.0 / 3.0 - 1.0, 1e-12)    // The counts are 5 and 1.
}

test "a steady pulser has no variance" {
  expect curve_of(List.filled_by(1000, i => gates.Time(5 * i)), 5)
    .all(point => point.measured == -1.0)
}

test "Poisson events have the error that theory gives" {
  plain = Assembly { source: 50_000.0, detection: 1e6, capture: 0.0, fission: 0.0 }
  for point in curve_of(plain.arrivals(1.0, 1).map(time => gates.Time(time)), 1000)[..12] {
    theory = (2.0 / F64(point.gate_count - 1)).sqrt()
    expect 0.7 * theory < (try point.spread).error < 1.3 * theory
  }
}

test "there's no error without gates in every segment, and events in two" {
  expect curve_of([0, 40, 64], 1).map(point => point.spread is not none)[..2] == [true, false]
  expect curve_of([0, 0, 0, 6400], 1).all(point => point.spread is none)
}

test "pairs are counted in whole gates only" {
  // The counts are 2, 3, 0, 1 and 2, and then 5 and 1.
  expect curve_of([0, 9, 10, 10, 10, 39, 40, 49, 50, 55], 10).map(point => point.pairs) == [5, 10]
}
