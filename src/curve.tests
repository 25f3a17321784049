fn curve_of(times: [gates.Time], base: Width) -> List<Point> {
  var ladder = Ladder(base, times.last() else 0)
  ladder.add(times)
  points(ladder, DeadTime.at_rate(0, 1.0) else panic("it's never dead"))
}

test "the excess is as worked out by hand" {
  [narrow, wide] = curve_of([0, 9, 10, 10, 10, 39, 40, 49, 50, 55], 10) else panic("two widths")
  expect narrow.measured.is_near(1.3 / 1.6 - 1.0, 1e-12)  // The counts are 2, 3, 0, 1 and 2.
  expect wide.measured.is_near(8.0 / 3.0 - 1.0, 1e-12)    // The counts are 5 and 1.
}

test "a steady pulser has no variance" {
  expect curve_of(List.filled_by(1000, i => gates.Time(5 * i)), 5)
    .all(point => point.measured == -1.0)
}
