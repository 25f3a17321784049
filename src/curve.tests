import ./assembly { Assembly, at_period, dead_for }

fn curve_of(times: [gates.Time], base: Width) -> List<Point> {
  var ladder = Ladder(base, times.last() else 0)
  ladder.add(times)
  points(ladder, dead_for(0))
}

test "the excess is as worked out by hand" {
  [narrow, wide] = curve_of([0, 9, 10, 10, 10, 39, 40, 49, 50, 55], 10) else panic("two widths")
  expect narrow.measured.is_near(1.3 / 1.6 - 1.0, 1e-12)  // The counts are 2, 3, 0, 1 and 2.
  expect wide.measured.is_near(8.0 / 3.0 - 1.0, 1e-12)    // The counts are 5 and 1.
}

test "a steady pulser has no variance" {
  expect curve_of(List.filled_by(1000, i => gates.Time(5 * i)), 5)
    .all(point => point.measured == -1.0)
}

test "Poisson events have the error that theory gives" {
  plain = Assembly { source: 50_000.0, detection: 1e6, capture: 0.0, fission: 0.0 }
  for point in curve_of(plain.arrivals(1.0, 1).map(time => gates.Time(time)), 1000)[..12] {
    theory = (2.0 / F64(point.gate_count - 1)).sqrt()
    expect 0.7 * theory < (try point.spread).error < 1.3 * theory
  }
}

test "segments that agree exactly still leave the error of Poisson events" {
  point = curve_of(List.filled_by(202, i => gates.Time(5 * i)), 5)[0]
  expect (try point.spread).error.is_near(0.1, 1e-12)  // That's the root of 2 / (201 - 1).
}

test "there's no error without gates in every segment, and events in two" {
  expect curve_of([0, 40, 64], 1).map(point => point.spread is not none)[..2] == [true, false]
  expect curve_of([0, 0, 0, 6400], 1).all(point => point.spread is none)
}

test "the drift is as worked out by hand, when the parts are of unequal size" {
  // Of 68 gates, the parts have 8 and 9 by turns. The last part's gates have three events each, the
  // others have one, and the event at the end is in no gate. So N is 86.
  times = List.filled_by(69, at => List.filled(if 59 <= at < 68 { 3 } else { 1 }, gates.Time(at)))
  mean = 86.0 / 68.0
  expected = (59.0 * (1.0 - mean).powi(2) + 9.0 * (3.0 - mean).powi(2)) / 86.0
  expect (try curve_of(times.flat_map(own => own), 1)[0].spread).drift.is_near(expected, 1e-12)
}

test "the most gates there can be still have a drift" {
  // The events are in two of the eight parts, and m is next to nothing.
  last = Int.max_value()
  found = (try curve_of([0, last - 1, last], 1)[0].spread).drift
  expect (found * F64(last)).is_near(6.0, 1e-9)
}

test "pairs are counted in whole gates only" {
  // The counts are 2, 3, 0, 1 and 2, and then 5 and 1.
  expect curve_of([0, 9, 10, 10, 10, 39, 40, 49, 50, 55], 10).map(point => point.pairs) == [5, 10]
}

// Works out README.md's Y_corrected from a list of gate counts, for gates wider than the dead time.
fn plain_corrected(counts: [Int], lost: F64, ratio: F64) -> F64 {
  mean = F64(counts.sum()) / F64(counts.size)
  variance = counts.sum(count => (F64(count) - mean).powi(2)) / F64(counts.size - 1)
  spacing = lost * (2.0 - lost) - lost * ratio * (1.0 - 4.0 * lost / 3.0 + lost * lost / 2.0)
  (variance / mean - 1.0 + spacing) / (1.0 - lost).powi(3)
}

test "each point, replicate and error is that of a plain model" (ticks: List<u8>, span: u8) {
  // The fixed events keep any one segment from having them all.
  end = 520 + Int(span)
  times = (ticks.map(tick => 2 * Int(tick)) + List.filled_by(40, at => 6 * at) + [end]).sorted()
  var ladder = Ladder(2, end)
  ladder.add(times.map(time => gates.Time(time)))
  found = points(ladder, at_period(1, 5))  // It's dead for a fifth of the time.
  for point in found[..3] {
    size = end / point.width
    counts = List.filled_by(size, gate => times.count(time => time / point.width == gate))
    ratio = 1.0 / F64(point.width)
    expect point.gate_count == size and point.events == counts.sum()
    expect point.corrected.is_near(plain_corrected(counts, 0.2, ratio), 1e-9)

    jackknifed = try point.spread
    replicates = List.filled_by(64, segment => {
      rest = counts[..size * segment / 64] + counts[size * (segment + 1) / 64..]
      plain_corrected(rest, 0.2, ratio)
    })

    for segment in 0..64 {
      expect jackknifed.replicates[segment].is_near(replicates[segment], 1e-9)
    }

    mean = replicates.sum() / 64.0
    jackknife_variance = 63.0 / 64.0 * replicates.sum(value => (value - mean).powi(2))
    expect jackknifed.error.is_near(max(jackknife_variance, 2.0 / F64(size - 1)).sqrt(), 1e-9)
  }
}
