import ./assembly { Assembly, multiplying, record }
import ./curve { Point }

fn curve_of(arrivals: [Int], length: Time, base: Width) -> List<Point> {
  run = record(arrivals, length, base)
  curve.points(run.ladder, DeadTime.at_rate(length, run.rate()) else panic("it counted them"))
}

test "no dead time changes nothing" {
  expect (try DeadTime.at_rate(0, 1e6)).corrected(0.25, each(1, 1000)) == 0.25
}

test "a detector can't be dead for the whole run" {
  expect DeadTime.at_rate(1000, 1e6) is none and DeadTime.at_rate(999, 1e6) is not none
}

test "at a low rate, the correction is R d (2 - d / T)" {
  dead_time = try DeadTime.at_rate(1000, 1.0)
  expect dead_time.corrected(0.0, 4000).is_near(1.75e-6, 1e-11)
}

// The exact excess of Poisson arrivals behind a dead time, by renewal theory. A gate's pairs are
// the sum over k of those that are k counts apart, which takes k dead times and k random waits.
fn renewal_excess(lost: F64, dead_times_wide: F64) -> F64 {
  arrival_rate = lost / (1.0 - lost)
  var pairs_per_count = 0.0
  for apart in 1..100 {
    arrivals = arrival_rate * max(dead_times_wide - F64(apart), 0.0)
    var chance = (-arrivals).exp()
    for count in 1..200 {
      chance *= arrivals / F64(count)
      pairs_per_count += chance * F64(max(count - apart, 0)) / (arrival_rate * dead_times_wide)
    }
  }

  2.0 * pairs_per_count - lost * dead_times_wide
}

test "the correction removes the exact excess of events with no chains" {
  lost = each(0.01, 0.2, 0.5)
  width = each(1, 600, 1000, 16_000, 64_000)
  dead_time = try DeadTime.at_rate(1000, lost * 1e6)
  expect dead_time.corrected(renewal_excess(lost, F64(width) / 1000.0), width).abs() < 1e-8
}

test "for gates of a few dead times, it's only out by a term in the square of the lost share" {
  lost = each(0.001, 0.01, 0.2, 0.5)
  width = each(1001, 1500, 1999, 2000, 3000, 4000, 8000)
  dead_time = try DeadTime.at_rate(1000, lost * 1e6)
  exact = renewal_excess(lost, F64(width) / 1000.0)
  expect dead_time.excess_without_chains(width).is_near(exact, lost * lost / 2.0)
}

test "events with no chains have no excess once corrected" {
  plain = Assembly { source: 250_000.0, detection: 1e6, capture: 0.0, fission: 0.0 }
  points = curve_of(plain.arrivals(1.0, 1), 1000, 250)  // A fifth of the counts are lost.
  expect points[8].measured < -0.3
  for point in points[..12] {
    expect point.corrected.abs() < 4.0 * (2.0 / F64(point.gate_count)).sqrt()
  }
}

test "the correction restores the curve of a perfect detector" {
  arrivals = Assembly { ..multiplying, source: 20_000.0 }.arrivals(5.0, 1)
  perfect = curve_of(arrivals, 0, 16_000)
  lossy = curve_of(arrivals, 2000, 16_000)
  for level in 0..10 {
    truth = perfect[level].measured
    expect lossy[level].measured < truth - 0.1
    expect lossy[level].corrected.is_near(truth, 0.01 + 0.02 * truth)
  }
}
