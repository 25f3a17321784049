import ./assembly { Assembly, multiplying, record }
import ./curve { Point }

fn curve_of(arrivals: [Int], length: Time, base: Width) -> List<Point> {
  run = record(arrivals, length, base)
  curve.points(run.ladder, DeadTime.at_rate(length, run.rate()) else panic("it counted them"))
}

test "no dead time changes nothing" {
  expect (try DeadTime.at_rate(0, 1e6)).corrected(0.25, each(1, 1000)) == 0.25
}

test "a detector can't be dead for the whole run" {
  expect DeadTime.at_rate(1000, 1e6) is none and DeadTime.at_rate(999, 1e6) is not none
}

test "at a low rate, the correction is R d (2 - d / T)" {
  dead_time = try DeadTime.at_rate(1000, 1.0)
  expect dead_time.corrected(0.0, 4000).is_near(1.75e-6, 1e-11)
}

test "events with no chains have no excess once corrected" {
  plain = Assembly { source: 250_000.0, detection: 1e6, capture: 0.0, fission: 0.0 }
  points = curve_of(plain.arrivals(1.0, 1), 1000, 250)  // A fifth of the counts are lost.
  expect points[8].measured < -0.3
  for point in points[..12] {
    expect point.corrected.abs() < 4.0 * (2.0 / F64(point.gate_count)).sqrt()
  }
}

test "the correction restores the curve of a perfect detector" {
  arrivals = Assembly { ..multiplying, source: 20_000.0 }.arrivals(5.0, 1)
  perfect = curve_of(arrivals, 0, 16_000)
  lossy = curve_of(arrivals, 2000, 16_000)
  for level in 0..10 {
    truth = perfect[level].measured
    expect lossy[level].measured < truth - 0.1
    expect lossy[level].corrected.is_near(truth, 0.01 + 0.02 * truth)
  }
}
