import ./assembly { Assembly, at_period, multiplying, of_tubes, of_whole, record, record_tubes }
import ./curve { Point }
import ./ladder { Ladder }
import ./silence { Silences }
import ./tube { Tube }

fn curve_of(arrivals: [Int], length: Time, base: Width) -> List<Point> {
  run = record(arrivals, length, base)
  curve.points(run.ladder, of_whole(length, run))
}

test "no dead time changes nothing" {
  expect at_period(0, 1000).corrected(0.25, each(1, 1000)) == 0.25
}

test "a detector can't be dead for the whole run" {
  expect at_period(1000, 1000) fails TooSlow { tube: none }
  expect at_period(999, 1000) succeeds
}

test "at a low rate, the correction is R d (2 - d / T)" {
  dead_time = at_period(1000, 1_000_000_000)
  expect dead_time.corrected(0.0, 4000).is_near(1.75e-6, 1e-11)
}

// The exact excess of Poisson arrivals behind a dead time, by renewal theory. A gate's pairs are
// the sum over k of those that are k counts apart, which takes k dead times and k random waits.
fn renewal_excess(lost: F64, dead_times_wide: F64) -> F64 {
  arrival_rate = lost / (1.0 - lost)
  var pairs_per_count = 0.0
  for apart in 1..100 {
    arrivals = arrival_rate * max(dead_times_wide - F64(apart), 0.0)
    var chance = (-arrivals).exp()
    for count in 1..200 {
      chance *= arrivals / F64(count)
      pairs_per_count += chance * F64(max(count - apart, 0)) / (arrival_rate * dead_times_wide)
    }
  }

  2.0 * pairs_per_count - lost * dead_times_wide
}

test "the correction removes the exact excess of events with no chains" {
  (lost, period) = each((0.01, 100_000), (0.2, 5000), (0.5, 2000))
  width = each(1, 600, 1000, 16_000, 64_000)
  dead_time = at_period(1000, period)
  expect dead_time.corrected(renewal_excess(lost, F64(width) / 1000.0), width).abs() < 1e-8
}

test "for gates of a few dead times, it's only out by a term in the square of the lost share" {
  (lost, period) = each((0.001, 1_000_000), (0.01, 100_000), (0.2, 5000), (0.5, 2000))
  width = each(1001, 1500, 1999, 2000, 3000, 4000, 8000)
  dead_time = at_period(1000, period)
  exact = renewal_excess(lost, F64(width) / 1000.0)
  expect dead_time.excess_without_chains(width).is_near(exact, lost * lost / 2.0)
}

test "events with no chains have no excess once corrected" {
  plain = Assembly { source: 250_000.0, detection: 1e6, capture: 0.0, fission: 0.0 }
  points = curve_of(plain.arrivals(1.0, 1), 1000, 250)  // A fifth of the counts are lost.
  expect points[8].measured < -0.3
  for point in points[..12] {
    expect point.corrected.abs() < 4.0 * (2.0 / F64(point.gate_count)).sqrt()
  }
}

test "the correction restores the curve of a perfect detector" {
  arrivals = Assembly { ..multiplying, source: 20_000.0 }.arrivals(5.0, 1)
  perfect = curve_of(arrivals, 0, 16_000)
  lossy = curve_of(arrivals, 2000, 16_000)
  for level in 0..10 {
    truth = perfect[level].measured
    expect lossy[level].measured < truth - 0.1
    expect lossy[level].corrected.is_near(truth, 0.01 + 0.02 * truth)
  }
}

// Returns a run of this span whose tubes have these numbers of events and dead times.
fn run_of(span: Time, given: [(Size, Time?)]) -> Run {
  var tubes = List<Tube>(), silences = Silences()
  for (count, length) in given {
    var tube = Tube(length)
    for _ in 0..count { tube.add(0) }
    tubes.push(tube)
    if length is not none { silences.add(List.filled(count, Time(0))) }
  }

  Run { start: 0, ladder: Ladder(1, span), silences, pause: none, tubes }
}

test "one tube is corrected like a whole detector" {
  run = run_of(100_000, [(21, 1000)])
  (tube, whole) = (of_tubes(run), of_whole(1000, run))
  width = each(600, 1000, 1001, 64_000)
  expect tube.corrected(0.25, width).is_near(whole.corrected(0.25, width), 1e-12)
  expect tube.lost.is_near(0.2, 1e-12) and tube.longest == 1000
}

test "several tubes' correction is as worked out by hand" {
  // R is 1 per us. So s is 3/4 and 1/4, p is 3/10 and 1/2, A is 13/20 and B is 11/7.
  dead_time = of_tubes(run_of(7000, [(6, 400), (9, none), (2, 2000), (0, 5000)]))
  expect dead_time.lost.is_near(4.0 / 11.0, 1e-12) and dead_time.longest == 5000

  // At 1 us, E is -0.51 + 0.12 * 0.645 for the first, and -0.25 for the other, whose gate is
  // narrow.
  expected = (0.1 + 0.75 * 0.4326 + 0.25 * 0.25) * (11.0 / 7.0) / (0.65 * 0.65)
  expect dead_time.corrected(0.1, 1000).is_near(expected, 1e-12)
}

test "tubes with no dead time are never dead, however their shares are rounded" (counts: [u8; 7]) {
  run = run_of(1000, counts.map(count => (Size(Int(count) + 1), some(Time(0)))))
  expect of_tubes(run).lost.to_fixed(20) == F64(0).to_fixed(20)
}

test "a p of exactly 1 is refused, and the lowest such tube is named" (a: u8, b: u8, scale: u16) {
  // Tube 2's p is 1 with this dead time, and a little less with any shorter one.
  (own, others) = (Size(Int(a) + 1), Size(Int(b) + 1))
  length = Time((own + others) * (Int(scale) + 1))
  span = Time(own * (own + others - 1) * (Int(scale) + 1))
  expect of_tubes(run_of(span, [(others, 0), (5, none), (own, length - 1)])) succeeds
  tied = run_of(span, [(others, 0), (5, none), (own, length)])
  expect of_tubes(tied) fails TooSlow { tube: some(2) }

  both = run_of(span, [(others, Int.max_value()), (5, none), (own, length)])
  expect of_tubes(both) fails TooSlow { tube: some(0) }
}

test "a p too large to work out is refused too" {
  expect lost_share(Int.max_value(), 1 << 40, 1 << 40, 1000) is none
}

fn tubes_curve_of(arrivals: [Int], dead_times: [Time], base: Width) -> List<Point> {
  run = record_tubes(arrivals, dead_times, base)
  curve.points(run.ladder, of_tubes(run))
}

test "events with no chains have no excess once unequal tubes are corrected" {
  plain = Assembly { source: 250_000.0, detection: 1e6, capture: 0.0, fission: 0.0 }
  points = tubes_curve_of(plain.arrivals(1.0, 1), [0, 1000, 4000, 8000], 250)
  expect points[8].measured < -0.15
  for point in points[..12] {
    expect point.corrected.abs() < 4.0 * (2.0 / F64(point.gate_count)).sqrt()
  }
}

test "the correction restores the curve of perfect tubes" {
  arrivals = Assembly { ..multiplying, source: 20_000.0 }.arrivals(5.0, 1)
  perfect = curve_of(arrivals, 0, 32_000)
  lossy = tubes_curve_of(arrivals, [2000, 4000, 8000, 12_000], 32_000)
  for level in 0..9 {
    truth = perfect[level].measured
    expect lossy[level].measured < truth - 0.08
    expect lossy[level].corrected.is_near(truth, 0.01 + 0.02 * truth)
  }
}
