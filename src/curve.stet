// The Feynman curve: the excess of the variance-to-mean ratio over 1, at each gate width.
import ./dead_time { DeadTime }
import ./gates { Width, pairs_in }
import ./jackknife
import ./ladder { Ladder }
import ./tally { Sums, Tally }

pub data Point {
  width: Width,
  gate_count: Int,
  events: Int,
  pairs: i128,  // Of events that share a gate.
  measured: F64,
  corrected: F64,
  spread: Spread?,
}

// How the excess varies over the run.
pub data Spread {
  replicates: List<F64>,  // The corrected excess with each segment left out.
  error: F64,
  drift: F64,  // How much of the measured excess is from changes in the count rate.
}

pub fn points(ladder: Ladder, dead_time: DeadTime) -> List<Point> {
  claim result.size == ladder.tallies.size
  claim every i, tally in ladder.tallies {
    result[i].width == tally.width and result[i].pairs == tally.counted.sum(gate => pairs_in(gate))
  }

  claim every i, tally in ladder.tallies {
    result[i].gate_count == tally.gate_count and result[i].events == tally.events
  }

  // A width has an error unless it has fewer than 64 gates, or all its events are in one segment.
  claim every i, tally in ladder.tallies {
    (result[i].spread is none) == (tally.gate_count < 64 or is_in_one_segment(tally))
  }

  ladder.tallies.map(tally => {
    measured = excess(tally.sums())
    Point {
      width: tally.width,
      gate_count: tally.gate_count,
      events: tally.events,
      pairs: tally.pairs(),
      measured,
      corrected: dead_time.corrected(measured, tally.width),
      spread: spread(tally, dead_time),
    }
  })
}

spec fn is_in_one_segment(tally: Tally) -> Bool {
  any segment in tally.segments() { segment.events == tally.events }
}

fn spread(tally: Tally, dead_time: DeadTime) -> Spread? {
  claim (result is none) == (tally.gate_count < 64 or is_in_one_segment(tally))

  segments = tally.segments()
  prove (segments[0].gates == 0) == (tally.gate_count < 64)  // The first is the smallest.
  if segments.any(segment => segment.gates == 0 or segment.events == tally.events) { return none }
  replicates =
    segments.map(segment => dead_time.corrected(excess(tally.sums().without(segment)), tally.width))

  // If no gate happened to catch two events, the segments agree almost exactly, though the next run
  // may not. So the error is at least that of Poisson events, which chains only add to.
  poisson_error = (2.0 / F64(tally.gate_count - 1)).sqrt()
  error = max(jackknife.standard_error(replicates), poisson_error)
  Spread { replicates, error, drift: drift(tally) }
}

// This is README.md's sum of g (n / g - m)², over N. Each difference is taken in whole numbers, as
// n G - N g, so that none of it is lost to rounding.
fn drift(tally: Tally) -> F64 {
  sum = tally.eighths().sum(part => {
    surplus = i128(part.events) * tally.gate_count - i128(tally.events) * part.gates
    F64(surplus).powi(2) / F64(part.gates)
  })

  sum / (F64(tally.gate_count).powi(2) * F64(tally.events))
}

// The variance is the unbiased one, so that events with no chains have no excess on average.
fn excess(sums: Sums) -> F64 {
  mean = F64(sums.events) / F64(sums.gates)
  variance = (F64(sums.squares) - F64(sums.events) * mean) / F64(sums.gates - 1)
  variance / mean - 1.0
}
