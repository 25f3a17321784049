// The Feynman curve: the excess of the variance-to-mean ratio over 1, at each gate width.
import ./dead_time { DeadTime }
import ./gates { Width }
import ./ladder { Ladder }
import ./tally { Tally }

pub data Point { width: Width, gate_count: Int, events: Int, measured: F64, corrected: F64 }

pub fn points(ladder: Ladder, dead_time: DeadTime) -> List<Point> {
  ladder.tallies.map(tally => Point {
    width: tally.width,
    gate_count: tally.gate_count,
    events: tally.events,
    measured: excess(tally),
    corrected: dead_time.corrected(excess(tally), tally.width),
  })
}

// The variance is the unbiased one, so that events with no chains have no excess on average.
fn excess(tally: Tally) -> F64 {
  gate_count = F64(tally.gate_count)
  mean = F64(tally.events) / gate_count
  variance = (F64(tally.squares) - F64(tally.events) * mean) / (gate_count - 1.0)
  variance / mean - 1.0
}
