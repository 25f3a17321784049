// Corrects the excess variance for the counts that a detector's non-paralyzable tubes lose.
import ./gates { Time, Width, seconds }
import ./run { Run }

pub type DeadTime {
  pub readonly longest: Time,
  pub readonly mean: F64,  // Over the pairs of counts from one chain, in nanoseconds.
  pub readonly lost: F64,  // The share of the time that the detector was dead.
  damping: F64,            // What dead time scales the chains' excess by.
  parts: List<Part>,
  pub readonly pairs: List<Pairs>,  // One for each part. The rest are between parts.
}

// A share of the pairs of counts from one chain, which can't be closer than this dead time.
pub data Pairs { weight: F64, dead_time: Time }

// A part of the detector that goes dead by itself: a named tube, or else the whole of it.
data Part {
  length: Time,
  share: F64,  // Of the run's events.
  lost: F64,   // The share of the time that this part was dead.
}

// Returns none if the detector couldn't have counted this fast. The rate is the measured one.
pub fn DeadTime.at_rate(length: Time, rate: F64) -> DeadTime? {
  lost = rate * seconds(length)
  if not (lost < 1.0) { return none }

  // A variance in the rate is scaled by the fourth power of the live share, and the mean by its
  // first.
  damping = (1.0 - lost).powi(3)
  parts: List<Part> = [Part { length, share: 1.0, lost }]
  DeadTime {
    longest: length,
    mean: F64(length),
    lost,
    damping,
    parts,
    pairs: [Pairs { weight: 1.0, dead_time: length }],
  }
}

// The lowest tube that couldn't have counted as fast as it did.
pub data AlwaysDead { number: Size }

pub fn DeadTime.of_tubes(run: Run) -> DeadTime {
  // The fit's widths go by the longest named dead time.
  claim if succeeds {
    (every tube in run.tubes { (tube.dead_time else 0) <= result.longest })
      and (result.longest == 0 or any tube in run.tubes { tube.dead_time == result.longest })
  }

  var parts = List<Part>(), longest: Time = 0
  for number, tube in run.tubes {
    length = tube.dead_time else continue
    lost = lost_by_tube(tube.events(), length, run)
    if not (lost < 1.0) { fail AlwaysDead { number } }
    parts.push(Part { length, share: F64(tube.events()) / F64(run.events), lost })
    longest = max(longest, length)
  }

  // These are README.md's A and B.
  live = parts.sum(part => part.share * (1.0 - part.lost))
  arrivals = parts.sum(part => part.share / (1.0 - part.lost))

  // This is 1 - 1 / B, in a form that can't be rounded below 0.
  lost = parts.sum(part => part.share * part.lost / (1.0 - part.lost)) / arrivals
  pairs = parts.map(part => Pairs {
    weight: (part.share * (1.0 - part.lost) / live).powi(2),
    dead_time: part.length,
  })

  mean = pairs.sum(own => own.weight * F64(own.dead_time))
  DeadTime { longest, mean, lost, damping: live * live / arrivals, parts, pairs }
}

// The share of the time that a tube with this many of the run's events was dead, which is s R d.
// It's infinite if that would be 1 or more, which is judged in whole numbers.
pub fn lost_by_tube(events: Size, length: Time, run: Run) -> F64 {
  dead = (i128(events) * (run.events - 1)).checked_mul(length) else return F64.infinity()
  whole = i128(run.events) * run.ladder.span
  if dead < whole { F64(dead) / F64(whole) } else { F64.infinity() }
}

// Dead time does two things. It spaces the events out, which lowers the variance even where there
// are no chains. And it damps changes in the rate, which are the chains' excess.
pub fn DeadTime.corrected(self, measured: F64, width: Width) -> F64 {
  (measured - @excess_without_chains(width)) / @damping
}

// The excess that Poisson arrivals would show, which is negative.
fn DeadTime.excess_without_chains(self, width: Width) -> F64 {
  @parts.sum(part => part.share * part.excess_without_chains(width))
}

fn Part.excess_without_chains(self, width: Width) -> F64 {
  lost = @lost
  ratio = F64(@length) / F64(width)

  // A gate this narrow holds one event or none, so the excess is minus the mean count.
  if width <= @length { return -lost / ratio }

  // This is Müller's variance for wide gates (Nucl. Instrum. Methods 117, 1974), over the mean. To
  // first order it's the familiar -R d (2 - d / T).
  -lost * (2.0 - lost) + lost * ratio * (1.0 - 4.0 / 3.0 * lost + lost * lost / 2.0)
}
