// Corrects the excess variance for the counts that a detector's non-paralyzable tubes lose.
import ./detector { Detector }
import ./gates { Time, Width, seconds }
import ./promises { can_count }
import ./run { Run }

pub type DeadTime {
  pub readonly parts: List<Part>,
  pub readonly longest: Time,
  pub readonly mean: F64,  // Over the pairs of counts from one chain, in nanoseconds.
  pub readonly lost: F64,  // The share of the time that the detector was dead.
  damping: F64,            // What dead time scales the chains' excess by.
}

// A part of the detector that goes dead by itself: a named tube, or else the whole of it.
pub data Part {
  tube: Size?,
  length: Time,
  share: F64,         // Of the run's events. This is README.md's s.
  lost: F64,          // The share of the time that this part was dead, or p.
  weight: F64 = 1.0,  // The share of a chain's pairs of counts that are both in this part, or w.
}

// The lowest tube that couldn't have counted as fast as it did, or none for a whole detector.
pub data TooSlow { tube: Size? }

pub TooSlow is Shown {
  fn text(self) -> LogLine {
    match @tube {
      none => "--dead-time must be less than the mean time between events"
      some(number) =>
        "the dead time of tube {number} must be less than the mean time between its events"
    }
  }
}

pub fn DeadTime.new(detector: Detector, run: Run) -> DeadTime {
  claim if succeeds { can_count(detector, run) }

  // A whole detector has the user's dead time, at the run's own count rate.
  claim if succeeds and detector is :whole(length) {
    result.parts.size == 1
      and result.parts[0].length == length == result.longest
      and identical(result.mean, F64(length))
      and identical(result.lost, run.rate() * seconds(length))
      and identical(result.parts[0].lost, result.lost)
  }

  // The fit's widths go by the longest named dead time.
  claim if succeeds and detector is :tubes(_) {
    (every tube in run.tubes { (tube.dead_time else 0) <= result.longest })
      and (result.longest == 0 or any tube in run.tubes { tube.dead_time == result.longest })
  }

  if detector is :whole(length) {
    // With one part, the sums below come to these. But they'd round differently, which the printed
    // curve shows when p is near 1.
    part = Part(none, length, run.events(), run)

    // A variance in the rate is scaled by the fourth power of the live share, and the mean by its
    // first.
    damping = (1.0 - part.lost).powi(3)
    return DeadTime { parts: [part], longest: length, mean: F64(length), lost: part.lost, damping }
  }

  var parts = List<Part>(), longest: Time = 0
  for number, tube in run.tubes {
    length = tube.dead_time else continue
    parts.push(Part(number, length, tube.events(), run))
    longest = max(longest, length)
  }

  // These are README.md's A and B.
  live = parts.sum(part => part.share * (1.0 - part.lost))
  arrivals = parts.sum(part => part.share / (1.0 - part.lost))
  for edit part in parts {
    part.weight = (part.share * (1.0 - part.lost) / live).powi(2)
  }

  // This is 1 - 1 / B, in a form that can't be rounded below 0.
  lost = parts.sum(part => part.share * part.lost / (1.0 - part.lost)) / arrivals
  mean = parts.sum(part => part.weight * F64(part.length))
  DeadTime { parts, longest, mean, lost, damping: live * live / arrivals }
}

// Takes the part's own number of events. This is the one check for a dead time that's too long.
fn Part.new(tube: Size?, length: Time, events: Size, run: Run) -> Part {
  exact = lost_share(length, events, run.events(), run.ladder.span) else fail TooSlow { tube }
  lost = if tube is none { run.rate() * seconds(length) } else { exact }

  // In a very long run, a share just under 1 can round up to it, and the correction would then
  // divide by 0.
  if not (lost < 1.0) { fail TooSlow { tube } }
  Part { tube, length, share: F64(events) / F64(run.events()), lost }
}

// Returns s R d for a part that has `own` of the run's events, or none if that's 1 or more. That's
// judged in whole numbers, since rounding could let a tie through.
fn lost_share(length: Time, own: Size, events: Size, span: Time) -> F64? {
  dead = try (i128(own) * (events - 1)).checked_mul(length)
  whole = i128(events) * span
  if dead < whole { F64(dead) / F64(whole) } else { none }
}

// Dead time does two things. It spaces the events out, which lowers the variance even where there
// are no chains. And it damps changes in the rate, which are the chains' excess.
pub fn DeadTime.corrected(self, measured: F64, width: Width) -> F64 {
  (measured - @excess_without_chains(width)) / @damping
}

// The excess that Poisson arrivals would show, which is negative.
fn DeadTime.excess_without_chains(self, width: Width) -> F64 {
  @parts.sum(part => part.share * part.excess_without_chains(width))
}

fn Part.excess_without_chains(self, width: Width) -> F64 {
  lost = @lost
  ratio = F64(@length) / F64(width)

  // A gate this narrow holds one event or none, so the excess is minus the mean count.
  if width <= @length { return -lost / ratio }

  // This is Müller's variance for wide gates (Nucl. Instrum. Methods 117, 1974), over the mean. To
  // first order it's the familiar -R d (2 - d / T).
  -lost * (2.0 - lost) + lost * ratio * (1.0 - 4.0 / 3.0 * lost + lost * lost / 2.0)
}
