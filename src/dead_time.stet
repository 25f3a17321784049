// Corrects the excess variance for the counts that a non-paralyzable detector loses.
import ./gates { Time, Width, seconds }

pub type DeadTime {
  pub readonly length: Time,
  pub readonly lost: F64,  // The share of the time that the detector was dead.
}

// Returns none if the detector couldn't have counted this fast. The rate is the measured one.
pub fn DeadTime.at_rate(length: Time, rate: F64) -> DeadTime? {
  lost = rate * seconds(length)
  if lost < 1.0 { DeadTime { length, lost } } else { none }
}

// Dead time does two things. It spaces the events out, which lowers the variance even where there
// are no chains. And it damps changes in the rate: their variance is scaled by the fourth power of
// the live share and the mean by its first, so the chains' excess is scaled by its cube.
pub fn DeadTime.corrected(self, measured: F64, width: Width) -> F64 {
  (measured - @excess_without_chains(width)) / (1.0 - @lost).powi(3)
}

// The excess that Poisson arrivals would show, which is negative.
fn DeadTime.excess_without_chains(self, width: Width) -> F64 {
  lost = @lost
  ratio = F64(@length) / F64(width)

  // A gate this narrow holds one event or none, so the excess is minus the mean count.
  if width <= @length { return -lost / ratio }

  // This is Müller's variance for wide gates (Nucl. Instrum. Methods 117, 1974), over the mean. To
  // first order it's the familiar -R d (2 - d / T).
  -lost * (2.0 - lost) + lost * ratio * (1.0 - 4.0 / 3.0 * lost + lost * lost / 2.0)
}
