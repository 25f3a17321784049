// Estimates errors by cutting the run into segments, and leaving out each in turn. Every gate width
// counts the same events, so their errors are correlated, and this needs no model of how.

pub const segment_count = 64

// The first gate of a segment, or the end of the last. Segments differ in size by at most one gate.
pub fn segment_start(segment: Int, gate_count: Int) -> Int {
  require 0 <= segment <= segment_count
  claim if gate_count >= 0 { result == gate_count * segment / 64 }

  gate_count / segment_count * segment + gate_count % segment_count * segment / segment_count
}

// Takes the values that an estimate has with each segment left out.
pub fn standard_error(replicates: [F64]) -> F64 {
  size = F64(replicates.size)
  mean = replicates.sum() / size
  (replicates.sum(value => (value - mean).powi(2)) * (size - 1.0) / size).sqrt()
}
