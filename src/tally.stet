// Keeps the sums that the variance at one gate width needs, without keeping the gates.
import ./gates { Gate, Time, Width, count_at, count_before, is_ascending, pairs_in }
import ./jackknife { segment_count, segment_start }

// Some gates' number, their total count, and the total of their squared counts.
pub data Sums { gates: Int, events: Int, squares: i128 }

pub fn Sums.without(self, part: Sums) -> Sums {
  Sums {
    gates: @gates - part.gates,
    events: @events - part.events,
    squares: @squares - part.squares,
  }
}

pub type Tally {
  pub readonly width: Width,
  pub readonly gate_count: Int,  // Later gates aren't covered, since the run ends inside them.
  pub readonly events: Int = 0,
  pub readonly squares: i128 = 0,
  // The latest gate, which the next batch may add to.
  pub readonly open: Gate = Gate { index: 0, count: 0 },
  pub readonly counted: ProofOnly<List<Gate>> = proof_only([]),
  marks: List<Sums> = [],  // The sums before each segment that has been reached.
  next_segment: Int = 0,   // The first gate of the first segment that hasn't.
}
  claim is_ascending(@counted) and every gate in @counted { gate.index < @gate_count }
  claim @open == (@counted.last() else Gate { index: 0, count: 0 })
  claim @events == @counted.sum(gate => gate.count)
  claim @squares == @counted.sum(gate => gate.count * gate.count)
  claim @gate_count >= 0 and @marks.size <= 64
  claim @next_segment == @gate_count * @marks.size / 64
  claim every gate in @counted { gate.index < @next_segment }
  claim every at, mark in @marks {
    are_sums_before(mark, @counted, @gate_count * at / 64) and mark.gates <= @open.index
  }

spec fn are_sums_before(sums: Sums, gates: [Gate], end: Int) -> Bool {
  sums.gates == end
    and sums.events == count_before(gates, end)
    and sums.squares == squares_before(gates, end)
}

spec fn squares_before(gates: [Gate], end: Int) -> Int {
  gates.sum(gate => if gate.index < end { gate.count * gate.count } else { 0 })
}

pub fn Tally.new(width: Width, span: Time) -> Tally { Tally { width, gate_count: span / width } }

// Adds the gates of one batch of events. Its first gate may be the last batch's last.
pub fn Tally.add(edit self, batch: [Gate]) {
  proved require is_ascending(batch),
    every gate in batch { gate.index >= min(@open.index, @gate_count) }
  claim @events == old @events + count_before(batch, @gate_count)
  claim every index in 0..@gate_count {
    count_at(@counted, index) == count_at(old @counted, index) + count_at(batch, index)
  }

  claim @open.index == old @open.index
    or any gate in batch { gate.index == @open.index < @gate_count }

  for part in batch {
    if part.index < @gate_count { @add_part(part) }
  }
}

fn Tally.add_part(edit self, part: Gate) {
  proved require part.count >= 1, @open.index <= part.index < @gate_count
  claim @events == old @events + part.count and @open.index == part.index
  claim every index: Int {
    count_at(@counted, index)
      == count_at(old @counted, index) + if index == part.index { part.count } else { 0 }
  }

  while part.index >= @next_segment {
    invariant @marks.size <= 64 and @next_segment == @gate_count * @marks.size / 64
    invariant every gate in @counted { gate.index < @next_segment }
    invariant every at, mark in @marks {
      are_sums_before(mark, @counted, @gate_count * at / 64) and mark.gates <= part.index
    }

    @marks.push(Sums { gates: @next_segment, events: @events, squares: @squares })
    @next_segment = segment_start(@marks.size, @gate_count)
  }

  before = if part.index == @open.index { @open.count } else { 0 }
  after = before + part.count
  @events += part.count
  @squares += i128(part.count) * (before + after)  // This is after² - before².
  @open = Gate { index: part.index, count: after }
  @counted = proof_only(
    if before == 0 { @counted + [@open] } else { @counted[..@counted.size - 1] + [@open] },
  )
}

pub fn Tally.sums(self) -> Sums {
  claim result.gates == @gate_count and result.events == @events and result.squares == @squares

  Sums { gates: @gate_count, events: @events, squares: @squares }
}

// The number of pairs of events that share a gate.
pub fn Tally.pairs(self) -> i128 {
  claim result == @counted.sum(gate => pairs_in(gate))

  (@squares - @events) / 2
}

pub fn Tally.segments(self) -> List<Sums> {
  // The segments are 64 consecutive runs of the gates, and each has the sums of its own.
  claim result.size == 64 and every at, segment in result {
    from = @gate_count * at / 64
    to = @gate_count * (at + 1) / 64
    segment.gates == to - from
      and segment.events == count_before(@counted, to) - count_before(@counted, from)
      and segment.squares == squares_before(@counted, to) - squares_before(@counted, from)
  }

  List.filled_by(segment_count, at => @sums_before(at + 1).without(@sums_before(at)))
}

pub fn Tally.eighths(self) -> List<Sums> {
  claim result.size == 8 and every at, part in result {
    from = @gate_count * at / 8
    to = @gate_count * (at + 1) / 8
    part.gates == to - from
      and part.events == count_before(@counted, to) - count_before(@counted, from)
  }

  segments = segment_count / 8
  List.filled_by(8, at => @sums_before(segments * (at + 1)).without(@sums_before(segments * at)))
}

fn Tally.sums_before(self, segment: Int) -> Sums {
  claim are_sums_before(result, @counted, @gate_count * segment / 64)

  // If no event has reached a segment, all of them are before it.
  @marks.get(segment) else Sums { ..@sums(), gates: segment_start(segment, @gate_count) }
}
