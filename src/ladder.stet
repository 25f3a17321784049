// Tallies a run at every gate width in one pass, a batch of events at a time.
import ./gates { Gate, Time, Width, are_gates_of, count_at, events_before, events_in }
import ./tally { Tally }

pub type Ladder {
  pub readonly span: Time,
  pub readonly tallies: List<Tally>,  // One for each width, starting with the narrowest.
  pub readonly latest: Time = 0,
  pub readonly times: ProofOnly<List<Time>> = proof_only([]),  // Every event that was added.
}
  // No gate is wider than the span, and the gates cover as much of it as whole gates can.
  claim every tally in @tallies {
    tally.width <= @span and tally.gate_count == @span / tally.width
  }
  claim every i in 1..@tallies.size {
    @tallies[i].width == 2 * @tallies[i - 1].width
      and @tallies[i].gate_count == @tallies[i - 1].gate_count / 2
  }
  claim every tally in @tallies { is_tally_of(tally, @times, @latest) }

spec fn is_tally_of(tally: Tally, times: [Time], latest: Int) -> Bool {
  // The counts add up to exactly the events that the gates cover.
  tally.events == events_before(times, tally.gate_count * tally.width)
    // Each gate has the events from its start up to, but not including, the next one's start.
    and every index in 0..tally.gate_count {
      count_at(tally.counted, index) == events_in(times, tally.width, index)
    }
    and tally.open.index * tally.width <= latest
}

// Whether two gates of this width fit in the span and one in the limit, but not if it's doubled.
pub spec fn is_widest(width: Int, span: Int, limit: Int) -> Bool {
  2 * width <= span and width <= limit and (span < 4 * width or limit < 2 * width)
}

// The widths double for as long as two gates fit, which is the fewest that have a variance.
// None is wider than `limit`.
pub fn Ladder.new(base: Width, span: Time, limit: Time = Int.max_value()) -> Ladder {
  claim result.span == span and result.latest == 0 and result.times.is_empty()
  claim if result.tallies.first() is some(first) {
    first.width == base
  } else {
    2 * base > span or base > limit
  }

  claim if result.tallies.last() is some(last) { is_widest(last.width, span, limit) }
  claim every tally in result.tallies { tally.width <= limit }

  var tallies = List<Tally>(), width = base
  while width <= min(span / 2, limit) {
    tallies.push(Tally(width, span))
    width *= 2
  }

  Ladder { span, tallies }
}

pub fn Ladder.add(edit self, batch: [Time]) {
  proved require batch.is_sorted(), every time in batch { time >= @latest }
  claim @times == old @times + batch
  claim @latest == (batch.last() else old @latest)
  claim @span == old @span and @tallies.size == old @tallies.size
  claim every i, tally in @tallies { tally.width == (old @tallies)[i].width }

  latest = batch.last() else @latest
  spec before = @tallies
  if @tallies.size > 0 {
    var counts = gates.count(batch, @tallies[0].width)
    for level in 0..@tallies.size {
      // The narrower widths have the batch.
      invariant every i in 0..level { is_tally_of(@tallies[i], @times + batch, latest) }

      // The rest are as they were.
      invariant every i in level..before.size { identical(@tallies[i], before[i]) }

      // `counts` is for the next width.
      invariant if level < before.size {
        are_gates_of(counts, batch, before[level].width, before[level].gate_count)
      }

      add_to_tally(edit @tallies[level], counts, proof_only(batch), @times, proof_only(@latest))
      proof gates.doubling_recounts(counts, batch, before[level].width, before[level].gate_count)
      counts = gates.doubled(counts)
    }
  }

  @times = proof_only(@times + batch)
  @latest = latest
}

fn add_to_tally(
  edit tally: Tally,
  counts: [Gate],
  batch: ProofOnly<List<Time>>,
  times: ProofOnly<List<Time>>,
  latest: ProofOnly<Time>,
) {
  proved require is_tally_of(tally, times, latest),
    are_gates_of(counts, batch, tally.width, tally.gate_count)
  proved require batch.is_sorted(), every time in batch { time >= latest }
  claim is_tally_of(tally, times + batch, batch.last() else latest)
  claim tally.width == old tally.width and tally.gate_count == old tally.gate_count

  spec last = batch.last() else latest
  prove every gate in counts {
    if gate.index < tally.gate_count {
      gate.index >= tally.open.index and gate.index * tally.width <= last
    }
  } by {
    gates.gate_overlaps(counts, gate, batch, tally.width, latest, last)
  }

  tally.add(counts)
}
