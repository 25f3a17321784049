// Counts events in gates. Times are nanoseconds since the start of the stretch, and gate `i` of
// width `w` is from `i * w` up to, but not including, `(i + 1) * w`.
//
// A long run has billions of narrow gates, and most are empty. So a list of gates holds only those
// with events in them, and the work depends on the number of events alone.

pub type Time = Int where it >= 0
pub type Width = Int where it >= 1
pub data Gate { index: Int, count: Int }

pub fn seconds(nanoseconds: Int) -> F64 { F64(nanoseconds) / 1e9 }

// Whether the gates are in order, with none listed twice and none empty.
pub spec fn is_ascending(gates: [Gate]) -> Bool {
  (every gate in gates { gate.index >= 0 and gate.count >= 1 })
    and every i in 1..gates.size { gates[i - 1].index < gates[i].index }
}

// The total count of the gates before gate `end`.
pub spec fn count_before(gates: [Gate], end: Int) -> Int {
  gates.sum(gate => if gate.index < end { gate.count } else { 0 })
}

// The count of one gate, which is 0 if it isn't listed.
pub spec fn count_at(gates: [Gate], index: Int) -> Int {
  gates.sum(gate => if gate.index == index { gate.count } else { 0 })
}

pub spec fn pairs_in(gate: Gate) -> Int { gate.count * (gate.count - 1) / 2 }

pub spec fn events_before(times: [Time], end: Int) -> Int { times.count(time => time < end) }

// An event on a boundary belongs to the later gate, and to no other.
pub spec fn events_in(times: [Time], width: Int, index: Int) -> Int {
  times.count(time => index * width <= time < (index + 1) * width)
}

// Whether the first `size` gates of this width hold exactly the events that they should.
pub spec fn are_gates_of(gates: [Gate], times: [Time], width: Int, size: Int) -> Bool {
  is_ascending(gates)
    and (every end in 0..=size {
      count_before(gates, end) == events_before(times, end * width)
    })
    and every index in 0..size { count_at(gates, index) == events_in(times, width, index) }
}

pub fn count(times: [Time], width: Width) -> List<Gate> {
  proved require times.is_sorted()
  claim is_ascending(result)
  claim every end: Int {
    count_before(result, end) == events_before(times, end * width)
  }

  claim every index: Int { count_at(result, index) == events_in(times, width, index) }

  var gates = List<Gate>()
  gates.reserve(times.size)
  for time in times { add(edit gates, Gate { index: time / width, count: 1 }) }
  gates
}

// Returns the gates of twice the width.
pub fn doubled(gates: [Gate]) -> List<Gate> {
  proved require is_ascending(gates)
  claim is_ascending(result)
  claim every end: Int { count_before(result, end) == count_before(gates, 2 * end) }

  // Each count is the sum of an adjacent pair.
  claim every index: Int {
    count_at(result, index) == count_at(gates, 2 * index) + count_at(gates, 2 * index + 1)
  }

  var pairs = List<Gate>()
  pairs.reserve(gates.size)
  for gate in gates {
    add(edit pairs, Gate { index: gate.index / 2, count: gate.count })
  }

  pairs
}

// Adds to the last gate, or starts a later one.
fn add(edit gates: List<Gate>, part: Gate) {
  if gates.size > 0 and gates[gates.size - 1].index == part.index {
    gates[gates.size - 1].count += part.count
  } else {
    gates.push(part)
  }
}

// Doubling gives the same gates as counting the events again at twice the width.
pub proof fn doubling_recounts(gates: [Gate], times: [Time], width: Width, size: Int) {
  require are_gates_of(gates, times, width, size), 0 <= size <= Int.max_value()
  claim are_gates_of(doubled(gates), times, 2 * width, size / 2)
}

// A gate that's listed has an event in it, so it reaches into any range that holds all the events.
pub proof fn gate_overlaps(
  gates: [Gate],
  gate: Gate,
  times: [Time],
  width: Width,
  from: Int,
  to: Int,
) {
  require is_ascending(gates), gates.has(gate), every time in times { from <= time <= to }
  claim if count_at(gates, gate.index) == events_in(times, width, gate.index) {
    from < (gate.index + 1) * width and gate.index * width <= to
  }
}
