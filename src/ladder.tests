// The width, gate count, events and sum of squared counts at each width.
fn Ladder.rows(self) -> List<(Int, Int, Int, i128)> {
  @tallies.map(tally => (tally.width, tally.gate_count, tally.events, tally.squares))
}

// Counts each gate by looking at every event.
fn plain_rows(times: [Int], base: Int, span: Int) -> List<(Int, Int, Int, i128)> {
  var rows = List<(Int, Int, Int, i128)>(), width = base
  while 2 * width <= span {
    var counts = List<Int>(), start = 0
    while start + width <= span {
      counts.push(times.count(time => start <= time < start + width))
      start += width
    }

    rows.push((width, counts.size, counts.sum(), counts.sum(count => count * count)))
    width *= 2
  }

  rows
}

test "events after the last whole gate are left out" {
  var ladder = Ladder(10, 55)
  ladder.add([0, 9, 10, 10])
  ladder.add([10, 39, 40, 49, 50, 55])
  expect ladder.rows() == [(10, 5, 8, 18), (20, 2, 6, 26)]
}

test "a width needs room for two gates" {
  expect Ladder(10, 19).tallies.is_empty() and Ladder(10, 20).tallies.size == 1
  expect Ladder(Int.max_value(), Int.max_value()).tallies.is_empty()
}

test "the longest span takes the narrowest gates" {
  latest = Int.max_value()
  var ladder = Ladder(1, latest)
  ladder.add([0, 0, latest - 1, latest])
  expect ladder.tallies.size == 62 and ladder.rows()[0] == (1, latest, 3, 5)
}

type Small = Int where 1 <= it <= 9

test "any batches give the counts of a plain model" (ticks: List<u8>, base: Small, size: Small) {
  times = ticks.sorted().map(tick => Time(tick))
  span = times.last() else 0
  var ladder = Ladder(base, span)
  for batch in times.chunks(size) { ladder.add(batch) }
  expect ladder.rows() == plain_rows(times.map(time => Int(time)), base, span)
}

test "each segment has the sums of its own gates" (ticks: List<u8>, size: Small) {
  times = ticks.sorted().map(tick => Time(tick))
  var ladder = Ladder(1, 200)
  for batch in times.chunks(size) { ladder.add(batch) }
  for tally in ladder.tallies {
    counts = List.filled_by(tally.gate_count, at => times.count(time => time / tally.width == at))
    expect tally.segments().size == 64
    for at, segment in tally.segments() {
      own = counts[counts.size * at / 64..counts.size * (at + 1) / 64]
      expect segment.gates == own.size and segment.events == own.sum()
      expect segment.squares == own.sum(count => count * count)
    }
  }
}
