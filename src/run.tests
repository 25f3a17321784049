import grants
import sim
import tasks
import ./acquisition { Acquisition }

test "gates start at the first event, whatever the window's size" {
  buffer = EventBuffer.open(grants.readable("testdata/small.run"))
  run = count(buffer, 10, each(1..12))
  expect run.events == 10 and run.ladder.span == 55
  expect run.ladder.tallies.map(tally => (tally.events, tally.squares)) == [(8, 18), (6, 26)]
}

test "timestamps may reach the end of their range" {
  run = count(EventBuffer.open(grants.readable("testdata/longest.run")), 1)
  expect run.ladder.span == Int.max_value() and run.ladder.tallies[0].events == 3
}

test "a run that's out of order is refused with the place" {
  buffer = EventBuffer.open(grants.readable("testdata/out-of-order.run"))
  expect count(buffer, 1) fails Unusable.out_of_order(3)
}

test "disorder that C overlooks still stops the count, inside a window or between two" {
  sim.allow_panics(1)
  window_size = each(1..=5)
  EventBuffer.find_disorder.answer_next(none)
  expect tasks.isolated(() => {
    count(EventBuffer.open(grants.readable("testdata/out-of-order.run")), 1, window_size).events
  }) fails tasks.StopReport { reason: :panic, .. }
}

test "a run without two gates is refused" {
  expect count(EventBuffer.open(grants.readable("testdata/empty.run")), 1) fails :too_short
  expect count(EventBuffer.open(grants.readable("testdata/small.run")), 28) fails :too_short
}

// Stands in for a run that's too long to keep in testdata/, with an event every microsecond.
type Pulser { events: Size }

Pulser is Acquisition {
  forward open, open_tubes, tube_window

  fn size(self, _buffer: EventBuffer) -> Size { @events }
  fn find_disorder(self, _buffer: EventBuffer) -> Size? { none }
  fn window(
    self,
    _buffer: EventBuffer,
    start: Size,
    size: Size,
    _earliest: Timestamp,
  ) -> List<Timestamp> {
    List.filled_by(size, at => Timestamp(1000 * (start + at)))
  }
}

test "a run of 16 MB is counted in 2 MB, so no copy of it is kept" {
  events = tasks.isolated(limits: tasks.Limits { memory: 2 << 20 }, () => {
    with Acquisition = Pulser { events: 2_000_000 } {
      count(EventBuffer.open(grants.readable("testdata/empty.run")), 1_000_000).events
    }
  })

  expect events == 2_000_000
}
