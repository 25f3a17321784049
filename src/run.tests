import grants
import sim
import tasks

test "gates start at the first event, whatever the window's size" {
  buffer = EventBuffer.open(grants.readable("testdata/small.run"))
  run = count(buffer, 10, each(1..12))
  expect run.events == 10 and run.ladder.span == 55
  expect run.ladder.tallies.map(tally => (tally.events, tally.squares)) == [(8, 18), (6, 26)]
}

test "timestamps may reach the end of their range" {
  run = count(EventBuffer.open(grants.readable("testdata/longest.run")), 1)
  expect run.ladder.span == Int.max_value() and run.ladder.tallies[0].events == 3
}

test "a run that's out of order is refused with the place" {
  buffer = EventBuffer.open(grants.readable("testdata/out-of-order.run"))
  expect count(buffer, 1) fails Unusable.out_of_order(3)
}

test "disorder that C overlooks still stops the count, inside a window or between two" {
  sim.allow_panics(1)
  window_size = each(1..=5)
  EventBuffer.find_disorder.answer_next(none)
  expect tasks.isolated(() => {
    count(EventBuffer.open(grants.readable("testdata/out-of-order.run")), 1, window_size).events
  }) fails tasks.StopReport { reason: :panic, .. }
}

test "a run without two gates is refused" {
  expect count(EventBuffer.open(grants.readable("testdata/empty.run")), 1) fails :too_short
  expect count(EventBuffer.open(grants.readable("testdata/small.run")), 28) fails :too_short
}
