import grants
import sim
import tasks
import ./acquisition { Acquisition }
import ./recording { Recording }

const whole = Detector.whole(0)

test "gates start at the first event, whatever the window's size" {
  buffer = EventBuffer.open(grants.readable("testdata/small.run"))
  run = count(buffer, whole, 10, whole_file, each(1..12))
  expect run.events() == 10 and run.ladder.span == 55
  expect run.ladder.tallies.map(tally => (tally.events, tally.squares)) == [(8, 18), (6, 26)]
}

test "timestamps may reach the end of their range" {
  run = count(EventBuffer.open(grants.readable("testdata/longest.run")), whole, 1, whole_file)
  expect run.ladder.span == Int.max_value() and run.ladder.tallies[0].events == 3
}

test "a run that's out of order is refused with the place" {
  buffer = EventBuffer.open(grants.readable("testdata/out-of-order.run"))
  expect count(buffer, whole, 1, whole_file) fails Unusable.out_of_order(3)
}

test "disorder that C overlooks still stops the count, inside a window or between two" {
  stretch = each(whole_file, Stretch { start: none, stop: 10 })
  sim.allow_panics(1)
  window_size = each(1..=5)
  EventBuffer.find_disorder.answer_next(none)
  expect tasks.isolated(() => {
    count(
      EventBuffer.open(grants.readable("testdata/out-of-order.run")),
      whole,
      1,
      stretch,
      window_size,
    ).events()
  }) fails tasks.StopReport { reason: :panic, .. }
}

test "a run without two gates is refused" {
  expect count(
    EventBuffer.open(grants.readable("testdata/empty.run")),
    whole,
    1,
    whole_file,
  ) fails :too_short
  expect count(
    EventBuffer.open(grants.readable("testdata/small.run")),
    whole,
    28,
    whole_file,
  ) fails :too_short
}

fn count_file(
  name: Str,
  base: Width,
  start: Time?,
  stop: Time?,
  window_size: WindowSize = 8192,
) -> Run {
  buffer = EventBuffer.open(grants.readable("testdata/{name}"))
  count(buffer, whole, base, Stretch { start, stop }, window_size)
}

test "every stretch has the events and the gates of a plain model" {
  (base, window_size) = each((1, 8192), (3, 1), (5, 3), (10, 4))
  all = [0, 9, 10, 10, 10, 39, 40, 49, 50, 55]
  for start in 0..60 {
    for stop in start + 2 * base..=70 {
      own = all.filter(time => start <= time <= stop).map(time => time - start)
      var rows = List<(Width, Int, i128)>(), width = base
      while 2 * width <= stop - start {
        counts = List.filled_by((stop - start) / width, at => own.count(time => time / width == at))
        rows.push((width, counts.sum(), counts.sum(one => one * one)))
        width *= 2
      }

      if own.size < 2 or rows.any(row => row.1 == 0) {
        expect count_file("small.run", base, start, stop, window_size) fails :too_few_events
        continue
      }

      run = count_file("small.run", base, start, stop, window_size)
      expect run.events() == own.size and run.ladder.span == stop - start
      expect run.ladder.tallies.map(tally => (tally.width, tally.events, tally.squares)) == rows
    }
  }
}

test "a stretch without two gates is refused for that, ahead of its events" {
  expect count_file("small.run", 10, 11, 30) fails :too_short
  expect count_file("small.run", 1, each(54, 55, 56, Int.max_value()), none) fails :too_short
  expect count_file("empty.run", 10, none, 19) fails :too_short
  expect count_file("empty.run", 10, none, 20) fails :too_few_events
}

test "a stretch may reach past the clock's last tick" {
  latest = Int.max_value()
  expect count_file("small.run", 1, 10, latest).events() == 8
  expect count_file("small.run", 1, latest - 2, latest) fails :too_few_events
  expect count_file("longest.run", 1, latest - 2, none).events() == 2
}

test "no gate is wider than the whole run, however late the stop is" {
  expect count_file("small.run", 11, none, 1000).ladder.tallies.map(tally => tally.width)
    == [11, 22, 44]
  expect count_file("small.run", 55, none, 1000).ladder.tallies.map(tally => tally.width) == [55]
  expect count_file("small.run", 56, none, 1000) fails :too_short
}

test "a run of 16 MB is counted in 2 MB, so no copy of it is kept" {
  events = tasks.isolated(limits: tasks.Limits { memory: 2 << 20 }, () => {
    with Acquisition = Recording.turns(events: 2_000_000, tubes: 1) {
      count(EventBuffer.open(grants.readable("testdata/empty.run")), whole, 1_000_000, whole_file)
        .events()
    }
  })

  expect events == 2_000_000
}
