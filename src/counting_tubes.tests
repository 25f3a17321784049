// Counts files of several tubes. counting.tests has those of a whole detector.
import grants
import sim
import tasks
import ./acquisition { Acquisition, Event, EventBuffer, WindowSize }
import ./assembly
import ./counting { Unusable, count }
import ./gates { Width }
import ./ladder { Ladder }
import ./recording { Recording, event }
import ./run { Run }
import ./silence { Silence }
import ./stretch { Stretch, whole_file }
import ./tube_list

fn count_file(name: Str, base: Width, list: Str, window_size: WindowSize = 8192) -> Run {
  buffer = EventBuffer.open_tubes(grants.readable("testdata/{name}"))
  count(buffer, :tubes(tube_list.parse(list)), base, whole_file, window_size)
}

fn count_events(events: [Event], list: Str, stretch: Stretch, window_size: WindowSize) -> Run {
  buffer = EventBuffer.open_tubes(grants.readable("testdata/empty.run"))
  with Acquisition = Recording.listed(events) {
    count(buffer, :tubes(tube_list.parse(list)), 1, stretch, window_size)
  }
}

test "the run is from the named tubes' first event to their last, whatever the window's size" {
  run = count_file("tubes-small.run", 250, "0-2:0", each(1..16))
  expect run.events() == 11 and run.ladder.span == 2000
  expect run.tubes[..3].map(tube => (tube.events(), tube.silences.shortest else -1))
    == [(5, 420), (5, 200), (1, -1)]
  expect run.tubes[9].events() == 3 and run.tubes[9].dead_time is none
}

test "tubes and timestamps may reach the ends of their ranges" {
  run = count_file("tubes-high.run", 1, "128-255:0")
  expect run.events() == 3 and run.ladder.span == (1 << 56) - 1
}

test "a run needs two gates of the named tubes' events, whatever else is in the file" {
  expect count_file("tubes-small.run", 1001, "0-2:0") fails Unusable.too_short
  expect count_file("tubes-small.run", 1, each("2:0", "5:0")) fails Unusable.too_short
  expect count_file("empty.run", 1, "0:0") fails Unusable.too_short
}

test "a tube that's left out still has to be in order" {
  expect count_file("tubes-order.run", 1, each("0-1:0", "5:0")) fails Unusable.out_of_order(5)
}

test "its disorder stops the count even if C overlooks it, inside a window or between two" {
  sim.allow_panics(1)
  window_size = each(1..=7)
  EventBuffer.find_disorder.answer_next(none)
  expect tasks.isolated(
    () => count_file("tubes-order.run", 1, "0-1:0", window_size).events()
  ) fails tasks.StopReport { reason: :panic, .. }
}

test "a pause is found though a pulser fills it, and is placed among all the file's events" {
  pause = try count_file("tubes-pause.run", 1_000_000, "0-1:0", each(1, 7, 300, 301, 8192)).pause
  expect pause.silence == Silence { length: 1_097_376_599_077, after: 300 }
  expect pause.number == 301 and pause.at == 2_135_028_699
}

type Few = Int where 1 <= it <= 9

test "any file gives the run of a plain model" (drawn: List<(u8, u8)>, size: Few) {
  // Tubes 0 and 2 are named, and 1 and 3 aren't. The fixed events span two gates.
  pairs = (drawn.map(((tube, time)) => (tube % 4, Int(time))) + [(0, 100), (2, 102)]).sorted_by(
    pair => pair.1
  )
  run = count_events(pairs.map(((tube, time)) => event(tube, time)), "0:0,2:0", whole_file, size)

  plain = assembly.record(pairs.filter(pair => pair.0 % 2 == 0).map(pair => pair.1), 0, 1)
  expect run.events() == plain.events() and run.ladder.span == plain.ladder.span
  expect run.ladder.tallies.map(tally => tally.segments())
    == plain.ladder.tallies.map(tally => tally.segments())

  for number, tube in run.tubes {
    own = pairs.filter(pair => pair.0 == number).map(pair => pair.1)
    intervals = List.filled_by(max(own.size - 1, 0), at => gates.Time(own[at + 1] - own[at]))
    expect tube.events() == own.size and tube.silences.shortest == intervals.min()
  }
}

test "any stretch has just its own events" (
  drawn: List<(u8, u8)>,
  start: u8?,
  stop: u8?,
  size: Few,
) {
  // Tubes 0 and 2 are named, and 1 and 3 aren't. The fixed event is on the clock's first tick.
  pairs =
    ([(u8(1), 0)] + drawn.map(((tube, time)) => (tube % 4, Int(time)))).sorted_by(pair => pair.1)
  events = pairs.map(((tube, time)) => event(tube, time))
  named = pairs.filter(pair => pair.0 % 2 == 0).map(pair => pair.1)
  stretch = Stretch {
    start: start.map(time => gates.Time(time)),
    stop: stop.map(time => gates.Time(time)),
  }

  from = (named.first() else 0) + (stretch.start else 0)
  to = stretch.stop.map(time => (named.first() else 0) + time) else named.last() else 0
  if to - from < 2 {
    expect count_events(events, "0:0,2:0", stretch, size) fails :too_short
    return
  }

  times = named.filter(time => from <= time <= to).map(time => gates.Time(time - from))
  var plain = Ladder(1, to - from, (named.last() else 0) - (named.first() else 0))
  plain.add(times)
  if times.size < 2 or plain.tallies.any(tally => tally.events == 0) {
    expect count_events(events, "0:0,2:0", stretch, size) fails :too_few_events
    return
  }

  if plain.tallies.is_empty() {
    expect count_events(events, "0:0,2:0", stretch, size) fails :too_short
    return
  }

  run = count_events(events, "0:0,2:0", stretch, size)
  expect run.events() == times.size and run.ladder.span == to - from
  expect run.ladder.tallies.map(tally => tally.segments())
    == plain.tallies.map(tally => tally.segments())

  kept = pairs.filter(pair => (start is none and stop is none) or from <= pair.1 <= to)
  for number, tube in run.tubes {
    own = kept.filter(pair => pair.0 == number).map(pair => pair.1)
    intervals = List.filled_by(max(own.size - 1, 0), at => gates.Time(own[at + 1] - own[at]))
    expect tube.events() == own.size and tube.silences.shortest == intervals.min()
  }
}

test "a stretch of tubes may reach past the clock's last tick" {
  events = [event(0, 5), event(0, 7), event(0, (1 << 56) - 1)]
  run = count_events(events, "0:0", Stretch { start: 1, stop: Int.max_value() }, 2)
  expect run.events() == 2 and run.silent_tube() is none
}

test "a file of 16 MB is counted in 2 MB, so no copy of it is kept" {
  events = tasks.isolated(limits: tasks.Limits { memory: 2 << 20 }, () => {
    with Acquisition = Recording.turns(events: 2_000_000, tubes: 4) {
      count_file("empty.run", 1_000_000, "0-2:0").events()
    }
  })

  expect events == 1_500_000
}
