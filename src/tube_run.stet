// Makes a run of the named tubes' events, from a buffer that may hold other tubes' too.
import ./acquisition { Event, EventBuffer, Timestamp, serves_tubes, time_of, tube_of }
import ./gates { Time, Width }
import ./ladder { Ladder }
import ./run { Run }
import ./counting {
  Unusable, WindowSize, bounds_of, check_events, empty_gates_mean_too_few, has_enough, has_too_few,
  has_widths_for, is_placed, is_run_of, is_too_short, since,
}
import ./silence { Pause, Silence, Silences, has_pause, is_longest }
import ./stretch { Bounds, Stretch, inside, keeps_middle, skipped_by }
import ./tube { Tube }
import ./tube_list { TubeList }

spec fn is_named(event: Event, list: TubeList) -> Bool {
  list.dead_times[tube_of(event)] is not none
}

// The timestamps of the named tubes' events, merged.
spec fn times_named(events: [Event], list: TubeList) -> [Timestamp] {
  events.filter(event => is_named(event, list)).map(event => time_of(event))
}

// The timestamps of one tube's events.
spec fn times_from(events: [Event], number: Int) -> [Timestamp] {
  events.filter(event => tube_of(event) == number).map(event => time_of(event))
}

// Whether each tube has the dead time that the list gives it.
spec fn follow(tubes: [Tube], list: TubeList) -> Bool {
  tubes.size == 256 and every number, tube in tubes { tube.dead_time == list.dead_times[number] }
}

spec fn named_events(tubes: [Tube]) -> Int {
  tubes.sum(tube => if tube.dead_time is none { 0 } else { tube.silences.events })
}

// Whether the event at this position is a named tube's, and has this many of theirs before it.
spec fn is_named_at(events: [Event], list: TubeList, position: Int, before: Int) -> Bool {
  0 <= position < events.size
    and is_named(events[position], list)
    and times_named(events[..position], list).size == before
}

pub fn count(
  buffer: EventBuffer,
  base: Width,
  list: TubeList,
  stretch: Stretch,
  window_size: WindowSize = 8192,
) -> Run {
  claim if succeeds { result.ladder.times.size == result.events }

  // The named tubes' events add up to the run's.
  claim if succeeds {
    follow(result.tubes, list) and named_events(result.tubes) == result.events
  }

  // The run is the named tubes' events in the stretch, and each tube has just its own there.
  claim every events: List<Event> {
    if succeeds and serves_tubes(buffer, events) {
      named = times_named(events, list)
      is_run_of(result, stretch, named) and every number, tube in result.tubes {
        tube.silences.times == inside(times_from(events, number), stretch, named)
      }
    }
  }

  claim before EventBuffer.tube_window(_, _, size, _) { size <= window_size }

  // A pause is found if the run's events have one, and only then.
  claim if succeeds {
    (result.pause is not none) == has_pause(result.ladder.times, result.ladder.span)
  }

  claim if succeeds and result.pause is some(pause) {
    is_longest(pause.silence, result.ladder.times, result.ladder.span)
  }

  // It has the time of the event before it, whose number counts every event in the file.
  claim every events: List<Event> {
    if succeeds and serves_tubes(buffer, events) and result.pause is some(pause) {
      before = skipped_by(stretch, times_named(events, list)) + pause.silence.after
      is_named_at(events, list, pause.number - 1, before - 1)
        and is_placed(pause, before, times_named(events, list))
    }
  }

  // The widths start at the base, and go on for as long as two gates fit.
  claim if succeeds {
    result.ladder.tallies.size > 0 and result.ladder.tallies[0].width == base
  }

  claim if succeeds and result.ladder.tallies.last() is some(widest) {
    2 * widest.width <= result.ladder.span
      and if stretch.stop is none { result.ladder.span < 4 * widest.width }
  }

  claim every events: List<Event> {
    if succeeds and serves_tubes(buffer, events) {
      has_widths_for(result.ladder, times_named(events, list))
    }
  }

  // A run is only refused for the reason that's given.
  claim if fails :out_of_order(position) { EventBuffer.find_disorder(buffer) returned position }
  claim every events: List<Event> {
    if fails :too_short and serves_tubes(buffer, events) {
      is_too_short(stretch, times_named(events, list), base)
    }
  }

  claim every events: List<Event> {
    if fails :too_few_events and serves_tubes(buffer, events) {
      has_too_few(stretch, times_named(events, list))
    }
  }

  claim if succeeds { has_enough(result) }

  if buffer.find_disorder() is some(position) { fail Unusable.out_of_order(position) }
  (first, last) = find_ends(buffer, list, window_size)
  bounds = bounds_of(stretch, first, last, base)
  var ladder = Ladder(base, bounds.span, last - first)

  total = buffer.size()
  var tubes = list.dead_times.map(dead_time => Tube(dead_time))
  var silences = Silences(), start = 0, skipped = 0, latest: Timestamp = 0
  while start < total {
    invariant silences.times == ladder.times

    // The named tubes have had just the events that the ladder has.
    invariant follow(tubes, list) and named_events(tubes) == silences.events
    invariant every events: List<Event> {
      if serves_tubes(buffer, events) {
        start <= events.size
          and ladder.times
            == bounds.kept(times_named(events[..start], list)).map(time => time - bounds.start)
          and skipped == bounds.skipped(times_named(events[..start], list))
          and every number, tube in tubes {
            tube.silences.times == bounds.kept(times_from(events[..start], number))
          }
      }
    }

    size = min(window_size, total - start)
    window = buffer.tube_window(start, size, latest)
    (from, to) = bounds.find_in(window, event => time_of(event))
    add_to_tubes(edit tubes, window[from..to], proof_only(list))
    prove every events: List<Event> {
      if serves_tubes(buffer, events) {
        gains(
          bounds,
          list,
          events[..start],
          events[..start + size],
          window[..from],
          window[from..to],
        )
      }
    } by {
      gains_middle(bounds, list, events[..start], window[..from], window[from..to], window[to..])
      prove events[..start + size]
        == events[..start] + window[..from] + window[from..to] + window[to..]
    }

    prove every events: List<Event> {
      if serves_tubes(buffer, events) {
        every number, tube in tubes {
          tube.silences.times == bounds.kept(times_from(events[..start + size], number))
        }
      }
    }

    named = named_times(window[from..to], list)
    if named.first() is some(earliest) and earliest < bounds.start + ladder.latest {
      panic("the file has changed")
    }

    times = since(bounds.start, named)
    ladder.add(times)
    silences.add(times)
    skipped += count_named(window[..from], list)
    latest = time_of(window[size - 1])
    start += size
  }

  prove every events: List<Event> {
    if serves_tubes(buffer, events) and ladder.tallies.last()?.events == 0 {
      has_too_few(stretch, times_named(events, list))
    }
  } by {
    empty_gates_mean_too_few(ladder, stretch, times_named(events, list))
  }

  check_events(silences.events, ladder)
  pause = silences.pause(bounds.span).map(silence => {
    place(silence, buffer, list, skipped + silence.after, first, window_size)
  })

  Run {
    start: bounds.start,
    events: silences.events,
    ladder,
    pause,
    shortest: silences.shortest,
    tubes,
  }
}

// Whether going from `done` to `all` skips the events in `before`, and keeps just those in `own`.
spec fn gains(
  bounds: Bounds,
  list: TubeList,
  done: [Event],
  all: [Event],
  before: [Event],
  own: [Event],
) -> Bool {
  bounds.kept(times_named(all, list))
      == bounds.kept(times_named(done, list)) + times_named(own, list)
    and bounds.skipped(times_named(all, list))
      == bounds.skipped(times_named(done, list)) + times_named(before, list).size
    and every number in 0..256 {
      bounds.kept(times_from(all, number))
        == bounds.kept(times_from(done, number)) + times_from(own, number)
    }
}

spec fn times_of(events: [Event]) -> [Timestamp] { events.map(event => time_of(event)) }

proof fn gains_middle(
  bounds: Bounds,
  list: TubeList,
  done: [Event],
  before: [Event],
  own: [Event],
  after: [Event],
) {
  require bounds.separates(times_of(before), times_of(own), times_of(after))
  claim gains(bounds, list, done, done + before + own + after, before, own)

  spec all = done + before + own + after
  keeps_middle(
    bounds,
    times_named(done, list),
    times_named(before, list),
    times_named(own, list),
    times_named(after, list),
  )
  prove every number in 0..256 {
    bounds.kept(times_from(all, number))
      == bounds.kept(times_from(done, number)) + times_from(own, number)
  } by {
    prove times_from(all, number)
      == times_from(done, number)
        + times_from(before, number)
        + times_from(own, number)
        + times_from(after, number)
    keeps_middle(
      bounds,
      times_from(done, number),
      times_from(before, number),
      times_from(own, number),
      times_from(after, number),
    )
  }
}

// Returns the named tubes' first and last timestamps, which are 0 if they have none.
fn find_ends(
  buffer: EventBuffer,
  list: TubeList,
  window_size: WindowSize,
) -> (Timestamp, Timestamp) {
  claim result.0 <= result.1 and every events: List<Event> {
    if serves_tubes(buffer, events) {
      named = times_named(events, list)
      result.0 == (named.first() else 0) and result.1 == (named.last() else 0)
    }
  }

  first_at = find_named(buffer, list, 0, window_size) else return (0, 0)
  last_at = find_last_named(buffer, list, window_size) else panic("the file has changed")
  first = time_at(buffer, first_at, 0)
  (first, time_at(buffer, last_at, first))
}

// Finds a silence in the file, given how many of the named tubes' events are before it.
fn place(
  silence: Silence,
  buffer: EventBuffer,
  list: TubeList,
  before: Size,
  first: Timestamp,
  window_size: WindowSize,
) -> Pause {
  claim result.silence == silence and every events: List<Event> {
    if serves_tubes(buffer, events) and times_named(events, list).first() == first {
      is_named_at(events, list, result.number - 1, before - 1)
        and is_placed(result, before, times_named(events, list))
    }
  }

  position = find_named(buffer, list, before - 1, window_size) else panic("the file has changed")
  at = time_at(buffer, position, first) - first
  next = find_named(buffer, list, before, window_size)
  until = next.map(later => Time(time_at(buffer, later, first) - first))
  prove every events: List<Event> {
    if serves_tubes(buffer, events) {
      times_named(events, list).get(before - 1) == time_of(events[position])
        and if next is some(later) {
          times_named(events, list).get(before) == time_of(events[later])
        }
    }
  } by {
    has_time_at(events, list, position, before - 1)
    if next is some(later) { has_time_at(events, list, later, before) }
  }

  Pause { silence, number: position + 1, at, until }
}

proof fn has_time_at(events: [Event], list: TubeList, position: Int, before: Int) {
  require is_named_at(events, list, position, before)
  claim times_named(events, list).get(before) == time_of(events[position])

  prove events == events[..position] + [events[position]] + events[position + 1..]
}

fn time_at(buffer: EventBuffer, position: Size, earliest: Timestamp) -> Timestamp {
  time_of(buffer.tube_window(position, 1, earliest)[0])
}

fn add_to_tubes(edit tubes: [Tube], window: [Event], list: ProofOnly<TubeList>) {
  proved require follow(tubes, list)
  claim follow(tubes, list)
  claim named_events(tubes) == named_events(old tubes) + times_named(window, list).size
  claim every number, tube in tubes {
    tube.silences.times == (old tubes)[number].silences.times + times_from(window, number)
  }

  for event in window { tubes[tube_of(event)].add(time_of(event)) }
}

fn count_named(window: [Event], list: TubeList) -> Size {
  claim result == times_named(window, list).size

  window.count(event => list.has(tube_of(event)))
}

fn named_times(window: [Event], list: TubeList) -> List<Timestamp> {
  proved require every i in 1..window.size { time_of(window[i - 1]) <= time_of(window[i]) }
  claim result == times_named(window, list) and result.is_sorted()

  var times = List<Timestamp>()
  for event in window {
    if list.has(tube_of(event)) { times.push(time_of(event)) }
  }

  times
}

// Returns the position of the named tubes' event that has this many of theirs before it.
fn find_named(buffer: EventBuffer, list: TubeList, before: Size, window_size: WindowSize) -> Size? {
  claim every events: List<Event> {
    if serves_tubes(buffer, events) {
      if result is some(position) {
        is_named_at(events, list, position, before)
      } else {
        times_named(events, list).size <= before
      }
    }
  }

  total = buffer.size()
  var start = 0, passed = 0
  while start < total {
    invariant passed <= before and every events: List<Event> {
      if serves_tubes(buffer, events) {
        start <= total == events.size and passed == times_named(events[..start], list).size
      }
    }

    size = min(window_size, total - start)
    window = buffer.tube_window(start, size, 0)
    spec earlier = passed
    for at, event in window {
      invariant passed <= before and passed == earlier + times_named(window[..at], list).size

      if not list.has(tube_of(event)) { continue }
      if passed == before { return start + at }
      passed += 1
    }

    start += size
  }

  none
}

fn find_last_named(buffer: EventBuffer, list: TubeList, window_size: WindowSize) -> Size? {
  claim every events: List<Event> {
    if serves_tubes(buffer, events) and result is some(position) {
      position < events.size and times_named(events, list).last() == time_of(events[position])
    }
  }

  var end = buffer.size()
  while end > 0 {
    invariant every events: List<Event> {
      if serves_tubes(buffer, events) {
        end <= events.size and every later in end..events.size { not is_named(events[later], list) }
      }
    }

    size = min(window_size, end)
    end -= size
    window = buffer.tube_window(end, size, 0)
    if window.find_last_where(event => list.has(tube_of(event))) is some(at) { return end + at }
  }

  none
}
