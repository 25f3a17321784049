// Makes a run of the named tubes' events, from a buffer that may hold other tubes' too.
import ./acquisition { Event, EventBuffer, Timestamp, WindowSize, serves_tubes, time_of, tube_of }
import ./gates { Time, Width }
import ./ladder { Ladder }
import ./run { Run }
import ./counting {
  Unusable, bounds_of, check_events, empty_gates_mean_too_few, has_enough, has_too_few,
  has_widths_for, is_run_of, is_too_short, since,
}
import ./detector { times_from, times_named }
import ./search
import ./silence { Silences, has_pause, is_longest }
import ./stretch { Bounds, Stretch, inside, keeps_middle, skipped_by }
import ./tube { Tube }
import ./tube_list { TubeList }

// Whether each tube has the dead time that the list gives it.
spec fn follow(tubes: [Tube], list: TubeList) -> Bool {
  tubes.size == 256 and every number, tube in tubes { tube.dead_time == list.dead_times[number] }
}

spec fn named_events(tubes: [Tube]) -> Int {
  tubes.sum(tube => if tube.dead_time is none { 0 } else { tube.silences.events })
}

pub fn count(
  buffer: EventBuffer,
  base: Width,
  list: TubeList,
  stretch: Stretch,
  window_size: WindowSize = 8192,
) -> Run {
  claim if succeeds { result.ladder.times.size == result.events }

  // The named tubes' events add up to the run's.
  claim if succeeds {
    follow(result.tubes, list) and named_events(result.tubes) == result.events
  }

  // The run is the named tubes' events in the stretch, and each tube has just its own there.
  claim every events: List<Event> {
    if succeeds and serves_tubes(buffer, events) {
      named = times_named(events, list)
      is_run_of(result, stretch, named) and every number, tube in result.tubes {
        tube.silences.times == inside(times_from(events, number), stretch, named)
      }
    }
  }

  claim before EventBuffer.tube_window(_, _, size, _) { size <= window_size }

  // A pause is found if the run's events have one, and only then.
  claim if succeeds {
    (result.pause is not none) == has_pause(result.ladder.times, result.ladder.span)
  }

  claim if succeeds and result.pause is some(pause) {
    is_longest(pause.silence, result.ladder.times, result.ladder.span)
  }

  // It has the time of the event before it, whose number counts every event in the file.
  claim every events: List<Event> {
    if succeeds and serves_tubes(buffer, events) and result.pause is some(pause) {
      before = skipped_by(stretch, times_named(events, list)) + pause.silence.after
      search.is_placed(pause, before - 1, :tubes(list), events)
    }
  }

  // The widths start at the base, and go on for as long as two gates fit.
  claim if succeeds {
    result.ladder.tallies.size > 0 and result.ladder.tallies[0].width == base
  }

  claim if succeeds and result.ladder.tallies.last() is some(widest) {
    2 * widest.width <= result.ladder.span
      and if stretch.stop is none { result.ladder.span < 4 * widest.width }
  }

  claim every events: List<Event> {
    if succeeds and serves_tubes(buffer, events) {
      has_widths_for(result.ladder, times_named(events, list))
    }
  }

  // A run is only refused for the reason that's given.
  claim if fails :out_of_order(position) { EventBuffer.find_disorder(buffer) returned position }
  claim every events: List<Event> {
    if fails :too_short and serves_tubes(buffer, events) {
      is_too_short(stretch, times_named(events, list), base)
    }
  }

  claim every events: List<Event> {
    if fails :too_few_events and serves_tubes(buffer, events) {
      has_too_few(stretch, times_named(events, list))
    }
  }

  claim if succeeds { has_enough(result) }

  if buffer.find_disorder() is some(position) { fail Unusable.out_of_order(position) }
  (first, last) = search.ends(buffer, :tubes(list), window_size)
  bounds = bounds_of(stretch, first, last, base)
  var ladder = Ladder(base, bounds.span, last - first)

  total = buffer.size()
  var tubes = list.dead_times.map(dead_time => Tube(dead_time))
  var silences = Silences(), start = 0, skipped = 0, latest: Timestamp = 0
  while start < total {
    invariant silences.times == ladder.times

    // The named tubes have had just the events that the ladder has.
    invariant follow(tubes, list) and named_events(tubes) == silences.events
    invariant every events: List<Event> {
      if serves_tubes(buffer, events) {
        start <= events.size
          and ladder.times
            == bounds.kept(times_named(events[..start], list)).map(time => time - bounds.start)
          and skipped == bounds.skipped(times_named(events[..start], list))
          and every number, tube in tubes {
            tube.silences.times == bounds.kept(times_from(events[..start], number))
          }
      }
    }

    size = min(window_size, total - start)
    window = buffer.tube_window(start, size, latest)
    (from, to) = bounds.find_in(window, event => time_of(event))
    add_to_tubes(edit tubes, window[from..to], proof_only(list))
    prove every events: List<Event> {
      if serves_tubes(buffer, events) {
        gains(
          bounds,
          list,
          events[..start],
          events[..start + size],
          window[..from],
          window[from..to],
        )
      }
    } by {
      gains_middle(bounds, list, events[..start], window[..from], window[from..to], window[to..])
      prove events[..start + size]
        == events[..start] + window[..from] + window[from..to] + window[to..]
    }

    prove every events: List<Event> {
      if serves_tubes(buffer, events) {
        every number, tube in tubes {
          tube.silences.times == bounds.kept(times_from(events[..start + size], number))
        }
      }
    }

    named = named_times(window[from..to], list)
    if named.first() is some(earliest) and earliest < bounds.start + ladder.latest {
      search.file_has_changed()
    }

    times = since(bounds.start, named)
    ladder.add(times)
    silences.add(times)
    skipped += count_named(window[..from], list)
    latest = time_of(window[size - 1])
    start += size
  }

  prove every events: List<Event> {
    if serves_tubes(buffer, events) and ladder.tallies.last()?.events == 0 {
      has_too_few(stretch, times_named(events, list))
    }
  } by {
    empty_gates_mean_too_few(ladder, stretch, times_named(events, list))
  }

  check_events(silences.events, ladder)
  pause = silences.pause(bounds.span).map(silence => {
    search.place(buffer, :tubes(list), silence, skipped + silence.after - 1, first, window_size)
  })

  Run {
    start: bounds.start,
    events: silences.events,
    ladder,
    pause,
    shortest: silences.shortest,
    tubes,
  }
}

// Whether going from `done` to `all` skips the events in `before`, and keeps just those in `own`.
spec fn gains(
  bounds: Bounds,
  list: TubeList,
  done: [Event],
  all: [Event],
  before: [Event],
  own: [Event],
) -> Bool {
  bounds.kept(times_named(all, list))
      == bounds.kept(times_named(done, list)) + times_named(own, list)
    and bounds.skipped(times_named(all, list))
      == bounds.skipped(times_named(done, list)) + times_named(before, list).size
    and every number in 0..256 {
      bounds.kept(times_from(all, number))
        == bounds.kept(times_from(done, number)) + times_from(own, number)
    }
}

spec fn times_of(events: [Event]) -> [Timestamp] { events.map(event => time_of(event)) }

proof fn gains_middle(
  bounds: Bounds,
  list: TubeList,
  done: [Event],
  before: [Event],
  own: [Event],
  after: [Event],
) {
  require bounds.separates(times_of(before), times_of(own), times_of(after))
  claim gains(bounds, list, done, done + before + own + after, before, own)

  spec all = done + before + own + after
  keeps_middle(
    bounds,
    times_named(done, list),
    times_named(before, list),
    times_named(own, list),
    times_named(after, list),
  )
  prove every number in 0..256 {
    bounds.kept(times_from(all, number))
      == bounds.kept(times_from(done, number)) + times_from(own, number)
  } by {
    prove times_from(all, number)
      == times_from(done, number)
        + times_from(before, number)
        + times_from(own, number)
        + times_from(after, number)
    keeps_middle(
      bounds,
      times_from(done, number),
      times_from(before, number),
      times_from(own, number),
      times_from(after, number),
    )
  }
}

fn add_to_tubes(edit tubes: [Tube], window: [Event], list: ProofOnly<TubeList>) {
  proved require follow(tubes, list)
  claim follow(tubes, list)
  claim named_events(tubes) == named_events(old tubes) + times_named(window, list).size
  claim every number, tube in tubes {
    tube.silences.times == (old tubes)[number].silences.times + times_from(window, number)
  }

  for event in window { tubes[tube_of(event)].add(time_of(event)) }
}

fn count_named(window: [Event], list: TubeList) -> Size {
  claim result == times_named(window, list).size

  window.count(event => list.has(tube_of(event)))
}

fn named_times(window: [Event], list: TubeList) -> List<Timestamp> {
  proved require every i in 1..window.size { time_of(window[i - 1]) <= time_of(window[i]) }
  claim result == times_named(window, list) and result.is_sorted()

  var times = List<Timestamp>()
  for event in window {
    if list.has(tube_of(event)) { times.push(time_of(event)) }
  }

  times
}
