// Makes a run of the named tubes' events, from a buffer that may hold other tubes' too.
import ./acquisition { Event, EventBuffer, Timestamp, time_of, tube_of }
import ./gates { Width }
import ./ladder { Ladder }
import ./run { Run, Unusable, WindowSize, since }
import ./silence { Silences, has_pause, is_longest }
import ./tube { Tube }
import ./tube_list { TubeList }

spec fn is_named(event: Event, list: TubeList) -> Bool {
  list.dead_times[tube_of(event)] is not none
}

// The timestamps of the named tubes' events, merged.
spec fn times_named(events: [Event], list: TubeList) -> [Timestamp] {
  events.filter(event => is_named(event, list)).map(event => time_of(event))
}

pub fn count(
  buffer: EventBuffer,
  base: Width,
  list: TubeList,
  window_size: WindowSize = 8192,
) -> Run {
  claim if succeeds { result.ladder.times.size == result.events }

  claim before EventBuffer.tube_window(_, _, size, _) { size <= window_size }

  // A pause is found if the run's events have one, and only then.
  claim if succeeds { (result.pause is not none) == has_pause(result.ladder.times) }
  claim if succeeds and result.pause is some(pause) { is_longest(pause, result.ladder.times) }

  // The widths start at the base, and go on for as long as two gates fit.
  claim if succeeds {
    result.ladder.tallies.size > 0 and result.ladder.tallies[0].width == base
  }

  claim if succeeds and result.ladder.tallies.last() is some(widest) {
    2 * widest.width <= result.ladder.span < 4 * widest.width
  }

  if buffer.find_disorder() is some(position) { fail Unusable.out_of_order(position) }
  first_at = find_named(buffer, list, 0, window_size) else fail Unusable.too_short
  last_at = find_last_named(buffer, list, window_size) else panic("the file has changed")
  first = time_of(buffer.tube_window(first_at, 1, 0)[0])
  last = time_of(buffer.tube_window(last_at, 1, first)[0])

  var ladder = Ladder(base, last - first)
  if ladder.tallies.is_empty() { fail Unusable.too_short }

  total = buffer.size()
  var tubes = list.dead_times.map(dead_time => Tube(dead_time))
  var silences = Silences(), start = 0, latest: Timestamp = 0
  while start < total {
    invariant silences.times == ladder.times

    size = min(window_size, total - start)
    window = buffer.tube_window(start, size, latest)
    for event in window { tubes[tube_of(event)].add(time_of(event)) }

    named = named_times(window, list)
    if named.first() is some(earliest) and earliest < first + ladder.latest {
      panic("the file has changed")
    }

    times = since(first, named)
    ladder.add(times)
    silences.add(times)
    latest = time_of(window[size - 1])
    start += size
  }

  var pause = silences.pause()
  if edit pause is some(found) {
    position =
      find_named(buffer, list, found.after - 1, window_size) else panic("the file has changed")
    found.left_out = position + 1 - found.after
  }

  Run { start: first, events: silences.events, ladder, pause, tubes }
}

fn named_times(window: [Event], list: TubeList) -> List<Timestamp> {
  proved require every i in 1..window.size { time_of(window[i - 1]) <= time_of(window[i]) }
  claim result == times_named(window, list) and result.is_sorted()

  var times = List<Timestamp>()
  for at, event in window {
    invariant times == times_named(window[..at], list) and times.is_sorted()
    invariant times.is_empty() or at > 0 and times[times.size - 1] <= time_of(window[at - 1])

    if list.has(tube_of(event)) { times.push(time_of(event)) }
  }

  times
}

// Returns the position of the named tubes' event that has this many of theirs before it.
fn find_named(buffer: EventBuffer, list: TubeList, before: Size, window_size: WindowSize) -> Size? {
  total = buffer.size()
  var start = 0, passed = 0
  while start < total {
    size = min(window_size, total - start)
    for at, event in buffer.tube_window(start, size, 0) {
      if not list.has(tube_of(event)) { continue }
      if passed == before { return start + at }
      passed += 1
    }

    start += size
  }

  none
}

fn find_last_named(buffer: EventBuffer, list: TubeList, window_size: WindowSize) -> Size? {
  var end = buffer.size()
  while end > 0 {
    size = min(window_size, end)
    end -= size
    window = buffer.tube_window(end, size, 0)
    if window.find_last_where(event => list.has(tube_of(event))) is some(at) { return end + at }
  }

  none
}
