// Makes a run of the named tubes' events, from a buffer that may hold other tubes' too.
import ./acquisition { Event, EventBuffer, Timestamp, time_of, tube_of }
import ./gates { Width }
import ./ladder { Ladder }
import ./run { Run, Unusable, WindowSize, since }
import ./silence { Silence, Silences }
import ./tube { Tube, find_silent }
import ./tube_list { TubeList }

pub fn count(
  buffer: EventBuffer,
  base: Width,
  list: TubeList,
  window_size: WindowSize = 8192,
) -> Run {
  if buffer.find_disorder() is some(position) { fail Unusable.out_of_order(position) }
  first_at = find_named(buffer, list, 0, window_size) else fail Unusable.too_short
  last_at = find_last_named(buffer, list, window_size) else panic("the file has changed")
  first = time_of(buffer.tube_window(first_at, 1, 0)[0])
  last = time_of(buffer.tube_window(last_at, 1, first)[0])

  var ladder = Ladder(base, last - first)
  if ladder.tallies.is_empty() { fail Unusable.too_short }

  total = buffer.size()
  var tubes = list.dead_times.map(dead_time => Tube(dead_time))
  var silences = Silences(), start = 0, latest: Timestamp = 0
  while start < total {
    size = min(window_size, total - start)
    window = buffer.tube_window(start, size, latest)
    for event in window { tubes[tube_of(event)].add(time_of(event)) }

    named = named_times(window, list)
    if named.first() is some(earliest) and earliest < first + ladder.latest {
      panic("the file has changed")
    }

    times = since(first, named)
    ladder.add(times)
    silences.add(times)
    latest = time_of(window[size - 1])
    start += size
  }

  var pause = silences.pause()
  if edit pause is some(found) {
    position =
      find_named(buffer, list, found.after - 1, window_size) else panic("the file has changed")
    found.left_out = position + 1 - found.after
  }

  Run {
    events: silences.events,
    ladder,
    pause,
    tubes,
    silent_tube: find_silent(tubes, first, last),
  }
}

fn named_times(window: [Event], list: TubeList) -> List<Timestamp> {
  window.filter(event => list.has(tube_of(event))).map(event => time_of(event))
}

// Returns the position of the named tubes' event that has this many of theirs before it.
fn find_named(buffer: EventBuffer, list: TubeList, before: Size, window_size: WindowSize) -> Size? {
  total = buffer.size()
  var start = 0, passed = 0
  while start < total {
    size = min(window_size, total - start)
    for at, event in buffer.tube_window(start, size, 0) {
      if not list.has(tube_of(event)) { continue }
      if passed == before { return start + at }
      passed += 1
    }

    start += size
  }

  none
}

fn find_last_named(buffer: EventBuffer, list: TubeList, window_size: WindowSize) -> Size? {
  var end = buffer.size()
  while end > 0 {
    size = min(window_size, end)
    end -= size
    window = buffer.tube_window(end, size, 0)
    if window.find_last_where(event => list.has(tube_of(event))) is some(at) { return end + at }
  }

  none
}
