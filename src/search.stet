// Finds single events of a run in its file: the two ends, and those around a pause.
//
// A position counts all of the file's events, from 0. A rank counts only the run's, and so passes
// over the tubes that are left out.
import ./acquisition { Event, EventBuffer, Timestamp, WindowSize, serves_tubes, time_of, tube_of }
import ./detector { Detector, is_named, times_named }
import ./gates { Time }
import ./silence { Pause, Silence }
import ./tube_list { TubeList }

// Stops the program when the file contradicts an earlier reading of it. The buffer maps the file
// and doesn't copy it, so that happens if another program writes to it.
pub fn file_has_changed() -> never { panic("the file has changed") }

// Returns the run's first and last timestamps, which are 0 if it has none.
pub fn ends(
  buffer: EventBuffer,
  detector: Detector,
  window_size: WindowSize,
) -> (Timestamp, Timestamp) {
  claim result.0 <= result.1 and every events: List<Event> {
    if detector.reads(buffer, events) {
      run = detector.run_in(events)
      result.0 == (run.first() else 0) and result.1 == (run.last() else 0)
    }
  }

  first = find(buffer, detector, 0, 0, window_size) else return (0, 0)
  last_at = match detector {
    :whole(_) => buffer.size() - 1
    :tubes(list) => find_last_named(buffer, list, window_size) else file_has_changed()
  }

  (first.time, time_at(buffer, detector, last_at, first.time))
}

// Whether the pause follows the run's event of this rank, with its number in the file, its time and
// the next one's.
pub spec fn is_placed(pause: Pause, rank: Int, detector: Detector, events: [Event]) -> Bool {
  run = detector.run_in(events)
  has_rank(pause.number - 1, rank, detector, events)
    and 0 <= rank < run.size
    and pause.at == run[rank] - run[0]
    and if pause.until is some(time) {
      rank + 1 < run.size and time == run[rank + 1] - run[0]
    } else {
      rank + 1 == run.size
    }
}

// Finds a silence in the file, given the rank of the event before it and the run's first timestamp.
pub fn place(
  buffer: EventBuffer,
  detector: Detector,
  silence: Silence,
  rank: Size,
  first: Timestamp,
  window_size: WindowSize,
) -> Pause {
  claim result.silence == silence and every events: List<Event> {
    if detector.reads(buffer, events) and detector.run_in(events).first() == first {
      is_placed(result, rank, detector, events)
    }
  }

  before = find(buffer, detector, rank, first, window_size) else file_has_changed()
  after = find(buffer, detector, rank + 1, first, window_size)
  until = after.map(event => Time(event.time - first))
  Pause { silence, number: before.position + 1, at: before.time - first, until }
}

data Found { position: Size, time: Timestamp }

// Whether the event at this position is one of the run's, and has this rank.
spec fn has_rank(position: Int, rank: Int, detector: Detector, events: [Event]) -> Bool {
  0 <= position < events.size and match detector {
    :whole(_) => position == rank
    :tubes(list) =>
      is_named(events[position], list) and times_named(events[..position], list).size == rank
  }
}

// Returns the run's event of this rank, whose time is checked against `earliest`.
fn find(
  buffer: EventBuffer,
  detector: Detector,
  rank: Size,
  earliest: Timestamp,
  window_size: WindowSize,
) -> Found? {
  claim every events: List<Event> {
    if detector.reads(buffer, events) {
      detector.run_in(events).get(rank) == result?.time
        and if result is some(found) { has_rank(found.position, rank, detector, events) }
    }
  }

  position = match detector {
    :whole(_) => if rank < buffer.size() { rank } else { return none }
    :tubes(list) => try find_named(buffer, list, rank, window_size)
  }

  // The prover needs the file cut around the event, to see that it's the run's next.
  prove every events: List<Event> {
    if detector.reads(buffer, events) {
      events == events[..position] + [events[position]] + events[position + 1..]
    }
  }

  Found { position, time: time_at(buffer, detector, position, earliest) }
}

fn time_at(
  buffer: EventBuffer,
  detector: Detector,
  position: Size,
  earliest: Timestamp,
) -> Timestamp {
  match detector {
    :whole(_) => buffer.window(position, 1, earliest)[0]
    :tubes(_) => time_of(buffer.tube_window(position, 1, earliest)[0])
  }
}

// Returns the position of the named tubes' event of this rank.
fn find_named(buffer: EventBuffer, list: TubeList, rank: Size, window_size: WindowSize) -> Size? {
  claim every events: List<Event> {
    if serves_tubes(buffer, events) {
      if result is some(position) {
        has_rank(position, rank, :tubes(list), events)
      } else {
        times_named(events, list).size <= rank
      }
    }
  }

  total = buffer.size()
  var position = 0, passed = 0
  while position < total {
    invariant passed <= rank and every events: List<Event> {
      if serves_tubes(buffer, events) {
        position <= total == events.size and passed == times_named(events[..position], list).size
      }
    }

    size = min(window_size, total - position)
    window = buffer.tube_window(position, size, 0)
    spec earlier = passed
    for at, event in window {
      invariant passed <= rank and passed == earlier + times_named(window[..at], list).size

      if not list.has(tube_of(event)) { continue }
      if passed == rank { return position + at }
      passed += 1
    }

    position += size
  }

  none
}

fn find_last_named(buffer: EventBuffer, list: TubeList, window_size: WindowSize) -> Size? {
  claim every events: List<Event> {
    if serves_tubes(buffer, events) and result is some(position) {
      position < events.size and times_named(events, list).last() == time_of(events[position])
    }
  }

  var end = buffer.size()
  while end > 0 {
    invariant every events: List<Event> {
      if serves_tubes(buffer, events) {
        end <= events.size and every later in end..events.size { not is_named(events[later], list) }
      }
    }

    size = min(window_size, end)
    end -= size
    window = buffer.tube_window(end, size, 0)
    if window.find_last_where(event => list.has(tube_of(event))) is some(at) { return end + at }
  }

  none
}
