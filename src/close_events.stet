// Looks for two events that are under half a dead time apart. The detector can't have counted both,
// so either the dead time is too long or an event was recorded twice.
import ./detector { Detector }
import ./gates { Time }
import ./run { Run }
import ./silence { Silences, is_shortest }

// The shortest interval in the lowest such tube, or in a whole detector if `tube` is none.
pub data CloseEvents { tube: Size?, interval: Time }

pub fn find(detector: Detector, run: Run) -> CloseEvents? {
  claim (result is not none) == are_in(run, detector)
  claim if result is some(found) { are_closest(found, run, detector) }

  if detector is :whole(dead_time) { return among(run.silences, dead_time, none) }
  for number, tube in run.tubes {
    dead_time = tube.dead_time else continue
    if among(tube.silences, dead_time, number) is some(found) { return found }
  }

  none
}

// The limit is half, since a coarse clock alone can make an interval a little short.
fn among(silences: Silences, dead_time: Time, tube: Size?) -> CloseEvents? {
  interval = try silences.shortest
  if 2 * i128(interval) < dead_time { CloseEvents { tube, interval } } else { none }
}

// Whether the detector, or one of its named tubes, counted twice in under half its dead time.
pub spec fn are_in(run: Run, detector: Detector) -> Bool {
  match detector {
    :whole(dead_time) => has_close_pair(run.silences.times, dead_time)
    :tubes(_) => any tube in run.tubes { has_close_pair(tube.silences.times, tube.dead_time) }
  }
}

// Whether this is the shortest interval in the run, or else in the lowest such tube.
pub spec fn are_closest(found: CloseEvents, run: Run, detector: Detector) -> Bool {
  match detector {
    :whole(_) => found.tube is none and is_shortest(found.interval, run.silences.times)
    :tubes(_) => found.tube is some(number)
      and run.tubes.get(number) is some(tube)
      and has_close_pair(tube.silences.times, tube.dead_time)
      and is_shortest(found.interval, tube.silences.times)
      and every lower in run.tubes[..number] {
        not has_close_pair(lower.silences.times, lower.dead_time)
      }
  }
}

// A tube that's left out has no dead time, and so no close pair.
spec fn has_close_pair(times: [Time], dead_time: Time?) -> Bool {
  dead_time is some(length) and any i in 1..times.size { 2 * (times[i] - times[i - 1]) < length }
}
