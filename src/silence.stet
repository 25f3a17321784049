// Looks for a pause in a run. A silence is the time between two successive events.
import ./gates { Time }

// Whether some silence is more than 200 times the mean, which is the span over the number of events
// less one.
pub spec fn has_pause(times: [Time]) -> Bool {
  any i in 1..times.size {
    (times[i] - times[i - 1]) * (times.size - 1) > 200 * (times[times.size - 1] - times[0])
  }
}
