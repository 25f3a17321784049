// The part of a run that's analyzed, from --start to --stop.
import ./acquisition { Timestamp }
import ./gates { Time }

// Both times count from the run's first event.
pub data Stretch { start: Time?, stop: Time? }

// This isn't quite a start of 0, since it also has the left-out tubes' events outside the run.
pub const whole_file = Stretch { start: none, stop: none }

// It's negative if the start is past the run's last event, and there's no stop.
pub fn Stretch.span(self, run_span: Time) -> Int { (@stop else run_span) - (@start else 0) }

// A stretch of one run, on the detector's clock.
pub data Bounds { start: Timestamp, span: Time, is_whole_file: Bool }

// Returns where the stretch's events start and end in a window, which is in order of time.
pub fn Bounds.find_in<T>(self, window: [T], time: fn(T) -> Timestamp) -> (Int, Int) {
  if @is_whole_file { return (0, window.size) }
  from = window.partition_point(event => time(event) < @start)
  (from, window.partition_point(event => time(event) - @start <= @span))
}

pub spec fn span_of(timestamps: [Timestamp]) -> Int {
  (timestamps.last() else 0) - (timestamps.first() else 0)
}

// Where the stretch starts, in a run that has these timestamps.
pub spec fn start_of(stretch: Stretch, run: [Timestamp]) -> Int {
  (run.first() else 0) + (stretch.start else 0)
}

pub spec fn stop_of(stretch: Stretch, run: [Timestamp]) -> Int {
  if stretch.stop is some(stop) { (run.first() else 0) + stop } else { run.last() else 0 }
}

// Those of the timestamps that are from the start to the stop, both included.
pub spec fn inside(timestamps: [Timestamp], stretch: Stretch, run: [Timestamp]) -> [Timestamp] {
  between(timestamps, stretch == whole_file, start_of(stretch, run), stop_of(stretch, run))
}

pub spec fn between(
  timestamps: [Timestamp],
  is_whole_file: Bool,
  start: Int,
  stop: Int,
) -> [Timestamp] {
  if is_whole_file { timestamps } else { timestamps.filter(time => start <= time <= stop) }
}
