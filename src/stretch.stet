// The part of a run that's analyzed, from --start to --stop.
import ./acquisition { Timestamp }
import ./gates { Time }

// Both times count from the run's first event.
pub data Stretch { start: Time?, stop: Time? }

// This isn't quite a start of 0, since it also has the left-out tubes' events outside the run.
pub const whole_file = Stretch { start: none, stop: none }

// It's negative if the start is past the run's last event, and there's no stop.
pub fn Stretch.span(self, run_span: Time) -> Int { (@stop else run_span) - (@start else 0) }

// A stretch of one run, on the detector's clock.
pub data Bounds { start: Timestamp, span: Time, is_whole_file: Bool }

// Returns where the stretch's events start and end in a window, which is in order of time.
pub fn Bounds.find_in<T>(self, window: [T], time: fn(T) -> Timestamp) -> (Int, Int) {
  proved require every i in 0..window.size, j in i..window.size {
    time(window[i]) <= time(window[j])
  }

  claim 0 <= result.0 <= result.1 <= window.size
  claim if @is_whole_file {
    result == (0, window.size)
  } else {
    every i, event in window {
      (i < result.0) == (time(event) < @start) and (i < result.1) == (time(event) <= @start + @span)
    }
  }

  if @is_whole_file { return (0, window.size) }
  from = window.partition_point(event => time(event) < @start)
  (from, window.partition_point(event => time(event) - @start <= @span))
}

pub spec fn span_of(timestamps: [Timestamp]) -> Int {
  (timestamps.last() else 0) - (timestamps.first() else 0)
}

// Where the stretch starts, in a run that has these timestamps.
pub spec fn start_of(stretch: Stretch, run: [Timestamp]) -> Int {
  (run.first() else 0) + (stretch.start else 0)
}

pub spec fn stop_of(stretch: Stretch, run: [Timestamp]) -> Int {
  if stretch.stop is some(stop) { (run.first() else 0) + stop } else { run.last() else 0 }
}

// Those of the timestamps that are from the start to the stop, both included.
pub spec fn inside(timestamps: [Timestamp], stretch: Stretch, run: [Timestamp]) -> [Timestamp] {
  if stretch == whole_file {
    timestamps
  } else {
    between(timestamps, start_of(stretch, run), stop_of(stretch, run))
  }
}

// How many of the run's events are before the stretch.
pub spec fn skipped_by(stretch: Stretch, run: [Timestamp]) -> Int {
  if stretch == whole_file { 0 } else { count_before(run, start_of(stretch, run)) }
}

spec fn between(timestamps: [Timestamp], start: Int, stop: Int) -> [Timestamp] {
  timestamps.filter(time => start <= time <= stop)
}

spec fn count_before(timestamps: [Timestamp], start: Int) -> Int {
  timestamps.count(time => time < start)
}

// The same two, for when the run's ends have been found.
pub spec fn Bounds.kept(self, timestamps: [Timestamp]) -> [Timestamp] {
  if @is_whole_file { timestamps } else { between(timestamps, @start, @start + @span) }
}

pub spec fn Bounds.skipped(self, timestamps: [Timestamp]) -> Int {
  if @is_whole_file { 0 } else { count_before(timestamps, @start) }
}

// Whether these timestamps are before the stretch, in it and after it.
pub spec fn Bounds.separates(
  self,
  before: [Timestamp],
  own: [Timestamp],
  after: [Timestamp],
) -> Bool {
  if @is_whole_file {
    before.is_empty() and after.is_empty()
  } else {
    (every time in before { time < @start })
      and (every time in own { @start <= time <= @start + @span })
      and every time in after { time > @start + @span }
  }
}

// The stretch gains just the middle part of a window.
pub proof fn keeps_middle(
  bounds: Bounds,
  done: [Timestamp],
  before: [Timestamp],
  own: [Timestamp],
  after: [Timestamp],
) {
  require bounds.separates(before, own, after)
  claim bounds.kept(done + before + own + after) == bounds.kept(done) + own
  claim bounds.skipped(done + before + own + after) == bounds.skipped(done) + before.size

  prove bounds.skipped(before) == before.size
    and bounds.skipped(own) == 0
    and bounds.skipped(after) == 0
}
