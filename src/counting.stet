// Takes the events of a stretch of a run from the buffer to the ladder, a window at a time.
import ./acquisition { Event, EventBuffer, Timestamp, WindowSize }
import ./detector { Detector, times_from }
import ./gates { Time, Width }
import ./ladder { Ladder, is_widest }
import ./reader { Reader, are_tubes_of }
import ./run { Run }
import ./search
import ./silence { Silences }
import ./stretch { Bounds, Stretch, inside, skipped_by, span_of, start_of, stop_of, whole_file }

pub type Unusable = out_of_order(position: Size) | too_short | too_few_events

pub Unusable is Shown {
  fn text(self) -> LogLine {
    match self {
      :out_of_order(position) => "event {position + 1} is earlier than the one before it"
      :too_short => "it doesn't span two gates of the base width"
      :too_few_events => "the stretch has too few events"
    }
  }
}

// The default window is small enough that its gates stay in the processor's cache.
pub fn count(
  buffer: EventBuffer,
  detector: Detector,
  base: Width,
  stretch: Stretch,
  window_size: WindowSize = 8192,
) -> Run {
  claim if succeeds {
    result.is_consistent() and are_tubes_of(result.tubes, detector, result.events())
  }

  claim if succeeds {
    has_widths_from(base, result.ladder, stretch) and has_enough(result)
  }

  // So the ladder's claims about its gates are about the file's own events and span.
  claim every events: List<Event> {
    if succeeds and detector.reads(buffer, events) {
      is_run_of(result, stretch, detector.run_in(events))
        and has_widths_for(result.ladder, detector.run_in(events))
        and has_tubes_of(result, stretch, detector, events)
        and has_pause_placed(result, stretch, detector, events)
    }
  }

  // A run is only refused for the reason that's given.
  claim if fails :out_of_order(position) { EventBuffer.find_disorder(buffer) returned position }
  claim every events: List<Event> {
    if detector.reads(buffer, events) {
      (if fails :too_short { is_too_short(stretch, detector.run_in(events), base) })
        and if fails :too_few_events { has_too_few(stretch, detector.run_in(events)) }
    }
  }

  claim before EventBuffer.tube_window(_, _, size, _) { size <= window_size }

  if buffer.find_disorder() is some(position) { fail Unusable.out_of_order(position) }
  (first, last) = search.ends(buffer, detector, window_size)
  bounds = bounds_of(stretch, first, last, base)

  total = buffer.size()
  var reader = Reader(detector, bounds)
  var ladder = Ladder(base, bounds.span, last - first), silences = Silences()
  while reader.position < total {
    invariant silences.times == ladder.times == reader.given.map(time => time - bounds.start)
    invariant every events: List<Event> {
      if detector.reads(buffer, events) { reader.agrees_with(events) }
    }

    timestamps = reader.next(buffer, min(window_size, total - reader.position))
    times = since(bounds.start, timestamps, ladder.latest)
    ladder.add(times)
    silences.add(times)
  }

  // Without this step, the prover doesn't see that an empty widest width means too few events.
  prove every events: List<Event> {
    if detector.reads(buffer, events) and ladder.tallies.last()?.events == 0 {
      has_too_few(stretch, detector.run_in(events))
    }
  } by {
    empty_gates_mean_too_few(ladder, stretch, detector.run_in(events))
  }

  check_events(silences.events, ladder)
  pause = silences.pause(0, bounds.span).map(silence => {
    search.place(buffer, detector, silence, reader.skipped + silence.after - 1, first, window_size)
  })

  Run { start: bounds.start, ladder, silences, pause, tubes: reader.tubes }
}

// Takes the run's first and last timestamps, which are 0 if it has none.
fn bounds_of(stretch: Stretch, first: Timestamp, last: Timestamp, base: Width) -> Bounds {
  span = stretch.span(last - first)
  if span / 2 < base { fail Unusable.too_short }

  // No event is later than the clock's last tick.
  start = first.checked_add(stretch.start else 0) else fail Unusable.too_few_events
  Bounds { start, span, is_whole_file: stretch == whole_file }
}

// A count rate needs two events, and an excess needs one. The widest gates cover the least.
fn check_events(events: Size, ladder: Ladder) {
  if events < 2 { fail Unusable.too_few_events }
  widest = ladder.tallies.last() else fail Unusable.too_short  // The whole run is under one gate.
  if widest.events == 0 { fail Unusable.too_few_events }
}

// Returns the timestamps as times since the start. The ladder has had those up to `latest`.
fn since(start: Timestamp, timestamps: [Timestamp], latest: Time) -> List<Time> {
  proved require timestamps.is_sorted()
  claim result.size == timestamps.size
    and every i, time in result { time == timestamps[i] - start and time >= latest }

  // Each window is checked against the one before, but the start came from an earlier reading of
  // the run's first event.
  if timestamps.first() is some(earliest) and earliest - start < latest {
    search.file_has_changed()
  }

  timestamps.map(timestamp => Time(timestamp - start))
}

// The rest of this file is the terms of `count`'s claims.

// Whether the widths start at the base, and go on for as long as two gates fit.
spec fn has_widths_from(base: Int, ladder: Ladder, stretch: Stretch) -> Bool {
  ladder.tallies.first()?.width == base
    and ladder.tallies.last() is some(widest)
    and 2 * widest.width <= ladder.span
    and if stretch.stop is none { ladder.span < 4 * widest.width }
}

// Whether each tube has just its own events in the stretch.
spec fn has_tubes_of(run: Run, stretch: Stretch, detector: Detector, events: [Event]) -> Bool {
  every number, tube in run.tubes {
    tube.silences.times == inside(times_from(events, number), stretch, detector.run_in(events))
  }
}

// Whether any pause has the number and the time of the event before it.
spec fn has_pause_placed(run: Run, stretch: Stretch, detector: Detector, events: [Event]) -> Bool {
  if run.pause is some(pause) {
    before = skipped_by(stretch, detector.run_in(events)) + pause.silence.after
    search.is_placed(pause, before - 1, detector, events)
  }
}

// Whether the run has exactly the stretch's events, each timed from its start.
spec fn is_run_of(run: Run, stretch: Stretch, timestamps: [Timestamp]) -> Bool {
  own = inside(timestamps, stretch, timestamps)
  run.start == start_of(stretch, timestamps)
    and run.ladder.span == stop_of(stretch, timestamps) - run.start
    and run.ladder.times.size == own.size
    and every i, time in run.ladder.times { time == own[i] - run.start }
}

spec fn is_too_short(stretch: Stretch, timestamps: [Timestamp], base: Int) -> Bool {
  stop_of(stretch, timestamps) - start_of(stretch, timestamps) < 2 * base
    or span_of(timestamps) < base
}

// Whether the stretch has fewer than two events, or none in the gates of a widest width.
spec fn has_too_few(stretch: Stretch, timestamps: [Timestamp]) -> Bool {
  own = inside(timestamps, stretch, timestamps)
  start = start_of(stretch, timestamps)
  span = stop_of(stretch, timestamps) - start
  own.size < 2 or any width: Width {
    is_widest(width, span, span_of(timestamps))
      and every time in own { time - start >= span / width * width }
  }
}

// Whether there's a count rate, and a mean count to divide the widest gates' variance by.
spec fn has_enough(run: Run) -> Bool {
  run.events() >= 2 and run.ladder.tallies.last() is some(widest) and widest.events > 0
}

// No gate is wider than the whole run, however late the stop is. Up to that, none is missing.
spec fn has_widths_for(ladder: Ladder, timestamps: [Timestamp]) -> Bool {
  (every tally in ladder.tallies { tally.width <= span_of(timestamps) })
    and ladder.tallies.last() is some(widest)
    and is_widest(widest.width, ladder.span, span_of(timestamps))
}

proof fn empty_gates_mean_too_few(ladder: Ladder, stretch: Stretch, timestamps: [Timestamp]) {
  require ladder.span == stop_of(stretch, timestamps) - start_of(stretch, timestamps),
    ladder.times
      == inside(timestamps, stretch, timestamps).map(time => time - start_of(stretch, timestamps))
  claim if has_widths_for(ladder, timestamps) and ladder.tallies.last()?.events == 0 {
    has_too_few(stretch, timestamps)
  }
}
