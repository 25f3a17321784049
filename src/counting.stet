// Takes the events of a stretch of a run from the buffer to the ladder, a window at a time.
import ./acquisition { EventBuffer, Timestamp, WindowSize, serves }
import ./gates { Time, Width }
import ./ladder { Ladder, is_widest }
import ./run { Run }
import ./search
import ./silence { Silences, has_pause, is_longest, is_shortest }
import ./stretch {
  Bounds, Stretch, inside, keeps_middle, skipped_by, span_of, start_of, stop_of, whole_file,
}

pub type Unusable = out_of_order(position: Size) | too_short | too_few_events

pub Unusable is Shown {
  fn text(self) -> LogLine {
    match self {
      :out_of_order(position) => "event {position + 1} is earlier than the one before it"
      :too_short => "it doesn't span two gates of the base width"
      :too_few_events => "the stretch has too few events"
    }
  }
}

// Whether the run has exactly the stretch's events, each timed from its start.
pub spec fn is_run_of(run: Run, stretch: Stretch, timestamps: [Timestamp]) -> Bool {
  own = inside(timestamps, stretch, timestamps)
  run.start == start_of(stretch, timestamps)
    and run.ladder.span == stop_of(stretch, timestamps) - run.start
    and run.ladder.times.size == own.size
    and every i, time in run.ladder.times { time == own[i] - run.start }
}

pub spec fn is_too_short(stretch: Stretch, timestamps: [Timestamp], base: Int) -> Bool {
  stop_of(stretch, timestamps) - start_of(stretch, timestamps) < 2 * base
    or span_of(timestamps) < base
}

// Whether the stretch has fewer than two events, or none in the gates of a widest width.
pub spec fn has_too_few(stretch: Stretch, timestamps: [Timestamp]) -> Bool {
  own = inside(timestamps, stretch, timestamps)
  start = start_of(stretch, timestamps)
  span = stop_of(stretch, timestamps) - start
  own.size < 2 or any width: Width {
    is_widest(width, span, span_of(timestamps))
      and every time in own { time - start >= span / width * width }
  }
}

pub proof fn empty_gates_mean_too_few(ladder: Ladder, stretch: Stretch, timestamps: [Timestamp]) {
  require ladder.span == stop_of(stretch, timestamps) - start_of(stretch, timestamps),
    ladder.times
      == inside(timestamps, stretch, timestamps).map(time => time - start_of(stretch, timestamps))
  claim if has_widths_for(ladder, timestamps) and ladder.tallies.last()?.events == 0 {
    has_too_few(stretch, timestamps)
  }
}

// Whether there's a count rate, and a mean count to divide the widest gates' variance by.
pub spec fn has_enough(run: Run) -> Bool {
  run.events >= 2 and run.ladder.tallies.last() is some(widest) and widest.events > 0
}

// No gate is wider than the whole run, however late the stop is. Up to that, none is missing.
pub spec fn has_widths_for(ladder: Ladder, timestamps: [Timestamp]) -> Bool {
  (every tally in ladder.tallies { tally.width <= span_of(timestamps) })
    and ladder.tallies.last() is some(widest)
    and is_widest(widest.width, ladder.span, span_of(timestamps))
}

// The default window is small enough that its gates stay in the processor's cache.
pub fn count(
  buffer: EventBuffer,
  base: Width,
  stretch: Stretch,
  window_size: WindowSize = 8192,
) -> Run {
  claim if succeeds {
    result.ladder.times.size == result.events and result.tubes.is_empty()
  }

  // So the ladder's claims about its gates are about the buffer's own events and span.
  claim every timestamps: List<Timestamp> {
    if succeeds and serves(buffer, timestamps) { is_run_of(result, stretch, timestamps) }
  }

  // A pause is found if those events have one, and only then.
  claim if succeeds {
    (result.pause is not none) == has_pause(result.ladder.times, result.ladder.span)
  }

  claim if succeeds and result.pause is some(pause) {
    is_longest(pause.silence, result.ladder.times, result.ladder.span)
  }

  // It has the number and the time of the event before it.
  claim every timestamps: List<Timestamp> {
    if succeeds and serves(buffer, timestamps) and result.pause is some(pause) {
      pause.number == skipped_by(stretch, timestamps) + pause.silence.after
        and search.is_placed(pause, pause.number - 1, :whole(0), timestamps.map(time => u64(time)))
    }
  }

  claim if succeeds {
    result.shortest is some(length) and is_shortest(length, result.ladder.times)
  }

  // The widths start at the base, and go on for as long as two gates fit.
  claim if succeeds {
    result.ladder.tallies.size > 0 and result.ladder.tallies[0].width == base
  }

  claim if succeeds and result.ladder.tallies.last() is some(widest) {
    2 * widest.width <= result.ladder.span
      and if stretch.stop is none { result.ladder.span < 4 * widest.width }
  }

  claim every timestamps: List<Timestamp> {
    if succeeds and serves(buffer, timestamps) { has_widths_for(result.ladder, timestamps) }
  }

  // A run is only refused for the reason that's given.
  claim if fails :out_of_order(position) { EventBuffer.find_disorder(buffer) returned position }
  claim every timestamps: List<Timestamp> {
    if fails :too_short and serves(buffer, timestamps) { is_too_short(stretch, timestamps, base) }
  }

  claim every timestamps: List<Timestamp> {
    if fails :too_few_events and serves(buffer, timestamps) { has_too_few(stretch, timestamps) }
  }

  claim if succeeds { has_enough(result) }

  if buffer.find_disorder() is some(position) { fail Unusable.out_of_order(position) }
  (first, last) = search.ends(buffer, :whole(0), window_size)
  total = buffer.size()
  bounds = bounds_of(stretch, first, last, base)
  var ladder = Ladder(base, bounds.span, last - first)
  var silences = Silences(), start = 0, skipped = 0, latest: Timestamp = first
  while start < total {
    invariant silences.times == ladder.times
    invariant first <= latest and (ladder.latest == 0 or bounds.start + ladder.latest <= latest)
    invariant every timestamps: List<Timestamp> {
      if serves(buffer, timestamps) {
        start <= timestamps.size
          and ladder.times == bounds.kept(timestamps[..start]).map(time => time - bounds.start)
          and skipped == bounds.skipped(timestamps[..start])
      }
    }

    size = min(window_size, total - start)
    window = buffer.window(start, size, latest)
    (from, to) = bounds.find_in(window, time => time)
    prove every timestamps: List<Timestamp> {
      if serves(buffer, timestamps) {
        bounds.kept(timestamps[..start + size])
            == bounds.kept(timestamps[..start]) + window[from..to]
          and bounds.skipped(timestamps[..start + size]) == skipped + from
      }
    } by {
      keeps_middle(bounds, timestamps[..start], window[..from], window[from..to], window[to..])
      prove timestamps[..start + size]
        == timestamps[..start] + window[..from] + window[from..to] + window[to..]
    }

    times = since(bounds.start, window[from..to])
    ladder.add(times)
    silences.add(times)
    skipped += from
    latest = window[size - 1]
    start += size
  }

  prove every timestamps: List<Timestamp> {
    if serves(buffer, timestamps) and ladder.tallies.last()?.events == 0 {
      has_too_few(stretch, timestamps)
    }
  } by {
    empty_gates_mean_too_few(ladder, stretch, timestamps)
  }

  check_events(silences.events, ladder)
  pause = silences.pause(bounds.span).map(
    silence => search.place(
      buffer,
      :whole(0),
      silence,
      skipped + silence.after - 1,
      first,
      window_size,
    )
  )
  Run { start: bounds.start, events: silences.events, ladder, pause, shortest: silences.shortest }
}

// Takes the run's first and last timestamps, which are 0 if it has none.
pub fn bounds_of(stretch: Stretch, first: Timestamp, last: Timestamp, base: Width) -> Bounds {
  span = stretch.span(last - first)
  if span / 2 < base { fail Unusable.too_short }

  // No event is later than the clock's last tick.
  start = first.checked_add(stretch.start else 0) else fail Unusable.too_few_events
  Bounds { start, span, is_whole_file: stretch == whole_file }
}

// A count rate needs two events, and an excess needs one. The widest gates cover the least.
pub fn check_events(events: Size, ladder: Ladder) {
  if events < 2 { fail Unusable.too_few_events }
  widest = ladder.tallies.last() else fail Unusable.too_short  // The whole run is under one gate.
  if widest.events == 0 { fail Unusable.too_few_events }
}

pub fn since(start: Timestamp, window: [Timestamp]) -> List<Time> {
  proved require window.is_sorted(), window.is_empty() or window[0] >= start
  claim result.size == window.size and every i, time in result { time == window[i] - start }

  window.map(timestamp => Time(timestamp - start))
}
