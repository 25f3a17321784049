// Takes a run's events from the buffer to the ladder, a window at a time.
import ./acquisition { EventBuffer, Timestamp, serves }
import ./gates { Time, Width }
import ./ladder { Ladder }
import ./silence { Pause, Silence, Silences, has_pause, is_longest }
import ./tube { SilentTube, Tube, falls_silent, find_silent, is_longest_silence }

pub data Run {
  start: Timestamp,
  events: Size,
  ladder: Ladder,
  pause: Pause?,
  tubes: List<Tube> = [],  // Indexed by number, or empty if the file doesn't have tubes.
}

// The measured count rate per second. The first and last events bound the span, so it holds one
// fewer interval than there are events.
pub fn Run.rate(self) -> F64 { F64(@events - 1) / gates.seconds(@ladder.span) }

// Returns the lowest named tube that falls silent.
pub fn Run.silent_tube(self) -> SilentTube? {
  claim if result is some(found) { @is_first_silent(found) } else { not @has_silent_tube() }

  find_silent(@tubes, @start, @start + @ladder.span)
}

// Whether the tube is named, and falls silent in this run.
spec fn Run.is_silent(self, tube: Tube) -> Bool {
  tube.dead_time is not none and falls_silent(tube.silences.times, @start, @start + @ladder.span)
}

pub spec fn Run.has_silent_tube(self) -> Bool {
  any tube in @tubes { @is_silent(tube) }
}

// Whether this is the lowest such tube, with its longest silence.
pub spec fn Run.is_first_silent(self, found: SilentTube) -> Bool {
  @tubes.get(found.number) is some(tube)
    and @is_silent(tube)
    and is_longest_silence(found.silence, tube.silences.times, @start, @start + @ladder.span)
    and every lower in 0..found.number { not @is_silent(@tubes[lower]) }
}

pub type Unusable = out_of_order(position: Size) | too_short

pub Unusable is Shown {
  fn text(self) -> LogLine {
    match self {
      :out_of_order(position) => "event {position + 1} is earlier than the one before it"
      :too_short => "it doesn't span two gates of the base width"
    }
  }
}

pub spec fn span_of(timestamps: [Timestamp]) -> Int {
  (timestamps.last() else 0) - (timestamps.first() else 0)
}

// Whether the run has exactly these events, each timed from the first.
pub spec fn is_run_of(run: Run, timestamps: [Timestamp]) -> Bool {
  run.ladder.span == span_of(timestamps)
    and run.ladder.times.size == timestamps.size
    and every i, time in run.ladder.times { time == timestamps[i] - timestamps[0] }
}

// Whether the pause has the time of the run's event of this number, counting from 1.
pub spec fn is_placed(pause: Pause, number: Int, timestamps: [Timestamp]) -> Bool {
  1 <= number <= timestamps.size and pause.at == timestamps[number - 1] - timestamps[0]
}

pub type WindowSize = Size where it >= 1

// The default window is small enough that its gates stay in the processor's cache.
pub fn count(buffer: EventBuffer, base: Width, window_size: WindowSize = 8192) -> Run {
  claim if succeeds {
    result.ladder.times.size == result.events and result.tubes.is_empty()
  }

  // So the ladder's claims about its gates are about the buffer's own events and span.
  claim every timestamps: List<Timestamp> {
    if succeeds and serves(buffer, timestamps) { is_run_of(result, timestamps) }
  }

  // A pause is found if those events have one, and only then.
  claim if succeeds { (result.pause is not none) == has_pause(result.ladder.times) }
  claim if succeeds and result.pause is some(pause) {
    is_longest(pause.silence, result.ladder.times)
  }

  // It has the number and the time of the event before it.
  claim every timestamps: List<Timestamp> {
    if succeeds and serves(buffer, timestamps) and result.pause is some(pause) {
      pause.number == pause.silence.after and is_placed(pause, pause.number, timestamps)
    }
  }

  // The widths start at the base, and go on for as long as two gates fit.
  claim if succeeds {
    result.ladder.tallies.size > 0 and result.ladder.tallies[0].width == base
  }

  claim if succeeds and result.ladder.tallies.last() is some(widest) {
    2 * widest.width <= result.ladder.span < 4 * widest.width
  }

  // A run is only refused for the reason that's given.
  claim if fails :out_of_order(position) { EventBuffer.find_disorder(buffer) returned position }
  claim every timestamps: List<Timestamp> {
    if fails :too_short and serves(buffer, timestamps) {
      timestamps.is_empty() or span_of(timestamps) < 2 * base
    }
  }

  if buffer.find_disorder() is some(position) { fail Unusable.out_of_order(position) }
  events = buffer.size()
  if events == 0 { fail Unusable.too_short }
  first = buffer.window(0, 1, 0)[0]
  last = buffer.window(events - 1, 1, first)[0]

  var ladder = Ladder(base, last - first)
  if ladder.tallies.is_empty() { fail Unusable.too_short }

  var silences = Silences(), start = 0
  while start < events {
    invariant silences.times == ladder.times

    size = min(window_size, events - start)
    window = buffer.window(start, size, first + ladder.latest)
    times = since(first, window)
    ladder.add(times)
    silences.add(times)
    start += size
  }

  pause = silences.pause().map(silence => place(silence, buffer, silence.after, first))
  Run { start: first, events, ladder, pause }
}

// Finds a silence in the file, given the number of the event before it.
fn place(silence: Silence, buffer: EventBuffer, number: Size, first: Timestamp) -> Pause {
  Pause { silence, number, at: buffer.window(number - 1, 1, first)[0] - first }
}

pub fn since(first: Timestamp, window: [Timestamp]) -> List<Time> {
  proved require window.is_sorted(), window.is_empty() or window[0] >= first
  claim result.size == window.size and every i, time in result { time == window[i] - first }

  window.map(timestamp => Time(timestamp - first))
}
