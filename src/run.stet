// Takes a run's events from the buffer to the ladder, a window at a time.
import ./acquisition { EventBuffer, Timestamp }
import ./gates { Time, Width }
import ./ladder { Ladder }

pub data Run { events: Size, ladder: Ladder }

// The measured count rate per second. The first and last events bound the span, so it holds one
// fewer interval than there are events.
pub fn Run.rate(self) -> F64 { F64(@events - 1) / gates.seconds(@ladder.span) }

pub type Unusable = out_of_order(position: Size) | too_short

pub Unusable is Shown {
  fn text(self) -> LogLine {
    match self {
      :out_of_order(position) => "event {position + 1} is earlier than the one before it"
      :too_short => "it doesn't span two gates of the base width"
    }
  }
}

type WindowSize = Size where it >= 1

// The default window is small enough that its gates stay in the processor's cache.
pub fn count(buffer: EventBuffer, base: Width, window_size: WindowSize = 8192) -> Run {
  claim if succeeds { result.ladder.times.size == result.events }
  claim if succeeds {
    result.ladder.tallies.size > 0 and result.ladder.tallies[0].width == base
  }

  if buffer.find_disorder() is some(position) { fail Unusable.out_of_order(position) }
  events = buffer.size()
  if events == 0 { fail Unusable.too_short }
  first = buffer.window(0, 1, 0)[0]
  last = buffer.window(events - 1, 1, first)[0]

  var ladder = Ladder(base, last - first)
  if ladder.tallies.is_empty() { fail Unusable.too_short }

  var start = 0
  while start < events {
    size = min(window_size, events - start)
    window = buffer.window(start, size, first + ladder.latest)
    ladder.add(since(first, window))
    start += size
  }

  Run { events, ladder }
}

fn since(first: Timestamp, window: [Timestamp]) -> List<Time> {
  proved require window.is_sorted(), window.is_empty() or window[0] >= first
  claim result.size == window.size and every i, time in result { time == window[i] - first }

  window.map(timestamp => Time(timestamp - first))
}
