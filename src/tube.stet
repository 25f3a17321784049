// What's kept of one tube's own events.
import ./acquisition { Timestamp }
import ./gates { Time }
import ./silence { Silences, has_close_events, is_shortest, is_too_close, is_too_long }

pub type Tube {
  pub readonly dead_time: Time?,  // It has none if it's left out.
  pub readonly silences: Silences = Silences(),
}

pub fn Tube.new(dead_time: Time?) -> Tube { Tube { dead_time } }

pub fn Tube.events(self) -> Size { @silences.events }

pub fn Tube.add(edit self, time: Timestamp) {
  claim @silences.times == old @silences.times + [time] and @dead_time == old @dead_time

  @silences.add_event(time)
}

// Whether the tube is named, and two of its own events are less than half its dead time apart.
pub spec fn Tube.is_too_quick(self) -> Bool {
  @dead_time is some(length) and has_close_events(@silences.times, length)
}

pub data SilentTube { number: Size, silence: Time }

// A tube's silences are the times between successive items of this list.
spec fn bounded(times: [Time], start: Int, end: Int) -> [Int] { [start] + times + [end] }

// Whether some silence of a tube, times its number of events less one, is more than 200 times the
// span of a run from `start` to `end`.
pub spec fn falls_silent(times: [Time], start: Int, end: Int) -> Bool {
  edges = bounded(times, start, end)
  any i in 1..edges.size {
    (edges[i] - edges[i - 1]) * (times.size - 1) > 200 * (end - start)
  }
}

pub spec fn is_longest_silence(length: Int, times: [Time], start: Int, end: Int) -> Bool {
  edges = bounded(times, start, end)
  (any i in 1..edges.size { edges[i] - edges[i - 1] == length })
    and every i in 1..edges.size { edges[i] - edges[i - 1] <= length }
}

// Returns the lowest named tube that falls silent, in a span that begins at `start`.
pub fn find_silent(tubes: [Tube], start: Timestamp, span: Time) -> SilentTube? {
  claim every number, tube in tubes {
    if tube.dead_time is not none and falls_silent(tube.silences.times, start, start + span) {
      result is some(found) and found.number <= number
    }
  }

  claim if result is some(found) {
    tubes.get(found.number) is some(tube)
      and tube.dead_time is not none
      and falls_silent(tube.silences.times, start, start + span)
      and is_longest_silence(found.silence, tube.silences.times, start, start + span)
  }

  for number, tube in tubes {
    if tube.dead_time is none { continue }
    silence = tube.longest_silence(start, span)
    if is_too_long(silence, tube.events(), span) { return SilentTube { number, silence } }
  }

  none
}

// The times before its first event and after its last are silences too.
fn Tube.longest_silence(self, start: Timestamp, span: Time) -> Time {
  claim is_longest_silence(result, @silences.times, start, start + span)

  if @events() == 0 { return span }
  at_ends = max(@silences.first - start, span - (@silences.latest - start))
  if @silences.longest is some(between) { max(between.length, at_ends) } else { at_ends }
}

// The shortest interval between a detector's events, or a tube's own, if it's too short.
pub data CloseEvents { tube: Size?, interval: Time }

// Whether this is the lowest tube that's too quick, with its shortest interval.
pub spec fn is_first_close(found: CloseEvents, tubes: [Tube]) -> Bool {
  found.tube is some(number)
    and tubes.get(number) is some(tube)
    and tube.is_too_quick()
    and is_shortest(found.interval, tube.silences.times)
    and every lower in 0..number { not tubes[lower].is_too_quick() }
}

pub fn find_close(tubes: [Tube]) -> CloseEvents? {
  claim if result is some(found) {
    is_first_close(found, tubes)
  } else {
    every tube in tubes { not tube.is_too_quick() }
  }

  for number, tube in tubes {
    dead_time = tube.dead_time else continue
    interval = tube.silences.shortest else continue
    if is_too_close(interval, dead_time) { return CloseEvents { tube: number, interval } }
  }

  none
}
