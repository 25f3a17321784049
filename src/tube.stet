// What's kept of one tube's own events.
import ./acquisition { Timestamp }
import ./gates { Time }
import ./silence { Silence, Silences, has_pause, is_longest }

pub type Tube {
  pub readonly dead_time: Time?,  // It has none if it's left out.
  pub readonly silences: Silences = Silences(),
}

pub fn Tube.new(dead_time: Time?) -> Tube { Tube { dead_time } }

pub fn Tube.events(self) -> Size { @silences.events }

pub fn Tube.add(edit self, time: Timestamp) {
  claim @silences.times == old @silences.times + [time] and @dead_time == old @dead_time

  @silences.add_event(time)
}

// Whether the tube is named, and its own events have a pause in a span that begins at `start`.
pub spec fn Tube.falls_silent(self, start: Int, span: Int) -> Bool {
  @dead_time is not none and has_pause(@silences.times, start, span)
}

pub data SilentTube { number: Size, silence: Silence }

// Whether this is the lowest tube that falls silent, with its longest silence.
pub spec fn is_first_silent(found: SilentTube, tubes: [Tube], start: Int, span: Int) -> Bool {
  tubes.get(found.number) is some(tube)
    and tube.falls_silent(start, span)
    and is_longest(found.silence, tube.silences.times, start, span)
    and every lower in 0..found.number { not tubes[lower].falls_silent(start, span) }
}

pub fn find_silent(tubes: [Tube], start: Timestamp, span: Time) -> SilentTube? {
  claim if result is some(found) {
    is_first_silent(found, tubes, start, span)
  } else {
    every tube in tubes { not tube.falls_silent(start, span) }
  }

  for number, tube in tubes {
    if tube.dead_time is none { continue }
    if tube.silences.pause(start, span) is some(silence) { return SilentTube { number, silence } }
  }

  none
}
