// What's kept of one tube's own events.
import ./acquisition { Timestamp }
import ./gates { Time }
import ./silence { Silences, is_too_long }

pub type Tube {
  pub readonly dead_time: Time?,  // It has none if it's left out.
  pub readonly silences: Silences = Silences(),
  pub readonly shortest: Time? = none,  // Of the intervals between its events.
}

pub fn Tube.new(dead_time: Time?) -> Tube { Tube { dead_time } }

pub fn Tube.events(self) -> Size { @silences.events }

pub fn Tube.add(edit self, time: Timestamp) {
  if @events() > 0 {
    interval = Time(time - @silences.latest)
    @shortest = min(interval, @shortest else interval)
  }

  @silences.add_event(time)
}

pub data SilentTube { number: Size, silence: Time }

// Returns the lowest named tube that falls silent, in a run from `start` to `end`.
pub fn find_silent(tubes: [Tube], start: Timestamp, end: Timestamp) -> SilentTube? {
  for number, tube in tubes {
    if tube.dead_time is none { continue }
    silence = tube.longest_silence(start, end)
    if is_too_long(silence, tube.events(), end - start) { return SilentTube { number, silence } }
  }

  none
}

// The times before its first event and after its last are silences too.
fn Tube.longest_silence(self, start: Timestamp, end: Timestamp) -> Time {
  if @events() == 0 { return end - start }
  max(@silences.longest?.length else 0, max(@silences.first - start, end - @silences.latest))
}
