// What's kept of one tube's own events.
import ./acquisition { Timestamp }
import ./gates { Time }
import ./silence { Silences }

pub type Tube {
  pub readonly dead_time: Time?,  // It has none if it's left out.
  pub readonly silences: Silences = Silences(),
  pub readonly shortest: Time? = none,  // Of the intervals between its events.
}

pub fn Tube.new(dead_time: Time?) -> Tube { Tube { dead_time } }

pub fn Tube.events(self) -> Size { @silences.events }

pub fn Tube.add(edit self, time: Timestamp) {
  if @events() > 0 {
    interval = Time(time - @silences.latest)
    @shortest = min(interval, @shortest else interval)
  }

  @silences.add_event(time)
}
