// The two kinds of detector, and which of a file's events make up the run for each.
import grants
import ./acquisition { Event, EventBuffer, Timestamp, serves, serves_tubes, time_of, tube_of }
import ./gates { Time }
import ./tube_list { TubeList }

pub type Detector = whole(dead_time: Time) | tubes(TubeList)

pub fn Detector.open(self, file: grants.Readable) -> EventBuffer {
  match self {
    :whole(_) => EventBuffer.open(file)
    :tubes(_) => EventBuffer.open_tubes(file)
  }
}

// The claims about a run are about the `events` in its file. For a whole detector, each of those is
// just a 63-bit timestamp. This says that the buffer has given those events in every answer so far.
pub spec fn Detector.reads(self, buffer: EventBuffer, events: [Event]) -> Bool {
  match self {
    :whole(_) => serves(buffer, @run_in(events))
    :tubes(_) => serves_tubes(buffer, events)
  }
}

// The timestamps of the run that these events hold.
pub spec fn Detector.run_in(self, events: [Event]) -> [Timestamp] {
  match self {
    :whole(_) => events.map(event => Timestamp(event % (1 << 63)))
    :tubes(list) => times_named(events, list)
  }
}

pub spec fn is_named(event: Event, list: TubeList) -> Bool {
  list.dead_times[tube_of(event)] is not none
}

// The timestamps of the named tubes' events, merged.
pub spec fn times_named(events: [Event], list: TubeList) -> [Timestamp] {
  events.filter(event => is_named(event, list)).map(event => time_of(event))
}

// The timestamps of one tube's events.
pub spec fn times_from(events: [Event], number: Int) -> [Timestamp] {
  events.filter(event => tube_of(event) == number).map(event => time_of(event))
}
