// The list-mode event buffer, which acquisition.c holds.
import glue
import grants

pub type Timestamp = Int where it >= 0  // Nanoseconds on the detector's clock.

// An event of a detector of several tubes. Its top 8 bits are its tube's number, and the other 56
// are its timestamp.
pub type Event = u64

pub fn tube_of(event: Event) -> u8 { u8(event >> 56) }

pub fn time_of(event: Event) -> Timestamp {
  claim result < 1 << 56 and event == tube_of(event) * (1 << 56) + result

  Int(event % (1 << 56))
}

// How many events to ask the buffer for at a time.
pub type WindowSize = Size where it >= 1

// A handle to the buffer. The events stay in C until the handle is dropped.
pub foreign type EventBuffer

pub port Acquisition {
  EventBuffer.open(run: grants.Readable) -> EventBuffer fails glue.LibraryError
  EventBuffer.open_tubes(run: grants.Readable) -> EventBuffer fails glue.LibraryError
  EventBuffer.size(self) readonly -> Size

  // Returns the position of the first event that's earlier than the one before it.
  EventBuffer.find_disorder(self) readonly -> Size?

  // Returns `size` events, starting at a position. The claims are checked on every answer, so the
  // analysis needn't trust `find_disorder`. To have the order checked from one window to the next,
  // pass the last one's final timestamp as `earliest`.
  EventBuffer.window(self, start: Size, size: Size, earliest: Timestamp) readonly -> List<Timestamp>
    guarded claim result.size == size
    guarded claim result.is_sorted(), result.is_empty() or result[0] >= earliest

  // The same, for a buffer from `open_tubes`. The order is by time alone.
  EventBuffer.tube_window(self, start: Size, size: Size, earliest: Timestamp) readonly
    -> List<Event>
    guarded claim result.size == size
    guarded claim every i in 1..result.size { time_of(result[i - 1]) <= time_of(result[i]) }
    guarded claim result.is_empty() or time_of(result[0]) >= earliest
}

// Whether every answer so far is what a buffer of these timestamps would give. Nothing can be
// proved of C, so this is the condition of the claims about a run, and the tests check it.
pub spec fn serves(buffer: EventBuffer, timestamps: [Timestamp]) -> Bool {
  (every EventBuffer.size(asked) returned size { asked != buffer or size == timestamps.size })
    and every EventBuffer.window(asked, start, size, _) returned window {
      if asked == buffer and start + size <= timestamps.size {
        window == timestamps[start..start + size]
      }
    }
}

// The same, for a buffer of several tubes' events.
pub spec fn serves_tubes(buffer: EventBuffer, events: [Event]) -> Bool {
  (every EventBuffer.size(asked) returned size { asked != buffer or size == events.size })
    and every EventBuffer.tube_window(asked, start, size, _) returned window {
      if asked == buffer and start + size <= events.size { window == events[start..start + size] }
    }
}
