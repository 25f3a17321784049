// The list-mode event buffer, which acquisition.c holds.
import glue
import grants

pub type Timestamp = Int where it >= 0  // Nanoseconds on the detector's clock.

// A handle to the buffer. The events stay in C until the handle is dropped.
pub foreign type EventBuffer

pub port Acquisition {
  EventBuffer.open(run: grants.Readable) -> EventBuffer fails glue.LibraryError
  EventBuffer.size(self) readonly -> Size

  // Returns the position of the first event that's earlier than the one before it.
  EventBuffer.find_disorder(self) readonly -> Size?

  // Returns `size` events, starting at a position. The claims are checked on every answer, so the
  // analysis needn't trust `find_disorder`. To have the order checked from one window to the next,
  // pass the last one's final timestamp as `earliest`.
  EventBuffer.window(self, start: Size, size: Size, earliest: Timestamp) readonly -> List<Timestamp>
    guarded claim result.size == size
    guarded claim result.is_sorted(), result.is_empty() or result[0] >= earliest
}

// Whether every answer so far is what a buffer of these timestamps would give. Nothing can be
// proved of C, so this is the condition of the claims about a run, and the tests check it.
pub spec fn serves(buffer: EventBuffer, timestamps: [Timestamp]) -> Bool {
  (every EventBuffer.size(asked) returned size { asked != buffer or size == timestamps.size })
    and every EventBuffer.window(asked, start, size, _) returned window {
      if asked == buffer and start + size <= timestamps.size {
        window == timestamps[start..start + size]
      }
    }
}
