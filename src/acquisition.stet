// The list-mode event buffer, which acquisition.c holds.
import glue
import grants

pub type Timestamp = Int where it >= 0  // Nanoseconds on the detector's clock.

// A handle to the buffer. The events stay in C until the handle is dropped.
pub foreign type EventBuffer

pub port Acquisition {
  EventBuffer.open(run: grants.Readable) -> EventBuffer fails glue.LibraryError
  EventBuffer.size(self) readonly -> Size

  // Returns the position of the first event that's earlier than the one before it.
  EventBuffer.find_disorder(self) readonly -> Size?

  // Returns `size` events, starting at a position. The claims are checked on every answer, so the
  // analysis needn't trust `find_disorder`. To have the order checked from one window to the next,
  // pass the last one's final timestamp as `earliest`.
  EventBuffer.window(self, start: Size, size: Size, earliest: Timestamp) readonly -> List<Timestamp>
    guarded claim result.size == size
    guarded claim result.is_sorted(), result.is_empty() or result[0] >= earliest
}
