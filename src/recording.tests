// Stands in for a file of several tubes' events.
import ./acquisition { Acquisition, Event, EventBuffer, Timestamp }

pub fn event(tube: u8, time: Int) -> Event { (u64(tube) << 56) | u64(time) }

// Serves these events, whichever file is opened. They have to be in order.
pub data TubeRecording { events: List<Event> }

pub TubeRecording is Acquisition {
  forward open, open_tubes, window

  fn size(self, _buffer: EventBuffer) -> Size { @events.size }
  fn find_disorder(self, _buffer: EventBuffer) -> Size? { none }
  fn tube_window(
    self,
    _buffer: EventBuffer,
    start: Size,
    size: Size,
    _earliest: Timestamp,
  ) -> List<Event> {
    copy @events[start..start + size]
  }
}
