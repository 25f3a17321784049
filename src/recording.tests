// Stands in for a run's file, whichever file is opened.
import ./acquisition { Acquisition, Event, EventBuffer, Timestamp }

pub fn event(tube: u8, time: Int) -> Event { (u64(tube) << 56) | u64(time) }

pub type Recording =
  | listed(List<Event>)               // These events, which have to be in order.
  | turns(events: Size, tubes: Size)  // An event every microsecond, from tubes that take turns.

// A whole detector's events are laid out like those of tube 0.
pub fn Recording.of(timestamps: [Int]) -> Recording {
  :listed(timestamps.map(time => event(0, time)))
}

fn Recording.events_from(self, start: Size, size: Size) -> List<Event> {
  match self {
    :listed(events) => copy events[start..start + size]
    :turns(_, tubes) =>
      List.filled_by(size, at => event(u8((start + at) % tubes), 1000 * (start + at)))
  }
}

pub Recording is Acquisition {
  forward open, open_tubes

  fn size(self, _buffer: EventBuffer) -> Size {
    match self {
      :listed(events) => events.size
      :turns(events, _) => events
    }
  }

  fn find_disorder(self, _buffer: EventBuffer) -> Size? { none }

  fn window(
    self,
    _buffer: EventBuffer,
    start: Size,
    size: Size,
    _earliest: Timestamp,
  ) -> List<Timestamp> {
    @events_from(start, size).map(one => Timestamp(one))
  }

  fn tube_window(
    self,
    _buffer: EventBuffer,
    start: Size,
    size: Size,
    _earliest: Timestamp,
  ) -> List<Event> {
    @events_from(start, size)
  }
}
