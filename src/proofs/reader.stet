// Lemmas that only help the prover to see that each window adds just its own part of the stretch.
part of reader

import ../stretch { keeps_middle }

proof fn window_is_read(
  detector: Detector,
  bounds: Bounds,
  position: Size,
  window: [Timestamp],
  from: Int,
  to: Int,
) {
  require 0 <= from <= to <= window.size,
    bounds.separates(window[..from], window[from..to], window[to..])
  claim every events: List<Event> {
    end = position + window.size
    if detector is :whole(_)
        and end <= events.size
        and window == detector.run_in(events)[position..end] {
      (done, all) = (detector.run_in(events[..position]), detector.run_in(events[..end]))
      bounds.kept(all) == bounds.kept(done) + window[from..to]
        and bounds.skipped(all) == bounds.skipped(done) + from
    }
  } by {
    keeps_middle(
      bounds,
      detector.run_in(events[..position]),
      window[..from],
      window[from..to],
      window[to..],
    )
  }
}

proof fn tube_window_is_read(
  list: TubeList,
  bounds: Bounds,
  position: Size,
  window: [Event],
  from: Int,
  to: Int,
) {
  require 0 <= from <= to <= window.size,
    bounds.separates(times_of(window[..from]), times_of(window[from..to]), times_of(window[to..]))
  claim every events: List<Event> {
    end = position + window.size
    if end <= events.size and window == events[position..end] {
      gains(bounds, list, events[..position], events[..end], window[..from], window[from..to])
    }
  } by {
    gains_middle(bounds, list, events[..position], window[..from], window[from..to], window[to..])
  }
}

// Whether going from `done` to `all` skips the events in `before`, and keeps just those in `own`.
spec fn gains(
  bounds: Bounds,
  list: TubeList,
  done: [Event],
  all: [Event],
  before: [Event],
  own: [Event],
) -> Bool {
  bounds.kept(times_named(all, list))
      == bounds.kept(times_named(done, list)) + times_named(own, list)
    and bounds.skipped(times_named(all, list))
      == bounds.skipped(times_named(done, list)) + times_named(before, list).size
    and every number in 0..256 {
      bounds.kept(times_from(all, number))
        == bounds.kept(times_from(done, number)) + times_from(own, number)
    }
}

spec fn times_of(events: [Event]) -> [Timestamp] { events.map(event => time_of(event)) }

proof fn gains_middle(
  bounds: Bounds,
  list: TubeList,
  done: [Event],
  before: [Event],
  own: [Event],
  after: [Event],
) {
  require bounds.separates(times_of(before), times_of(own), times_of(after))
  claim gains(bounds, list, done, done + before + own + after, before, own)

  spec all = done + before + own + after
  keeps_middle(
    bounds,
    times_named(done, list),
    times_named(before, list),
    times_named(own, list),
    times_named(after, list),
  )
  prove every number in 0..256 {
    bounds.kept(times_from(all, number))
      == bounds.kept(times_from(done, number)) + times_from(own, number)
  } by {
    prove times_from(all, number)
      == times_from(done, number)
        + times_from(before, number)
        + times_from(own, number)
        + times_from(after, number)
    keeps_middle(
      bounds,
      times_from(done, number),
      times_from(before, number),
      times_from(own, number),
      times_from(after, number),
    )
  }
}
