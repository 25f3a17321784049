// Reads a file a window at a time, and picks out the run's events that are in the stretch.
import ./acquisition { Event, EventBuffer, Timestamp, WindowSize, serves_tubes, time_of, tube_of }
import ./detector { Detector, times_from, times_named }
import ./stretch { Bounds }
import ./tube { Tube }
import ./tube_list { TubeList }

part proofs/reader

pub type Reader {
  pub readonly detector: Detector,
  pub readonly bounds: Bounds,
  pub readonly tubes: List<Tube>,  // Each has its own events in the stretch so far.
  pub readonly position: Size = 0,  // How many of the file's events have been read.
  pub readonly skipped: Size = 0,  // How many of those were the run's, but before the stretch.
  pub readonly given: ProofOnly<List<Timestamp>> = proof_only([]),  // All that `next` returned.
  latest: Timestamp = 0,  // The next window is checked against this.
}
  claim are_tubes_of(@tubes, @detector, @given.size)

// Whether these are the detector's tubes, and the named ones have this many events between them.
pub spec fn are_tubes_of(tubes: [Tube], detector: Detector, events: Int) -> Bool {
  match detector {
    :whole(_) => tubes.is_empty()
    :tubes(list) => follow(tubes, list) and named_events(tubes) == events
  }
}

// Whether each tube has the dead time that the list gives it.
spec fn follow(tubes: [Tube], list: TubeList) -> Bool {
  tubes.size == 256 and every number, tube in tubes { tube.dead_time == list.dead_times[number] }
}

spec fn named_events(tubes: [Tube]) -> Int {
  tubes.sum(tube => if tube.dead_time is none { 0 } else { tube.silences.events })
}

// Whether the reader has found just what a file of these events holds, up to its position.
pub spec fn Reader.agrees_with(self, events: [Event]) -> Bool {
  @position <= events.size
    and @given == @bounds.kept(@detector.run_in(events[..@position]))
    and @skipped == @bounds.skipped(@detector.run_in(events[..@position]))
    and every number, tube in @tubes {
      tube.silences.times == @bounds.kept(times_from(events[..@position], number))
    }
}

pub fn Reader.new(detector: Detector, bounds: Bounds) -> Reader {
  tubes: List<Tube> = match detector {
    :whole(_) => []
    :tubes(list) => list.dead_times.map(dead_time => Tube(dead_time))
  }

  Reader { detector, bounds, tubes }
}

// Reads this many more of the file's events, and returns the stretch's timestamps among them.
pub fn Reader.next(edit self, buffer: EventBuffer, size: WindowSize) -> List<Timestamp> {
  claim @detector == old @detector and @bounds == old @bounds and @position == old @position + size
  claim result.is_sorted() and @given == old @given + result
  claim every events: List<Event> {
    if @detector.reads(buffer, events) and (old self).agrees_with(events) {
      @position > events.size or @agrees_with(events)
    }
  }

  timestamps = match @detector {
    :whole(_) => {
      var window = buffer.window(@position, size, @latest)
      (from, to) = @bounds.find_in(window, time => time)
      proof window_is_read(@detector, @bounds, @position, window, from, to)
      @skipped += from
      @latest = window[size - 1]
      window.truncate(to)
      window.remove_range(0, from)
      window
    }
    :tubes(list) => {
      window = buffer.tube_window(@position, size, @latest)
      (from, to) = @bounds.find_in(window, event => time_of(event))
      proof tube_window_is_read(list, @bounds, @position, window, from, to)
      @skipped += count_named(window[..from], list)
      @latest = time_of(window[size - 1])
      add_to_tubes(edit @tubes, window[from..to], proof_only(list))
      named_times(window[from..to], list)
    }
  }

  @position += size
  @given = proof_only(@given + timestamps)
  timestamps
}

fn add_to_tubes(edit tubes: [Tube], window: [Event], list: ProofOnly<TubeList>) {
  proved require follow(tubes, list)
  claim follow(tubes, list)
  claim named_events(tubes) == named_events(old tubes) + times_named(window, list).size
  claim every number, tube in tubes {
    tube.silences.times == (old tubes)[number].silences.times + times_from(window, number)
  }

  for event in window { tubes[tube_of(event)].add(time_of(event)) }
}

fn count_named(window: [Event], list: TubeList) -> Size {
  claim result == times_named(window, list).size

  window.count(event => list.has(tube_of(event)))
}

fn named_times(window: [Event], list: TubeList) -> List<Timestamp> {
  proved require every i in 1..window.size { time_of(window[i - 1]) <= time_of(window[i]) }
  claim result == times_named(window, list) and result.is_sorted()

  var times = List<Timestamp>()
  for event in window {
    if list.has(tube_of(event)) { times.push(time_of(event)) }
  }

  times
}
