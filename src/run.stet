// What was counted in a stretch. The later stages take it for the whole run.
import ./acquisition { Timestamp }
import ./gates { Time }
import ./ladder { Ladder }
import ./silence { Pause, has_pause, is_longest, is_shortest }
import ./tube { SilentTube, Tube, falls_silent, find_silent, is_longest_silence }

pub data Run {
  start: Timestamp,
  events: Size,
  ladder: Ladder,
  pause: Pause?,
  shortest: Time?,         // Of the intervals between its events.
  tubes: List<Tube> = [],  // Indexed by number, or empty if the file doesn't have tubes.
}

// Whether the totals and the pause all come from the events in the ladder. There's a pause if those
// have one, and only then.
pub spec fn Run.is_consistent(self) -> Bool {
  @events == @ladder.times.size
    and (@shortest is some(length) and is_shortest(length, @ladder.times))
    and (@pause is not none) == has_pause(@ladder.times, @ladder.span)
    and if @pause is some(pause) { is_longest(pause.silence, @ladder.times, @ladder.span) }
}

// The measured count rate per second. There's one fewer interval than there are events.
pub fn Run.rate(self) -> F64 { F64(@events - 1) / gates.seconds(@ladder.span) }

// Returns the lowest named tube that falls silent.
pub fn Run.silent_tube(self) -> SilentTube? {
  claim if result is some(found) { @is_first_silent(found) } else { not @has_silent_tube() }

  find_silent(@tubes, @start, @ladder.span)
}

// Whether the tube is named, and falls silent in this run.
spec fn Run.is_silent(self, tube: Tube) -> Bool {
  tube.dead_time is not none and falls_silent(tube.silences.times, @start, @start + @ladder.span)
}

pub spec fn Run.has_silent_tube(self) -> Bool {
  any tube in @tubes { @is_silent(tube) }
}

// Whether this is the lowest such tube, with its longest silence.
pub spec fn Run.is_first_silent(self, found: SilentTube) -> Bool {
  @tubes.get(found.number) is some(tube)
    and @is_silent(tube)
    and is_longest_silence(found.silence, tube.silences.times, @start, @start + @ladder.span)
    and every lower in 0..found.number { not @is_silent(@tubes[lower]) }
}
