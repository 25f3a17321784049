// What was counted in a stretch. The later stages take it for the whole run.
import ./acquisition { Timestamp }
import ./gates
import ./ladder { Ladder }
import ./silence { Pause, Silence, Silences, has_pause, is_longest }
import ./tube { SilentTube, Tube, find_silent, is_first_silent }

pub data Run {
  start: Timestamp,
  ladder: Ladder,
  silences: Silences,  // Of all its events, timed from the start.
  pause: Pause?,
  tubes: List<Tube> = [],  // Indexed by number, or empty if the file doesn't have tubes.
}

pub fn Run.events(self) -> Size { @silences.events }

// Whether the silences and the pause come from the events in the ladder. There's a pause if those
// have one, and only then.
pub spec fn Run.is_consistent(self) -> Bool {
  @silences.times == @ladder.times
    and (@pause is not none) == @has_pause()
    and if @pause is some(pause) { @is_longest(pause.silence) }
}

pub spec fn Run.has_pause(self) -> Bool { has_pause(@ladder.times, 0, @ladder.span) }

pub spec fn Run.is_longest(self, silence: Silence) -> Bool {
  is_longest(silence, @ladder.times, 0, @ladder.span)
}

// The measured count rate per second. There's one fewer interval than there are events.
pub fn Run.rate(self) -> F64 { F64(@events() - 1) / gates.seconds(@ladder.span) }

// Returns the lowest named tube that falls silent.
pub fn Run.silent_tube(self) -> SilentTube? {
  claim if result is some(found) { @is_first_silent(found) } else { not @has_silent_tube() }

  find_silent(@tubes, @start, @ladder.span)
}

pub spec fn Run.has_silent_tube(self) -> Bool {
  any tube in @tubes { tube.falls_silent(@start, @ladder.span) }
}

pub spec fn Run.is_first_silent(self, found: SilentTube) -> Bool {
  is_first_silent(found, @tubes, @start, @ladder.span)
}
