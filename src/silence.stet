// Keeps the longest and the shortest interval among a run's events, or among one tube's, and says
// whether they have a pause. A silence is such an interval, or the time between an end of the
// stretch and the event that's nearest to it.
import ./gates { Time }

pub data Silence {
  length: Time,
  after: Size,  // How many of the stretch's events are before it.
}

// A silence that's too long, and where to find it. Its times count from the run's first event, and
// the events around it may be outside the stretch.
pub data Pause {
  silence: Silence,
  number: Size,  // Of the event before it, among all the file's.
  at: Time,      // That event's time.
  until: Time?,  // The next event's, or none if the run has ended.
}

// The length of the silence that has this many events before it, in a span that begins at `start`.
spec fn silence_after(events: Int, times: [Time], start: Int, span: Int) -> Int {
  (times.get(events) else start + span) - (times.get(events - 1) else start)
}

// Whether some silence is more than 200 times the mean, which is the span over the number of events
// less one.
pub spec fn has_pause(times: [Time], start: Int, span: Int) -> Bool {
  any i in 0..=times.size {
    silence_after(i, times, start, span) * (times.size - 1) > 200 * span
  }
}

// Whether this is the longest silence, and the earliest of those that are as long.
pub spec fn is_longest(silence: Silence, times: [Time], start: Int, span: Int) -> Bool {
  silence.after <= times.size
    and silence.length == silence_after(silence.after, times, start, span)
    and (every i in 0..silence.after { silence_after(i, times, start, span) < silence.length })
    and every i in 0..=times.size { silence_after(i, times, start, span) <= silence.length }
}

// The same, of the silences between two events.
spec fn is_longest_between(silence: Silence, times: [Time]) -> Bool {
  1 <= silence.after < times.size
    and silence.length == times[silence.after] - times[silence.after - 1]
    and (every i in 1..silence.after { times[i] - times[i - 1] < silence.length })
    and every i in 1..times.size { times[i] - times[i - 1] <= silence.length }
}

pub spec fn is_shortest(length: Int, times: [Time]) -> Bool {
  (any i in 1..times.size { times[i] - times[i - 1] == length })
    and every i in 1..times.size { times[i] - times[i - 1] >= length }
}

// Keeps the longest silence so far, since the mean isn't known until the run ends, and the
// shortest.
pub type Silences {
  pub readonly times: ProofOnly<List<Time>> = proof_only([]),  // Every event that was added.
  pub readonly events: Size = 0,
  pub readonly first: Time = 0,
  pub readonly latest: Time = 0,
  pub readonly longest: Silence? = none,
  pub readonly shortest: Time? = none,
}
  claim @events == @times.size
  claim if @events > 0 { @first == @times[0] and @latest == @times[@events - 1] }
  claim if @longest is some(silence) { is_longest_between(silence, @times) } else { @events < 2 }
  claim if @shortest is some(length) { is_shortest(length, @times) } else { @events < 2 }

pub fn Silences.new() -> Silences { Silences {} }

pub fn Silences.add(edit self, batch: [Time]) {
  claim @times == old @times + batch

  for time in batch { @add_event(time) }
}

pub fn Silences.add_event(edit self, time: Time) {
  claim @times == old @times + [time]

  length = Time(time - @latest)
  if @events == 0 {
    @first = time
  } else {
    @shortest = min(length, @shortest else length)
    if not (@longest is some(longest) and longest.length >= length) {
      @longest = Silence { length, after: @events }
    }
  }

  @times = proof_only(@times + [time])
  @events += 1
  @latest = time
}

// A silence of more than this many times the mean is too long to be chance.
const max_means = 200

// Returns the longest silence in a span that begins at `start`, if it's a pause.
pub fn Silences.pause(self, start: Time, span: Time) -> Silence? {
  claim (result is not none) == has_pause(@times, start, span)
  claim if result is some(pause) { is_longest(pause, @times, start, span) }

  var longest = try @longest
  (leading, trailing) = (@first - start, span - (@latest - start))
  if leading >= longest.length { longest = Silence { length: leading, after: 0 } }
  if trailing > longest.length { longest = Silence { length: trailing, after: @events } }
  if i128(longest.length) * (@events - 1) > i128(span) * max_means { longest } else { none }
}
