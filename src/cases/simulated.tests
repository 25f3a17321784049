// Runs the program on simulated runs that could mislead it, and whose true answer is known.
import random
import ../acquisition { Acquisition }
import ../assembly { multiplying }
import ../main { Outcome, run_command, unsteady }
import ../recording { Recording }

// Keeps each event with the chance that's given for its place in the run, from 0 up to 1.
fn thinned(arrivals: [Int], chance: fn(F64) -> F64) -> List<Int> {
  var rng = random.new(1), kept = List<Int>()
  end = F64(arrivals[arrivals.size - 1] + 1)
  for time in arrivals {
    if rng.float() < chance(F64(time) / end) { kept.push(time) }
  }

  kept
}

// Runs the program on these events with no dead time, and fits from 128 us.
fn fit_up_to(widest: Str, timestamps: [Int]) -> Outcome {
  with Acquisition = Recording.of(timestamps) {
    run_command("empty.run --gate 128us --dead-time 0 --fit-from 128us --fit-to {widest}")
  }
}

// Returns a word of the printed line that begins with this one, as a number.
fn number_in(ran: Outcome, first_word: Str, position: Size) -> F64 {
  lines = ran.stdout.lines()
  line = lines.first_where(one => one.words().first() == first_word) else panic("no line")
  line.words().get(position)?.to_float() else panic("it isn't a number")
}

type Change = step | ramp | dip

test "however the count rate changes, it can't move a reported alpha by 2.5 errors" {
  set_time_limit(120s)
  arrivals = multiplying.arrivals(30.0, 1)
  steady = fit_up_to("50ms", arrivals)
  expect steady.exit_code == 0

  (change, depth) = (each(Change.all), each(0.05, 0.1, 0.15, 0.2, 0.3, 0.6))
  at = each(0.2, 0.5, 0.7)
  timestamps = thinned(arrivals, place => {
    share = match change {
      :step => if place < at { 0.0 } else { 1.0 }
      :ramp => max(at - place, 0.0) / at
      :dip => if at < place < at + 0.25 { 1.0 } else { 0.0 }
    }

    1.0 - depth * share
  })

  ran = fit_up_to("50ms", timestamps)
  if ran.exit_code == 0 {
    (alpha, error) = (number_in(ran, "alpha", 2), number_in(ran, "alpha", 4))
    expect alpha.is_near(number_in(steady, "alpha", 2), 2.5 * error)
  } else {
    expect depth > 0.1
  }
}

// Works out README.md's drift, by looking at every event for each part.
fn plain_drift(timestamps: [Int], width: Int) -> F64 {
  gates = (timestamps[timestamps.size - 1] - timestamps[0]) / width
  indexes = timestamps.map(time => (time - timestamps[0]) / width).filter(index => index < gates)
  mean = F64(indexes.size) / F64(gates)
  var sum = 0.0
  for part in 0..8 {
    (from, to) = (part * gates / 8, (part + 1) * gates / 8)
    events = indexes.count(index => from <= index < to)
    sum += F64(to - from) * (F64(events) / F64(to - from) - mean).powi(2)
  }

  sum / F64(indexes.size)
}

type Fifth = Int where 0 <= it < 5

const ten_seconds = multiplying.arrivals(10.0, 1)

test "a fit is refused just when the drift is over twice the widest width's error" (
  losses: [u8; 5],
  first: Fifth,
) {
  set_time_limit(120s)

  // Each fifth of the run loses its own share of the events, and one loses a quarter more.
  timestamps = thinned(ten_seconds, place => {
    fifth = (5.0 * place).to_int() else panic("it's under 5")
    1.0 - F64(losses[fifth]) / 1000.0 - if fifth == first { 0.25 } else { 0.0 }
  })

  widest = each(16_384, 32_768, 65_536)
  ran = fit_up_to("{widest + 1000}us", timestamps)

  // The error is printed to six places.
  excess = plain_drift(timestamps, 1000 * widest) - 2.0 * number_in(ran, "{widest}", 5)
  if ran.exit_code == 0 { expect excess <= 1e-6 }
  if ran.is_no_fit(unsteady) { expect excess > -1e-6 }
}

test "a range that ends at half of 1 / alpha never gives a Y_infinity that's four errors out" {
  set_time_limit(120s)
  ran = fit_up_to("1100us", multiplying.arrivals(5.0, each(0..200)))
  expect ran.exit_code == 1
    or number_in(ran, "Y_infinity", 2).is_near(4.0, 4.0 * number_in(ran, "Y_infinity", 4))
}
