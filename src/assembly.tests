// Simulates a subcritical assembly, neutron by neutron, for tests that need a known answer.
import random
import ./dead_time { DeadTime }
import ./gates { Time, Width }
import ./ladder { Ladder }
import ./run { Run }
import ./silence { Pause, Silences }
import ./tube { Tube }
import ./tube_list { TubeList }

// Rates are per second. Each neutron is detected, is captured or causes a fission that frees two.
pub data Assembly { source: F64, detection: F64, capture: F64, fission: F64 }

pub const multiplying = Assembly { source: 2000.0, detection: 1000.0, capture: 0.0, fission: 500.0 }

pub fn Assembly.decay_constant(self) -> F64 { @detection + @capture - @fission }
pub fn Assembly.amplitude(self) -> F64 { 2.0 * @detection * @fission / @decay_constant().powi(2) }

// Returns the times at which neutrons reach the detector, in nanoseconds.
pub fn Assembly.arrivals(self, duration: F64, seed: Int) -> List<Int> {
  var rng = random.new(seed), arrivals = List<Int>(), births = List<F64>()
  removal = @detection + @capture + @fission
  var now = -20.0 / @decay_constant()  // Chains are already under way when the run starts.
  while now < duration {
    now += delay(edit rng, @source)
    births.push(now)
    while births.pop() is some(birth) {
      end = birth + delay(edit rng, removal)
      fate = rng.float() * removal
      if fate < @fission {
        births.extend([end, end])
      } else if fate < @fission + @detection and 0.0 <= end < duration {
        arrivals.push((end * 1e9).to_int() else panic("a run is short"))
      }
    }
  }

  arrivals.sort_by_int(time => time)
  arrivals
}

fn delay(edit rng: random.Rng, rate: F64) -> F64 { -(1.0 - rng.float()).ln() / rate }

// Returns the run that a detector with this dead time would record.
pub fn record(arrivals: [Int], dead_time: Time, base: Width) -> Run {
  var times = List<Time>(), live_at = 0
  for arrival in arrivals {
    if arrival < live_at { continue }
    times.push(arrival - arrivals[0])
    live_at = arrival + dead_time
  }

  var ladder = Ladder(base, times[times.size - 1]), silences = Silences()
  ladder.add(times)
  silences.add(times)
  pause = silences.pause(0, ladder.span).map(silence => {
    Pause {
      silence,
      number: silence.after,
      at: times[silence.after - 1],
      until: times[silence.after],
    }
  })

  Run { start: arrivals[0], ladder, silences, pause }
}

// Returns the run that tubes with these dead times would record, if each neutron reaches any one.
pub fn record_tubes(arrivals: [Int], dead_times: [Time], base: Width) -> Run {
  var rng = random.new(arrivals.size), times = List<Int>()
  var tubes = dead_times.map(length => Tube(length)), live_at = List.filled(dead_times.size, 0)
  for arrival in arrivals {
    number = rng.below(tubes.size)
    if arrival < live_at[number] { continue }
    times.push(arrival)
    tubes[number].add(arrival)
    live_at[number] = arrival + dead_times[number]
  }

  Run { ..record(times, 0, base), tubes }
}

// The dead time of a whole detector in this run.
pub fn of_whole(length: Time, run: Run) -> DeadTime { DeadTime(:whole(length), run) }

// The dead time of this run's tubes.
pub fn of_tubes(run: Run) -> DeadTime {
  var list = TubeList { dead_times: [none; 256] }
  for number, tube in run.tubes { list.dead_times[number] = tube.dead_time }
  DeadTime(:tubes(list), run)
}

// The dead time of a detector with this mean time between events.
pub fn at_period(length: Time, period: Time) -> DeadTime {
  of_whole(length, record([0, period], 0, period))
}

// The dead time of a detector that hardly ever counts.
pub fn dead_for(length: Time) -> DeadTime {
  at_period(length, Int.max_value()) catch _ { panic("it's never dead") }
}
