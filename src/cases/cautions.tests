// The cautions that come with a decay constant, about a long dead time and about close events.
import random
import ../acquisition { Acquisition, Event, time_of, tube_of }
import ../main { fitted, from_2_to_64us, may_be_biased, run_command }
import ../recording { Recording, event }

// This run's 1 / alpha is about 4.13 us.
const sparse = "sparse.run --gate 2560ns --fit-from 2560ns --fit-to 100us"

fn too_close(events: Str, interval: Str) -> Text {
  "feynman: caution: two {events} are {interval} us apart, which is under half the dead time"
}

test "a long dead time gets a caution, and the same output" {
  expect run_command("{sparse} --dead-time 50ns")
    == fitted("sparse-dead-50ns.txt", [may_be_biased, too_close("events", "0.012")])
}

test "the caution about a long dead time starts between 0.99% and 1.01% of 1 / alpha" {
  close = too_close("events", "0.012")
  under = run_command("{sparse} --dead-time 41ns")
  expect under.exit_code == 0 and under.stderr == [close]

  over = run_command("{sparse} --dead-time 42ns")
  expect over.exit_code == 0 and over.stderr == [may_be_biased, close]
}

test "there's no caution without a decay constant" {
  // The fit is made, and then refused.
  ran = run_command("few.run --dead-time 100ns {from_2_to_64us}")
  expect ran.is_no_fit("the run holds too few chains, so take a longer one")
}

test "events that are under half the dead time apart get a second caution, and the same output" {
  expect run_command("close.run --dead-time 100ns {from_2_to_64us}")
    == fitted("close.txt", [may_be_biased, too_close("events", "0.001")])
}

test "the lowest tube with events under half its own dead time apart is named" {
  // Tube 0's closest are exactly half of its dead time apart, and tube 2's are at the same time
  // too.
  expect run_command("double.run --tubes 0:96ns,1-2:20ns {from_2_to_64us}")
    == fitted("double.txt", [too_close("events of tube 1", "0")])
}

test "only a tube's intervals inside the stretch count for the caution about close events" {
  stretch = "--start 10s --stop 130s"
  expect run_command("double-stretch.run --tubes 0-1:8ns,2:20ns {from_2_to_64us} {stretch}")
    == fitted("double-stretch.txt", [too_close("events of tube 2", "0")])
}

type Nanoseconds = Int where 0 <= it <= 20

// Pairs of events 4 us apart on average, each pair at least 50 us after the last, on tubes 0 to 2.
// No two are closer than 20 ns.
fn spaced_events() -> List<Event> {
  var rng = random.new(1), events = List<Event>(), time = 0
  for at in 0..2000 {
    (least, mean) = if at % 2 == 0 { (50_000, 50e6) } else { (20, 4000.0) }
    time += least + ((-mean * (1.0 - rng.float()).ln()).to_int() else panic("it's under a day"))
    events.push(event(u8(rng.below(3)), time))
  }

  events
}

// Returns the shortest interval among these events, if it's under half the dead time.
fn plain_too_close(events: [Event], dead_time: Int) -> Text? {
  times = events.map(one => time_of(one))
  shortest = try List.filled_by(times.size - 1, at => times[at + 1] - times[at]).min()
  if F64(shortest) < F64(dead_time) / 2.0 { "{F64(shortest) / 1000.0}" } else { none }
}

test "any events under half their dead time apart get a caution, if they're in the stretch" (
  echoes: [(u16, Nanoseconds); 4],
  dead_times: [Nanoseconds; 2],
  has_tubes: Bool,
) {
  set_time_limit(120s)

  // Some events are repeated a little later. The stretch is from the 200th of the rest on.
  spaced = spaced_events()
  repeats = echoes.map(((place, delay)) => spaced[97 * Int(place) % 2000] + u64(delay))
  events = (spaced + repeats).sorted_by(one => time_of(one))
  start = time_of(spaced[199])
  own = events.filter(one => time_of(one) >= start)

  var cautions = List<Text>()
  if has_tubes {
    for tube in 1..=2 {
      from_tube = own.filter(one => tube_of(one) == tube)
      if plain_too_close(from_tube, dead_times[tube - 1]) is some(interval) {
        cautions.push(too_close("events of tube {tube}", interval))
      }
    }
  } else if plain_too_close(own, dead_times[0]) is some(interval) {
    cautions.push(too_close("events", interval))
  }

  // With tubes, tube 0 is left out.
  first = try events.first_where(one => not has_tubes or tube_of(one) != 0)
  (detector, recording) = if has_tubes {
    ("--tubes 2:{dead_times[1]}ns,1:{dead_times[0]}ns", Recording.listed(events))
  } else {
    ("--dead-time {dead_times[0]}ns", Recording.of(events.map(one => time_of(one))))
  }

  with Acquisition = take recording {
    ran = run_command("empty.run {detector} {from_2_to_64us} --start {start - time_of(first)}ns")
    expect ran.exit_code == 0 and ran.stderr == cautions.first_items(1)
  }
}
