fn tube_with(dead_time: Time?, times: [Int]) -> Tube {
  var tube = Tube(dead_time)
  for time in times { tube.add(time) }
  tube
}

test "a tube that's silent for the whole span is refused from 202 events on" {
  end = each(1, (1 << 56) - 1)
  time = each(0, end)
  for events in [0, 1, 2, 201] {
    expect find_silent([tube_with(0, List.filled(events, time))], 0, end) is none
  }

  expect find_silent([tube_with(0, List.filled(202, time))], 0, end) == SilentTube {
    number: 0,
    silence: Silence { length: end, after: if time == 0 { 202 } else { 0 } },
  }
}

test "the lowest named tube is given, and not the one that's silent for longest" {
  tubes = [
    tube_with(none, List.filled(1000, 0)),
    tube_with(0, List.filled_by(1000, at => at)),
    tube_with(0, List.filled_by(1000, at => at / 2)),
    tube_with(0, List.filled(1000, 0)),
  ]

  expect find_silent(tubes, 0, 999)
    == SilentTube { number: 2, silence: Silence { length: 500, after: 1000 } }
}
