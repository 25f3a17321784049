// Returns the pause in a run that has these silences, when it's added in batches of this size.
fn pause_among(lengths: [Int], batch_size: Size) -> Silence? {
  var times: List<Time> = [0], silences = Silences()
  for length in lengths { times.push(times[times.size - 1] + length) }
  for batch in times.chunks(batch_size) { silences.add(batch) }
  silences.pause(0, silences.latest)
}

type Place = Int where 0 <= it < 700

test "any batches give the pause of a plain model" (long: [(Place, u8); 3], size: Place) {
  // Cutting the lengths off at 250 makes ties common. The smaller scale puts them near the limit.
  scale = each(2, 100)
  var lengths = List.filled(700, 1)
  for (place, length) in long { lengths[place] = scale * min(Int(length), 250) }

  longest = try lengths.max()
  is_pause = F64(longest) / 200.0 > F64(lengths.sum()) / 700.0
  expected = Silence { length: longest, after: (try lengths.find(longest)) + 1 }
  expect pause_among(lengths, size + 1) == if is_pause { expected } else { none }
}

test "a silence as long as the whole span is a pause from 202 events on" {
  length = each(1, Int.max_value())
  expect pause_among(List.filled(199, 0) + [length], 7) is none
  expect pause_among(List.filled(200, 0) + [length], 7) == Silence { length, after: 201 }
}

test "a run with no span has no pause" {
  expect pause_among(List.filled(each(0, 1, 300), 0), 7) is none
}

test "the silences at a stretch's ends count too, and the earliest of equal ones is given" {
  (leading, middle, trailing, after) =
    each((9, 8, 8, 0), (9, 9, 9, 0), (8, 9, 9, 500), (8, 8, 9, 1000))
  var silences = Silences()
  silences.add(List.filled(500, Time(leading)) + List.filled(500, Time(leading + middle)))
  expect silences.pause(0, leading + middle + trailing) == Silence { length: 9, after }
}
