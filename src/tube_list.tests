// Each named tube's number and dead time, in order of number.
fn named(text: Str) -> List<(Int, Int)> {
  var found = List<(Int, Int)>()
  for number, dead_time in parse(text).dead_times {
    if dead_time is some(length) { found.push((number, length)) }
  }

  found
}

test "tubes may be named in any order, and a range includes both ends" {
  expect named("20:0,1-3:4us,15:2.5us") == [(1, 4000), (2, 4000), (3, 4000), (15, 2500), (20, 0)]
  expect named("7-7:1ns") == [(7, 1)]
  expect named("0-255:1ns") == List.filled_by(256, number => (number, 1))
}

test "a dead time is rounded down to whole nanoseconds" { expect named("0:1.9ns") == [(0, 1)] }

test "an empty or malformed list is refused" {
  expect parse(each("", ",", "0:0,", ",0:0", "0:0,,1:0", "0:0, 1:0", "0:0;1:0")) fails :malformed
  expect parse(each("0", ":0", "a:0", "+1:0", "-1:0", "1-:0", "1-2-3:0", "0,1:0")) fails :malformed
  expect parse(each("0:", "0:4", "0:-1ns", "0:1ns:2ns", "0:9999999999h")) fails :malformed
}

test "a backward range, a number over 255 and a tube named twice are refused" {
  expect parse("3-2:0") fails :backward
  expect parse(each("256:0", "0-256:0", "256-257:0")) fails :too_high
  expect parse(each("2:0,2:0", "0-2:1us,2:1us", "2:0,1-5:1us", "0-2:0,2-4:0")) fails :repeated(2)
}

test "any ranges give the dead times of a plain model" (drawn: [u8; 6], order: [u8; 3]) {
  // Sorted ends make ranges that are apart or just touch.
  ends = if each(false, true) { drawn.sorted() } else { copy drawn[..] }
  ranges = List.filled_by(3, at => (ends[2 * at], ends[2 * at + 1], order[at])).sorted_by(r => r.2)
  given = List.filled_by(256, number => ranges.filter(range => range.0 <= number <= range.1))
  text = ranges.map(((low, high, length)) => "{low}-{high}:{length}ns").join(",")
  if ranges.any(range => range.0 > range.1) or given.any(holders => holders.size > 1) {
    expect parse(text) fails :backward | :repeated(_)
  } else {
    for number, dead_time in parse(text).dead_times {
      expect dead_time == given[number].first().map(range => Time(range.2))
    }
  }
}
