// The tubes to use and their dead times, as --tubes names them: 0-13:4us,15:2.5us,20:0
import time { NanoDuration }
import ./gates { Time }

// Indexed by a tube's number. A tube that's left out has none.
pub data TubeList { dead_times: [Time?; 256] }

pub type BadList = malformed | too_high | backward | repeated(number: u8)

pub BadList is Shown {
  fn text(self) -> LogLine {
    match self {
      :malformed => "has to be a list such as 0-13:4us,15:2.5us,20:0"
      :too_high => "has a number over 255"
      :backward => "has a backward range"
      :repeated(number) => "names tube {number} twice"
    }
  }
}

pub fn TubeList.has(self, number: u8) -> Bool { @dead_times[number] is not none }

pub fn parse(text: Str) -> TubeList {
  var list = TubeList { dead_times: [none; 256] }
  for entry in text.split(',') {
    (numbers, some(length)) = entry.cut(':') else fail BadList.malformed
    (low, high) = numbers.cut('-')
    first = parse_number(low)
    last = parse_number(high else low)
    if first > last { fail BadList.backward }
    dead_time = parse_dead_time(length)
    for number in first..=last {
      if list.has(number) { fail BadList.repeated(number) }
      list.dead_times[number] = dead_time
    }
  }

  list
}

fn parse_number(digits: Str) -> u8 {
  number = digits.parse_digits(10) else fail BadList.malformed
  u8.of(number) else fail BadList.too_high
}

fn parse_dead_time(text: Str) -> Time {
  length = NanoDuration.read(text) else fail BadList.malformed
  Time.of(length.ns) else fail BadList.malformed
}
