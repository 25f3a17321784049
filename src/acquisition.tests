// These tests call the real C code.
import sim
import tasks

test "the buffer serves any window of a run" {
  buffer = EventBuffer.open(grants.readable("testdata/small.run"))
  expect buffer.size() == 10 and buffer.find_disorder() is none
  expect buffer.window(1, 3, 1009) == [1009, 1010, 1010]
  expect buffer.window(9, 1, 0) == [1055] and buffer.window(10, 0, 0).is_empty()
}

const two_run: [u8] = embed "../testdata/two.run"

test "the buffer has the file's own timestamps, as the claims about a run suppose" {
  timestamps = two_run.chunks(8).map(bytes => Timestamp(bytes.le64(0) else panic("it's whole")))
  buffer = EventBuffer.open(grants.readable("testdata/two.run"))
  expect buffer.size() == 600
  for size in [0, 1, 7, 599, 600] {
    for start in 0..=600 - size {
      expect buffer.window(start, size, 0) == timestamps[start..start + size]
    }
  }
}

test "a file that isn't a run is refused" {
  expect EventBuffer.open(grants.readable("testdata/torn.run")) fails glue.LibraryError {
    message: "it isn't a whole number of 8-byte timestamps",
  }

  expect EventBuffer.open(grants.readable("testdata/negative.run")) fails glue.LibraryError {
    message: "its first timestamp is negative",
  }

  expect EventBuffer.open(grants.readable("testdata")) fails glue.LibraryError {
    message: "it isn't a regular file",
  }
}

fn arrives(start: Size, size: Size, earliest: Timestamp) -> Bool {
  _ = tasks.isolated(() => {
    buffer = EventBuffer.open(grants.readable("testdata/out-of-order.run"))
    buffer.window(start, size, earliest).size
  }) catch tasks.StopReport(_) {
    return false
  }

  true
}

test "timestamps that C serves out of order are stopped on arrival" {
  sim.allow_panics(2)
  expect arrives(0, 3, 10) and arrives(3, 2, 29)
  expect not arrives(0, 5, 10)
  expect not arrives(3, 2, 30)
}

test "a tube's number is neither a sign nor a part of the time" {
  buffer = EventBuffer.open_tubes(grants.readable("testdata/tubes-high.run"))
  expect buffer.size() == 4 and buffer.find_disorder() is none

  latest = (1 << 56) - 1
  events = buffer.tube_window(0, 4, 0)
  expect events.map(event => tube_of(event)) == [255, 128, 0, 255]
  expect events.map(event => time_of(event)) == [0, 0, latest - 1, latest]
}

test "disorder is found between one tube's event and another's" {
  expect EventBuffer.open_tubes(grants.readable("testdata/tubes-order.run")).find_disorder() == 5
}

fn arrives_from_tubes(start: Size, size: Size, earliest: Timestamp) -> Bool {
  _ = tasks.isolated(() => {
    buffer = EventBuffer.open_tubes(grants.readable("testdata/tubes-order.run"))
    buffer.tube_window(start, size, earliest).size
  }) catch tasks.StopReport(_) {
    return false
  }

  true
}

test "tubes' events that C serves out of order are stopped on arrival" {
  sim.allow_panics(2)
  expect arrives_from_tubes(0, 5, 0) and arrives_from_tubes(5, 9, 370)
  expect not arrives_from_tubes(0, 6, 0)
  expect not arrives_from_tubes(5, 9, 371)
}

const four_run: [u8] = embed "../testdata/tubes-four.run"

test "the buffer has the file's own events, as the claims about a run of tubes suppose" {
  events = four_run.chunks(8).map(bytes => bytes.le64(0) else panic("it's whole"))
  buffer = EventBuffer.open_tubes(grants.readable("testdata/tubes-four.run"))
  expect buffer.size() == 2020
  for size in [0, 1, 7, 2019, 2020] {
    for start in 0..=2020 - size {
      expect buffer.tube_window(start, size, 0) == events[start..start + size]
    }
  }
}
