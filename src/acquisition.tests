// These tests call the real C code.
import sim
import tasks

test "the buffer serves any window of a run" {
  buffer = EventBuffer.open(grants.readable("testdata/small.run"))
  expect buffer.size() == 10 and buffer.find_disorder() is none
  expect buffer.window(1, 3, 1009) == [1009, 1010, 1010]
  expect buffer.window(9, 1, 0) == [1055] and buffer.window(10, 0, 0).is_empty()
}

const two_run: [u8] = embed "../testdata/two.run"

test "the buffer has the file's own timestamps, as the claims about a run suppose" {
  timestamps = two_run.chunks(8).map(bytes => Timestamp(bytes.le64(0) else panic("it's whole")))
  buffer = EventBuffer.open(grants.readable("testdata/two.run"))
  expect buffer.size() == 600
  for size in [0, 1, 7, 599, 600] {
    for start in 0..=600 - size {
      expect buffer.window(start, size, 0) == timestamps[start..start + size]
    }
  }
}

test "a file that isn't a run is refused" {
  expect EventBuffer.open(grants.readable("testdata/torn.run")) fails glue.LibraryError {
    message: "it isn't a whole number of 8-byte timestamps",
  }

  expect EventBuffer.open(grants.readable("testdata/negative.run")) fails glue.LibraryError {
    message: "its first timestamp is negative",
  }

  expect EventBuffer.open(grants.readable("testdata")) fails glue.LibraryError {
    message: "it isn't a regular file",
  }
}

fn arrives(start: Size, size: Size, earliest: Timestamp) -> Bool {
  _ = tasks.isolated(() => {
    buffer = EventBuffer.open(grants.readable("testdata/out-of-order.run"))
    buffer.window(start, size, earliest).size
  }) catch tasks.StopReport(_) {
    return false
  }

  true
}

test "timestamps that C serves out of order are stopped on arrival" {
  sim.allow_panics(2)
  expect arrives(0, 3, 10) and arrives(3, 2, 29)
  expect not arrives(0, 5, 10)
  expect not arrives(3, 2, 30)
}
