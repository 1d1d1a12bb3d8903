// Buffers with a schedule, as their user sees them. Each item is its own number.
import resequencer { Counter, Resequencer, Schedule }

fn usual() -> Schedule { Schedule(wait: 10, interval: 30, tries: 2, deadline: 100) }

// A buffer for 8 bits, with a window of 16, that holds these numbers.
fn holding(numbers: [u64], first: u64 = 0, schedule: Schedule = usual()) -> Resequencer<u64> {
  var buffer = Resequencer<u64>.with_schedule(first, Counter.of_bits(8), 16, schedule)
  for number in numbers { buffer.insert(number, number) }
  buffer
}

// Makes a check, and puts all that it returns into words.
fn check(edit buffer: Resequencer<u64>, now: u64) -> Text {
  checked = buffer.check(now)
  words = checked.events.map(event => match event {
    :released(_, item) => "released {item}"
    :skipped(span) => "skipped {span}"
  })

  words.join(", ")
}

test "a schedule doesn't excuse bad settings" {
  bits = Counter.of_bits(8)
  expect Resequencer<u64>.with_schedule(0, bits, 0, usual()) fails :empty_window
  expect Resequencer<u64>.with_schedule(0, bits, 128, usual()) fails :window_too_large
  expect Resequencer<u64>.with_schedule(256, bits, 16, usual()) fails :first_outside_counter
}

test "a buffer without a schedule can't be checked" {
  var buffer = Resequencer<u64>.new(0, Counter.of_bits(8), 16)
  buffer.insert(1, 1)
  expect buffer.check(0) fails :no_schedule
}

test "a check moves just past the furthest number whose deadline has come, across the wrap" {
  var buffer = holding([255, 2], first: 253)
  _ = buffer.check(1000)
  buffer.insert(5, 5)
  _ = buffer.check(1099)
  expect buffer.next == 253
  expect check(edit buffer, 1100) == "skipped 253-254, released 255, skipped 0-1"
  expect buffer.pop() == (2, 2) and "{buffer.missing()}" == "[3-4]"
}

test "a number that arrives has no deadline" {
  var buffer = holding([3])
  _ = buffer.check(0)
  for number in [u64(1), 2] { buffer.insert(number, number) }
  expect check(edit buffer, 100) == "skipped 0"
  expect buffer.size == 3
}

test "a deadline of 0 gives up in the check that first sees a gap" {
  var buffer = holding([1], schedule: Schedule(wait: 0, interval: 30, tries: 2, deadline: 0))
  expect check(edit buffer, 7) == "skipped 0"
}

test "a time before the last check's is refused, and starts no clock" {
  var buffer = holding([])
  _ = buffer.check(50)
  buffer.insert(1, 1)
  expect buffer.check(49) fails :time_went_back
  _ = buffer.check(50)
  _ = buffer.check(149)
  expect buffer.next == 0
  expect check(edit buffer, 150) == "skipped 0"
}
