import sim
import ./tests/fixtures { holding, usual_schedule }

// A buffer for a counter that runs from 0 to 99.
fn buffer_at(first: u64, window: Size = 10) -> Resequencer<Text> {
  Resequencer<Text>.new(first, Counter { highest: 99 }, window)
}

test "early items wait for their turn, across the wrap" {
  var buffer = buffer_at(98)
  buffer.insert(0, "c")
  buffer.insert(99, "b")
  expect buffer.pop() is none and buffer.size == 2
  buffer.insert(98, "a")
  expect buffer.pop() == (98, "a")
  expect buffer.pop() == (99, "b")
  expect buffer.pop() == (0, "c")
  expect buffer.pop() is none and buffer.next == 1 and buffer.size == 0
}

test "each refusal has its reason, and the first copy of an item is the one that's kept" {
  var buffer = buffer_at(95)
  buffer.insert(95, "first")
  buffer.insert(4, "at the edge of the window")
  expect buffer.insert(95, "second") fails :duplicate
  expect buffer.insert(5, "") fails :beyond_window
  expect buffer.insert(44, "just under half a cycle ahead") fails :beyond_window
  expect buffer.insert(45, "exactly half a cycle away") fails :late
  expect buffer.insert(94, "") fails :late
  expect buffer.insert(100, "") fails :outside_counter
  expect buffer.size == 2 and buffer.pop() == (95, "first")
  expect buffer.insert(95, "third") fails :late
}

expect "{Refusal.outside_counter}" == "this number is outside the counter's range"

test "bad settings are refused" {
  expect buffer_at(0, window: 0) fails :empty_window
  expect buffer_at(0, window: 50) fails :window_too_large
  expect buffer_at(100) fails :first_outside_counter
  expect buffer_at(99, window: 49).window == 49
}

test "each bad setting has its own message" {
  expect "{SetupError.empty_window}" == "the window must have room for at least one item"
  expect "{SetupError.window_too_large}"
    == "the window must be smaller than half the counter's range"
  expect "{SetupError.first_outside_counter}" == "the first number is outside the counter's range"
}

test "the smallest counter that works has three numbers" {
  expect Resequencer<Text>.new(5, Counter { lowest: 5, highest: 6 }, 1) fails :window_too_large

  counter = Counter { lowest: 5, highest: 7 }
  var buffer = Resequencer<Text>.with_schedule(7, counter, 1, usual_schedule())
  expect buffer.insert(5, "a") fails :beyond_window
  expect buffer.insert(6, "b") fails :late
  expect buffer.make_room_for(5, limit: 2) fails LimitTooLarge {}
  expect buffer.make_room_for(5, limit: 1) == [:skipped(span(7, 7))]
  buffer.insert(5, "a")
  expect buffer.next_check() is none and buffer.pop() == (5, "a")
}

test "an old item is mistaken for a new one only when the window comes round to it" {
  var buffer = buffer_at(0)
  for number in u64(0)..=90 {
    if number > 0 { expect buffer.refusal(0) is not none }
    buffer.insert(number, "")
    _ = buffer.pop()
  }

  expect buffer.refusal(0) is none
}

test "a sender that gets a whole cycle ahead overtakes the items that are held" {
  var buffer = holding([1, 2, 3, 4, 5, 6, 7], window: 8, schedule: none)
  for item in u64(8)..=127 { expect buffer.insert(item, item) fails :beyond_window }
  for item in u64(128)..=255 { expect buffer.insert(item, item) fails :late }
  buffer.insert(0, 256)
  items: List<u64> = [256, 1, 2, 3, 4, 5, 6, 7]
  expect buffer.flush() == items.map(item => Event<u64>.released(item % 256, item))
}

test "an item that is itself none isn't taken for a gap" {
  var buffer = Resequencer<Int?>.new(0, Counter.of_bits(8), 4)
  nothing: Int? = none
  buffer.insert(1, nothing)
  buffer.insert(0, nothing)
  expect buffer.insert(1, 7) fails :duplicate
  expect buffer.pop() == (0, nothing) and buffer.pop() == (1, nothing)
}

unique type Ticket { seat: Int }

test "items needn't be copyable" {
  var buffer = Resequencer<Ticket>.new(0, Counter.of_bits(8), 4)
  buffer.insert(0, Ticket { seat: 12 })
  expect buffer.pop() is some((0, Ticket { seat: 12 }))
}

test "items may borrow, and stay usable while the buffer moves on" {
  capture = "cba".repeat(2)
  var buffer = Resequencer<Str>.new(0, Counter.of_bits(8), 4)
  for at in 0..3 { buffer.insert(u64(2 - at), capture[at..at + 1]) }
  first = buffer.pop()
  rest = buffer.flush()
  buffer.insert(3, capture)
  expect first is some((0, "a")) and rest is [:released(1, "b"), :released(2, "c")]
}

fn span(first: u64, last: u64) -> Span { Span { first, last } }

test "gaps are listed up to the furthest item, and split at the wrap" {
  var buffer = buffer_at(95)
  expect buffer.missing() == []
  buffer.insert(96, "")
  buffer.insert(2, "")
  expect buffer.missing() == [span(95, 95), span(97, 99), span(0, 1)]
  buffer.insert(95, "")
  buffer.insert(98, "")
  expect buffer.missing() == [span(97, 97), span(99, 99), span(0, 1)]
}

test "giving up on a gap reports it, and leaves later gaps open" {
  var buffer = buffer_at(98)
  buffer.insert(2, "a")
  buffer.insert(4, "b")
  expect buffer.skip_gap() == [:skipped(span(98, 99)), :skipped(span(0, 1))]
  expect buffer.insert(1, "too late now") fails :late
  expect buffer.pop() == (2, "a")
  expect buffer.missing() == [span(3, 3)]
}

test "items ahead of the gap are released before it's skipped" {
  var buffer = buffer_at(0)
  buffer.insert(0, "a")
  buffer.insert(2, "b")
  expect buffer.skip_gap() == [:released(0, "a"), :skipped(span(1, 1))]
}

test "with no gap, there's nothing to give up on" {
  var buffer = buffer_at(0)
  expect buffer.skip_gap() == []
  buffer.insert(0, "a")
  expect buffer.skip_gap() == [] and buffer.next == 0
}

test "skipping to a number releases what's held before it, and keeps the rest" {
  var buffer = buffer_at(97)
  buffer.insert(98, "a")
  buffer.insert(3, "b")
  expect buffer.skip_to(2)
    == [:skipped(span(97, 97)), :released(98, "a"), :skipped(span(99, 99)), :skipped(span(0, 1))]
  expect buffer.skip_to(2) == []
  expect buffer.skip_to(1) fails :late
  expect buffer.skip_to(100) fails :outside_counter
  expect buffer.missing() == [span(2, 2)] and buffer.size == 1
}

test "a loss that's longer than the window doesn't stall the buffer for good" {
  var buffer = buffer_at(0)
  expect buffer.insert(30, "a") fails :beyond_window
  expect buffer.make_room_for(30, limit: 40) == [:skipped(span(0, 20))]
  buffer.insert(30, "a")
  expect buffer.missing() == [span(21, 29)]
  expect buffer.make_room_for(20, limit: 40) == [] and buffer.make_room_for(25, limit: 40) == []
}

test "the longest jump on a 64-bit counter is reported at once" {
  top = u64.max_value()
  var buffer = Resequencer<Text>.new(top, Counter.of_bits(64), 4)
  buffer.insert(0, "a")
  expect buffer.skip_to(top / 2) fails :late
  expect buffer.skip_to(top / 2 - 1)
    == [:skipped(span(top, top)), :released(0, "a"), :skipped(span(1, top / 2 - 2))]
}

test "making room moves as far as the limit, and never part of the way" {
  var buffer = holding([2], window: 8, schedule: none)
  expect buffer.make_room_for(24, limit: 16) == [] and buffer.make_room_for(8, limit: 0) == []
  expect buffer.make_room_for(23, limit: 16)
    == [:skipped(span(0, 1)), :released(2, 2), :skipped(span(3, 15))]
  expect buffer.next == 16
}

test "a limit must be smaller than half the range, whatever the number" {
  var buffer = holding([2], window: 8, schedule: none)
  for number in [u64(23), 3, 300] {
    expect buffer.make_room_for(number, limit: 128) fails LimitTooLarge {}
  }

  expect buffer.make_room_for(300, limit: 127) == [] and buffer.make_room_for(135, limit: 127) == []
  expect buffer.make_room_for(134, limit: 127)
    == [:skipped(span(0, 1)), :released(2, 2), :skipped(span(3, 126))]
  expect buffer.next == 127
}

expect "{LimitTooLarge {}}" == "the limit must be smaller than half the counter's range"

test "room is made within the limit, even for a number that insert calls late" {
  var buffer = Resequencer<Text>.new(250, Counter { lowest: 1, highest: 255 }, 100)
  buffer.insert(252, "a")
  expect buffer.refusal(144) == :late
  expect buffer.make_room_for(145, limit: 50) == []
  expect buffer.make_room_for(144, limit: 50) == [
    :skipped(span(250, 251)),
    :released(252, "a"),
    :skipped(span(253, 255)),
    :skipped(span(1, 44)),
  ]

  expect buffer.next == 45
  buffer.insert(144, "b")
}

test "the largest limit on a 64-bit counter makes room at once" {
  top = u64.max_value()
  half: u64 = 1 << 63
  var buffer = Resequencer<Text>.new(top - 1, Counter.of_bits(64), 4)
  expect buffer.make_room_for(half, limit: each(half, top)) fails LimitTooLarge {}
  expect buffer.make_room_for(half + 1, limit: half - 1) == []
  expect buffer.make_room_for(half, limit: half - 1)
    == [:skipped(span(top - 1, top)), :skipped(span(0, half - 4))]
  expect buffer.next == half - 3
}

test "a flush stops after the last item, and the stream can carry on from there" {
  var buffer = buffer_at(0)
  buffer.insert(0, "a")
  buffer.insert(3, "b")
  expect buffer.flush() == [:released(0, "a"), :skipped(span(1, 2)), :released(3, "b")]
  expect buffer.flush() == []
  expect buffer.insert(2, "straggler") fails :late
  buffer.insert(4, "c")
  expect buffer.pop() == (4, "c")
}

test "a restart hands over what's left of the old stream" {
  var buffer = buffer_at(50)
  buffer.insert(51, "old")
  expect buffer.restart(100) fails :first_outside_counter
  expect buffer.restart(45) == [:skipped(span(50, 50)), :released(51, "old")]
  expect buffer.next == 45 and buffer.missing() == []
  buffer.insert(51, "new")
  expect buffer.flush() == [:skipped(span(45, 50)), :released(51, "new")]
}

test "a sender that's past the limit and half a cycle ahead looks late, until the buffer catches up" {
  var buffer = buffer_at(0, window: 49)
  buffer.insert(48, "a")
  expect buffer.make_room_for(55, limit: 6) == []
  expect buffer.insert(55, "b") fails :late
  expect buffer.skip_gap() == [:skipped(span(0, 47))]
  buffer.insert(55, "b")
}

test "a new buffer takes no memory, and one that has grown reuses what it has" {
  expect sim.bytes_allocated(() => { _ = Resequencer<Int>.new(0, Counter.of_bits(64), 1 << 40) })
    == 0

  var buffer = Resequencer<Int>.new(0, Counter.of_bits(8), 100)
  buffer.insert(99, 0)
  _ = if each(true, false) { buffer.flush() } else { buffer.restart(100) }
  expect sim.bytes_allocated(() => {
    for _ in 0..20 {
      for offset in reverse 0..100 {
        buffer.insert(buffer.counter.after(buffer.next, u64(offset)), 0)
      }

      while buffer.pop() is not none {}
    }
  }) == 0

  expect buffer.next == (100 + 20 * 100) % 256
}
