// Changing the window of a running buffer, as its user sees it.
import resequencer { Counter, Resequencer, Schedule, WindowInUse }
import ./fixtures { holding }

test "a larger window accepts what was beyond the old one" {
  var buffer = holding([2], window: 4, schedule: none)
  expect buffer.insert(6, 6) fails :beyond_window
  buffer.set_window(8)
  expect buffer.window == 8 and buffer.next == 0 and buffer.size == 1
  buffer.insert(6, 6)
  buffer.insert(7, 7)
  expect buffer.insert(8, 8) fails :beyond_window
  expect "{buffer.missing()}" == "[0-1, 3-5]"
}

test "a smaller window refuses what was inside the old one" {
  var buffer = holding([1], window: 16, schedule: none)
  buffer.set_window(4)
  expect buffer.insert(4, 4) fails :beyond_window
  buffer.insert(3, 3)
  expect "{buffer.missing()}" == "[0, 2]"
}

test "being told that an item would fit reserves nothing" {
  var buffer = holding([], window: 6, schedule: none)
  expect buffer.refusal(5) is none
  buffer.set_window(2)
  expect buffer.insert(5, 5) fails :beyond_window
}

test "a window has to be one that a new buffer could have" {
  var buffer = holding([], window: 4, schedule: none)
  expect buffer.set_window(0) fails :empty_window
  expect buffer.set_window(128) fails :window_too_large
  expect buffer.window == 4
  buffer.set_window(4)
  buffer.set_window(127)
  buffer.insert(126, 126)
  expect buffer.insert(127, 127) fails :beyond_window
  expect buffer.insert(128, 128) fails :late
}

test "the largest window that there is can be set, and taken back" {
  var buffer = Resequencer<u64>.new(u64.max_value(), Counter.of_bits(64), 4)
  buffer.insert(0, 0)
  buffer.set_window(1 << 56)
  expect buffer.refusal((1 << 56) - 2) is none and buffer.refusal((1 << 56) - 1) == :beyond_window
  buffer.set_window(2)
  expect buffer.refusal(0) == :duplicate and buffer.refusal(1) == :beyond_window
}

test "a window can't leave out an item that is held, even across the wrap" {
  var buffer = holding([3], first: 250, window: 16, schedule: none)
  expect buffer.set_window(each(1, 9)) fails WindowInUse { needed: 10 }
  expect buffer.set_window(0) fails :empty_window
  expect buffer.window == 16 and buffer.refusal(9) is none
  buffer.set_window(10)
  expect "{buffer.flush()}" == "[skipped(250-255), skipped(0-2), released(3, 3)]"
}

test "a window that was refused fits once the buffer has moved on by the difference" {
  var buffer = holding([0, 9], window: 16, schedule: none)
  expect buffer.set_window(4) fails WindowInUse { needed: 10 }
  expect "{buffer.skip_to(6)}" == "[released(0, 0), skipped(1-5)]"
  buffer.set_window(4)
  expect buffer.refusal(9) == :duplicate and buffer.refusal(10) == :beyond_window
}

expect "{WindowInUse { needed: 10 }}" == "the items that are held need a window of at least 10"

test "making room goes by the new window" {
  var buffer = holding([255], first: 254, window: 4, schedule: none)
  buffer.set_window(10)
  expect buffer.make_room_for(7, limit: 20) == []
  expect "{buffer.make_room_for(9, limit: 20)}" == "[skipped(254), released(255, 255)]"
}

test "the schedule, the time and each number's clock and tries carry on" {
  var buffer = holding([2], window: 4)
  _ = buffer.check(0, budget: 1000)
  expect "{buffer.check(10, budget: 1000).requests}" == "[0-1]"
  buffer.set_window(16)
  expect buffer.next_check() == 40
  expect buffer.check(9, budget: 1000) fails :time_went_back
  buffer.insert(9, 9)
  checked = buffer.check(20, budget: 1000)
  expect checked.events == [] and checked.requests == []
  expect "{buffer.check(30, budget: 1000).requests}" == "[3-8]"
  expect "{buffer.check(40, budget: 1000).requests}" == "[0-1]"

  // 0 and 1 are out of tries, and their deadline still counts from 0.
  buffer.set_window(10)
  expect "{buffer.check(99, budget: 1000).requests}" == "[3-8]"
  expect "{buffer.check(100, budget: 1000).events}" == "[skipped(0-1)]"
}

test "a restart keeps the new window" {
  var buffer = holding([], window: 4, schedule: none)
  buffer.set_window(8)
  _ = buffer.restart(100)
  buffer.insert(107, 107)
  expect buffer.insert(108, 108) fails :beyond_window
}

test "items and timers survive a change that frees storage" {
  schedule = Schedule(wait: 0, interval: 30, tries: 2, deadline: 100)
  var buffer = Resequencer<Text>.with_schedule(0, Counter.of_bits(8), 64, schedule)
  buffer.insert(63, "a")
  _ = buffer.check(0, budget: 1000)
  _ = buffer.skip_to(62)
  buffer.insert(65, "b")
  buffer.set_window(4)
  expect "{buffer.check(10, budget: 1000).requests}" == "[64]" and buffer.next_check() == 30
  expect buffer.flush() is [:skipped(_), :released(63, "a"), :skipped(_), :released(65, "b")]
}
