// Buffers with a schedule, as their user sees them.
import random
import resequencer { CheckError, Counter, Resequencer, Schedule }
import ./fixtures { holding, usual_schedule }

// Makes a check, and puts all that it returns into words.
fn check(edit buffer: Resequencer<u64>, now: u64, budget: u64 = 1000) -> Text {
  checked = buffer.check(now, budget)
  var words = checked.events.map(event => match event {
    :released(_, item) => "released {item}"
    :skipped(span) => "skipped {span}"
  })

  if not checked.requests.is_empty() { words.push("ask {checked.requests}") }
  words.join(", ")
}

// ## Settings and failures

test "a schedule doesn't excuse bad settings" {
  bits = Counter.of_bits(8)
  expect Resequencer<u64>.with_schedule(0, bits, 0, usual_schedule()) fails :empty_window
  expect Resequencer<u64>.with_schedule(0, bits, 128, usual_schedule()) fails :window_too_large
  expect Resequencer<u64>.with_schedule(
    256,
    bits,
    16,
    usual_schedule(),
  ) fails :first_outside_counter
}

test "a buffer without a schedule can't be checked, and nothing is ever due" {
  var buffer = Resequencer<u64>.new(0, Counter.of_bits(8), 16)
  buffer.insert(1, 1)
  expect buffer.check(0, budget: 0) fails :no_schedule
  expect buffer.next_check() is none
}

test "a time before the last check's is refused, and starts no clock" {
  var buffer = holding([])
  _ = buffer.check(50, budget: 0)
  buffer.insert(1, 1)
  expect buffer.check(49, budget: 0) fails :time_went_back
  _ = buffer.check(50, budget: 0)
  _ = buffer.check(149, budget: 0)
  expect buffer.next == 0
  expect check(edit buffer, 150) == "skipped 0"
}

expect "{CheckError.no_schedule}" == "the buffer was made without a schedule"
expect "{CheckError.time_went_back}" == "this time is before the last check's"

// ## Requests and their times

test "a gap is asked for twice, and then given up on" {
  var buffer = holding([3])
  expect buffer.next_check() == 0
  expect check(edit buffer, 1000) == "" and buffer.next_check() == 1010
  buffer.insert(1, 1)
  expect check(edit buffer, 1009) == ""
  expect check(edit buffer, 1010) == "ask [0, 2]"
  expect check(edit buffer, 1010) == ""
  expect check(edit buffer, 1040) == "ask [0, 2]" and buffer.next_check() == 1100
  expect check(edit buffer, 1099) == ""
  expect check(edit buffer, 1100) == "skipped 0, released 1, skipped 2"
  expect buffer.next_check() is none and buffer.pop() == (3, 3)
}

test "each gap has its own clock, and a late check asks once" {
  var buffer = holding([2])
  expect check(edit buffer, 0) == ""
  buffer.insert(5, 5)
  expect check(edit buffer, 50) == "ask [0-1]" and buffer.next_check() == 60
  expect check(edit buffer, 80) == "ask [0-1, 3-4]"
  expect check(edit buffer, 100) == "skipped 0-1" and buffer.next_check() == 110
  expect check(edit buffer, 500) == "released 2, skipped 3-4"
}

test "a number that's out of tries stays missing" {
  tries = u64(each(0, 1, 3))
  var buffer = holding([1], schedule: Schedule(wait: 0, interval: 1, tries, deadline: none))
  for now in u64(0)..10 {
    expect check(edit buffer, now) == if now < tries { "ask [0]" } else { "" }
  }

  expect "{buffer.missing()}" == "[0]"
}

test "requests are split at the wrap of a 64-bit counter" {
  top = u64.max_value()
  var buffer = Resequencer<u64>.with_schedule(top - 1, Counter.of_bits(64), 16, usual_schedule())
  buffer.insert(2, 2)
  expect check(edit buffer, 0) == "" and check(edit buffer, 10) == "ask [{top - 1}-{top}, 0-1]"
}

test "a time beyond a u64 never comes" {
  top = u64.max_value()
  var buffer = holding([1])
  expect check(edit buffer, top - 19) == ""
  expect check(edit buffer, top - 9) == "ask [0]" and buffer.next_check() is none
  expect check(edit buffer, top) == ""
}

// ## Deadlines

test "a check moves just past the furthest number whose deadline has come, across the wrap" {
  var buffer = holding([255, 2], first: 253)
  _ = buffer.check(1000, budget: 0)
  buffer.insert(5, 5)
  _ = buffer.check(1099, budget: 0)
  expect buffer.next == 253
  expect check(edit buffer, 1100) == "skipped 253-254, released 255, skipped 0-1"
  expect buffer.pop() == (2, 2) and "{buffer.missing()}" == "[3-4]"
}

test "a check at or after the deadline skips a number that was never asked for" {
  var buffer = holding([2])
  expect check(edit buffer, 0) == "" and check(edit buffer, each(100, 101)) == "skipped 0-1"
}

test "a deadline of 0 gives up in the check that first sees a gap" {
  var buffer = holding([1], schedule: Schedule(wait: 0, interval: 30, tries: 2, deadline: 0))
  expect check(edit buffer, each(0, 7)) == "skipped 0"
}

// ## The budget

test "numbers that the budget leaves out stay due, and use no try" {
  var buffer = holding([3], first: 253)
  expect check(edit buffer, 0) == ""
  expect check(edit buffer, 10, budget: 4) == "ask [253-255, 0]" and buffer.next_check() == 10
  expect check(edit buffer, 10, budget: 0) == ""
  expect check(edit buffer, 20, budget: 4) == "ask [1-2]" and buffer.next_check() == 40
  expect check(edit buffer, 50) == "ask [253-255, 0-2]"
}

test "the budget goes to the numbers that have been due longest, and then to the earliest" {
  var buffer = holding([4], schedule: Schedule(wait: 0, interval: 1, tries: 2, deadline: none))
  expect check(edit buffer, 0, budget: 2) == "ask [0-1]"
  expect check(edit buffer, 1, budget: 3) == "ask [0, 2-3]"
  expect check(edit buffer, 1, budget: u64.max_value()) == "ask [1]"
}

test "numbers are chosen by how long they've been due, and returned in sequence order" {
  var buffer = holding([3], first: 253)
  expect check(edit buffer, 0) == ""
  expect check(edit buffer, 10, budget: 2) == "ask [253-254]"
  expect check(edit buffer, 40, budget: 5) == "ask [253, 255, 0-2]" and buffer.next_check() == 40
  expect check(edit buffer, 40) == "ask [254]" and buffer.next_check() == 70
}

test "a first request goes before a repeat only if it has been due longer" {
  started = u64(each(25, 30, 35))
  var buffer = holding([1])
  expect check(edit buffer, 0) == "" and check(edit buffer, 10) == "ask [0]"
  buffer.insert(4, 4)
  expect check(edit buffer, started) == ""
  expect check(edit buffer, 50, budget: 2) == if started == 25 { "ask [2-3]" } else { "ask [0, 2]" }
}

test "a tight budget goes round all the numbers that are missing" {
  var buffer = holding([8], schedule: Schedule(wait: 0, interval: 10, tries: 10, deadline: 100))
  for now in u64(0)..100 by 20 {
    expect check(edit buffer, now, budget: 4) == "ask [0-3]"
    expect check(edit buffer, now + 10, budget: 4) == "ask [4-7]"
  }

  expect check(edit buffer, 100, budget: 4) == "skipped 0-7"
}

type Tiny = Int where 0 <= it <= 5

// The sender has none of the items, so only the buffer can keep the requests fair.
test "numbers that went missing together take turns, however the checks are paced" (
  first: u8,
  wait: Tiny,
  interval: Tiny,
  checks: List<(Tiny, Tiny)>,
) {
  schedule = Schedule(u64(wait), u64(interval + 1), tries: u64.max_value(), deadline: none)
  var buffer = holding([u64(first +% 12)], u64(first), schedule: schedule)
  var requests = List.filled(12, 0), now: u64 = 0
  for (pause, budget) in checks {
    now += u64(pause)
    for span in buffer.check(now, u64(budget)).requests {
      for number in span.first..=span.last { requests[Int(u8(number) -% first)] += 1 }
    }

    expect not requests.has(0) or requests.all(count => count <= 1)
  }
}

// ## How other calls affect the timers

test "a number that arrives isn't asked for again, and its neighbors keep their turn" {
  var buffer = holding([5])
  expect check(edit buffer, 0) == "" and check(edit buffer, 10) == "ask [0-4]"
  buffer.insert(2, 2)
  expect check(edit buffer, 39) == "" and check(edit buffer, 40) == "ask [0-1, 3-4]"
}

test "a number that arrives has no deadline" {
  var buffer = holding([3])
  _ = buffer.check(0, budget: 0)
  for number in [u64(1), 2] { buffer.insert(number, number) }
  expect check(edit buffer, 100) == "skipped 0"
  expect buffer.size == 3
}

test "a number that arrives while a new gap has no clock leaves the other timers alone" {
  arrived = each(0..3)
  var buffer = holding([3])
  expect check(edit buffer, 0) == ""
  for number in [u64(6), u64(arrived)] { buffer.insert(number, number) }
  expect buffer.next_check() == 0
  expect check(edit buffer, 10) == ["ask [1-2]", "ask [0, 2]", "ask [0-1]"][arrived]
  expect buffer.next_check() == 20 and check(edit buffer, 20) == "ask [4-5]"
}

test "a number in the next cycle starts afresh, even with no check in between" {
  var buffer = Resequencer<u64>.with_schedule(0, Counter.of_bits(3), 3, usual_schedule())
  buffer.insert(1, 1)
  expect check(edit buffer, 0) == "" and check(edit buffer, 10) == "ask [0]"
  buffer.insert(0, 0)
  expect buffer.pop() == (0, 0) and buffer.pop() == (1, 1)
  for number in u64(2)..=7 {
    buffer.insert(number, number)
    expect buffer.pop() == (number, number)
  }

  buffer.insert(1, 1)
  expect check(edit buffer, 100) == "" and check(edit buffer, 110) == "ask [0]"
}

test "skipping a gap leaves the later numbers their turns, and a flush ends every timer" {
  var buffer = holding([2, 5])
  expect check(edit buffer, 0) == "" and check(edit buffer, 10, budget: 3) == "ask [0-1, 3]"
  expect "{buffer.skip_gap()}" == "[skipped(0-1)]"
  expect check(edit buffer, 40, budget: 1) == "ask [4]"
  expect check(edit buffer, 40, budget: 1) == "ask [3]" and buffer.next_check() == 70
  expect "{buffer.flush()}" == "[released(2, 2), skipped(3-4), released(5, 5)]"
  expect buffer.next_check() is none
}

test "making room ends only the timers that it passes, and a restart keeps the time" {
  var buffer = holding([4])
  expect check(edit buffer, 0) == "" and check(edit buffer, 10) == "ask [0-3]"
  expect "{buffer.make_room_for(17, limit: 8)}" == "[skipped(0-1)]"
  buffer.insert(17, 17)
  expect check(edit buffer, 40) == "ask [2-3]" and check(edit buffer, 50) == "ask [5-16]"
  _ = buffer.restart(0)
  expect buffer.next_check() is none
  buffer.insert(4, 4)
  expect buffer.check(49, budget: 1000) fails :time_went_back
  expect buffer.next_check() == 50
  expect check(edit buffer, 100) == "" and check(edit buffer, 110) == "ask [0-3]"
}

test "a copy of a buffer has its own timers and its own time" {
  var original = holding([2])
  expect check(edit original, 0) == ""
  var copied = copy original
  copied.insert(0, 0)
  expect check(edit copied, 20) == "ask [1]"
  expect check(edit original, 10) == "ask [0-1]"
  expect copied.next_check() == 50 and original.next_check() == 40
}

// ## A whole stream

// What would hurt a receiver, as the sender would see it. The link loses one packet in ten, resent
// ones too, and delays the rest. An item is its position in the stream, which wraps many times.
test "a lossy call asks only for what it lacks, and plays all that it accepted" (seed: u64) {
  schedule = Schedule(wait: 2, interval: 6, tries: 2, deadline: 20)
  var buffer = Resequencer<Int>.with_schedule(0, Counter.of_bits(6), 31, schedule)
  var rng = random.new(seed), in_flight = List<(Int, Int)>()
  var accepted = Set<Int>(), asked = Map<Int, Int>(), played = List<Int>()
  for now in 0..300 {
    var sent: List<Int> = if now < 250 { [now] } else { [] }
    for (arrival, position) in in_flight {
      if arrival != now { continue }
      buffer.insert(u64(position % 64), position) catch _ { continue }
      accepted.add(position)
    }

    checked = buffer.check(u64(now), budget: 4)
    for event in checked.events {
      if event is :released(_, position) { played.push(position) }
    }

    while buffer.pop() is some((_, position)) { played.push(position) }
    for span in checked.requests {
      for number in span.first..=span.last {
        // The sender takes a request to mean the latest packet that had this number.
        position = now - (now - Int(number)).floor_mod(64)
        asked.increment(position)
        expect not accepted.has(position) and asked[position] <= 2
        expect position > (played.last() else -1)
        sent.push(position)
      }
    }

    in_flight.retain(((arrival, _)) => arrival > now)
    for position in sent {
      if rng.below(10) > 0 { in_flight.push((now + 1 + rng.below(4), position)) }
    }
  }

  // The deadline alone has cleared every gap.
  expect played == accepted.keys().sorted() and buffer.size == 0
}
