// A law about whole streams, stated from the sender's side. The package's users can't import this.
//
// The sender's items are their own positions in the stream: 0, 1, 2 and so on, which never wrap.
// The buffer only sees their numbers, which do. The network may drop, repeat and reorder them, and
// the receiver may make any calls in between.
import ./resequencer { Counter, Event, Resequencer, numbers_covered }

pub type Call = arrive(Size) | pop | skip_gap | skip_to(u64) | make_room_for(u64) | flush

// The positions that the buffer accepted, and all that came out of it.
pub data Log { accepted: List<Int>, events: List<Event<Int>> }

// Makes the calls on a new buffer, and then flushes it.
pub fn run_stream(first: u64, counter: Counter, window: Size, calls: [Call]) -> Log {
  claim if succeeds { is_in_sequence(result.events, counter, first) }

  // No item that was accepted is lost.
  claim if succeeds {
    every position in result.accepted { is_released(result.events, position) }
  }

  var buffer = Resequencer<Int>.new(first, counter, window)
  var log = Log { accepted: [], events: [] }
  for call in calls {
    // This is the heart of the law: it holds between any two calls.
    invariant agree(buffer, log, counter, first)

    make_call(edit buffer, edit log, counter, first, call)
  }

  spec before = buffer
  events = buffer.flush()
  record(edit log, events, proof_only(before), buffer, counter, first)
  log
}

fn make_call(
  edit buffer: Resequencer<Int>,
  edit log: Log,
  counter: Counter,
  first: u64,
  call: Call,
) {
  proved require agree(buffer, log, counter, first)

  claim agree(buffer, log, counter, first)

  spec before = buffer
  events: List<Event<Int>> = match call {
    :arrive(position) => {
      deliver(edit buffer, edit log, counter, first, position)
      return
    }
    :pop => {
      (number, item) = buffer.pop() else return
      [:released(number, item)]
    }
    :skip_gap => buffer.skip_gap()
    :skip_to(number) => buffer.skip_to(number) catch _ { return }
    :make_room_for(number) => buffer.make_room_for(number)
    :flush => buffer.flush()
  }

  record(edit log, events, proof_only(before), buffer, counter, first)
}

// Offers the buffer the item at a position, unless it's outside the bound that callers must keep.
fn deliver(
  edit buffer: Resequencer<Int>,
  edit log: Log,
  counter: Counter,
  first: u64,
  position: Size,
) {
  proved require agree(buffer, log, counter, first)

  claim agree(buffer, log, counter, first)

  range = i128(counter.highest - counter.lowest) + 1
  moved = count_numbers(log.events)
  ahead = i128(position) - moved
  if not (i128(buffer.window) - range <= ahead < range) { return }

  number = counter.lowest + u64((i128(first - counter.lowest) + i128(position)) % range)
  prove number == number_of(position, counter, first)

  // An item that's behind appears a whole cycle further on, which the bound keeps out of the
  // window.
  prove buffer.offset_of(number) == if ahead >= 0 { ahead } else { ahead + range } by {
    if ahead >= 0 {
      counting_on(moved, ahead, counter, first)
    } else {
      counting_on(position, -ahead, counter, first)
    }
  }

  buffer.insert(number, position) catch _ { return }
  log.accepted.push(position)
}

fn count_numbers(events: [Event<Int>]) -> i128 {
  claim result == numbers_covered(events)

  var total: i128 = 0
  for event in events {
    total += match event {
      :released(_, _) => 1
      :skipped(span) => i128(span.size())
    }
  }

  total
}

// Logs the events of a call that changed the buffer from `before` to `after`.
fn record(
  edit log: Log,
  events: [Event<Int>],
  before: ProofOnly<Resequencer<Int>>,
  after: Resequencer<Int>,
  counter: Counter,
  first: u64,
) {
  spec count = numbers_covered(events)

  proved require agree(before, log, counter, first)
  proved require before.is_account(events, count) and after.has_passed(before, count)
  proved require count <= counter.size()

  claim agree(after, log, counter, first)

  proof logging_keeps_sequence(before, log.events, events, count, counter, first)
  proof counting_on(numbers_covered(log.events), count, counter, first)
  log.events.extend(events)
}

// The number that the sender gives to a position, with an actual modulus.
spec fn number_of(position: Int, counter: Counter, first: u64) -> Int {
  counter.lowest + (first - counter.lowest + position) % counter.size()
}

// The events name positions 0, 1, 2 and so on, each once, by its own number. Whatever is released
// in a position's turn is that position's item, so items come out in order and none comes out
// twice.
spec fn is_in_sequence(events: [Event<Int>], counter: Counter, first: u64) -> Bool {
  last = events.last() else return true
  earlier = events[..events.size - 1]
  position = numbers_covered(earlier)
  is_in_sequence(earlier, counter, first) and match last {
    :released(number, item) => number == number_of(position, counter, first) and item == position
    :skipped(span) =>
      span.first == number_of(position, counter, first) and span.last <= counter.highest
  }
}

spec fn is_released(events: [Event<Int>], position: Int) -> Bool {
  any event in events { event is :released(_, item) and item == position }
}

// The buffer stands just after the events, and each item that it holds is at its own position.
spec fn follows(
  buffer: Resequencer<Int>,
  events: [Event<Int>],
  counter: Counter,
  first: u64,
) -> Bool {
  moved = numbers_covered(events)
  counter.has(first)
    and buffer.counter == counter
    and buffer.next == number_of(moved, counter, first)
    and is_in_sequence(events, counter, first)
    and every offset: Int {
      if buffer.held(offset) is some(item) { item == moved + offset }
    }
}

// That, and each item that was accepted has been released or is still held.
spec fn agree(buffer: Resequencer<Int>, log: Log, counter: Counter, first: u64) -> Bool {
  follows(buffer, log.events, counter, first) and every position in log.accepted {
    is_released(log.events, position)
      or buffer.held(position - numbers_covered(log.events)) is not none
  }
}

proof fn counting_on(position: Int, steps: Int, counter: Counter, first: u64) {
  require counter.has(first), position >= 0, 0 <= steps <= counter.size()

  claim counter.number_after(number_of(position, counter, first), steps)
    == number_of(position + steps, counter, first)
}

proof fn logging_keeps_sequence(
  buffer: Resequencer<Int>,
  logged: [Event<Int>],
  events: [Event<Int>],
  count: Int,
  counter: Counter,
  first: u64,
) {
  require follows(buffer, logged, counter, first)
  require buffer.is_account(events, count), count <= counter.size()

  claim is_in_sequence(logged + events, counter, first)
  claim every offset in 0..count {
    if buffer.held(offset) is some(item) { is_released(events, item) }
  }

  if events.last() is some(last) {
    earlier = events[..events.size - 1]
    logging_keeps_sequence(buffer, logged, earlier, count - last.size(), counter, first)
    counting_on(numbers_covered(logged), count - last.size(), counter, first)
  }
}
