// Work for test/costs.sh to measure. Each function takes the size that the script varies.
import resequencer { Counter, Resequencer, Schedule }
import ./fixtures { usual_schedule }

// ## Buffers to start from

fn empty(n: Size) -> Resequencer<Int> { Resequencer<Int>.new(0, Counter.of_bits(32), n) }

// A buffer with one long gap, and an item in its last slot.
fn stretched(n: Size) -> Resequencer<Int> {
  var buffer = empty(n)
  buffer.insert(u64(n - 1), 0)
  buffer
}

// A buffer that lacks every other item.
fn striped(n: Size) -> Resequencer<Int> {
  var buffer = empty(n)
  for position in 1..n by 2 { buffer.insert(u64(position), position) }
  buffer
}

fn scheduled(window: Size, deadline: u64? = none) -> Resequencer<Int> {
  Resequencer<Int>.with_schedule(0, Counter.of_bits(32), window, usual_schedule(deadline))
}

// ## Memory

// A stream of `count` items that own memory, which makes every call and meets every refusal.
pub fn long_stream(count: Size) {
  var buffer = Resequencer<Text>.new(0, Counter.of_bits(8), 64)
  for _ in 0..count / 100 {
    start = buffer.next
    for offset in reverse 0..100 {
      if offset % 7 == 3 { continue }
      number = if offset == 99 { 256 } else { buffer.counter.after(start, u64(offset)) }
      for _ in 0..2 {
        buffer.insert(number, "sound".repeat(20)) catch _ {}
      }
    }

    while buffer.pop() is not none {}
    buffer.insert(start, "late".repeat(20)) catch _ {}
    _ = buffer.missing()
    _ = buffer.skip_gap()
    _ = buffer.skip_to(buffer.counter.after(start, 20))
    _ = buffer.make_room_for(buffer.counter.after(start, 100), limit: 64)
    _ = if start == 0 { buffer.restart(64) } else { buffer.flush() }
  }
}

// A stream of `count` items that never lets the buffer run empty.
pub fn never_empty(count: Size) {
  var buffer = Resequencer<Text>.new(0, Counter.of_bits(16), 64)
  for position in 0..count {
    buffer.insert(u64(position % 65_536), "sound".repeat(20))
    if position >= 63 { _ = buffer.pop() }
  }
}

// Holds only a few items, whatever the window would allow.
pub fn nearly_idle(window: Size) {
  var buffer = empty(window)
  for position in reverse 0..10 { buffer.insert(u64(position), position) }
}

// A stream of `count` items with a schedule, in which timers end in every way that they can.
pub fn long_schedule(count: Size) {
  var buffer = scheduled(64, deadline: 50)
  for round in u64(0)..u64(count / 100) {
    start = buffer.next
    for offset in u64(7)..64 by 8 {
      buffer.insert(start + offset, 0)
      _ = buffer.check(100 * round + offset, budget: 8)
    }

    buffer.insert(start + 50, 0)
    _ = buffer.skip_gap()
    _ = buffer.skip_to(start + 30)
    _ = buffer.make_room_for(start + 100, limit: 64)
    _ = if round % 2 == 0 { buffer.restart(start + 100) } else { buffer.flush() }
  }
}

// A stream of `count` items with a schedule that's never checked. The odd ones come early, so
// there's always a gap.
pub fn never_checked(count: Size) {
  var buffer = scheduled(64)
  buffer.insert(1, 0)
  for position in 0..count by 2 {
    buffer.insert(u64(position + 3), 0)
    buffer.insert(u64(position), 0)
    while buffer.pop() is not none {}
  }
}

// Uses every slot of a window, for several turns of it.
pub fn full_window(window: Size) {
  var buffer = empty(window)
  for position in 0..4 * window {
    if position >= window { _ = buffer.pop() }
    buffer.insert(u64(position), position)
  }
}

// All of a window but its last number is missing, and is asked for.
pub fn all_missing(window: Size) {
  var buffer = scheduled(window)
  buffer.insert(u64(window - 1), 0)
  for now in [u64(0), 10] { _ = buffer.check(now, budget: u64(window)) }
}

// Sets the window, and passes one item through it.
pub fn widened(window: Size) {
  var buffer = empty(4)
  buffer.set_window(window)
  buffer.insert(0, 0)
  _ = buffer.pop()
}

// Keeps `count` buffers, each of which used a window of 1,024 and then came down to 4, by steps of
// `step`. One gap stays open throughout.
fn narrowed(count: Size, step: Size) {
  var buffers = List<Resequencer<Int>>()
  for _ in 0..count {
    var buffer = scheduled(1024)
    buffer.insert(1023, 0)
    _ = buffer.skip_to(1020)
    while buffer.window > 4 { buffer.set_window(buffer.window - step) }
    buffers.push(buffer)
  }
}

pub fn narrowed_at_once(count: Size) { narrowed(count, step: 1020) }

pub fn narrowed_slowly(count: Size) { narrowed(count, step: 1) }

// ## Linear work
//
// The window has `n` slots, and the work should be in proportion to `n`. Most of these make about
// `n` calls, so a call that looked at every slot would make that quadratic. The script also counts
// the work of `full_window`, above.

pub fn fill_backward(n: Size) {
  var buffer = empty(n)
  for position in reverse 0..n { buffer.insert(u64(position), position) }
  while buffer.pop() is not none {}
}

// Calls that are refused, or have nothing to do.
pub fn get_nowhere(n: Size) {
  var buffer = stretched(n)
  for _ in 0..n {
    for number in [u64(n - 1), u64(n), 1 << 31, 1 << 32] {
      buffer.insert(number, 0) catch _ {}
    }

    _ = buffer.pop()
    _ = buffer.skip_to(0)
    _ = buffer.skip_to(1 << 31) catch _ {}
    _ = buffer.make_room_for(1, limit: 1)
    _ = buffer.make_room_for(u64(2 * n), limit: u64(n))
    _ = buffer.make_room_for(u64(n), limit: 1 << 31) catch _ {}
    _ = buffer.restart(1 << 32) catch _ {}
  }
}

pub fn list_gaps(n: Size) {
  _ = stretched(n).missing()
  _ = striped(n).missing()
}

// The first item is lost, and the receiver lists the gaps after each arrival.
pub fn list_gaps_while_stalled(n: Size) {
  var buffer = empty(n)
  for position in 1..n {
    buffer.insert(u64(position), position)
    _ = buffer.missing()
  }
}

// The receiver works off a backlog, and would give up on any gap that was in its way.
pub fn skip_gap_before_each_pop(n: Size) {
  var buffer = empty(n)
  for position in 0..n { buffer.insert(u64(position), position) }
  for _ in 0..n {
    _ = buffer.skip_gap()
    _ = buffer.pop()
  }
}

// No call pays for items that are only waiting behind the last gap. Each pattern of gaps in the
// first three slots is followed by a long run of items, which stays long as the buffer moves on.
pub fn keep_a_backlog(n: Size) {
  for pattern in 0..8 {
    var buffer = empty(n)
    for position in 0..n {
      if position >= 3 or (pattern >> position) & 1 == 1 { buffer.insert(u64(position), position) }
    }

    for _ in 0..n { _ = buffer.missing() }
    for position in n..2 * n {
      _ = buffer.skip_gap()
      _ = buffer.missing()
      _ = buffer.pop()
      _ = buffer.skip_to(buffer.next)
      _ = buffer.make_room_for(u64(position), limit: 1)
      _ = buffer.refusal(u64(position))
      buffer.insert(u64(position), position)
    }
  }
}

pub fn skip_each_gap(n: Size) {
  var buffer = striped(n)
  while not buffer.skip_gap().is_empty() {}
}

pub fn skip_one_at_a_time(n: Size) {
  var buffer = stretched(n)
  for number in 1..=n { _ = buffer.skip_to(u64(number)) }
}

pub fn slide_window(n: Size) {
  var buffer = stretched(n)
  for number in n..3 * n {
    _ = buffer.make_room_for(u64(number), limit: 1)
    buffer.insert(u64(number), number)
  }
}

// Numbers that have no slot cost nothing to pass.
pub fn jump_far(n: Size) {
  var buffer = empty(n)
  for jump in 1..=n { _ = buffer.skip_to(u64(jump * n)) }
  for jump in n + 2..2 * n { _ = buffer.make_room_for(u64(jump * n), limit: u64(2 * n)) }
}

// Once a long stream has ended, short ones don't pay for the storage that it left.
pub fn end_streams(n: Size) {
  var buffer = striped(n)
  for _ in 0..n {
    _ = buffer.restart(0)
    buffer.insert(1, 0)
    _ = buffer.missing()
    _ = buffer.flush()
  }
}

// The receiver works off a backlog, and narrows the window after each item.
pub fn narrow_after_each_pop(n: Size) {
  var buffer = empty(n)
  for position in 0..n { buffer.insert(u64(position), position) }
  for window in reverse 1..n {
    _ = buffer.pop()
    buffer.set_window(window)
  }
}

// A backlog builds up, while the window swings between wide and as narrow as it can be.
pub fn swing_window(n: Size) {
  var buffer = scheduled(1)
  for position in 1..n by 2 {
    buffer.set_window(8 * n)
    buffer.insert(u64(position), position)
    buffer.set_window(1) catch _ {}
    buffer.set_window(position + 1)
  }
}

// Two items are lost, and the receiver checks after each arrival.
pub fn check_while_stalled(n: Size) {
  var buffer = scheduled(n)
  for position in 1..n {
    if position != n / 2 { buffer.insert(u64(position), position) }
    _ = buffer.check(u64(position), budget: 8)
    _ = buffer.next_check()
  }
}

// ## Work that may grow as `n log n`
//
// These have about `n` timers, and changing one may take logarithmic time.

// A long gap fills in, but for its ends. Nothing pays for the timers that it once had, even before
// the next check.
pub fn check_after_filling(n: Size) {
  var buffer = scheduled(n)
  buffer.insert(u64(n - 1), 0)
  _ = buffer.check(0, budget: 8)
  for position in 1..n - 2 { buffer.insert(u64(position), position) }
  for _ in 0..n { _ = buffer.next_check() }
  for _ in 0..n { _ = buffer.check(1, budget: 8) }
}

// Calls that pass numbers pay only for the timers that they end.
pub fn skip_with_timers(n: Size) {
  var buffer = scheduled(n)
  for position in 1..n by 2 { buffer.insert(u64(position), position) }
  _ = buffer.check(0, budget: 8)
  while not buffer.skip_gap().is_empty() {}
  for jump in 2..n { _ = buffer.skip_to(u64(jump * n)) }
}

// Every state that a timer can be left alone in, and what it takes to keep a backlog of them there.
// The first budget is for the checks that build the backlog up, and none means that there are none.
pub table Backlog | wait: u64 | interval: u64 | tries: u64 | first_budget: u64? | expires: Bool {
  unstarted       | 0         | 1             | 2          | none               | false
  waiting         | 1 << 40   | 1             | 2          | 1                  | false
  left_over       | 0         | 1             | 1 << 40    | 0                  | false
  asked           | 0         | 1 << 40       | 2          | 1                  | false
  due_again       | 0         | 1             | 1 << 40    | 2                  | false
  out_of_tries    | 0         | 1             | 1          | 1                  | false
  expiring        | 0         | 1 << 40       | 2          | 1                  | true
}

// With about `n` numbers missing throughout, each round has one or two go missing, arrive, be
// passed, be started and be asked for.
pub fn beside_a_backlog(n: Size, backlog: Backlog) {
  deadline: u64 = if backlog.expires { u64(n) } else { 1 << 50 }
  schedule = Schedule.new(backlog.wait, backlog.interval, backlog.tries, deadline)
  var buffer = Resequencer<Int>.with_schedule(0, Counter.of_bits(32), 4 * n, schedule)
  for now in 0..u64(n) {
    buffer.insert(2 * now + 1, 0)
    if backlog.first_budget is some(budget) { _ = buffer.check(now, budget) }
  }

  for now in u64(n)..2 * u64(n) {
    buffer.insert(2 * now + 1, 0)
    if now % 4 == 0 { buffer.insert(2 * now - u64(n / 2), 0) }
    if not backlog.expires { _ = buffer.skip_to(2 * (now - u64(n))) }
    buffer.set_window(3 * n + Int(now % 2) * n)
    _ = buffer.next_check()
    if backlog.first_budget is not none { _ = buffer.check(now, budget: 1) }
    _ = buffer.next_check()
  }
}
