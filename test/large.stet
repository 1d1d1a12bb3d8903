// Runs long streams and large windows through the built package, which generated tests don't reach.
import resequencer { Counter, Event, Resequencer, Schedule }
import /tests/fixtures { usual_schedule }

// Checks what comes out. Each item is its own position in the stream.
type Receiver { range: Int, position: Int = 0, released: Int = 0 }

fn Receiver.release(edit self, number: u64, item: Int) {
  if item != @position or number != u64(@position % @range) { panic("{item} is out of order") }
  @position += 1
  @released += 1
}

fn Receiver.drain(edit self, edit buffer: Resequencer<Int>) {
  while buffer.pop() is some((number, item)) { @release(number, item) }
}

fn Receiver.handle(edit self, events: [Event<Int>]) {
  for event in events {
    match event {
      :released(number, item) => @release(number, item)
      :skipped(span) => {
        if span.first != u64(@position % @range) { panic("{span} is out of order") }
        @position += Int(span.size())
      }
    }
  }
}

// A run with a time limit calls this after each step, so that a slow one stops at the limit.
fn keep_to_ten_seconds(started: MonotonicTime, run: Str) {
  if Clock.monotonic() - started >= 10s { panic("{run} took 10 seconds") }
}

// Sends blocks of items, each backward, and loses one item in a thousand.
fn stream(bits: Int, window: Size, block: Size, blocks: Size) {
  started = Clock.monotonic()
  range = 1 << bits
  var buffer = Resequencer<Int>.new(0, Counter.of_bits(bits), window)
  var receiver = Receiver { range }, sent = 0
  for start in 0..blocks * block by block {
    for position in reverse start..start + block {
      if position % 1000 == 0 { continue }
      number = u64(position % range)
      receiver.handle(buffer.make_room_for(number, limit: u64(block)))
      buffer.insert(number, position)
      sent += 1
      receiver.drain(edit buffer)
    }

    if buffer.size > window { panic("more than a window is held") }
  }

  receiver.handle(buffer.flush())
  if receiver.released != sent or receiver.position != blocks * block { panic("items were lost") }
  Console.print("window {window}: {sent} items in {Clock.monotonic() - started}")
}

// Loses every other item, and then lists and gives up on every gap.
fn many_gaps(gaps: Size) {
  started = Clock.monotonic()
  var buffer = Resequencer<Int>.new(0, Counter.of_bits(32), 2 * gaps)
  var receiver = Receiver { range: 1 << 32 }
  for position in 1..2 * gaps by 2 { buffer.insert(u64(position), position) }
  if buffer.missing().size != gaps { panic("a gap wasn't listed") }
  for _ in 0..gaps { receiver.handle(buffer.skip_gap()) }
  receiver.handle(buffer.flush())
  if receiver.released != gaps { panic("items were lost") }
  Console.print("{gaps} gaps in {Clock.monotonic() - started}")
}

// Holds a million items behind two losses, and checks after each arrival.
fn stalled_on_schedule() {
  started = Clock.monotonic()
  schedule = usual_schedule(deadline: none)
  var buffer = Resequencer<u64>.with_schedule(0, Counter.of_bits(32), 1_000_000, schedule)
  var log = List<Text>(), due: u64? = none
  for number in u64(1)..1_000_000 {
    if number == 500_000 { continue }
    buffer.insert(number, number)
    checked = buffer.check(number, budget: 1000)
    if not checked.events.is_empty() { panic("the check at {number} gave up") }
    if checked.requests.is_empty() == (due == number) { panic("the wrong time was due") }
    for span in checked.requests { log.push("{span} at {number}") }
    due = buffer.next_check()
    keep_to_ten_seconds(started, "a million checks")
  }

  if log != ["0 at 11", "0 at 41", "500000 at 500011", "500000 at 500041"] { panic("asked {log}") }
  Console.print("a million checks in {Clock.monotonic() - started}")
}

// Loses every other item, asks for each twice, and gives up on them all in one check.
fn many_timers(gaps: Size) {
  started = Clock.monotonic()
  schedule = Schedule.new(wait: 0, interval: 1, tries: 2, deadline: 3)
  var buffer = Resequencer<Int>.with_schedule(0, Counter.of_bits(32), 2 * gaps, schedule)
  var receiver = Receiver { range: 1 << 32 }, requests = 0
  for position in reverse 0..gaps { buffer.insert(u64(2 * position + 1), 2 * position + 1) }
  for now in u64(0)..=3 {
    checked = buffer.check(now, budget: u64.max_value())
    receiver.handle(checked.events)
    for at, span in checked.requests {
      if span.first != u64(2 * at) or span.size() != 1 { panic("{span} was asked for out of turn") }
      requests += 1
    }
  }

  receiver.drain(edit buffer)
  if requests != 2 * gaps or receiver.released != gaps { panic("a gap wasn't dealt with") }
  Console.print("{gaps} timers in {Clock.monotonic() - started}")
}

const long_gap: u64 = 999_999

fn with_long_gap() -> Resequencer<u64> {
  schedule = usual_schedule()
  var buffer = Resequencer<u64>.with_schedule(0, Counter.of_bits(32), 1_000_000, schedule)
  buffer.insert(long_gap, long_gap)
  buffer
}

// Checks whenever it's told to, with a small budget, until the gap is given up on.
fn wait_out_long_gap() {
  started = Clock.monotonic()
  var buffer = with_long_gap(), requests: u64 = 0, log = List<Text>()
  while buffer.next_check() is some(now) {
    checked = buffer.check(now, budget: 32)
    for event in checked.events { log.push("{event} at {now}") }
    for span in checked.requests {
      turn: u64 = if requests < long_gap { 10 } else { 40 }
      if now != turn or span.first != requests % long_gap { panic("asked for {span} at {now}") }
      requests += span.size()
    }

    keep_to_ten_seconds(started, "waiting out a long gap")
  }

  if requests != 2 * long_gap { panic("{requests} numbers were asked for") }
  if log != ["skipped(0-999998) at 100"] { panic("the checks gave {log}") }
  Console.print("a long gap was waited out in {Clock.monotonic() - started}")
}

// Fills the gap, and checks after each arrival.
fn fill_long_gap(is_backward: Bool) {
  started = Clock.monotonic()
  var buffer = with_long_gap()
  for arrived in 0..=long_gap {
    if arrived > 0 {
      number = if is_backward { long_gap - arrived } else { arrived - 1 }
      buffer.insert(number, number)
    }

    checked = buffer.check(0, budget: 1000)
    if not checked.events.is_empty() or not checked.requests.is_empty() { panic("a check acted") }
    due: u64? = if arrived < long_gap { 10 } else { none }
    if buffer.next_check() != due { panic("the wrong time was due after {arrived} arrivals") }
    keep_to_ten_seconds(started, "filling a long gap")
  }

  Console.print("a long gap was filled in {Clock.monotonic() - started}")
}

// Widens the window for each of `count` items, and then narrows it as each is released.
fn widen_and_narrow(count: Size) {
  started = Clock.monotonic()
  var buffer = Resequencer<Int>.new(0, Counter.of_bits(32), 1)
  var receiver = Receiver { range: 1 << 32 }
  for position in 0..count {
    buffer.set_window(position + 1)
    buffer.insert(u64(position), position)
  }

  while buffer.pop() is some((number, item)) {
    receiver.release(number, item)
    buffer.set_window(buffer.size + 1)
  }

  if receiver.released != count { panic("items were lost") }
  Console.print("{2 * count} changes of window in {Clock.monotonic() - started}")
}

fn main() {
  stream(bits: 16, window: 64, block: 8, blocks: 1_250_000)
  stream(bits: 16, window: 32_767, block: 10_000, blocks: 1000)
  stream(bits: 32, window: 1 << 22, block: 1 << 21, blocks: 5)
  many_gaps(1_000_000)
  stalled_on_schedule()
  many_timers(1_000_000)
  wait_out_long_gap()
  fill_long_gap(is_backward: false)
  fill_long_gap(is_backward: true)
  widen_and_narrow(4_000_000)
}
