// Runs long streams and large windows through the built package, which generated tests don't reach.
import resequencer { Counter, Event, Resequencer }

// Checks what comes out. Each item is its own position in the stream.
type Receiver { range: Int, position: Int = 0, released: Int = 0 }

fn Receiver.release(edit self, number: u64, item: Int) {
  if item != @position or number != u64(@position % @range) { panic("{item} is out of order") }
  @position += 1
  @released += 1
}

fn Receiver.drain(edit self, edit buffer: Resequencer<Int>) {
  while buffer.pop() is some((number, item)) { @release(number, item) }
}

fn Receiver.handle(edit self, events: [Event<Int>]) {
  for event in events {
    match event {
      :released(number, item) => @release(number, item)
      :skipped(span) => {
        if span.first != u64(@position % @range) { panic("{span} is out of order") }
        @position += Int(span.size())
      }
    }
  }
}

// Sends blocks of items, each backward, and loses one item in a thousand.
fn stream(bits: Int, window: Size, block: Size, blocks: Size) {
  started = Clock.monotonic()
  range = 1 << bits
  var buffer = Resequencer<Int>.new(0, Counter.of_bits(bits), window)
  var receiver = Receiver { range }, sent = 0
  for start in 0..blocks * block by block {
    for position in reverse start..start + block {
      if position % 1000 == 0 { continue }
      number = u64(position % range)
      receiver.handle(buffer.make_room_for(number, limit: u64(block)))
      buffer.insert(number, position)
      sent += 1
      receiver.drain(edit buffer)
    }

    if buffer.size > window { panic("more than a window is held") }
  }

  receiver.handle(buffer.flush())
  if receiver.released != sent or receiver.position != blocks * block { panic("items were lost") }
  Console.print("window {window}: {sent} items in {Clock.monotonic() - started}")
}

// Loses every other item, and then lists and gives up on every gap.
fn many_gaps(gaps: Size) {
  started = Clock.monotonic()
  var buffer = Resequencer<Int>.new(0, Counter.of_bits(32), 2 * gaps)
  var receiver = Receiver { range: 1 << 32 }
  for position in 1..2 * gaps by 2 { buffer.insert(u64(position), position) }
  if buffer.missing().size != gaps { panic("a gap wasn't listed") }
  for _ in 0..gaps { receiver.handle(buffer.skip_gap()) }
  receiver.handle(buffer.flush())
  if receiver.released != gaps { panic("items were lost") }
  Console.print("{gaps} gaps in {Clock.monotonic() - started}")
}

fn main() {
  stream(bits: 16, window: 64, block: 8, blocks: 1_250_000)
  stream(bits: 16, window: 32_767, block: 10_000, blocks: 1000)
  stream(bits: 32, window: 1 << 22, block: 1 << 21, blocks: 5)
  many_gaps(1_000_000)
}
