// A live receiver, as its user sees it. Each item is its own position in the stream, and carries
// that position modulo the range as its number.
import resequencer { Counter, Event, Refusal, Resequencer, Span }

type Receiver {
  buffer: Resequencer<Int>,
  range: Int,
  events: List<Event<Int>> = [],
  refused: List<(Int, Refusal)> = [],
}

fn Receiver.new(range: Int, window: Size) -> Receiver {
  Receiver { buffer: Resequencer<Int>.new(0, Counter { highest: u64(range - 1) }, window), range }
}

fn Receiver.number(self, item: Int) -> u64 { u64(item.floor_mod(@range)) }

// Makes room for an item, inserts it, and pops whatever is ready.
fn Receiver.receive(edit self, item: Int) {
  number = @number(item)
  @events.extend(@buffer.make_room_for(number))
  @buffer.insert(number, item) catch reason { @refused.push((item, reason)) }
  while @buffer.pop() is some((its_number, ready)) { @events.push(:released(its_number, ready)) }
}

fn Receiver.flush(edit self) { @events.extend(@buffer.flush()) }

// The events of a stream of `count` items in which only these were lost, no two in a row.
fn Receiver.all_but(self, lost: [Int], count: Size) -> List<Event<Int>> {
  List.filled_by(count, item => {
    number = @number(item)
    if lost.has(item) {
      Event<Int>.skipped(Span { first: number, last: number })
    } else {
      Event<Int>.released(number, item)
    }
  })
}

test "two lost items don't put the stream out of order" {
  var receiver = Receiver(range: 16, window: 7)
  for item in 0..18 {
    if item != 0 and item != 7 { receiver.receive(item) }
  }

  receiver.flush()
  expect receiver.refused == []
  expect receiver.events == receiver.all_but([0, 7], 18)
}

test "one straggler doesn't come out twice or stop the stream" {
  var receiver = Receiver(range: 256, window: 8)
  for item in 0..130 { receiver.receive(item) }
  for item in [1, 130, 131] { receiver.receive(item) }
  receiver.flush()
  expect receiver.refused == [(1, :beyond_window)]
  expect receiver.events == receiver.all_but([], 132)
}
