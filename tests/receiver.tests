// A live receiver, as its user sees it. Each item is its own position in the stream, and carries
// that position modulo the range as its number.
import resequencer { Counter, Event, Refusal, Resequencer, Span }

type Receiver {
  buffer: Resequencer<Int>,
  range: Int,
  limit: u64,
  events: List<Event<Int>> = [],
  refused: List<(Int, Refusal)> = [],
}

fn Receiver.new(range: Int, window: Size, limit: u64) -> Receiver {
  buffer = Resequencer<Int>.new(0, Counter { highest: u64(range - 1) }, window)
  Receiver { buffer, range, limit }
}

fn Receiver.number(self, item: Int) -> u64 { u64(item.floor_mod(@range)) }

// Makes room for an item, inserts it, and pops whatever is ready.
fn Receiver.receive(edit self, item: Int) {
  number = @number(item)
  @events.extend(@buffer.make_room_for(number, @limit))
  @buffer.insert(number, item) catch reason { @refused.push((item, reason)) }
  while @buffer.pop() is some((its_number, ready)) { @events.push(:released(its_number, ready)) }
}

fn Receiver.flush(edit self) { @events.extend(@buffer.flush()) }

// The events of a stream of `count` items in which only these were lost, no two in a row.
fn Receiver.all_but(self, lost: [Int], count: Size) -> List<Event<Int>> {
  List.filled_by(count, item => {
    number = @number(item)
    if lost.has(item) {
      Event<Int>.skipped(Span { first: number, last: number })
    } else {
      Event<Int>.released(number, item)
    }
  })
}

test "two lost items don't put the stream out of order" {
  var receiver = Receiver(range: 16, window: 7, limit: 3)
  for item in 0..18 {
    if item != 0 and item != 7 { receiver.receive(item) }
  }

  receiver.flush()
  expect receiver.refused == []
  expect receiver.events == receiver.all_but([0, 7], 18)
}

test "one straggler doesn't come out twice or stop the stream" {
  var receiver = Receiver(range: 256, window: 8, limit: 16)
  for item in 0..130 { receiver.receive(item) }
  for item in [1, 130, 131] { receiver.receive(item) }
  receiver.flush()
  expect receiver.refused == [(1, :beyond_window)]
  expect receiver.events == receiver.all_but([], 132)
}

test "two lost items don't outrun the largest window of a 16-bit counter" {
  var receiver = Receiver(range: 65_536, window: 32_767, limit: 1000)
  for item in 0..70_000 {
    if item != 0 and item != 32_767 { receiver.receive(item) }
  }

  receiver.flush()
  expect receiver.refused == []
  expect receiver.events == receiver.all_but([0, 32_767], 70_000)
}

test "after an outage that outruns the limit, README.md's advice brings the stream back" {
  var receiver = Receiver(range: 64, window: 4, limit: 8)
  receiver.receive(1)

  // Whatever the reason that's given, three items in a row are refused and change nothing.
  resumed = each(12..61)
  for item in resumed..resumed + 3 { receiver.receive(item) }
  expect receiver.refused.size == 3 and receiver.events == []

  item = resumed + 2
  number = receiver.number(item)
  events = receiver.buffer.skip_to(number) catch :late { receiver.buffer.restart(number) }
  held: List<Event<Int>> = [:skipped(Span { first: 0, last: 0 }), :released(1, 1)]
  lost: List<Event<Int>> = [:skipped(Span { first: 2, last: number - 1 })]
  expect events == if item < 32 { held + lost } else { held }

  for later in item..item + 100 { receiver.receive(later) }
  expect receiver.events == receiver.all_but([], item + 100)[item..]
}

test "after an outage of more than a cycle, that advice leaves a cycle unreported" {
  var receiver = Receiver(range: 256, window: 8, limit: 16)
  for item in [1, 300] { receiver.receive(item) }
  expect receiver.refused == [(300, :beyond_window)]
  expect "{receiver.buffer.skip_to(receiver.number(300))}"
    == "[skipped(0), released(1, 1), skipped(2-43)]"
}

// Counters are small, so that most runs wrap.
type Range = Int where 3 <= it <= 40
data Link { range: Range, window: u8, limit: u8 }

// What happens next. An arrival is up to a limit after the furthest so far, or up to the longest
// delay behind `next`. Each counts back from its bound, so that small draws try the bound itself.
type Step = new_item(u8) | old_item(u8) | skip_gap | flush

// How many numbers the events cover.
fn Receiver.passed(self) -> Int {
  @events.sum(event => if event is :skipped(span) { Int(span.size()) } else { 1 })
}

test "no loss or delay within the bounds harms a stream" (link: Link, steps: List<Step>) {
  largest = (link.range - 1) / 2
  window = largest - Int(link.window) % largest
  limit = 1 + Int(link.limit) % largest
  delay = link.range - window - limit
  var receiver = Receiver(link.range, window, u64(limit)), furthest = -1, wanted = Set<Int>()
  for step in steps {
    next = receiver.passed()
    oldest = next - delay
    item = match step {
      :new_item(back) => furthest + limit - Int(back) % limit
      :old_item(on) => oldest + Int(on) % (furthest + 1 - oldest)
      :skip_gap => {
        receiver.events.extend(receiver.buffer.skip_gap())
        continue
      }
      :flush => {
        receiver.flush()
        continue
      }
    }

    // An item is refused just when the buffer has moved past it or holds it.
    is_wanted = item >= next and not wanted.has(item)
    if is_wanted { wanted.add(item) }
    furthest = max(furthest, item)
    receiver.refused.clear()
    receiver.receive(item)
    expect receiver.refused.is_empty() == is_wanted
    expect receiver.passed() <= furthest + 1
  }

  // The others come out in order, once each, and nothing is skipped past the last of them.
  receiver.flush()
  released = receiver.events.filter_map(event => {
    if event is :released(_, item) { item } else { none }
  })

  expect released == wanted.keys().sorted()
  expect receiver.passed() == furthest + 1
}
