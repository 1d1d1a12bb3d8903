// A law about whole streams, stated from the sender's side. The package's users can't import this.
//
// The sender's items are their own positions in the stream: 0, 1, 2 and so on, which never wrap.
// The buffer only sees their numbers, which do. The network may drop, repeat and reorder them, and
// the receiver may make any calls in between. The law says that if no arrival is delayed too long,
// the buffer does just what an ideal one would, which sees the positions themselves.
import ./resequencer { Counter, Event, Resequencer, numbers_covered }

// A stream's first number, and all that the receiver does until it ends.
pub data Stream { first: u64, calls: List<Call> }

// What a stream starts with.
pub data Setup { first: u64, counter: Counter, window: Size }

fn Stream.setup(self, counter: Counter, window: Size) -> Setup {
  Setup { first: @first, counter, window }
}

// An arrival names its position. With `push_in`, the receiver passes the arrival's number to
// `make_room_for` before it inserts the item. The other calls take any number that it likes. Both
// ways of making room take a limit, which may differ from call to call.
pub type Call =
  | arrive(Size)
  | push_in(Size, u64)
  | pop
  | skip_gap
  | skip_to(u64)
  | make_room_for(u64, u64)
  | flush
  | set_window(Size)

// The positions that the buffer accepted, all that came out of it, and the window that it ended
// with.
pub data Log { accepted: List<Int>, events: List<Event<Int>>, window: Size }

// Runs the streams through one buffer, with a `restart` between each two and a `flush` at the end.
pub fn run_streams(counter: Counter, window: Size, streams: [Stream]) -> List<Log> {
  require streams.size > 0

  claim never panics
  claim succeeds == every stream in streams { stream.setup(counter, window).is_valid() }

  // The law holds of each stream, even if an earlier one broke the bound on delay.
  claim if succeeds {
    result.size == streams.size and every at, log in result {
      keeps_law(log, streams[at].setup(counter, window_at(at, window, result)), streams[at].calls)
    }
  }

  var buffer = Resequencer<Int>.new(streams[0].first, counter, window)
  var logs = List<Log>()
  for at, stream in streams {
    invariant if at < streams.size {
      buffer.is_fresh(streams[at].first, counter, window_at(at, window, logs))
    }

    invariant every done, log in logs {
      streams[done].setup(counter, window).is_valid()
        and keeps_law(
          log,
          streams[done].setup(counter, window_at(done, window, logs)),
          streams[done].calls,
        )
    }

    next_first = streams.get(at + 1)?.first
    setup = stream.setup(counter, buffer.window)
    logs.push(run_stream(edit buffer, setup, stream.calls, next_first))
  }

  logs
}

// Each stream after the first starts with the window that the one before it ended with.
spec fn window_at(stream: Int, first_window: Size, logs: [Log]) -> Size {
  logs.get(stream - 1)?.window else first_window
}

spec fn keeps_law(log: Log, setup: Setup, calls: [Call]) -> Bool {
  (if is_timely(setup, calls) { is_right(log, setup, calls) })
    and (log.window == setup.window or sets_window(calls))
}

spec fn sets_window(calls: [Call]) -> Bool {
  any call in calls { call is :set_window(_) }
}

// What the law says of a stream that has ended.
spec fn is_right(log: Log, setup: Setup, calls: [Call]) -> Bool {
  ideal = ideal_after(setup, calls).flush()
  is_in_sequence(log.events, setup)
    and numbers_covered(log.events) == ideal.next
    and log.accepted == ideal.accepted
    and log.window == ideal.window
    and (every position in log.accepted { is_released(log.events, position) })
    and only_releases(log.events, log.accepted)
}

// What the law assumes: every arrival keeps to the bound that README.md gives, for the window
// that's in force when it arrives.
spec fn is_timely(setup: Setup, calls: [Call]) -> Bool {
  last = calls.last() else return true
  earlier = calls[..calls.size - 1]
  is_timely(setup, earlier) and is_in_time(setup, last, ideal_after(setup, earlier))
}

spec fn is_in_time(setup: Setup, call: Call, ideal: Ideal) -> Bool {
  range = setup.counter.size()
  next = ideal.next
  match call {
    :arrive(position) => next - position <= range - ideal.window and position - next < range
    :push_in(position, limit) =>
      next - position <= range - ideal.window - limit and position - next < range
    :pop | :skip_gap | :skip_to(_) | :make_room_for(_, _) | :flush | :set_window(_) => true
  }
}

spec fn Setup.is_valid(self) -> Bool {
  @counter.lowest <= @first <= @counter.highest and 0 < 2 * @window < @counter.size()
}

spec fn Setup.allows(self, limit: Int) -> Bool { 2 * limit < @counter.size() }

// The number that the sender gives to a position, with an actual modulus.
spec fn Setup.number_of(self, position: Int) -> Int {
  @counter.lowest + (@first - @counter.lowest + position) % @counter.size()
}

// The events name positions 0, 1, 2 and so on, each once, by its own number. Whatever is released
// in a position's turn is that position's item, so items come out in order and none comes out
// twice.
spec fn is_in_sequence(events: [Event<Int>], setup: Setup) -> Bool {
  last = events.last() else return true
  earlier = events[..events.size - 1]
  position = numbers_covered(earlier)
  is_in_sequence(earlier, setup) and match last {
    :released(number, item) => number == setup.number_of(position) and item == position
    :skipped(span) => span.first == setup.number_of(position) and span.last <= setup.counter.highest
  }
}

spec fn is_released(events: [Event<Int>], position: Int) -> Bool {
  any event in events { event is :released(_, item) and item == position }
}

spec fn only_releases(events: [Event<Int>], positions: [Int]) -> Bool {
  every event in events {
    if event is :released(_, item) { positions.has(item) }
  }
}

// The law could share a mistake with its ideal buffer, so this says what would hurt a live
// receiver, in terms of the arrivals alone. The receiver makes room for each one, and pops when it
// likes.
pub proof fn live_stream_is_unharmed(log: Log, setup: Setup, calls: [Call]) {
  require setup.is_valid(), keeps_law(log, setup, calls), is_live(setup, calls)

  // No straggler makes it give up on numbers that the sender hasn't reached.
  claim numbers_covered(log.events) == frontier(calls)

  // No item is lost unless it was overtaken by one that's a whole window later.
  claim every at, call in calls {
    if call is :push_in(position, _) and position >= frontier(calls[..at]) - setup.window {
      is_released(log.events, position)
    }
  }

  ideal_follows_frontier(setup, calls)
}

// Each arrival has a valid limit. It's at most the range less the window and that limit behind the
// frontier, and at most that limit after the furthest arrival so far.
spec fn is_live(setup: Setup, calls: [Call]) -> Bool {
  last = calls.last() else return true
  earlier = calls[..calls.size - 1]
  is_live(setup, earlier)
    and if last is :push_in(position, limit) {
      ahead = position - frontier(earlier)
      setup.allows(limit)
        and -ahead <= setup.counter.size() - setup.window - limit
        and ahead < limit
    } else {
      last is :pop
    }
}

// This says what would hurt any receiver that makes room for each arrival, even one that also gives
// up on gaps when it likes, as the voice demo does, or changes its window.
pub proof fn receiver_is_never_outrun(log: Log, setup: Setup, calls: [Call]) {
  require setup.is_valid(), keeps_law(log, setup, calls), keeps_to_limit(setup, calls)

  claim is_in_sequence(log.events, setup)

  // Every item that arrives comes out, unless the buffer had really moved past it by then.
  claim every at, call in calls {
    if call is :push_in(position, _) and position >= ideal_after(setup, calls[..at]).next {
      is_released(log.events, position)
    }
  }

  ideal_keeps_up(setup, calls)
}

// Each arrival makes room with a valid limit. It's at most the range less the window and that limit
// behind `next`, and at most that limit after the furthest arrival so far.
spec fn keeps_to_limit(setup: Setup, calls: [Call]) -> Bool {
  last = calls.last() else return true
  earlier = calls[..calls.size - 1]
  ideal = ideal_after(setup, earlier)
  keeps_to_limit(setup, earlier)
    and if last is :push_in(position, limit) {
      setup.allows(limit)
        and ideal.next - position <= setup.counter.size() - ideal.window - limit
        and position - frontier(earlier) < limit
    } else {
      last is not :arrive(_)
    }
}

// The position just after the furthest that has been pushed in.
spec fn frontier(calls: [Call]) -> Int {
  last = calls.last() else return 0
  so_far = frontier(calls[..calls.size - 1])
  if last is :push_in(position, _) { max(so_far, position + 1) } else { so_far }
}

// The ideal buffer. It knows the position that it expects next, its window, and all that it ever
// accepted.
spec data Ideal { next: Int, window: Int, accepted: List<Int> }

spec fn ideal_after(setup: Setup, calls: [Call]) -> Ideal {
  last = calls.last() else return Ideal { next: 0, window: setup.window, accepted: [] }
  ideal_after(setup, calls[..calls.size - 1]).after(setup, last)
}

spec fn Ideal.after(self, setup: Setup, call: Call) -> Ideal {
  match call {
    :arrive(position) => @offer(position)
    :push_in(position, limit) => @make_room_for(setup, position, limit).offer(position)
    :pop => if @accepted.has(@next) { @move_to(@next + 1) } else { self }
    :skip_gap => @skip_gap()
    :skip_to(number) => @skip_to(setup, @position_of(setup, number))
    :make_room_for(number, limit) => @make_room_for(setup, @position_of(setup, number), limit)
    :flush => @flush()
    :set_window(window) => @set_window(setup, window)
  }
}

spec fn Ideal.set_window(self, setup: Setup, window: Int) -> Ideal {
  has_room = every position in @accepted { position < @next + window }
  if 0 < 2 * window < setup.counter.size() and has_room { Ideal { ..self, window } } else { self }
}

spec fn Ideal.offer(self, position: Int) -> Ideal {
  is_wanted = @next <= position < @next + @window and not @accepted.has(position)
  if is_wanted { Ideal { ..self, accepted: @accepted + [position] } } else { self }
}

spec fn Ideal.make_room_for(self, setup: Setup, position: Int, limit: Int) -> Ideal {
  start = position + 1 - @window
  if setup.allows(limit) and start - @next <= limit { @move_to(start) } else { self }
}

// A position that's half a cycle or more ahead is refused as late.
spec fn Ideal.skip_to(self, setup: Setup, position: Int) -> Ideal {
  if 2 * (position - @next) < setup.counter.size() { @move_to(position) } else { self }
}

spec fn Ideal.skip_gap(self) -> Ideal { @move_to(earliest(@gap_ends()) else @next) }

// The items that are waiting directly behind a gap.
spec fn Ideal.gap_ends(self) -> [Int] {
  @accepted.filter(position => position > @next and not @accepted.has(position - 1))
}

spec fn Ideal.flush(self) -> Ideal { @move_to(end_of(@accepted)) }

// It never moves back.
spec fn Ideal.move_to(self, position: Int) -> Ideal { Ideal { ..self, next: max(@next, position) } }

// The position that a receiver means by a number, counting forward. For a number outside the
// counter it's `next`, so that the call does nothing.
spec fn Ideal.position_of(self, setup: Setup, number: Int) -> Int {
  difference = number - setup.number_of(@next)
  ahead = if difference >= 0 { difference } else { difference + setup.counter.size() }
  if setup.counter.lowest <= number <= setup.counter.highest { @next + ahead } else { @next }
}

spec fn earliest(positions: [Int]) -> Int? {
  claim if result is some(found) {
    positions.has(found) and every position in positions { found <= position }
  } else {
    positions.size == 0
  }

  last = positions.last() else return none
  min(earliest(positions[..positions.size - 1]) else last, last)
}

// The position just after the furthest of these.
spec fn end_of(positions: [Int]) -> Int {
  claim every position in positions { position < result }
  claim result == 0 or positions.has(result - 1)

  last = positions.last() else return 0
  max(end_of(positions[..positions.size - 1]), last + 1)
}

// The rest makes the real calls, and proves the law.

// Makes the calls. Then it restarts the buffer if another stream follows, and flushes it if not.
fn run_stream(edit buffer: Resequencer<Int>, setup: Setup, calls: [Call], next_first: u64?) -> Log {
  proved require buffer.is_fresh(setup.first, setup.counter, setup.window)

  claim never panics
  claim if succeeds { keeps_law(result, setup, calls) }
  claim if next_first is some(first) and not setup.counter.has(first) { fails } else { succeeds }
  claim if succeeds and next_first is some(first) {
    buffer.is_fresh(first, setup.counter, result.window)
  }

  var log = Log { accepted: [], events: [], window: setup.window }
  for at, call in calls {
    // This is the heart of the law: it holds between any two calls.
    invariant if is_timely(setup, calls[..at]) {
      agree(buffer, log, setup, ideal_after(setup, calls[..at]))
    }

    make_call(edit buffer, edit log, setup, call, proof_only(ideal_after(setup, calls[..at])))
  }

  spec before = buffer
  spec ideal = ideal_after(setup, calls)
  events = if next_first is some(first) { buffer.restart(first) } else { buffer.flush() }
  prove if is_timely(setup, calls) { ideal.flush().next == ideal.next + numbers_covered(events) }
  record(edit log, events, proof_only(before), setup, proof_only(ideal))
  log.window = buffer.window
  log
}

fn make_call(
  edit buffer: Resequencer<Int>,
  edit log: Log,
  setup: Setup,
  call: Call,
  ideal: ProofOnly<Ideal>,
) {
  spec agreed = agree(old buffer, old log, setup, ideal)

  proved require setup.is_valid()

  claim never panics
  claim buffer.counter == old buffer.counter
  claim buffer.window == old buffer.window or call is :set_window(_)
  claim if agreed and is_in_time(setup, call, ideal) {
    agree(buffer, log, setup, ideal.after(setup, call))
  }

  spec before = buffer
  events: List<Event<Int>> = match call {
    :arrive(position) => {
      deliver(edit buffer, edit log, setup, position, ideal)
      return
    }
    :push_in(position, limit) => {
      push_in(edit buffer, edit log, setup, position, limit, ideal)
      return
    }
    :pop => {
      (number, item) = buffer.pop() else return
      [:released(number, item)]
    }
    :skip_gap => buffer.skip_gap()
    :skip_to(number) => buffer.skip_to(number) catch _ { return }
    :make_room_for(number, limit) => buffer.make_room_for(number, limit) catch _ { return }
    :flush => buffer.flush()
    :set_window(window) => {
      buffer.set_window(window) catch _ {}
      return
    }
  }

  spec end = ideal.next + numbers_covered(events)
  prove if agreed and call is :pop { ideal.after(setup, call).next == end }
  prove if agreed and call is :skip_to(_) { ideal.after(setup, call).next == end }
  prove if agreed and call is :flush { ideal.after(setup, call).next == end }
  proof if agreed and call is :skip_gap {
    first_gaps_agree(before, setup, ideal, numbers_covered(events))
  }

  record(edit log, events, proof_only(before), setup, ideal)
}

// Offers the buffer the item at a position.
fn deliver(
  edit buffer: Resequencer<Int>,
  edit log: Log,
  setup: Setup,
  position: Size,
  ideal: ProofOnly<Ideal>,
) {
  spec agreed = agree(old buffer, old log, setup, ideal)

  proved require setup.is_valid()

  claim never panics
  claim buffer.counter == old buffer.counter and buffer.window == old buffer.window
  claim if agreed and is_in_time(setup, :arrive(position), ideal) {
    agree(buffer, log, setup, ideal.offer(position))
  }

  number = setup.number_for(position)
  proof if agreed and is_in_time(setup, :arrive(position), ideal) {
    offset_of_position(buffer, setup, ideal.next, position)
  }

  buffer.insert(number, position) catch _ { return }
  log.accepted.push(position)
}

// Makes room for the item at a position, and then offers it.
fn push_in(
  edit buffer: Resequencer<Int>,
  edit log: Log,
  setup: Setup,
  position: Size,
  limit: u64,
  ideal: ProofOnly<Ideal>,
) {
  spec before = old buffer
  spec applies =
    agree(before, old log, setup, ideal) and is_in_time(setup, :push_in(position, limit), ideal)
  spec with_room = ideal.make_room_for(setup, position, limit)

  proved require setup.is_valid()

  claim never panics
  claim buffer.counter == old buffer.counter and buffer.window == old buffer.window
  claim if applies { agree(buffer, log, setup, with_room.offer(position)) }

  proof if applies { offset_of_position(buffer, setup, ideal.next, position) }
  events = buffer.make_room_for(setup.number_for(position), limit) catch _ { [] }
  record(edit log, events, proof_only(before), setup, ideal)
  deliver(edit buffer, edit log, setup, position, proof_only(with_room))
}

fn Setup.number_for(self, position: Size) -> u64 {
  proved require @is_valid()

  claim result == @number_of(position)

  range = i128(@counter.highest - @counter.lowest) + 1
  @counter.lowest + u64((i128(@first - @counter.lowest) + i128(position)) % range)
}

// Logs the events of a call that was made on the buffer `before`.
fn record(
  edit log: Log,
  events: [Event<Int>],
  before: ProofOnly<Resequencer<Int>>,
  setup: Setup,
  ideal: ProofOnly<Ideal>,
) {
  spec count = numbers_covered(events)
  spec agreed = agree(before, old log, setup, ideal)

  proved require before.is_account(events, count) and count <= before.counter.size()

  claim if agreed { accounts_for(log, setup, ideal.move_to(ideal.next + count)) }
  claim if agreed {
    before.number_at(count) == setup.number_of(ideal.next + count)
  }

  proof if agreed {
    logging_keeps_sequence(before, log.events, events, count, setup, ideal)
    counting_on(ideal.next, count, setup)
  }

  log.events.extend(events)
}

// The buffer stands where the ideal one does, and holds the same items.
spec fn mirrors(buffer: Resequencer<Int>, setup: Setup, ideal: Ideal) -> Bool {
  setup.is_valid()
    and buffer.counter == setup.counter
    and buffer.window == ideal.window
    and ideal.next >= 0
    and buffer.next == setup.number_of(ideal.next)
    and (every offset: Int {
      if buffer.held(offset) is some(item) {
        item == ideal.next + offset and ideal.accepted.has(item)
      }
    })
    and every position in ideal.accepted {
      position < ideal.next or buffer.held(position - ideal.next) is not none
    }
}

// The log accounts for every position that the ideal buffer has moved past.
spec fn accounts_for(log: Log, setup: Setup, ideal: Ideal) -> Bool {
  is_in_sequence(log.events, setup)
    and numbers_covered(log.events) == ideal.next
    and log.accepted == ideal.accepted
    and only_releases(log.events, ideal.accepted)
    and every position in ideal.accepted {
      position >= ideal.next or is_released(log.events, position)
    }
}

spec fn agree(buffer: Resequencer<Int>, log: Log, setup: Setup, ideal: Ideal) -> Bool {
  mirrors(buffer, setup, ideal) and accounts_for(log, setup, ideal)
}

proof fn counting_on(position: Int, steps: Int, setup: Setup) {
  require setup.is_valid(), position >= 0, 0 <= steps <= setup.counter.size()

  claim setup.counter.number_after(setup.number_of(position), steps)
    == setup.number_of(position + steps)
}

// An item that's behind appears a whole cycle further on. This is why its delay has to be bounded.
proof fn offset_of_position(buffer: Resequencer<Int>, setup: Setup, next: Int, position: Int) {
  spec ahead = position - next
  spec range = setup.counter.size()

  require setup.is_valid(), buffer.counter == setup.counter, buffer.next == setup.number_of(next)
  require next >= 0, position >= 0, -range <= ahead < range

  claim buffer.offset_of(setup.number_of(position))
    == if ahead >= 0 { ahead } else { ahead + range }

  if ahead >= 0 { counting_on(next, ahead, setup) } else { counting_on(position, -ahead, setup) }
}

// The buffer and the ideal one find the same end for the first gap.
proof fn first_gaps_agree(buffer: Resequencer<Int>, setup: Setup, ideal: Ideal, count: Int) {
  require mirrors(buffer, setup, ideal)
  require every offset in 0..count { not buffer.is_end_of_gap(offset) }
  require buffer.is_end_of_gap(count)
    or (count == 0 and every offset: Int { not buffer.is_end_of_gap(offset) })

  claim ideal.skip_gap().next == ideal.next + count
}

proof fn logging_keeps_sequence(
  buffer: Resequencer<Int>,
  logged: [Event<Int>],
  events: [Event<Int>],
  count: Int,
  setup: Setup,
  ideal: Ideal,
) {
  require mirrors(buffer, setup, ideal)
  require is_in_sequence(logged, setup), numbers_covered(logged) == ideal.next
  require buffer.is_account(events, count), count <= setup.counter.size()

  claim is_in_sequence(logged + events, setup)
  claim only_releases(events, ideal.accepted)
  claim every offset in 0..count {
    if buffer.held(offset) is some(item) { is_released(events, item) }
  }

  if events.last() is some(last) {
    earlier = events[..events.size - 1]
    logging_keeps_sequence(buffer, logged, earlier, count - last.size(), setup, ideal)
    counting_on(ideal.next, count - last.size(), setup)
  }
}

proof fn ideal_follows_frontier(setup: Setup, calls: [Call]) {
  spec ideal = ideal_after(setup, calls)
  spec end = frontier(calls)

  require setup.is_valid(), is_live(setup, calls)

  claim is_timely(setup, calls)
  claim ideal.window == setup.window
  claim 0 <= ideal.next and end - setup.window <= ideal.next <= end
  claim end == end_of(ideal.accepted)
  claim every position in max(0, end - setup.window)..ideal.next { ideal.accepted.has(position) }
  claim every at, call in calls {
    if call is :push_in(position, _) and position >= frontier(calls[..at]) - setup.window {
      ideal.accepted.has(position)
    }
  }

  if calls.size > 0 { ideal_follows_frontier(setup, calls[..calls.size - 1]) }
}

proof fn ideal_keeps_up(setup: Setup, calls: [Call]) {
  spec ideal = ideal_after(setup, calls)

  require setup.is_valid(), keeps_to_limit(setup, calls)

  claim is_timely(setup, calls)
  claim 0 < 2 * ideal.window < setup.counter.size()
  claim frontier(calls) <= ideal.next + ideal.window
  claim frontier(calls) <= ideal.next or ideal.accepted.has(frontier(calls) - 1)
  claim every at, call in calls {
    if call is :push_in(position, _) and position >= ideal_after(setup, calls[..at]).next {
      ideal.accepted.has(position)
    }
  }

  if calls.size > 0 { ideal_keeps_up(setup, calls[..calls.size - 1]) }
}
