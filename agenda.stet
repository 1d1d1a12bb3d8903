// A list of alarms that knows which comes first. Changing any of them takes logarithmic time.
//
// A Heap can't end an alarm in its middle, and a SortedMap takes more than logarithmic time once it
// has millions of entries.
import ./counter { Counter }

// A time at which a number needs attention.
pub data Alarm { time: u64, number: u64 }

pub type Agenda {
  pub readonly counter: Counter,

  // These are in the caller's order, and none is an alarm that never rings.
  pub readonly alarms: List<Alarm?>,

  // The positions form a tree, in which `at` has the children `2 * at + 1` and `2 * at + 2`. This
  // has the first of the alarms at each position or anywhere below it.
  firsts: List<Alarm?>,
}
  claim @firsts.size == @alarms.size
  claim every at in 0..@firsts.size { @firsts[at] == first_from(at, @alarms, @firsts, @counter) }

pub fn Agenda.new(counter: Counter) -> Agenda {
  claim result.counter == counter and result.alarms == []

  Agenda { counter, alarms: [], firsts: [] }
}

// Replaces the alarm at a position, or adds one at the end.
pub fn Agenda.set(edit self, position: Size, alarm: Alarm?) {
  spec before = old self

  proved require position <= @alarms.size

  claim never panics
  claim @counter == before.counter and @alarms.size == max(before.alarms.size, position + 1)
  claim every at in 0..@alarms.size {
    @alarms[at] == if at == position { alarm } else { before.alarms[at] }
  }

  if position == @alarms.size {
    @alarms.push(none)
    @firsts.push(none)
  }

  @alarms[position] = alarm
  var at: Int = position
  loop {
    decreases at
    invariant 0 <= at < @firsts.size == @alarms.size
    invariant every other in 0..@firsts.size {
      other == at or @firsts[other] == first_from(other, @alarms, @firsts, @counter)
    }

    first = first_from(at, @alarms, @firsts, @counter)
    if first == @firsts[at] { break }
    @firsts[at] = first
    if at == 0 { break }
    at = (at - 1) / 2
  }
}

// Removes the alarm at a position, and moves the last one into its place, as a Map does.
pub fn Agenda.swap_remove(edit self, position: Size) {
  spec before = old self

  proved require position < @alarms.size

  claim never panics
  claim @counter == before.counter and @alarms.size == before.alarms.size - 1
  claim every at in 0..@alarms.size {
    @alarms[at] == before.alarms[if at == position { @alarms.size } else { at }]
  }

  last = @alarms.size - 1
  @set(position, @alarms[last])
  @set(last, none)
  @alarms.truncate(last)
  @firsts.truncate(last)
}

pub fn Agenda.shrink_to_fit(edit self) {
  claim never panics
  claim @counter == old @counter and @alarms == old @alarms

  @alarms.shrink_to_fit()
  @firsts.shrink_to_fit()
}

// The earliest alarm. Of those that tie, it's the first in sequence order, so long as the numbers
// all fit in one window.
pub fn Agenda.first(self) -> Alarm? {
  claim never panics
  claim if result is not none { @alarms.has(result) }
  claim every at in 0..@alarms.size { is_no_later(result, @alarms[at]) }
  claim every next: u64 {
    if @is_in_one_window(next) {
      every at in 0..@alarms.size { @are_in_order(result, @alarms[at], next) }
    }
  }

  if @firsts.is_empty() { return none }
  proof @first_is_an_alarm(0)
  prove every at in 0..@alarms.size { is_no_later(@firsts[0], @alarms[at]) } by {
    @root_is_earliest(at)
  }

  prove every next: u64 {
    if @is_in_one_window(next) {
      every at in 0..@alarms.size { @are_in_order(@firsts[0], @alarms[at], next) }
    }
  } by {
    prove every at in 0..@alarms.size { @are_in_order(@firsts[0], @alarms[at], next) } by {
      @root_is_first(at, next)
    }
  }

  @firsts[0]
}

// The numbers whose alarms have rung by this time, in no order. It takes logarithmic time for each.
pub fn Agenda.rung_by(self, now: u64) -> List<u64> {
  claim never panics
  claim every at in 0..@alarms.size {
    if @alarms[at] is some(alarm) and alarm.time <= now { result.has(alarm.number) }
  }

  claim every number in result {
    any at in 0..@alarms.size {
      @alarms[at] is some(alarm) and alarm.time <= now and alarm.number == number
    }
  }

  // These are the positions with such an alarm at or below them.
  var found = List<Int>(), done = 0
  if @has_rung_from(0, now) { found.push(0) }
  while done < found.size {
    decreases @firsts.size - done
    invariant every i in 0..found.size { i <= found[i] < @firsts.size }
    invariant every j in 0..found.size {
      every i in 0..j { found[i] < found[j] }
    }

    invariant done == found.size or found[found.size - 1] <= 2 * found[done]

    // When every position is done, this says that the search missed nothing.
    invariant @has_found(found, done, now)

    at = found[done]
    if @has_rung_from(2 * at + 1, now) { found.push(2 * at + 1) }
    if @has_rung_from(2 * at + 2, now) { found.push(2 * at + 2) }
    done += 1
  }

  prove every at in 0..@alarms.size {
    if has_rung(@alarms[at], now) { found.has(at) }
  } by {
    @found_all(found, at, now)
  }

  found.filter_map(at => if has_rung(@alarms[at], now) { @alarms[at]?.number } else { none })
}

fn Agenda.has_rung_from(self, at: Size, now: u64) -> Bool {
  at < @firsts.size and has_rung(@firsts[at], now)
}

fn has_rung(alarm: Alarm?, now: u64) -> Bool { alarm is some(set) and set.time <= now }

// The first of a position's own alarm and its children's firsts.
fn first_from(at: Size, alarms: [Alarm?], firsts: [Alarm?], counter: Counter) -> Alarm? {
  proved require at < alarms.size

  var first = alarms[at]
  if 2 * at + 1 < firsts.size { first = first_of(first, firsts[2 * at + 1], counter) }
  if 2 * at + 2 < firsts.size { first = first_of(first, firsts[2 * at + 2], counter) }
  first
}

// The alarm that rings sooner, or if they tie, the one whose number comes first in sequence.
fn first_of(a: Alarm?, b: Alarm?, counter: Counter) -> Alarm? {
  one = a else return b
  other = b else return a
  if one.time != other.time {
    return if one.time < other.time { a } else { b }
  }

  // Two numbers in one window are only further apart than this if the wrap is between them.
  is_wrapped = max(one.number, other.number) - min(one.number, other.number) > counter.max_window()
  if (one.number < other.number) != is_wrapped { a } else { b }
}

// The claims above are written in these terms.

// Every alarm's number is in a window that starts at `next`.
pub spec fn Agenda.is_in_one_window(self, next: u64) -> Bool {
  @counter.has(next) and every at in 0..@alarms.size {
    if @alarms[at] is some(alarm) { @counter.is_in_max_window(next, alarm.number) }
  }
}

// One alarm rings no later than the other.
pub spec fn is_no_later(a: Alarm?, b: Alarm?) -> Bool {
  other = b else return true
  a is some(one) and one.time <= other.time
}

// One alarm rings before the other, or at the same time and is no later in sequence.
pub spec fn Agenda.are_in_order(self, a: Alarm?, b: Alarm?, next: u64) -> Bool {
  other = b else return true
  a is some(one)
    and (one.time, @counter.steps(next, one.number))
      <= (other.time, @counter.steps(next, other.number))
}

// The search has the root if that has rung, and each such child of its first `done` positions.
spec fn Agenda.has_found(self, found: [Int], done: Int, now: u64) -> Bool {
  every at in 0..@firsts.size {
    if has_rung(@firsts[at], now) and (at == 0 or found[..done].has((at - 1) / 2)) { found.has(at) }
  }
}

// Each of these lemmas carries a fact along one path of the tree.

proof fn Agenda.first_is_an_alarm(self, at: Int) {
  require 0 <= at < @firsts.size
  decreases @firsts.size - at

  claim @alarms.has(@firsts[at])

  if 2 * at + 1 < @firsts.size { @first_is_an_alarm(2 * at + 1) }
  if 2 * at + 2 < @firsts.size { @first_is_an_alarm(2 * at + 2) }
}

proof fn Agenda.root_is_earliest(self, at: Int) {
  require 0 <= at < @firsts.size
  decreases at

  claim is_no_later(@firsts[0], @firsts[at]) and is_no_later(@firsts[0], @alarms[at])

  if at > 0 { @root_is_earliest((at - 1) / 2) }
}

proof fn Agenda.root_is_first(self, at: Int, next: u64) {
  require 0 <= at < @firsts.size, @is_in_one_window(next)
  decreases at

  claim @are_in_order(@firsts[0], @firsts[at], next)
    and @are_in_order(@firsts[0], @alarms[at], next)

  prove every other in 0..@firsts.size {
    if @firsts[other] is some(alarm) { @counter.is_in_max_window(next, alarm.number) }
  } by {
    @first_is_an_alarm(other)
  }

  if at > 0 { @root_is_first((at - 1) / 2, next) }
}

proof fn Agenda.found_all(self, found: [Int], at: Int, now: u64) {
  require 0 <= at < @firsts.size, @has_found(found, found.size, now)
  decreases at

  claim if has_rung(@firsts[at], now) { found.has(at) }

  if at > 0 { @found_all(found, (at - 1) / 2, now) }
}
