// A list of alarms that knows which comes first. Changing any of them takes logarithmic time.
//
// A Heap can't end an alarm in its middle, and a SortedMap takes more than logarithmic time once it
// has millions of entries.
import ./counter { Counter }

// A time at which a number needs attention.
pub data Alarm { time: u64, number: u64 }

pub type Agenda {
  pub readonly counter: Counter,

  // These are in the caller's order, and none is an alarm that never rings.
  pub readonly alarms: List<Alarm?>,

  // The positions form a tree, in which `at` has the children `2 * at + 1` and `2 * at + 2`. This
  // has the first of the alarms at each position or anywhere below it.
  firsts: List<Alarm?>,
}
  claim @firsts.size == @alarms.size
  claim every at in 0..@firsts.size { @firsts[at] == first_from(at, @alarms, @firsts, @counter) }

pub fn Agenda.new(counter: Counter) -> Agenda {
  claim result.counter == counter and result.alarms == []

  Agenda { counter, alarms: [], firsts: [] }
}

// Replaces the alarm at a position, or adds one at the end.
pub fn Agenda.set(edit self, position: Size, alarm: Alarm?) {
  spec before = old self

  proved require position <= @alarms.size

  claim never panics
  claim @counter == before.counter and @alarms.size == max(before.alarms.size, position + 1)
  claim every at in 0..@alarms.size {
    @alarms[at] == if at == position { alarm } else { before.alarms[at] }
  }

  if position == @alarms.size {
    @alarms.push(none)
    @firsts.push(none)
  }

  @alarms[position] = alarm
  var at: Int = position
  loop {
    decreases at
    invariant 0 <= at < @firsts.size == @alarms.size
    invariant every other in 0..@firsts.size {
      other == at or @firsts[other] == first_from(other, @alarms, @firsts, @counter)
    }

    first = first_from(at, @alarms, @firsts, @counter)
    if first == @firsts[at] { break }
    @firsts[at] = first
    if at == 0 { break }
    at = (at - 1) / 2
  }
}

// Removes the alarm at a position, and moves the last one into its place, as a Map does.
pub fn Agenda.swap_remove(edit self, position: Size) {
  spec before = old self

  proved require position < @alarms.size

  claim never panics
  claim @counter == before.counter and @alarms.size == before.alarms.size - 1
  claim every at in 0..@alarms.size {
    @alarms[at] == before.alarms[if at == position { @alarms.size } else { at }]
  }

  last = @alarms.size - 1
  @set(position, @alarms[last])
  @set(last, none)
  @alarms.truncate(last)
  @firsts.truncate(last)
}

pub fn Agenda.shrink_to_fit(edit self) {
  claim never panics
  claim @counter == old @counter and @alarms == old @alarms

  @alarms.shrink_to_fit()
  @firsts.shrink_to_fit()
}

// The earliest alarm. Of those that tie, it's the first in sequence order, so long as the numbers
// all fit in one window.
pub fn Agenda.first(self) -> Alarm? { @firsts.first() else none }

// The numbers whose alarms have rung by this time, in no order. It takes logarithmic time for each.
pub fn Agenda.rung_by(self, now: u64) -> List<u64> {
  // These are the positions with such an alarm at or below them.
  var found = List<Int>(), done = 0
  if has_rung(@first(), now) { found.push(0) }
  while done < found.size {
    at = found[done]
    for child in [2 * at + 1, 2 * at + 2] {
      if child < @firsts.size and has_rung(@firsts[child], now) { found.push(child) }
    }

    done += 1
  }

  found.filter_map(at => if has_rung(@alarms[at], now) { @alarms[at]?.number } else { none })
}

fn has_rung(alarm: Alarm?, now: u64) -> Bool { alarm is some(set) and set.time <= now }

// The first of a position's own alarm and its children's firsts.
fn first_from(at: Size, alarms: [Alarm?], firsts: [Alarm?], counter: Counter) -> Alarm? {
  proved require at < alarms.size

  var first = alarms[at]
  if 2 * at + 1 < firsts.size { first = earlier(first, firsts[2 * at + 1], counter) }
  if 2 * at + 2 < firsts.size { first = earlier(first, firsts[2 * at + 2], counter) }
  first
}

fn earlier(a: Alarm?, b: Alarm?, counter: Counter) -> Alarm? {
  one = a else return b
  other = b else return a
  if one.time != other.time {
    return if one.time < other.time { a } else { b }
  }

  // Two numbers in one window are only further apart than this if the wrap is between them.
  is_wrapped = max(one.number, other.number) - min(one.number, other.number) > counter.max_window()
  if (one.number < other.number) != is_wrapped { a } else { b }
}
