// The terms that the claims in resequencer.stet are written in, and its lemmas. None of this is
// built into a program, but a user's own claims can name the terms that are `pub`.
//
// An offset is a distance ahead of `next`.
part of resequencer

// ## Items and their numbers

// The item that is held at an offset, if there is one.
pub spec fn Resequencer.held(self, offset: Int) -> T? {
  if 0 <= offset < @slots.size { @slots[offset] } else { none }
}

pub spec fn Resequencer.number_at(self, offset: Int) -> Int { @counter.number_after(@next, offset) }

pub spec fn Resequencer.offset_of(self, number: Int) -> Int { @counter.steps(@next, number) }

// It takes 1 to `delay` steps to count from this number to `next`.
pub spec fn Resequencer.is_behind(self, number: Int, delay: Int) -> Bool {
  @counter.lowest <= number <= @counter.highest
    and any steps in 1..=delay { @counter.number_after(number, steps) == @next }
}

// No item is held beyond a window of this size.
pub spec fn Resequencer.fits_in(self, window: Int) -> Bool {
  every offset: Int {
    if offset >= window { @held(offset) is none }
  }
}

pub spec fn Resequencer.reason_to_refuse(self, number: Int) -> Refusal? {
  if number < @counter.lowest or number > @counter.highest { return :outside_counter }
  offset = @offset_of(number)
  if offset < @window {
    return if @held(offset) is none { none } else { :duplicate }
  }

  if 2 * offset < @counter.size() { :beyond_window } else { :late }
}

// The buffer has these settings, and holds nothing.
pub spec fn Resequencer.is_fresh(self, first: u64, counter: Counter, window: Int) -> Bool {
  @next == first
    and @counter == counter
    and @window == window
    and @size == 0
    and every offset: Int { @held(offset) is none }
}

// ## Gaps

// This number is in the list of gaps.
pub spec fn Resequencer.is_missing(self, number: u64) -> Bool {
  @counter.has(number) and @offset_of(number) < @slots.size and @held(@offset_of(number)) is none
}

// A span's numbers come before the offset `end`, and no item is held for any of them.
pub spec fn Resequencer.is_gap(self, span: Span, end: Int) -> Bool {
  start = @offset_of(span.first)
  stop = start + span.last - span.first + 1
  @counter.has(span.first)
    and @counter.has(span.last)
    and stop <= end
    and every offset in start..stop { @held(offset) is none }
}

// This number and the one before it are both missing, with no wrap between them. So they belong in
// the same span.
pub spec fn Resequencer.is_inside_span(self, offset: Int) -> Bool {
  offset > 0
    and @held(offset - 1) is none
    and @held(offset) is none
    and @number_at(offset) != @counter.lowest
}

// An item is held at this offset, and the number before it is missing.
pub spec fn Resequencer.is_end_of_gap(self, offset: Int) -> Bool {
  offset > 0 and @held(offset - 1) is none and @held(offset) is not none
}

// ## Moving past numbers

pub spec fn Event.size(self) -> Int {
  match self {
    :released(_, _) => 1
    :skipped(span) => span.last - span.first + 1
  }
}

pub spec fn numbers_covered<T>(events: [Event<T>]) -> Int { events.sum(event => event.size()) }

// The events name each of the next `count` numbers once, in order. A number is released, with its
// own item, if one is held for it. Otherwise it's skipped, and a gap is split nowhere but at
// the wrap.
pub spec fn Resequencer.is_account(self, events: [Event<T>], count: Int) -> Bool {
  claim if result { count == numbers_covered(events) }

  last = events.last() else return count == 0
  start = count - last.size()
  @is_account(events[..events.size - 1], start) and match last {
    :released(number, item) => number == @number_at(start) and identical(some(item), @held(start))
    :skipped(span) =>
      span.first == @number_at(start) and @is_gap(span, count) and not @is_inside_span(start)
  }
}

// The buffer has the same settings as before, and expects the number that is `count` further on.
pub spec fn Resequencer.has_moved(self, before: Resequencer<T>, count: Int) -> Bool {
  @counter == before.counter and @window == before.window and @next == before.number_at(count)
}

// The buffer has moved past `count` numbers, and holds exactly the items that came after them.
pub spec fn Resequencer.has_passed(self, before: Resequencer<T>, count: Int) -> Bool {
  @has_moved(before, count) and every offset: Int {
    if offset >= 0 { identical(@held(offset), before.held(count + offset)) }
  }
}

// ## Timers

pub spec fn Resequencer.schedule(self) -> Schedule? { @timers?.schedule }

// The time of the last check, or 0 before any.
pub spec fn Resequencer.time(self) -> u64 { @timers?.last_check else 0 }

spec fn Resequencer.timer(self, number: u64) -> Timer? {
  timers = try @timers
  timers.by_number.get(number)
}

// The schedule and the time are as before. So is the timer of each number that's still missing, and
// one that wasn't missing before starts afresh.
pub spec fn Resequencer.keeps_timers(self, before: Resequencer<T>) -> Bool {
  @schedule() == before.schedule() and @time() == before.time() and every number: u64 {
    if @timer(number) is some(timer) { timer == (before.timer(number) else Timer {}) }
  }
}

// What a check at this time finds of a number, once it has started the clocks.
pub spec fn Resequencer.is_due(self, number: u64, now: u64) -> Bool {
  @schedule() is some(schedule)
    and @timer(number) is some(timer)
    and timer.started(now).is_due(schedule, now)
}

pub spec fn Resequencer.due_since(self, number: u64, now: u64) -> Int {
  schedule = @schedule() else return now
  (@timer(number) else Timer {}).started(now).due_since(schedule)
}

// This number was already due when the other was last asked for, and hasn't been asked for since.
pub spec fn Resequencer.was_passed_over(self, number: u64, other: u64) -> Bool {
  @schedule() is some(schedule)
    and @timer(number) is some(timer)
    and @timer(other) is some(served)
    and served.tries_used > 0
    and timer.is_due(schedule, served.last_request)
}

pub spec fn Resequencer.has_expired(self, number: u64, now: u64) -> Bool {
  @schedule() is some(schedule)
    and @timer(number) is some(timer)
    and timer.started(now).has_expired(schedule, now)
}

// A check at this time would start a clock, find a number due or give up on one.
pub spec fn Resequencer.has_work(self, now: u64) -> Bool {
  @timers is some(timers) and timers.has_work(now)
}

// ## What a check does
//
// Where these take `before`, that's the buffer before the check, and `self` is the buffer after it.

// The first `count` numbers include each missing one whose deadline has come, and no other that's
// missing. If there are any, the last of them is missing.
spec fn Resequencer.is_just_past_expired(self, count: Int, now: u64) -> Bool {
  (count == 0 or (count <= @slots.size and @held(count - 1) is none)) and every number: u64 {
    if @is_missing(number) { (@offset_of(number) < count) == @has_expired(number, now) }
  }
}

// Each of these numbers was due, and is still missing.
spec fn Resequencer.are_still_due(self, before: Resequencer<T>, asked: [u64], now: u64) -> Bool {
  every number in asked { @is_missing(number) and before.is_due(number, now) }
}

// The requests keep to the budget. A number that's due is left out only if the whole budget went to
// numbers that have been due longer, or as long and come earlier.
spec fn Resequencer.spends_budget_fairly(
  self,
  before: Resequencer<T>,
  asked: [u64],
  now: u64,
  budget: u64,
) -> Bool {
  asked.size <= budget and every number: u64 {
    if @is_missing(number) and before.is_due(number, now) and not asked.has(number) {
      asked.size == budget and every other in asked {
        (before.due_since(other, now), @offset_of(other))
          < (before.due_since(number, now), @offset_of(number))
      }
    }
  }
}

// These numbers are in sequence order, with no repeats.
spec fn Resequencer.are_in_sequence(self, numbers: [u64]) -> Bool {
  every j in 0..numbers.size {
    every i in 0..j { @offset_of(numbers[i]) < @offset_of(numbers[j]) }
  }
}

// No two neighbors could be one span.
spec fn are_joined(spans: [Span]) -> Bool {
  every i in 1..spans.size { spans[i - 1].last + 1 != spans[i].first }
}

// A number is only asked for again along with each missing one that was passed over for it.
spec fn Resequencer.starves_none(self, before: Resequencer<T>, asked: [u64]) -> Bool {
  every other in asked {
    every number: u64 {
      if @is_missing(number) and before.was_passed_over(number, other) { asked.has(number) }
    }
  }
}

// The schedule is as before, and the time is `now`. Every timer has a clock, and just the numbers
// that were asked for have used a try.
spec fn Resequencer.has_recorded_check(
  self,
  before: Resequencer<T>,
  asked: [u64],
  now: u64,
) -> Bool {
  @schedule() == before.schedule() and @time() == now and every number: u64 {
    if @timer(number) is some(timer) {
      before.timer(number) is some(was)
        and if asked.has(number) {
          timer.follows_request(was.started(now), now)
        } else {
          timer == was.started(now)
        }
    }
  }
}

// ## Lemmas

// How many slots are empty, from an offset on.
spec fn Resequencer.missing_from(self, offset: Int) -> Int {
  @slots.map(slot => slot is none)[offset..].count(is_empty => is_empty)
}

// A gap adds its length to that count.
proof fn Resequencer.count_gap(self, start: Int, stop: Int) {
  require 0 <= start <= stop <= @slots.size, every offset in start..stop { @held(offset) is none }
  decreases stop - start

  claim @missing_from(start) == stop - start + @missing_from(stop)

  if start < stop { @count_gap(start + 1, stop) }
}

// However long the stream, there are never more timers than the window has numbers.
pub proof fn Resequencer.timers_fit_window(self) {
  claim if @timers is some(timers) { timers.by_number.size <= @window }

  if @timers is some(timers) {
    pigeonhole_in_range(timers.by_number.keys(), number => @offset_of(number), 0, @window)
  }
}
