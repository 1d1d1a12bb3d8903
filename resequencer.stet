// A bounded resequencing buffer. Numbered items go in as they arrive, and come out in sequence.
//
//     var buffer = Resequencer<Text>.new(first: 65_535, counter: Counter.of_bits(16), window: 64)
//     buffer.insert(0, "world")
//     buffer.insert(65_535, "hello")
//     while buffer.pop() is some((number, word)) { Console.print("{number} {word}") }
//
// This file has the public types and the buffer's state, and then its calls by subject: setting up,
// items in and out, listing the gaps, giving up, and checks on a schedule. Each call's claims come
// before its code, and terms.stet defines the terms that they use.

pub module

part terms

// Each public function claims that it never panics. Don't replace those with `must not panic`: a
// user's release checks that line again for their own item type, without our claims, and fails.
// test/importer.sh makes such a release.

import ./counter as counting
import ./schedule as scheduling { Timer }
import ./span as spanning { numbers_in }
import ./timers { Timers }

// ## Public types

// The numbers that a sender uses, such as `Counter.of_bits(16)` or
// `Counter { lowest: 1, highest: 255 }`.
pub type Counter = counting.Counter

// The numbers from `first` to `last`, including both. A gap across the wrap is two spans.
pub type Span = spanning.Span

// When to ask for a missing number and when to give up on it, such as
// `Schedule.new(wait: 10, interval: 30, tries: 2, deadline: 100)`.
pub type Schedule = scheduling.Schedule

// Why `Schedule.new` fails.
pub type ZeroInterval = scheduling.ZeroInterval

// What became of the numbers that the buffer moved past.
pub type Event<T> = released(u64, T) | skipped(Span)

// Why an item wasn't accepted.
pub type Refusal = duplicate | late | beyond_window | outside_counter

Refusal is Shown {
  fn text(self) -> Text {
    match self {
      :duplicate => "an item with this number is already held"
      :late => "the buffer has moved past this number"
      :beyond_window => "this number is ahead of the window"
      :outside_counter => "this number is outside the counter's range"
    }
  }
}

// Why a buffer can't have the given settings.
pub type SetupError = empty_window | window_too_large | first_outside_counter

SetupError is Shown {
  fn text(self) -> Text {
    match self {
      :empty_window => "the window must have room for at least one item"
      :window_too_large => "the window must be smaller than half the counter's range"
      :first_outside_counter => "the first number is outside the counter's range"
    }
  }
}

// Why `set_window` fails when an item is held beyond the new window.
pub data WindowInUse {
  // The smallest window that has room for every item that is held.
  needed: Size,
}

WindowInUse is Shown {
  fn text(self) -> Text {
    "the items that are held need a window of at least {@needed}"
  }
}

// Why `make_room_for` fails.
pub data LimitTooLarge {}

LimitTooLarge is Shown {
  fn text(self) -> Text { "the limit must be smaller than half the counter's range" }
}

// What a check did.
pub data Checked<T> {
  // What became of the numbers that it moved past.
  events: List<Event<T>>,

  // The numbers to ask the sender for, in sequence order.
  requests: List<Span>,
}

// Why a check fails.
pub type CheckError = no_schedule | time_went_back

CheckError is Shown {
  fn text(self) -> Text {
    match self {
      :no_schedule => "the buffer was made without a schedule"
      :time_went_back => "this time is before the last check's"
    }
  }
}

// ## The buffer's state

pub type Resequencer<T> {
  pub readonly counter: Counter,

  // How many numbers are accepted, starting with `next`.
  pub readonly window: Size,

  // The number that will be released or skipped next.
  pub readonly next: u64,

  // How many items are held.
  pub readonly size: Size,

  // One slot for each number from `next` to the furthest item that is held. Slots go by distance
  // from `next`, and not by the number itself, so the window needn't divide the counter's range.
  slots: Deque<T?>,

  // The most slots that there have been since spare storage was last freed. It stands in for the
  // capacity of the slots and the timers, which can't be read.
  peak_slots: Size,

  // Only a buffer with a schedule has these. They're boxed so that the others don't carry them.
  timers: Box<Timers>?,
}
  claim @counter.has(@next) and 1 <= @window and 2 * @window < @counter.size()
  claim @slots.size <= @window
  claim @slots.size <= @peak_slots and 2 * @peak_slots <= 3 * @window
  claim @slots.size == 0 or @slots[@slots.size - 1] is not none
  claim @size == @slots.count(slot => slot is not none)
  claim if @timers is some(timers) { timers.counter == @counter }

  // With a schedule, each missing number has a timer, and no other number has.
  claim if @timers is not none {
    every number: u64 { (@timer(number) is not none) == @is_missing(number) }
  }

  // Gaps only open at the far end, so deadlines come in sequence order.
  claim every number: u64, later: u64 {
    if @timer(number) is some(timer)
        and @timer(later)?.start is some(later_start)
        and @offset_of(number) < @offset_of(later) {
      timer.start is some(start) and start <= later_start
    }
  }

  claim every pub method except [check] { @keeps_timers(old self) }

// ## Setting up

// Makes an empty buffer that expects `first`. It takes no memory until items arrive.
pub fn Resequencer.new(first: u64, counter: Counter, window: Size) -> Resequencer<T>
    fails SetupError {
  claim never panics
  claim terminates
  claim never allocates
  claim succeeds == (counter.lowest <= first <= counter.highest and 0 < 2 * window < counter.size())
  claim if succeeds {
    result.is_fresh(first, counter, window) and result.timers is none
  }

  claim if fails SetupError(reason) {
    match reason {
      :empty_window => window == 0
      :window_too_large => 2 * window >= counter.size()
      :first_outside_counter => not counter.has(first)
    }
  }

  validate_window(counter, window)
  if not counter.has(first) { fail :first_outside_counter }
  Resequencer { counter, window, next: first, size: 0, slots: Deque(), peak_slots: 0, timers: none }
}

// Makes an empty buffer whose `check` asks for resends and gives up on gaps, on a schedule.
pub fn Resequencer.with_schedule(
  first: u64,
  counter: Counter,
  window: Size,
  schedule: Schedule,
) -> Resequencer<T> fails SetupError {
  claim never panics
  claim terminates
  claim succeeds == (counter.lowest <= first <= counter.highest and 0 < 2 * window < counter.size())
  claim if succeeds {
    result.is_fresh(first, counter, window) and result.schedule() == schedule and result.time() == 0
  }

  var buffer = Resequencer<T>.new(first, counter, window)
  buffer.timers = Box.of(Timers.new(counter, schedule))
  buffer
}

// Changes the window at once, without moving the buffer. It fails if `new` would refuse this
// window, or if an item is held beyond it, and then changes nothing. It doesn't know of items that
// are on their way, so see README.md before you narrow a batch job's window.
pub fn Resequencer.set_window(edit self, window: Size) fails SetupError | WindowInUse {
  spec before = old self

  claim never panics
  claim terminates
  claim succeeds == (0 < 2 * window < before.counter.size() and before.fits_in(window))
  claim if succeeds {
    @window == window and @counter == before.counter and @next == before.next
  }

  claim @size == before.size and every offset: Int { identical(@held(offset), before.held(offset)) }
  claim every number: u64 { @is_missing(number) == before.is_missing(number) }
  claim if fails { identical(self, before) }
  claim if window == 0 { fails SetupError(reason) and reason == :empty_window }
  claim if 2 * window >= before.counter.size() {
    fails SetupError(reason) and reason == :window_too_large
  }

  claim if 0 < 2 * window < before.counter.size() and not before.fits_in(window) {
    fails WindowInUse
  }

  claim if fails WindowInUse(in_use) {
    before.fits_in(in_use.needed) and not before.fits_in(in_use.needed - 1)
  }

  // No change leaves an item waiting for a number that would be refused when it came.
  claim every number: u64 {
    if before.is_missing(number) { @reason_to_refuse(number) is none }
  }

  validate_window(@counter, window)
  if window < @slots.size { fail WindowInUse { needed: @slots.size } }
  @window = window

  // Freeing storage moves every slot. With this margin, the buffer has passed at least one slot
  // since the last time for each two that it moves.
  if 2 * @peak_slots > 3 * window {
    @slots.shrink_to_fit()
    if edit @timers is some(timers) { timers.shrink_to_fit() }
    @peak_slots = @slots.size
  }
}

fn validate_window(counter: Counter, window: Size) fails SetupError {
  if window == 0 { fail :empty_window }
  if window > counter.max_window() { fail :window_too_large }
}

// ## Items in and out

// Why an item with this number would be refused now, or none if it would be accepted. Ask before
// you give up an item that you can't copy, or start work whose result wouldn't fit. The answer
// reserves nothing, so a smaller window can still leave the item out.
pub fn Resequencer.refusal(self, number: u64) -> Refusal? {
  claim never panics
  claim terminates
  claim never allocates
  claim result == @reason_to_refuse(number)

  if not @counter.has(number) { return :outside_counter }
  offset = @counter.distance(@next, number)
  if offset > @counter.max_window() { return :late }
  if offset >= @window { return :beyond_window }
  if @slots.get(Int(offset)) is some(some(_)) { :duplicate } else { none }
}

// Holds an item until its turn comes. A refusal changes nothing.
pub fn Resequencer.insert(edit self, number: u64, take item: T) fails Refusal {
  spec before = old self

  claim never panics
  claim terminates
  claim if before.reason_to_refuse(number) is some(reason) {
    fails Refusal(given) and given == reason and identical(self, before)
  } else {
    succeeds and @has_moved(before, 0) and @size == before.size + 1
  }

  claim if succeeds {
    every offset: Int {
      identical(
        @held(offset),
        if offset == before.offset_of(number) { some(old item) } else { before.held(offset) },
      )
    }
  }

  if @refusal(number) is some(reason) { fail reason }
  offset = Int(@counter.distance(@next, number))
  if offset < @slots.size {
    @slots[offset] = item

    // Without this step, the proof about `size` takes a long search.
    prove @slots.count(slot => slot is not none) == before.size + 1
    if edit @timers is some(timers) { timers.remove(Span { first: number, last: number }) }
  } else {
    if edit @timers is some(timers) { timers.add(@next, @slots.size, offset) }
    while @slots.size < offset {
      invariant every at: Int { identical(@held(at), before.held(at)) }

      @slots.push_back(none)
    }

    @slots.push_back(item)
    @peak_slots = max(@peak_slots, @slots.size)
  }

  @size += 1

  // These steps make the proof that each missing number has a timer several times quicker.
  prove @slots.size == max(before.slots.size, offset + 1) and offset == @offset_of(number)
  prove every at: Int {
    (@held(at) is none) == (at != offset and before.held(at) is none)
  }

  prove every other: u64 {
    is_new_gap = @counter.has(other) and before.slots.size <= @offset_of(other) < offset
    @is_missing(other) == (is_new_gap or (other != number and before.is_missing(other)))
  }
}

// Releases the next item with its number, or returns none if it hasn't arrived.
pub fn Resequencer.pop(edit self) -> (u64, T)? {
  spec before = old self

  claim never panics
  claim terminates
  claim never allocates
  claim if result is some((number, item)) {
    number == before.next and identical(some(item), before.held(0)) and @has_passed(before, 1)
  } else {
    before.held(0) is none and identical(self, before)
  }

  if @slots.is_empty() or @slots[0] is none { return none }
  some(some(item)) = @slots.pop_front() else never
  number = @next
  @next = @counter.after(number, 1)
  @size -= 1
  (number, item)
}

// ## Listing the gaps

// Lists the numbers that haven't arrived although a later one has, in sequence order.
pub fn Resequencer.missing(self) -> List<Span> {
  claim never panics
  claim terminates

  // Every missing number is listed, and no other.
  claim every offset in 0..@slots.size {
    if @held(offset) is none {
      any span in result { span.first <= @number_at(offset) <= span.last }
    }
  }

  claim every span in result { @is_gap(span, @slots.size) }

  // The spans are in order and don't overlap.
  claim every i in 1..result.size { @offset_of(result[i - 1].last) < @offset_of(result[i].first) }

  // A gap is split nowhere but at the wrap.
  claim every span in result { not @is_inside_span(@offset_of(span.first)) }

  // Counting the empty slots lets the search stop at the last gap.
  var spans = List<Span>(), offset = 0, unlisted = @slots.size - @size
  while unlisted > 0 {
    decreases @slots.size - offset
    invariant 0 <= offset <= @slots.size and unlisted == @missing_from(offset)
    invariant every at in 0..offset {
      if @held(at) is none {
        any span in spans { span.first <= @number_at(at) <= span.last }
      }
    }

    invariant every span in spans { @is_gap(span, offset) }
    invariant every span in spans { not @is_inside_span(@offset_of(span.first)) }
    invariant offset == @slots.size or not @is_inside_span(offset)
    invariant every i in 1..spans.size {
      @offset_of(spans[i - 1].last) < @offset_of(spans[i].first)
    }

    if @slots[offset] is none {
      span = @gap_at(offset, @slots.size)
      proof @count_gap(offset, offset + Int(span.size()))
      spans.push(span)
      offset += Int(span.size())
      unlisted -= Int(span.size())
    } else {
      offset += 1
    }
  }

  spans
}

// The run of missing numbers that starts at an offset. It stops at an item, at the wrap or at
// `end`.
fn Resequencer.gap_at(self, offset: Size, end: Size) -> Span {
  spec stop = offset + result.last - result.first + 1

  proved require offset < end <= @slots.size and @held(offset) is none

  claim result.first == @number_at(offset) and @is_gap(result, end)
  claim stop == end or not @is_inside_span(stop)

  first = @counter.after(@next, u64(offset))
  var last = first, at = offset + 1
  while at < end and last < @counter.highest and @slots[at] is none {
    invariant last - first == at - offset - 1 and last <= @counter.highest and offset < at <= end
    invariant every i in offset..at { @held(i) is none }

    last += 1
    at += 1
  }

  Span { first, last }
}

// ## Giving up

// Gives up on the first gap, so that the item behind it is next. Any items ahead of the gap that
// haven't been popped yet are released first. If there's no gap, it does nothing.
pub fn Resequencer.skip_gap(edit self) -> List<Event<T>> {
  spec before = old self
  spec count = numbers_covered(result)

  claim never panics
  claim terminates
  claim before.is_account(result, count) and @has_passed(before, count)
  claim every offset in 0..count { not before.is_end_of_gap(offset) }
  claim if any offset in 0..before.slots.size { before.held(offset) is none } {
    before.is_end_of_gap(count)
  } else {
    count == 0
  }

  if @size == @slots.size { return [] }
  for offset in 1..@slots.size {
    invariant every at in 0..offset {
      if @held(at) is none { @held(offset - 1) is none }
    }

    if @slots[offset - 1] is none and @slots[offset] is not none { return @advance(offset) }
  }

  never  // Some slot is empty and the last one isn't, so a gap ends somewhere.
}

// Gives up on everything before `number`, which becomes the next one expected. Items that are held
// before it are released. It may be beyond the window, but not behind `next`.
pub fn Resequencer.skip_to(edit self, number: u64) -> List<Event<T>> fails Refusal {
  spec before = old self
  spec count = before.offset_of(number)

  claim never panics
  claim terminates
  claim if before.reason_to_refuse(number) is some(reason) and reason is :late | :outside_counter {
    fails Refusal(given) and given == reason and identical(self, before)
  } else {
    succeeds and @next == number and before.is_account(result, count) and @has_passed(before, count)
  }

  if @refusal(number) is some(reason) and reason is :late | :outside_counter { fail reason }
  @advance(Int(@counter.distance(@next, number)))
}

// If moving past 1 to `limit` numbers would make `number` the last of the window, makes that move,
// even for a number that `insert` calls late. Otherwise it does nothing. A larger limit survives a
// longer run of losses, and a smaller one a longer delay. It must be smaller than half the range.
pub fn Resequencer.make_room_for(edit self, number: u64, limit: u64) -> List<Event<T>>
    fails LimitTooLarge {
  spec before = old self
  spec count = numbers_covered(result)
  spec needed = before.offset_of(number) - (before.window - 1)

  claim never panics
  claim terminates
  claim succeeds == (2 * limit < before.counter.size())
  claim if fails { identical(self, before) }
  claim if succeeds {
    before.is_account(result, count) and @has_passed(before, count)
  }

  claim if succeeds {
    if before.counter.has(number) and 1 <= needed <= limit {
      count == needed and @reason_to_refuse(number) is none and @offset_of(number) == @window - 1
    } else {
      count == 0
    }
  }

  // No number costs more than the limit, and an old item within the bound on delay costs nothing.
  claim if succeeds { count <= limit }
  claim if succeeds and before.is_behind(number, before.counter.size() - before.window - limit) {
    count == 0 and @reason_to_refuse(number) is not none
  }

  if limit > @counter.max_window() { fail LimitTooLarge {} }
  if not @counter.has(number) { return [] }
  offset = @counter.distance(@next, number)
  last_offset = u64(@window - 1)
  if offset <= last_offset or offset - last_offset > limit { return [] }
  @advance(Int(offset - last_offset))
}

// Ends a stream: releases every item that is held, and skips the gaps between them. The buffer
// can't tell that items after the last of those were lost. If you know where the stream ended, use
// `skip_to`, which reports them too.
pub fn Resequencer.flush(edit self) -> List<Event<T>> {
  spec before = old self
  spec count = before.slots.size

  claim never panics
  claim terminates
  claim before.is_account(result, count) and @has_passed(before, count) and @size == 0

  @advance(@slots.size)
}

// Flushes the old stream, and then expects a new one that starts at `first`. The numbers between
// the two belong to neither stream, so they aren't reported.
pub fn Resequencer.restart(edit self, first: u64) -> List<Event<T>> fails SetupError {
  spec before = old self

  claim never panics
  claim terminates
  claim succeeds == (before.counter.lowest <= first <= before.counter.highest)
  claim if fails SetupError(reason) { reason == :first_outside_counter and identical(self, before) }
  claim if succeeds {
    before.is_account(result, before.slots.size) and @is_fresh(first, before.counter, before.window)
  }

  if not @counter.has(first) { fail :first_outside_counter }
  events = @flush()
  @next = first
  events
}

// Moves past `count` numbers, releasing the items that are held and skipping the rest.
fn Resequencer.advance(edit self, count: Int) -> List<Event<T>> {
  spec before = old self

  proved require 0 <= count <= @counter.max_window()

  claim before.is_account(result, count) and @has_passed(before, count)
  claim @keeps_timers(before)

  var events = List<Event<T>>(), done = 0
  while done < count {
    invariant 0 <= done <= count and @has_passed(before, done)
    invariant before.is_account(events, done) and @keeps_timers(before)
    invariant done == count or not before.is_inside_span(done)

    if @pop() is some((number, item)) {
      events.push(:released(number, item))
      done += 1
    } else {
      span = @skip(count - done)
      events.push(:skipped(span))
      done += Int(span.size())
    }
  }

  events
}

// Moves past a run of missing numbers. It stops at an item, at the wrap or after `limit` numbers.
fn Resequencer.skip(edit self, limit: Int) -> Span {
  spec before = old self
  spec count = result.last - result.first + 1

  proved require 1 <= limit <= @counter.max_window() and @held(0) is none

  claim result.first == before.next and before.is_gap(result, limit)
  claim @has_passed(before, count) and @keeps_timers(before)
  claim count == limit or not before.is_inside_span(count)

  // With nothing held there are no slots to look at, so a jump of any length takes one step.
  span = if @slots.is_empty() {
    Span { first: @next, last: @next + min(u64(limit - 1), @counter.highest - @next) }
  } else {
    gap = @gap_at(0, min(limit, @slots.size))
    for done in 0..Int(gap.size()) {
      invariant @slots.size == before.slots.size - done
      invariant every at in 0..@slots.size { identical(@slots[at], before.slots[done + at]) }
      invariant @size == @slots.count(slot => slot is not none)

      prove before.held(done) is none and @slots[0] is none
      _ = @slots.pop_front()
    }

    if edit @timers is some(timers) { timers.remove(gap) }
    gap
  }

  @next = @counter.after(@next, span.size())
  span
}

// ## Checks on a schedule

// Starts a clock for each missing number that has none, gives up on those whose deadline has come,
// and asks for up to `budget` of those that are due. Call it after each arrival and on a timer. A
// failure changes nothing.
pub fn Resequencer.check(edit self, now: u64, budget: u64) -> Checked<T> fails CheckError {
  spec before = old self
  spec count = numbers_covered(result.events)
  spec asked = numbers_in(result.requests)

  claim never panics
  claim terminates
  claim succeeds == (before.schedule() is not none and now >= before.time())
  claim if fails CheckError(reason) {
    (reason == :no_schedule) == (before.schedule() is none) and identical(self, before)
  }

  // It skips exactly the numbers whose deadline has come, stops just past them, and loses no item.
  claim if succeeds {
    before.is_just_past_expired(count, now)
      and before.is_account(result.events, count)
      and @has_passed(before, count)
  }

  // It asks for the numbers that have been due longest, in order and in as few spans as it can.
  claim if succeeds {
    @are_still_due(before, asked, now)
      and @spends_budget_fairly(before, asked, now, budget)
      and @are_in_sequence(asked)
      and are_joined(result.requests)
  }

  // While one number is waiting, no other gets a second request ahead of it.
  claim if succeeds { @starves_none(before, asked) }

  // Every timer has a clock afterward, and only a request uses a try.
  claim if succeeds { @has_recorded_check(before, asked, now) }

  edit timers = @timers else fail :no_schedule
  if now < timers.last_check { fail :time_went_back }
  timers.start_clocks(now)
  events = @advance(timers.count_to_pass(@next))

  // `advance` edits the whole buffer, and ends the timers that it passes. So `timers` can't be
  // borrowed across that call, and we open them again.
  edit remaining = @timers else never
  Checked { events, requests: remaining.ask(@next, budget) }
}

// The earliest time at which a request or a deadline is due, if one ever is. If that's past, or a
// missing number has no clock yet, it's the last check's time, or 0 before any.
pub fn Resequencer.next_check(self) -> u64? {
  claim never panics
  claim terminates
  claim if result is some(time) { time >= @time() and @has_work(time) }
  claim every now: u64 {
    if now >= @time() and @has_work(now) { result is some(time) and time <= now }
  }

  timers = try @timers
  timers.next_check()
}
