// A scheduled buffer's timers, one for each number that's missing.
//
// They're kept apart from the buffer's slots, so that looking through them takes no time for the
// items that are held. They're in no order, so that one can end in constant time.
import ./counter { Counter }
import ./schedule { Schedule, Timer }
import ./span { Span, numbers_in, spans_of }

pub type Timers {
  pub readonly schedule: Schedule,

  // The time of the last check, or 0 before any.
  pub readonly last_check: u64,
  pub readonly by_number: Map<u64, Timer>,
}
  // No number is asked for more often than the schedule allows.
  claim every _, timer in @by_number { timer.requests <= @schedule.tries }
  claim every _, timer in @by_number {
    if timer.start is some(start) { start <= @last_check }
  }

pub fn Timers.new(schedule: Schedule) -> Timers {
  Timers { schedule, last_check: 0, by_number: Map() }
}

// Adds a timer with no clock yet for each number that's `start..stop` ahead of `next`.
pub fn Timers.add(edit self, counter: Counter, next: u64, start: Size, stop: Size) {
  spec before = old self

  proved require counter.has(next) and start <= stop <= counter.max_window()

  claim never panics
  claim @schedule == before.schedule and @last_check == before.last_check
  claim every number: u64 {
    if counter.has(number) and start <= counter.steps(next, number) < stop {
      @by_number.get(number) == Timer {}
    } else {
      @by_number.get(number) == before.by_number.get(number)
    }
  }

  for offset in start..stop { @by_number[counter.after(next, u64(offset))] = Timer {} }
}

pub fn Timers.remove(edit self, span: Span) {
  spec before = old self

  claim never panics
  claim @schedule == before.schedule and @last_check == before.last_check
  claim every number: u64 {
    @by_number.get(number)
      == if span.first <= number <= span.last { none } else { before.by_number.get(number) }
  }

  for done in 0..span.size() { @by_number.swap_remove(span.first + done) }
}

// Frees the storage that's left over from timers that have ended.
pub fn Timers.shrink_to_fit(edit self) {
  spec before = old self

  claim never panics
  claim @schedule == before.schedule and @last_check == before.last_check
  claim every number: u64 { @by_number.get(number) == before.by_number.get(number) }

  @by_number.shrink_to_fit()
}

// Begins a check. Each timer that has no clock gets one.
pub fn Timers.start_clocks(edit self, now: u64) {
  spec before = old self

  proved require now >= @last_check

  claim never panics
  claim @schedule == before.schedule and @last_check == now
  claim every number: u64 { @by_number.has(number) == before.by_number.has(number) }
  claim every number, timer in before.by_number { @by_number.get(number) == timer.started(now) }

  @last_check = now
  for _, edit timer in @by_number {
    if timer.start is none { timer.start = now }
  }
}

// How far `next` has to move to be just past the furthest number whose deadline has come.
pub fn Timers.count_to_pass(self, counter: Counter, next: u64) -> Int {
  proved require @fit(counter, next)

  claim never panics
  claim every number: u64 {
    if @has_expired(number) { counter.steps(next, number) < result }
  }

  claim result == 0 or any number: u64 {
    @has_expired(number) and counter.steps(next, number) == result - 1
  }

  var count = 0
  for number, timer in @by_number {
    if timer.deadline_time(@schedule) is some(time) and time <= @last_check {
      count = max(count, Int(counter.distance(next, number)) + 1)
    }
  }

  count
}

// Asks for the numbers that have been due longest, up to the budget. Ties are broken, and the
// numbers are returned, in sequence order from `next`.
pub fn Timers.ask(edit self, counter: Counter, next: u64, budget: u64) -> List<Span> {
  spec before = old self
  spec asked = numbers_in(result)

  proved require @fit(counter, next)

  claim never panics
  claim @schedule == before.schedule and @last_check == before.last_check
  claim asked.size <= budget and every number in asked { before.is_due(number) }
  claim every j in 0..asked.size {
    every i in 0..j {
      counter.steps(next, asked[i]) < counter.steps(next, asked[j])
    }
  }

  claim every number: u64 {
    if before.is_due(number) and not asked.has(number) {
      asked.size == budget and every other in asked {
        (before.due_since(other), counter.steps(next, other))
          < (before.due_since(number), counter.steps(next, number))
      }
    }
  }

  claim every i in 1..result.size { result[i - 1].last + 1 != result[i].first }
  claim @has_counted(before, asked)

  // A check that can't ask for anything shouldn't pay for a sort.
  if budget == 0 { return [] }
  var turns = @due_numbers().map(number => {
    (@by_number[number].request_time(@schedule) else never, counter.distance(next, number))
  })

  turns.sort()
  if u64(turns.size) > budget { turns.truncate(Int(budget)) }
  var offsets = turns.map(((_, offset)) => offset)
  offsets.sort()
  due = offsets.map(offset => counter.after(next, offset))
  for at, number in due {
    invariant @has_counted(before, due[..at])

    edit timer = @by_number[number]
    timer.requests += 1
    timer.last_request = @last_check
  }

  spans_of(due)
}

fn Timers.due_numbers(self) -> List<u64> {
  claim never panics
  claim every number: u64 { result.has(number) == @is_due(number) }
  claim every j in 0..result.size {
    every i in 0..j { result[i] != result[j] }
  }

  var due = List<u64>()
  for number, timer in @by_number {
    if timer.request_time(@schedule) is some(time) and time <= @last_check { due.push(number) }
  }

  due
}

// The earliest time at which a check would have anything to do, but not before the last one.
pub fn Timers.next_check(self) -> u64? {
  claim never panics
  claim if result is some(time) { time >= @last_check and @has_work(time) }
  claim every now: u64 {
    if now >= @last_check and @has_work(now) { result is some(time) and time <= now }
  }

  var earliest: u64? = none
  for _, timer in @by_number {
    if timer.start is none { return @last_check }
    earliest = earlier(earliest, timer.request_time(@schedule))
    earliest = earlier(earliest, timer.deadline_time(@schedule))
  }

  max(try earliest, @last_check)
}

fn earlier(a: u64?, b: u64?) -> u64? {
  time = a else return b
  min(time, b else time)
}

// The claims above are written in these terms.

// Every timer's number is in a window that starts at `next`.
pub spec fn Timers.fit(self, counter: Counter, next: u64) -> Bool {
  counter.has(next) and every number, _ in @by_number {
    counter.has(number) and counter.steps(next, number) < 1 << 56
  }
}

pub spec fn Timers.is_due(self, number: u64) -> Bool {
  @by_number.get(number) is some(timer) and timer.is_due(@schedule, @last_check)
}

pub spec fn Timers.due_since(self, number: u64) -> Int {
  (@by_number.get(number) else Timer {}).due_since(@schedule)
}

pub spec fn Timers.has_expired(self, number: u64) -> Bool {
  @by_number.get(number) is some(timer) and timer.has_expired(@schedule, @last_check)
}

// A check at this time would start a clock, find a number due or give up on one.
pub spec fn Timers.has_work(self, now: u64) -> Bool {
  any _, timer in @by_number {
    timer.start is none or timer.is_due(@schedule, now) or timer.has_expired(@schedule, now)
  }
}

// Each of these numbers has used one more try, and the other timers are as they were.
pub spec fn Timers.has_counted(self, before: Timers, asked: [u64]) -> Bool {
  every number: u64 {
    if asked.has(number) {
      before.by_number.get(number) is some(was)
        and @by_number.get(number) is some(timer)
        and timer.follows_request(was, @last_check)
    } else {
      @by_number.get(number) == before.by_number.get(number)
    }
  }
}
