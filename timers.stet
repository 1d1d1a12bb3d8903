// A scheduled buffer's timers, one for each number that's missing.
//
// They're kept apart from the buffer's slots, so that looking through them takes no time for the
// items that are held. They're in no order, so that one can end in constant time.
import ./counter { Counter }
import ./schedule { Schedule, Timer }
import ./span { Span, spans_of }

pub type Timers {
  pub readonly schedule: Schedule,

  // The time of the last check, or 0 before any.
  pub readonly last_check: u64,
  pub readonly by_number: Map<u64, Timer>,
}

pub fn Timers.new(schedule: Schedule) -> Timers {
  Timers { schedule, last_check: 0, by_number: Map() }
}

// Adds a timer with no clock yet for each number that's `start..stop` ahead of `next`.
pub fn Timers.add(edit self, counter: Counter, next: u64, start: Size, stop: Size) {
  for offset in start..stop { @by_number[counter.after(next, u64(offset))] = Timer {} }
}

pub fn Timers.remove(edit self, span: Span) {
  for done in 0..span.size() { @by_number.swap_remove(span.first + done) }
}

// Begins a check. Each timer that has no clock gets one.
pub fn Timers.start_clocks(edit self, now: u64) {
  @last_check = now
  for _, edit timer in @by_number {
    if timer.start is none { timer.start = now }
  }
}

// How far `next` has to move to be just past the furthest number whose deadline has come.
pub fn Timers.count_to_pass(self, counter: Counter, next: u64) -> Int {
  var count = 0
  for number, timer in @by_number {
    if timer.deadline_time(@schedule) is some(time) and time <= @last_check {
      count = max(count, Int(counter.distance(next, number)) + 1)
    }
  }

  count
}

// Asks for the numbers that are due, in sequence order from `next`, up to the budget.
pub fn Timers.ask(edit self, counter: Counter, next: u64, budget: u64) -> List<Span> {
  // A check that can't ask for anything shouldn't pay for a sort.
  if budget == 0 { return [] }
  var due = @due_numbers()
  due.sort_by(number => counter.distance(next, number))
  if u64(due.size) > budget { due.truncate(Int(budget)) }
  for number in due {
    edit timer = @by_number[number]
    timer.requests += 1
    timer.last_request = @last_check
  }

  spans_of(due)
}

fn Timers.due_numbers(self) -> List<u64> {
  var due = List<u64>()
  for number, timer in @by_number {
    if timer.request_time(@schedule) is some(time) and time <= @last_check { due.push(number) }
  }

  due
}

// The earliest time at which a check would have anything to do, but not before the last one.
pub fn Timers.next_check(self) -> u64? {
  var earliest: u64? = none
  for _, timer in @by_number {
    if timer.start is none { return @last_check }
    earliest = earlier(earliest, timer.request_time(@schedule))
    earliest = earlier(earliest, timer.deadline_time(@schedule))
  }

  max(try earliest, @last_check)
}

fn earlier(a: u64?, b: u64?) -> u64? {
  time = a else return b
  min(time, b else time)
}
