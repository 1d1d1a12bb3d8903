// A scheduled buffer's timers, one for each number that's missing.
//
// They're kept apart from the buffer's slots, so that looking through them takes no time for the
// items that are held. They're in no order, so that one can end in constant time.
import ./counter { Counter }
import ./schedule { Schedule, Timer }
import ./span { Span }

pub type Timers {
  pub readonly schedule: Schedule,

  // The time of the last check, or 0 before any.
  pub readonly last_check: u64,
  pub readonly by_number: Map<u64, Timer>,
}

pub fn Timers.new(schedule: Schedule) -> Timers {
  Timers { schedule, last_check: 0, by_number: Map() }
}

// Adds a timer with no clock yet for each number that's `start..stop` ahead of `next`.
pub fn Timers.add(edit self, counter: Counter, next: u64, start: Size, stop: Size) {
  for offset in start..stop { @by_number[counter.after(next, u64(offset))] = Timer {} }
}

pub fn Timers.remove(edit self, span: Span) {
  for done in 0..span.size() { @by_number.swap_remove(span.first + done) }
}

// Begins a check. Each timer that has no clock gets one.
pub fn Timers.start_clocks(edit self, now: u64) {
  @last_check = now
  for _, edit timer in @by_number {
    if timer.start is none { timer.start = now }
  }
}

// How far ahead of `next` the furthest number is whose deadline has come, if there is one.
pub fn Timers.furthest_expired(self, counter: Counter, next: u64) -> u64? {
  var furthest: u64? = none
  for number, timer in @by_number {
    if timer.deadline_time(@schedule) is some(time) and time <= @last_check {
      offset = counter.distance(next, number)
      furthest = max(furthest else offset, offset)
    }
  }

  furthest
}
