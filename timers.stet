// A scheduled buffer's timers, one for each number that's missing.
//
// They're kept apart from the buffer's slots, so that they take no time or memory for the items
// that are held. Two agendas say which of them need attention, so that no call has to look at
// the others.
import ./agenda { Agenda, Alarm }
import ./counter { Counter }
import ./schedule { Schedule, Timer }
import ./span { Span, numbers_in, spans_of }

pub type Timers {
  pub readonly counter: Counter,
  pub readonly schedule: Schedule,

  // The time of the last check, or 0 before any.
  pub readonly last_check: u64,
  pub readonly by_number: Map<u64, Timer>,

  // Each of these has one alarm for each timer, at the same position as in `by_number`.
  request_agenda: Agenda,
  clocks: Agenda,
}
  // No number is asked for more often than the schedule allows.
  claim every _, timer in @by_number { timer.tries_used <= @schedule.tries }
  claim every _, timer in @by_number {
    if timer.start is some(start) { start <= @last_check }
  }

  claim @request_agenda.counter == @counter and @clocks.counter == @counter
  claim @request_agenda.alarms.size == @by_number.size and @clocks.alarms.size == @by_number.size
  claim every at, entry in @by_number.entry_list() {
    @request_agenda.alarms[at] == request_alarm(entry.key, entry.value, @schedule)
      and @clocks.alarms[at] == clock_alarm(entry.key, entry.value, @schedule)
  }

// When a number is next due to be asked for.
fn request_alarm(number: u64, timer: Timer, schedule: Schedule) -> Alarm? {
  Alarm { time: try timer.request_time(schedule), number }
}

// When a number's clock needs attention: at once if it hasn't started, and then at its deadline.
fn clock_alarm(number: u64, timer: Timer, schedule: Schedule) -> Alarm? {
  if timer.start is none { return Alarm { time: 0, number } }
  Alarm { time: try timer.deadline_time(schedule), number }
}

pub fn Timers.new(counter: Counter, schedule: Schedule) -> Timers {
  empty = Agenda.new(counter)
  Timers {
    counter,
    schedule,
    last_check: 0,
    by_number: Map(),
    request_agenda: empty,
    clocks: empty,
  }
}

// Adds or replaces a number's timer, along with its alarms.
fn Timers.put(edit self, number: u64, timer: Timer) {
  spec before = old self

  proved require timer.tries_used <= @schedule.tries and (timer.start else 0) <= @last_check

  claim @keeps_settings(before) and @last_check == before.last_check
  claim every other: u64 {
    @by_number.get(other) == if other == number { timer } else { before.by_number.get(other) }
  }

  at = @by_number.position_or_insert(number, timer)
  @by_number.value_at(at) = timer
  @request_agenda.set(at, request_alarm(number, timer, @schedule))
  @clocks.set(at, clock_alarm(number, timer, @schedule))
}

// Adds a timer with no clock yet for each number that's `start..stop` ahead of `next`.
pub fn Timers.add(edit self, next: u64, start: Size, stop: Size) {
  spec before = old self

  proved require @counter.has(next) and start <= stop <= @counter.max_window()

  claim never panics
  claim @keeps_settings(before) and @last_check == before.last_check
  claim every number: u64 {
    if @counter.has(number) and start <= @counter.steps(next, number) < stop {
      @by_number.get(number) == Timer {}
    } else {
      @by_number.get(number) == before.by_number.get(number)
    }
  }

  for offset in start..stop { @put(@counter.after(next, u64(offset)), Timer {}) }
}

pub fn Timers.remove(edit self, span: Span) {
  spec before = old self

  claim never panics
  claim @keeps_settings(before) and @last_check == before.last_check
  claim every number: u64 {
    @by_number.get(number)
      == if span.first <= number <= span.last { none } else { before.by_number.get(number) }
  }

  for done in 0..span.size() {
    at = @by_number.position(span.first + done) else continue
    @by_number.swap_remove(span.first + done)
    @request_agenda.swap_remove(at)
    @clocks.swap_remove(at)
  }
}

// Frees the storage that's left over from timers that have ended.
pub fn Timers.shrink_to_fit(edit self) {
  spec before = old self

  claim never panics
  claim @keeps_settings(before) and @last_check == before.last_check
  claim every number: u64 { @by_number.get(number) == before.by_number.get(number) }

  @by_number.shrink_to_fit()
  @request_agenda.shrink_to_fit()
  @clocks.shrink_to_fit()
}

// Begins a check. Each timer that has no clock gets one.
pub fn Timers.start_clocks(edit self, now: u64) {
  spec before = old self

  proved require now >= @last_check

  claim never panics
  claim @keeps_settings(before) and @last_check == now
  claim every number: u64 { @by_number.has(number) == before.by_number.has(number) }
  claim every number, timer in before.by_number { @by_number.get(number) == timer.started(now) }

  @last_check = now
  rung = @clocks.rung_by(0)
  prove every number, timer in @by_number { timer.start is not none or rung.has(number) }

  for done, number in rung {
    invariant every other: u64 {
      @by_number.get(other)
        == if rung[..done].has(other) and before.by_number.get(other) is some(was) {
          was.started(now)
        } else {
          before.by_number.get(other)
        }
    }

    timer = @by_number[number]
    if timer.start is none { @put(number, Timer { ..timer, start: now }) }
  }
}

// How far `next` has to move to be just past the furthest number whose deadline has come.
pub fn Timers.count_to_pass(self, next: u64) -> Int {
  proved require @is_in_one_window(next)

  claim never panics
  claim every number: u64 {
    if @has_expired(number) { @counter.steps(next, number) < result }
  }

  claim result == 0 or any number: u64 {
    @has_expired(number) and @counter.steps(next, number) == result - 1
  }

  var count = 0
  rung = @clocks.rung_by(@last_check)
  prove every number: u64 {
    if @has_expired(number) { rung.has(number) }
  }

  for number in rung {
    if @by_number[number].start is not none {
      count = max(count, Int(@counter.distance(next, number)) + 1)
    }
  }

  count
}

// Asks for the numbers that have been due longest, up to the budget. Ties are broken, and the
// numbers are returned, in sequence order from `next`.
pub fn Timers.ask(edit self, next: u64, budget: u64) -> List<Span> {
  spec before = old self
  spec asked = numbers_in(result)

  proved require @is_in_one_window(next)

  claim never panics
  claim @keeps_settings(before) and @last_check == before.last_check
  claim asked.size <= budget and every number in asked { before.is_due(number) }
  claim every j in 0..asked.size {
    every i in 0..j {
      @counter.steps(next, asked[i]) < @counter.steps(next, asked[j])
    }
  }

  claim every number: u64 {
    if before.is_due(number) and not asked.has(number) {
      asked.size == budget and every other in asked { before.goes_before(other, number, next) }
    }
  }

  claim every i in 1..result.size { result[i - 1].last + 1 != result[i].first }
  claim @has_counted(before, asked)

  // Asking for a number puts its next request in the future, so none comes up twice.
  var chosen = List<u64>()
  while u64(chosen.size) < budget
      and @request_agenda.first() is some(due)
      and due.time <= @last_check {
    decreases budget - chosen.size
    invariant @keeps_settings(before)
      and @last_check == before.last_check
      and @is_in_one_window(next)
    invariant chosen.size <= budget and every number in chosen { before.is_due(number) }
    invariant every j in 0..chosen.size {
      every i in 0..j { chosen[i] != chosen[j] }
    }

    invariant @has_counted(before, chosen)
    invariant every number: u64 {
      if before.is_due(number) and not chosen.has(number) {
        every other in chosen { before.goes_before(other, number, next) }
      }
    }

    prove @is_due(due.number) and not chosen.has(due.number)
    prove @request_agenda.is_in_one_window(next)
    prove every number: u64 {
      if @is_due(number) and number != due.number { @goes_before(due.number, number, next) }
    } by {
      @has_alarms(number)
    }

    timer = @by_number[due.number]
    @put(due.number, Timer { ..timer, tries_used: timer.tries_used + 1, last_request: @last_check })
    chosen.push(due.number)
  }

  prove every number: u64 {
    if @is_due(number) { chosen.size == budget }
  } by {
    @has_alarms(number)
  }

  var offsets = chosen.map(number => @counter.distance(next, number))
  offsets.sort()
  spans_of(offsets.map(offset => @counter.after(next, offset)))
}

// The earliest time at which a check would have anything to do, but not before the last one.
pub fn Timers.next_check(self) -> u64? {
  claim never panics
  claim if result is some(time) { time >= @last_check and @has_work(time) }
  claim every now: u64 {
    if now >= @last_check and @has_work(now) { result is some(time) and time <= now }
  }

  earliest = earlier_time(@request_agenda.first()?.time, @clocks.first()?.time)
  max(try earliest, @last_check)
}

fn earlier_time(a: u64?, b: u64?) -> u64? {
  time = a else return b
  min(time, b else time)
}

// The claims above are written in these terms.

pub spec fn Timers.keeps_settings(self, before: Timers) -> Bool {
  @counter == before.counter and @schedule == before.schedule
}

// Every timer's number is in a window that starts at `next`.
pub spec fn Timers.is_in_one_window(self, next: u64) -> Bool {
  @counter.has(next) and every number, _ in @by_number { @counter.is_in_max_window(next, number) }
}

pub spec fn Timers.is_due(self, number: u64) -> Bool {
  @by_number.get(number) is some(timer) and timer.is_due(@schedule, @last_check)
}

pub spec fn Timers.due_since(self, number: u64) -> Int {
  (@by_number.get(number) else Timer {}).due_since(@schedule)
}

// One number has been due longer than the other, or as long and is earlier in sequence.
pub spec fn Timers.goes_before(self, number: u64, other: u64, next: u64) -> Bool {
  (@due_since(number), @counter.steps(next, number))
    < (@due_since(other), @counter.steps(next, other))
}

pub spec fn Timers.has_expired(self, number: u64) -> Bool {
  @by_number.get(number) is some(timer) and timer.has_expired(@schedule, @last_check)
}

// A check at this time would start a clock, find a number due or give up on one.
pub spec fn Timers.has_work(self, now: u64) -> Bool {
  any _, timer in @by_number {
    timer.start is none or timer.is_due(@schedule, now) or timer.has_expired(@schedule, now)
  }
}

// Each of these numbers has used one more try, and the other timers are as they were.
pub spec fn Timers.has_counted(self, before: Timers, asked: [u64]) -> Bool {
  every number: u64 {
    if asked.has(number) {
      before.by_number.get(number) is some(was)
        and @by_number.get(number) is some(timer)
        and timer.follows_request(was, @last_check)
    } else {
      @by_number.get(number) == before.by_number.get(number)
    }
  }
}

// The type's claim goes by position, and this finds the same alarms by number.
proof fn Timers.has_alarms(self, number: u64) {
  claim if @by_number.get(number) is some(timer) {
    @request_agenda.alarms.has(request_alarm(number, timer, @schedule))
      and @clocks.alarms.has(clock_alarm(number, timer, @schedule))
  }
}
