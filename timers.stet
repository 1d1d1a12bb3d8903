// A scheduled buffer's timers, one for each number that's missing.
//
// They're kept apart from the buffer's slots, so that they take no time or memory for the items
// that are held. One agenda says whose request is due and another whose deadline has come, so that
// no call has to look at the others. A new timer is in neither until a check starts its clock.
import ./agenda { Agenda, Alarm }
import ./counter { Counter }
import ./schedule { Schedule, Timer }
import ./span { Span, numbers_in, spans_of }

pub type Timers {
  pub readonly counter: Counter,
  pub readonly schedule: Schedule,

  // The time of the last check, or 0 before any.
  pub readonly last_check: u64,

  // The timers whose clocks have started come first. The rest are waiting for the next check.
  pub readonly by_number: Map<u64, Timer>,

  // Each of these has one alarm for each started timer, at the same position as in `by_number`.
  request_agenda: Agenda,
  deadline_agenda: Agenda,
}
  // No number is asked for more often than the schedule allows.
  claim every _, timer in @by_number { timer.tries_used <= @schedule.tries }
  claim every _, timer in @by_number {
    if timer.start is some(start) { start <= @last_check }
  }

  claim @request_agenda.counter == @counter and @deadline_agenda.counter == @counter
  claim @request_agenda.alarms.size == @deadline_agenda.alarms.size <= @by_number.size
  claim every at, entry in @by_number.entry_list() {
    if at < @deadline_agenda.alarms.size {
      entry.value.start is not none
        and @request_agenda.alarms[at] == request_alarm(entry.key, entry.value, @schedule)
        and @deadline_agenda.alarms[at] == deadline_alarm(entry.key, entry.value, @schedule)
    } else {
      entry.value.start is none
    }
  }

// When a number is next due to be asked for.
fn request_alarm(number: u64, timer: Timer, schedule: Schedule) -> Alarm? {
  Alarm { time: try timer.request_time(schedule), number }
}

// When a number is given up on. That can be at time 0, as with a deadline of 0 and a check at 0.
fn deadline_alarm(number: u64, timer: Timer, schedule: Schedule) -> Alarm? {
  Alarm { time: try timer.deadline_time(schedule), number }
}

pub fn Timers.new(counter: Counter, schedule: Schedule) -> Timers {
  Timers {
    counter,
    schedule,
    last_check: 0,
    by_number: Map(),
    request_agenda: Agenda.new(counter),
    deadline_agenda: Agenda.new(counter),
  }
}

fn Timers.started_count(self) -> Size { @deadline_agenda.alarms.size }

// Replaces the timer at a position with one that has started, and sets its alarms.
fn Timers.set(edit self, at: Size, timer: Timer) {
  spec before = old self

  proved require at <= @started_count() and at < @by_number.size
  proved require timer.tries_used <= @schedule.tries
  proved require timer.start is some(start) and start <= @last_check

  claim @keeps_settings(before) and @last_check == before.last_check
  claim @started_count() == max(before.started_count(), at + 1)
  claim @by_number.keys() == before.by_number.keys()
  claim every other: u64 {
    @by_number.get(other)
      == if other == before.by_number.key_at(at) { timer } else { before.by_number.get(other) }
  }

  number = @by_number.key_at(at)
  @by_number.value_at(at) = timer
  @request_agenda.set(at, request_alarm(number, timer, @schedule))
  @deadline_agenda.set(at, deadline_alarm(number, timer, @schedule))
}

// Adds a timer with no clock yet for each number that's `start..stop` ahead of `next`.
pub fn Timers.add(edit self, next: u64, start: Size, stop: Size) {
  spec before = old self

  proved require @counter.has(next) and start <= stop <= @counter.max_window()
  proved require every number, _ in @by_number { @counter.steps(next, number) < start }

  claim never panics
  claim @keeps_settings(before) and @last_check == before.last_check
  claim every number: u64 {
    if @counter.has(number) and start <= @counter.steps(next, number) < stop {
      @by_number.get(number) == Timer {}
    } else {
      @by_number.get(number) == before.by_number.get(number)
    }
  }

  for offset in start..stop { @by_number[@counter.after(next, u64(offset))] = Timer {} }
}

// Ends the timers of these numbers.
pub fn Timers.remove(edit self, span: Span) {
  spec before = old self

  claim never panics
  claim @keeps_settings(before) and @last_check == before.last_check
  claim every number: u64 {
    @by_number.get(number)
      == if span.first <= number <= span.last { none } else { before.by_number.get(number) }
  }

  for done in 0..span.size() {
    at = @by_number.position(span.first + done) else continue
    if at < @started_count() {
      // The agendas fill the hole with the last started timer's alarms, and the map fills it with
      // its last entry. Those have to be the same timer.
      move_to_end(edit @by_number, @started_count() - 1)
      @request_agenda.swap_remove(at)
      @deadline_agenda.swap_remove(at)
    }

    @by_number.swap_remove(span.first + done)
  }
}

// Swaps the entry at a position with the last one.
fn move_to_end(edit by_number: Map<u64, Timer>, at: Size) {
  proved require at < by_number.size

  if at == by_number.size - 1 { return }
  number = by_number.key_at(at)
  timer = by_number.swap_remove(number) else never
  by_number[number] = timer
}

// Frees the storage that's left over from timers that have ended.
pub fn Timers.shrink_to_fit(edit self) {
  spec before = old self

  claim never panics
  claim @keeps_settings(before) and @last_check == before.last_check
  claim every number: u64 { @by_number.get(number) == before.by_number.get(number) }

  @by_number.shrink_to_fit()
  @request_agenda.shrink_to_fit()
  @deadline_agenda.shrink_to_fit()
}

// Begins a check. Each timer that has no clock gets one.
pub fn Timers.start_clocks(edit self, now: u64) {
  spec before = old self

  proved require now >= @last_check

  claim never panics
  claim @keeps_settings(before) and @last_check == now
  claim every number: u64 { @by_number.has(number) == before.by_number.has(number) }
  claim every number, timer in before.by_number { @by_number.get(number) == timer.started(now) }

  @last_check = now
  for at in @started_count()..@by_number.size {
    @set(at, Timer { ..@by_number.value_at(at), start: now })
  }
}

// How far `next` has to move to be just past the furthest number whose deadline has come.
pub fn Timers.count_to_pass(self, next: u64) -> Int {
  proved require @is_in_one_window(next)

  claim never panics
  claim every number: u64 {
    if @has_expired(number) { @counter.steps(next, number) < result }
  }

  claim result == 0 or any number: u64 {
    @has_expired(number) and @counter.steps(next, number) == result - 1
  }

  var count = 0
  rung = @deadline_agenda.rung_by(@last_check)
  prove every number: u64 {
    if @has_expired(number) { rung.has(number) }
  }

  for number in rung { count = max(count, Int(@counter.distance(next, number)) + 1) }
  count
}

// Asks for the numbers that have been due longest, up to the budget. Ties are broken, and the
// numbers are returned, in sequence order from `next`.
pub fn Timers.ask(edit self, next: u64, budget: u64) -> List<Span> {
  spec before = old self
  spec asked = numbers_in(result)

  proved require @is_in_one_window(next)

  claim never panics
  claim @keeps_settings(before) and @last_check == before.last_check
  claim asked.size <= budget and every number in asked { before.is_due(number) }
  claim every j in 0..asked.size {
    every i in 0..j {
      @counter.steps(next, asked[i]) < @counter.steps(next, asked[j])
    }
  }

  claim every number: u64 {
    if before.is_due(number) and not asked.has(number) {
      asked.size == budget and every other in asked { before.goes_before(other, number, next) }
    }
  }

  claim every i in 1..result.size { result[i - 1].last + 1 != result[i].first }
  claim @has_counted(before, asked)

  // Asking for a number puts its next request in the future, so none comes up twice.
  var chosen = List<u64>()
  while u64(chosen.size) < budget
      and @request_agenda.first() is some(due)
      and due.time <= @last_check {
    decreases budget - chosen.size
    invariant @keeps_settings(before)
      and @last_check == before.last_check
      and @is_in_one_window(next)
    invariant chosen.size <= budget and every number in chosen { before.is_due(number) }
    invariant every j in 0..chosen.size {
      every i in 0..j { chosen[i] != chosen[j] }
    }

    invariant @has_counted(before, chosen)
    invariant every number: u64 {
      if before.is_due(number) and not chosen.has(number) {
        every other in chosen { before.goes_before(other, number, next) }
      }
    }

    prove @is_due(due.number) and not chosen.has(due.number)
    prove @request_agenda.is_in_one_window(next)
    prove every number: u64 {
      if @is_due(number) and number != due.number { @goes_before(due.number, number, next) }
    } by {
      @has_alarms(number)
    }

    at = @by_number.position(due.number) else never
    timer = @by_number.value_at(at)
    @set(at, Timer { ..timer, tries_used: timer.tries_used + 1, last_request: @last_check })
    chosen.push(due.number)
  }

  prove every number: u64 {
    if @is_due(number) { chosen.size == budget }
  } by {
    @has_alarms(number)
  }

  // Most checks ask for nothing, and even an empty sort would be a good part of their time.
  if chosen.is_empty() { return [] }
  var offsets = chosen.map(number => @counter.distance(next, number))
  offsets.sort()
  in_order = offsets.map(offset => @counter.after(next, offset))

  // This step makes the proof about the numbers that were left out quicker.
  prove every number: u64 { in_order.has(number) == chosen.has(number) }
  spans_of(in_order)
}

// The earliest time at which a check would have anything to do, but not before the last one.
pub fn Timers.next_check(self) -> u64? {
  claim never panics
  claim if result is some(time) { time >= @last_check and @has_work(time) }
  claim every now: u64 {
    if now >= @last_check and @has_work(now) { result is some(time) and time <= now }
  }

  if @started_count() < @by_number.size { return @last_check }
  earliest = earlier_time(@request_agenda.first()?.time, @deadline_agenda.first()?.time)
  max(try earliest, @last_check)
}

fn earlier_time(a: u64?, b: u64?) -> u64? {
  time = a else return b
  min(time, b else time)
}

// The claims above are written in these terms.

pub spec fn Timers.keeps_settings(self, before: Timers) -> Bool {
  @counter == before.counter and @schedule == before.schedule
}

// Every timer's number is in a window that starts at `next`.
pub spec fn Timers.is_in_one_window(self, next: u64) -> Bool {
  @counter.has(next) and every number, _ in @by_number { @counter.is_in_max_window(next, number) }
}

pub spec fn Timers.is_due(self, number: u64) -> Bool {
  @by_number.get(number) is some(timer) and timer.is_due(@schedule, @last_check)
}

pub spec fn Timers.due_since(self, number: u64) -> Int {
  (@by_number.get(number) else Timer {}).due_since(@schedule)
}

// One number has been due longer than the other, or as long and is earlier in sequence.
pub spec fn Timers.goes_before(self, number: u64, other: u64, next: u64) -> Bool {
  (@due_since(number), @counter.steps(next, number))
    < (@due_since(other), @counter.steps(next, other))
}

pub spec fn Timers.has_expired(self, number: u64) -> Bool {
  @by_number.get(number) is some(timer) and timer.has_expired(@schedule, @last_check)
}

// A check at this time would start a clock, find a number due or give up on one.
pub spec fn Timers.has_work(self, now: u64) -> Bool {
  any _, timer in @by_number {
    timer.start is none or timer.is_due(@schedule, now) or timer.has_expired(@schedule, now)
  }
}

// Each of these numbers has used one more try, and the other timers are as they were.
pub spec fn Timers.has_counted(self, before: Timers, asked: [u64]) -> Bool {
  every number: u64 {
    if asked.has(number) {
      before.by_number.get(number) is some(was)
        and @by_number.get(number) is some(timer)
        and timer.follows_request(was, @last_check)
    } else {
      @by_number.get(number) == before.by_number.get(number)
    }
  }
}

// The type's claim goes by position, and this finds the same alarms by number.
proof fn Timers.has_alarms(self, number: u64) {
  claim if @by_number.get(number) is some(timer) and timer.start is not none {
    @request_agenda.alarms.has(request_alarm(number, timer, @schedule))
      and @deadline_agenda.alarms.has(deadline_alarm(number, timer, @schedule))
  }
}
