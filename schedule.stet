// When to ask for a missing number, and when to give up on it.
//
// Times are in the caller's unit. One that doesn't fit a u64 never comes, and is none here.

must not panic

pub type Schedule {
  // How long before the first request for a number.
  pub readonly wait: u64,

  // How long between requests for it.
  pub readonly interval: u64,

  // The most requests for one number.
  pub readonly tries: u64,

  // How long before giving up on a number, or none for never.
  pub readonly deadline: u64?,
}
  claim @interval > 0

// Why `Schedule.new` fails.
pub data ZeroInterval {}

ZeroInterval is Shown {
  fn text(self) -> Text { "the interval between requests must be at least 1" }
}

pub fn Schedule.new(wait: u64, interval: u64, tries: u64, deadline: u64?) -> Schedule
    fails ZeroInterval {
  claim succeeds == (interval > 0)
  claim if succeeds {
    result.wait == wait
      and result.interval == interval
      and result.tries == tries
      and result.deadline == deadline
  }

  if interval == 0 { fail ZeroInterval {} }
  Schedule { wait, interval, tries, deadline }
}

// What's remembered of one missing number.
pub data Timer {
  // The time of the first check that found it missing, or none until there is one.
  start: u64? = none,

  // How often it has been asked for.
  tries_used: u64 = 0,

  // When it was last asked for, if it has been.
  last_request: u64 = 0,
}

// When a number is next due to be asked for, if ever.
pub fn Timer.request_time(self, schedule: Schedule) -> u64? {
  claim every now: u64 {
    @is_due(schedule, now) == (result is some(time) and time <= now)
  }

  claim if result is some(time) { time == @due_since(schedule) }

  start = try @start
  if @tries_used >= schedule.tries { return none }
  if @tries_used == 0 { return start.checked_add(schedule.wait) }
  @last_request.checked_add(schedule.interval)
}

// When a number is given up on, if ever.
pub fn Timer.deadline_time(self, schedule: Schedule) -> u64? {
  claim every now: u64 {
    @has_expired(schedule, now) == (result is some(time) and time <= now)
  }

  start = try @start
  start.checked_add(try schedule.deadline)
}

// The claims about a check are written in these terms, whose arithmetic can't overflow.

pub spec fn Timer.is_due(self, schedule: Schedule, now: u64) -> Bool {
  @start is not none and @tries_used < schedule.tries and now >= @due_since(schedule)
}

// This only has a meaning for a timer that has a clock.
pub spec fn Timer.due_since(self, schedule: Schedule) -> Int {
  if @tries_used == 0 { (@start else 0) + schedule.wait } else { @last_request + schedule.interval }
}

pub spec fn Timer.has_expired(self, schedule: Schedule, now: u64) -> Bool {
  @start is some(start) and schedule.deadline is some(deadline) and now >= start + deadline
}

// This timer, with a clock that starts now if it has none.
pub spec fn Timer.started(self, now: u64) -> Timer { Timer { ..self, start: @start else now } }

// This timer is what another becomes when its number is asked for.
pub spec fn Timer.follows_request(self, before: Timer, now: u64) -> Bool {
  @start == before.start and @tries_used == before.tries_used + 1 and @last_request == now
}
