// Compares the buffer with a plain model, on generated calls. The model counts positions that never
// wrap, keeps its items in a Map, and shares no code with the buffer.
import random
import resequencer {
  CheckError, Counter, Event, LimitTooLarge, Refusal, Resequencer, Schedule, SetupError, Span,
  WindowInUse,
}

type Model {
  lowest: u64,
  range: Int,
  window: Int,
  position: Int,
  items: Map<Int, Int> = Map(),
  schedule: Schedule? = none,
  last_check: u64 = 0,

  // When each position's clock started, and every request, since the stream began.
  starts: Map<Int, u64> = Map(),
  requests: List<(Int, u64)> = [],
}

fn Model.number(self, position: Int) -> u64 { @lowest + u64(position % @range) }

// The position within a cycle from here that has this number.
fn Model.find(self, number: u64) -> Int? {
  for position in @position..@position + @range {
    if @number(position) == number { return position }
  }

  none
}

fn Model.insert(edit self, number: u64, item: Int) -> Refusal? {
  position = @find(number) else return :outside_counter
  if @items.has(position) { return :duplicate }
  ahead = position - @position
  if 2 * ahead >= @range { return :late }
  if ahead >= @window { return :beyond_window }
  @items[position] = item
  none
}

fn Model.set_window(edit self, window: Int) {
  if window == 0 { fail SetupError.empty_window }
  if 2 * window >= @range { fail SetupError.window_too_large }
  if @items.keys().max() is some(furthest) and furthest >= @position + window {
    fail WindowInUse { needed: Size(furthest - @position + 1) }
  }

  @window = window
}

fn Model.pop(edit self) -> (u64, Int)? {
  item = try @items.swap_remove(@position)
  @position += 1
  (@number(@position - 1), item)
}

// A missing number joins the span before it if it's one higher, which it never is at the wrap.
fn joined(span: Span, number: u64) -> Span? {
  if i128(span.last) + 1 == i128(number) { Span { first: span.first, last: number } } else { none }
}

fn Model.gaps(self) -> List<Int> {
  end = @items.keys().max() else @position
  List.filled_by(end - @position, ahead => @position + ahead).filter(at => not @items.has(at))
}

fn Model.missing(self) -> List<Span> { @spans(@gaps()) }

fn Model.spans(self, positions: [Int]) -> List<Span> {
  var spans = List<Span>()
  for position in positions {
    number = @number(position)
    if spans.last() is some(span) and joined(span, number) is some(longer) {
      spans[spans.size - 1] = longer
    } else {
      spans.push(Span { first: number, last: number })
    }
  }

  spans
}

fn Model.move_to(edit self, end: Int) -> List<Event<Int>> {
  var events = List<Event<Int>>()
  while @position < end {
    number = @number(@position)
    if @items.swap_remove(@position) is some(item) {
      events.push(:released(number, item))
    } else if events.last() is some(:skipped(span)) and joined(span, number) is some(longer) {
      events[events.size - 1] = :skipped(longer)
    } else {
      events.push(:skipped(Span { first: number, last: number }))
    }

    @position += 1
  }

  events
}

fn Model.skip_gap(edit self) -> List<Event<Int>> {
  var gap = @position
  while @items.has(gap) { gap += 1 }
  @move_to(@items.keys().filter(position => position > gap).min() else @position)
}

fn Model.skip_to(edit self, number: u64) -> List<Event<Int>> {
  position = @find(number) else fail Refusal.outside_counter
  if 2 * (position - @position) >= @range { fail Refusal.late }
  @move_to(position)
}

fn Model.make_room_for(edit self, number: u64, limit: u64) -> List<Event<Int>> {
  if 2 * i128(limit) >= i128(@range) { fail LimitTooLarge {} }
  for moved_to in @position + 1..=@position + Int(limit) {
    if @number(moved_to + @window - 1) == number { return @move_to(moved_to) }
  }

  []
}

fn Model.flush(edit self) -> List<Event<Int>> {
  furthest = @items.keys().max() else return []
  @move_to(furthest + 1)
}

// The times at which a position is due to be asked for and given up on. They don't overflow, so one
// that's past a u64 is just later than any check.
fn Model.request_time(self, schedule: Schedule, position: Int) -> i128? {
  asked = @requests.filter(((at, _)) => at == position)
  if u64(asked.size) >= schedule.tries { return none }
  (_, last) = asked.last() else return i128(@starts[position]) + i128(schedule.wait)
  i128(last) + i128(schedule.interval)
}

fn Model.deadline_time(self, schedule: Schedule, position: Int) -> i128? {
  i128(@starts[position]) + i128(try schedule.deadline)
}

fn has_come(time: i128?, now: u64) -> Bool { time is some(at) and at <= i128(now) }

fn Model.check(edit self, now: u64, budget: u64) -> (List<Event<Int>>, List<Span>) {
  schedule = @schedule else fail CheckError.no_schedule
  if now < @last_check { fail CheckError.time_went_back }
  @last_check = now
  for position in @gaps() {
    if not @starts.has(position) { @starts[position] = now }
  }

  expired = @gaps().filter(position => has_come(@deadline_time(schedule, position), now))
  events = @move_to(expired.last().map(furthest => furthest + 1) else @position)
  due = @gaps().filter_map(position => {
    time = try @request_time(schedule, position)
    if has_come(time, now) { (time, position) } else { none }
  })

  var asked = List<Int>()
  for (_, position) in due.sorted() {
    if u64(asked.size) < budget {
      asked.push(position)
      @requests.push((position, now))
    }
  }

  (events, @spans(asked.sorted()))
}

fn Model.next_check(self) -> u64? {
  schedule = try @schedule
  if @gaps().any(position => not @starts.has(position)) { return @last_check }
  times = @gaps().filter_map(position => @request_time(schedule, position))
    + @gaps().filter_map(position => @deadline_time(schedule, position))
  u64.of(max(try times.min(), i128(@last_check)))
}

// Counters are small, so that most runs wrap. They sit at the bottom or the top of a u64.
type Range = Int where 3 <= it <= 20
type Place = from_zero | from_one | at_the_top
data Setup { range: Range, place: Place, window: u8, first: u8 }

fn Setup.model(self) -> Model {
  lowest: u64 = match @place {
    :from_zero => 0
    :from_one => 1
    :at_the_top => u64.max_value() - u64(@range - 1)
  }

  window = 1 + Int(@window) % ((@range - 1) / 2)
  Model { lowest, range: @range, window, position: Int(@first) }
}

// A number for a step to use: one in the window, any of the counter's, or any at all.
type Pick = in_window(u8) | in_counter(u8) | exactly(u64)

fn Model.pick(self, pick: Pick) -> u64 {
  match pick {
    :in_window(ahead) => @number(@position + Int(ahead) % @window)
    :in_counter(ahead) => @number(@position + Int(ahead))
    :exactly(number) => number
  }
}

// A limit on making room: a valid one, the smallest that isn't, or any at all.
type Limit = valid(u8) | just_too_large | exactly(u64)

fn Model.limit(self, limit: Limit) -> u64 {
  half = (@range + 1) / 2
  match limit {
    :valid(count) => u64(Int(count) % half)
    :just_too_large => u64(half)
    :exactly(count) => count
  }
}

// A new window: a valid one, one that's only just invalid, or any at all.
type Window = valid(u8) | empty | just_too_large | exactly(Size)

fn Model.new_window(self, window: Window) -> Size {
  match window {
    :valid(size) => Size(1 + Int(size) % ((@range - 1) / 2))
    :empty => 0
    :just_too_large => Size((@range + 1) / 2)
    :exactly(size) => size
  }
}

// A time, a duration or a count. Most are small, so that they often tie.
type Amount = small(u8) | tiny(u8) | near_the_top(u8)

fn Amount.value(self) -> u64 {
  match self {
    :small(amount) => u64(amount % 16)
    :tiny(amount) => u64(amount % 3)
    :near_the_top(less) => u64.max_value() - u64(less % 16)
  }
}

data Settings { wait: Amount, interval: Amount, tries: Amount, deadline: Amount? }

fn Settings.schedule(self) -> Schedule {
  deadline = @deadline.map(amount => amount.value())
  Schedule(@wait.value(), max(@interval.value(), 1), @tries.value(), deadline)
}

// The time of a check: soon after the last, when the buffer says or just before, or any at all.
type Time = soon(u8) | when_due | just_before_due | exactly(Amount)

fn Model.time(self, time: Time) -> u64 {
  match time {
    :soon(later) => @last_check.saturating_add(u64(later % 8))
    :when_due => @next_check() else @last_check
    :just_before_due => (@next_check() else @last_check).saturating_sub(1)
    :exactly(amount) => amount.value()
  }
}

type Step =
  | insert(List<Pick>)
  | pop
  | skip_gap
  | skip_to(Pick)
  | make_room_for(Pick, Limit)
  | flush
  | restart(Pick)
  | check(Time, Amount)
  | set_window(Window)

test "the buffer agrees with the model" (setup: Setup, steps: List<Step>) {
  compare(setup.model(), steps)
}

// A round makes some gaps and checks on them before it takes any other step, since few lists of
// steps would let a gap last until it's due.
data Round { picks: List<Pick>, checks: List<(Time, Amount)>, step: Step }

test "a buffer with a schedule agrees with the model" (
  setup: Setup,
  settings: Settings,
  rounds: List<Round>,
) {
  var steps = List<Step>()
  for round in rounds {
    steps.push(:insert(round.picks))
    for (time, budget) in round.checks { steps.push(:check(time, budget)) }
    steps.push(round.step)
  }

  compare(Model { ..setup.model(), schedule: settings.schedule() }, steps)
}

// The runs above seldom have more numbers due than the budget allows. These keep dozens missing
// under a small budget, with times that often tie, while the window goes round the counter.
test "a buffer whose budget is too small agrees with the model" (seed: u64) {
  var rng = random.new(seed), steps = List<Step>()
  for _ in 0..200 {
    drawn = u8(rng.below(256))
    steps.push(match rng.below(10) {
      0..=2 => :insert([:in_window(drawn)])
      3 => :make_room_for(:in_counter(drawn), :exactly(12))
      4 => :pop
      else => :check(:soon(drawn % 3), :small(u8(rng.below(6))))
    })
  }

  deadline: u64? = if rng.below(4) == 0 { none } else { u64(rng.below(60)) }
  schedule = Schedule(u64(rng.below(6)), u64(1 + rng.below(6)), u64(1 + rng.below(4)), deadline)
  compare(Model { lowest: 1, range: 63, window: 31, position: rng.below(63), schedule }, steps)
}

fn compare(take model: Model, steps: [Step]) {
  var serial = 0
  counter = Counter { lowest: model.lowest, highest: model.number(model.range - 1) }
  start = model.number(model.position)
  var buffer = match model.schedule {
    some(schedule) => Resequencer<Int>.with_schedule(start, counter, model.window, schedule)
    none => Resequencer<Int>.new(start, counter, model.window)
  }

  for step in steps {
    match step {
      :insert(picks) => for pick in picks {
        number = model.pick(pick)
        serial += 1
        refusal = model.insert(number, serial)
        expect buffer.refusal(number) == refusal
        match refusal {
          some(reason) =>
            expect buffer.insert(number, serial) fails Refusal(given) and given == reason
          none => buffer.insert(number, serial)
        }
      }
      :pop => expect buffer.pop() == model.pop()
      :skip_gap => expect buffer.skip_gap() == model.skip_gap()
      :skip_to(pick) => {
        number = model.pick(pick)
        events = model.skip_to(number) catch reason {
          expect buffer.skip_to(number) fails Refusal(given) and given == reason
          continue
        }

        expect buffer.skip_to(number) == events
      }
      :make_room_for(pick, drawn_limit) => {
        number = model.pick(pick)
        limit = model.limit(drawn_limit)
        events = model.make_room_for(number, limit) catch _ {
          expect buffer.make_room_for(number, limit) fails LimitTooLarge {}
          continue
        }

        expect buffer.make_room_for(number, limit) == events
      }
      :flush => expect buffer.flush() == model.flush()
      :restart(pick) => {
        first = model.pick(pick)
        if model.find(first) is some(position) {
          expect buffer.restart(first) == model.flush()
          model.position = position
          model.starts.clear()
          model.requests.clear()
        } else {
          expect buffer.restart(first) fails :first_outside_counter
        }
      }
      :check(time, budget) => {
        now = model.time(time)
        expected = model.check(now, budget.value()) catch reason {
          expect buffer.check(now, budget.value()) fails CheckError(given) and given == reason
          continue
        }

        checked = buffer.check(now, budget.value())
        expect (checked.events, checked.requests) == expected
      }
      :set_window(drawn_window) => {
        window = model.new_window(drawn_window)
        model.set_window(window) catch failure {
          match failure {
            SetupError(reason) =>
              expect buffer.set_window(window) fails SetupError(given) and given == reason
            WindowInUse(reason) =>
              expect buffer.set_window(window) fails WindowInUse(given) and given == reason
          }

          continue
        }

        buffer.set_window(window)
      }
    }

    expect buffer.window == model.window
    expect buffer.next == model.number(model.position)
    expect buffer.size == model.items.size
    expect buffer.missing() == model.missing()
    expect buffer.next_check() == model.next_check()
  }
}
