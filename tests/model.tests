// Compares the buffer with a plain model, on generated calls. The model counts positions that never
// wrap, keeps its items in a Map, and shares no code with the buffer.
import resequencer { Counter, Event, LimitTooLarge, Refusal, Resequencer, Span }

type Model { lowest: u64, range: Int, window: Int, position: Int, items: Map<Int, Int> = Map() }

fn Model.number(self, position: Int) -> u64 { @lowest + u64(position % @range) }

// The position within a cycle from here that has this number.
fn Model.find(self, number: u64) -> Int? {
  for position in @position..@position + @range {
    if @number(position) == number { return position }
  }

  none
}

fn Model.insert(edit self, number: u64, item: Int) -> Refusal? {
  position = @find(number) else return :outside_counter
  if @items.has(position) { return :duplicate }
  ahead = position - @position
  if 2 * ahead >= @range { return :late }
  if ahead >= @window { return :beyond_window }
  @items[position] = item
  none
}

fn Model.pop(edit self) -> (u64, Int)? {
  item = try @items.swap_remove(@position)
  @position += 1
  (@number(@position - 1), item)
}

// A missing number joins the span before it if it's one higher, which it never is at the wrap.
fn joined(span: Span, number: u64) -> Span? {
  if i128(span.last) + 1 == i128(number) { Span { first: span.first, last: number } } else { none }
}

fn Model.missing(self) -> List<Span> {
  var spans = List<Span>()
  for position in @position..(@items.keys().max() else @position) {
    if @items.has(position) { continue }
    number = @number(position)
    if spans.last() is some(span) and joined(span, number) is some(longer) {
      spans[spans.size - 1] = longer
    } else {
      spans.push(Span { first: number, last: number })
    }
  }

  spans
}

fn Model.move_to(edit self, end: Int) -> List<Event<Int>> {
  var events = List<Event<Int>>()
  while @position < end {
    number = @number(@position)
    if @items.swap_remove(@position) is some(item) {
      events.push(:released(number, item))
    } else if events.last() is some(:skipped(span)) and joined(span, number) is some(longer) {
      events[events.size - 1] = :skipped(longer)
    } else {
      events.push(:skipped(Span { first: number, last: number }))
    }

    @position += 1
  }

  events
}

fn Model.skip_gap(edit self) -> List<Event<Int>> {
  var gap = @position
  while @items.has(gap) { gap += 1 }
  @move_to(@items.keys().filter(position => position > gap).min() else @position)
}

fn Model.skip_to(edit self, number: u64) -> List<Event<Int>> {
  position = @find(number) else fail Refusal.outside_counter
  if 2 * (position - @position) >= @range { fail Refusal.late }
  @move_to(position)
}

fn Model.make_room_for(edit self, number: u64, limit: u64) -> List<Event<Int>> {
  if 2 * i128(limit) >= i128(@range) { fail LimitTooLarge {} }
  for moved_to in @position + 1..=@position + Int(limit) {
    if @number(moved_to + @window - 1) == number { return @move_to(moved_to) }
  }

  []
}

fn Model.flush(edit self) -> List<Event<Int>> {
  furthest = @items.keys().max() else return []
  @move_to(furthest + 1)
}

// Counters are small, so that most runs wrap. They sit at the bottom or the top of a u64.
type Range = Int where 3 <= it <= 20
type Place = from_zero | from_one | at_the_top
data Setup { range: Range, place: Place, window: u8, first: u8 }

fn Setup.model(self) -> Model {
  lowest: u64 = match @place {
    :from_zero => 0
    :from_one => 1
    :at_the_top => u64.max_value() - u64(@range - 1)
  }

  window = 1 + Int(@window) % ((@range - 1) / 2)
  Model { lowest, range: @range, window, position: Int(@first) }
}

// A number for a step to use: one in the window, any of the counter's, or any at all.
type Pick = in_window(u8) | in_counter(u8) | exactly(u64)

fn Model.pick(self, pick: Pick) -> u64 {
  match pick {
    :in_window(ahead) => @number(@position + Int(ahead) % @window)
    :in_counter(ahead) => @number(@position + Int(ahead))
    :exactly(number) => number
  }
}

// A limit on making room: a valid one, the smallest that isn't, or any at all.
type Limit = valid(u8) | just_too_large | exactly(u64)

fn Model.limit(self, limit: Limit) -> u64 {
  half = (@range + 1) / 2
  match limit {
    :valid(count) => u64(Int(count) % half)
    :just_too_large => u64(half)
    :exactly(count) => count
  }
}

type Step =
  | insert(List<Pick>)
  | pop
  | skip_gap
  | skip_to(Pick)
  | make_room_for(Pick, Limit)
  | flush
  | restart(Pick)

test "the buffer agrees with the model" (setup: Setup, steps: List<Step>) {
  var model = setup.model(), serial = 0
  counter = Counter { lowest: model.lowest, highest: model.number(model.range - 1) }
  var buffer = Resequencer<Int>.new(model.number(model.position), counter, model.window)
  for step in steps {
    match step {
      :insert(picks) => for pick in picks {
        number = model.pick(pick)
        serial += 1
        refusal = model.insert(number, serial)
        expect buffer.refusal(number) == refusal
        match refusal {
          some(reason) =>
            expect buffer.insert(number, serial) fails Refusal(given) and given == reason
          none => buffer.insert(number, serial)
        }
      }
      :pop => expect buffer.pop() == model.pop()
      :skip_gap => expect buffer.skip_gap() == model.skip_gap()
      :skip_to(pick) => {
        number = model.pick(pick)
        events = model.skip_to(number) catch reason {
          expect buffer.skip_to(number) fails Refusal(given) and given == reason
          continue
        }

        expect buffer.skip_to(number) == events
      }
      :make_room_for(pick, drawn_limit) => {
        number = model.pick(pick)
        limit = model.limit(drawn_limit)
        events = model.make_room_for(number, limit) catch _ {
          expect buffer.make_room_for(number, limit) fails LimitTooLarge {}
          continue
        }

        expect buffer.make_room_for(number, limit) == events
      }
      :flush => expect buffer.flush() == model.flush()
      :restart(pick) => {
        first = model.pick(pick)
        if model.find(first) is some(position) {
          expect buffer.restart(first) == model.flush()
          model.position = position
        } else {
          expect buffer.restart(first) fails :first_outside_counter
        }
      }
    }

    expect buffer.next == model.number(model.position)
    expect buffer.size == model.items.size
    expect buffer.missing() == model.missing()
  }
}
