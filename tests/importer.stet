// A user's program, which makes every call with several kinds of item. test/importer.sh releases it
// from outside the package. Generic code is only proved for the types that it's used with, so this
// is also what has `stet prove` check each of the buffer's claims for each of these kinds.
import resequencer { Counter, Event, Resequencer, Schedule }

// README.md says that code under this line can call the buffer.
must only panic explicitly

unique type Ticket { seat: Int }

fn describe<T>(events: [Event<T>]) -> Text {
  words = events.map(event => match event {
    :released(number, _) => "got {number}"
    :skipped(span) => "lost {span}"
  })

  words.join(", ")
}

// T has no traits, so this stops compiling if any call asks something of its items.
fn make_every_call<T>(kind: Str, make_item: fn() -> T) {
  var buffer = Resequencer<T>.new(first: 254, counter: Counter.of_bits(8), window: 8)
  for number in [u64(254), 0, 2, 4] { buffer.insert(number, make_item()) }
  Console.print("{kind}: missing {buffer.missing()}")
  if buffer.refusal(0) is some(reason) { Console.print("{reason}") }
  if buffer.pop() is some((number, _)) { Console.print("got {number}") }
  Console.print(describe(buffer.skip_gap()))
  Console.print(describe(buffer.skip_to(2)))
  Console.print(describe(buffer.make_room_for(10, limit: 16)))
  Console.print(describe(buffer.flush()))
  buffer.insert(7, make_item())
  buffer.set_window(2) catch reason { Console.print("{reason}") }
  buffer.set_window(3)
  Console.print(describe(buffer.restart(100)))

  schedule = Schedule.new(wait: 0, interval: 3, tries: 2, deadline: 5)
  buffer =
    Resequencer<T>.with_schedule(first: 254, counter: Counter.of_bits(8), window: 8, schedule)
  for number in [u64(255), 2] { buffer.insert(number, make_item()) }
  Console.print("ask for {buffer.check(now: 10, budget: 2).requests}")
  if buffer.next_check() is some(time) { Console.print("due at {time}") }
  Console.print(describe(buffer.check(now: 15, budget: 2).events))
}

// A claim of the user's own, which their release has to prove from the package's claims.
fn swapped_pair(take first: Ticket, take second: Ticket) -> Ticket? {
  claim succeeds and identical(result, some(old first))

  var buffer = Resequencer<Ticket>.new(first: 255, counter: Counter { highest: 255 }, window: 2)
  buffer.insert(0, second)
  buffer.insert(255, first)
  (_, ticket) = buffer.pop() else return none
  ticket
}

fn borrowed_word() -> Str { "word" }

fn no_reading() -> Int? { none }

fn main() {
  make_every_call("Int", () => 7)
  make_every_call("Text", () => "word".repeat(10))
  make_every_call("borrowed", borrowed_word)
  make_every_call("optional", no_reading)
  make_every_call("uncopyable", () => Ticket { seat: 12 })
  if swapped_pair(Ticket { seat: 1 }, Ticket { seat: 2 }) is some(ticket) {
    Console.print("seat {ticket.seat}")
  }
}
