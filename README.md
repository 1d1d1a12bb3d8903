# resequencer
This package puts numbered items back in order. You insert items of any type as they arrive, and
they come out in sequence, even when the sender's counter wraps. Use it to reorder a network's
packets, or to write the results of parallel workers in input order.

The buffer holds early arrivals, lists the gaps, and gives up on one only when you say so. It reports
every number that it skips. With a schedule, it also tells you when to ask for a resend, and gives up
at your deadline.

## Putting items in order
Add the package to a program with `stet add PATH/TO/THIS/FOLDER local/resequencer`. Insert each item
as it arrives, pop all those that are ready, and flush the buffer when the stream ends.

```stet
import local/resequencer { Counter, Resequencer }

fn main() {
  var buffer = Resequencer<Text>.new(first: 65_534, counter: Counter.of_bits(16), window: 64)
  arrivals: List<(u64, Text)> = [(65_535, "b"), (65_534, "a"), (65_534, "a"), (2, "e")]
  for (number, item) in arrivals {
    buffer.insert(number, item) catch reason { Console.print("refused {number}: {reason}") }
    while buffer.pop() is some((_, ready)) { Console.print(ready) }
  }

  Console.print("missing {buffer.missing()}")
  for event in buffer.flush() {
    match event {
      :released(_, item) => Console.print(item)
      :skipped(span) => Console.print("lost {span}")
    }
  }
}
```
```text
a
b
refused 65534: the buffer has moved past this number
missing [0-1]
lost 0-1
e
```

demo/voice.stet is a voice receiver that asks for resends, and plays four ticks behind so that they
can arrive in time. demo/batch.stet writes the results of parallel workers in input order.

## Calls
The rest of this page uses these words.

- The **counter** is the numbers that the sender uses. After its highest, it wraps to its lowest.
- The **range**, or `range` in a formula, is how many numbers the counter has, such as 65,536 for
  16 bits. A **cycle** is one pass through all of them.
- **`next`** is the number that the buffer will release or skip next.
- The **window** is how many numbers the buffer accepts, starting with `next`.
- A number is **missing** if the buffer is waiting for it and holds a later item. A **gap** is a run
  of missing numbers.

| Call | What it does |
|-|-|
| `Resequencer<T>.new(first, counter, window)` | Makes a buffer. It fails unless `first` is one of the counter's numbers, and the window is at least 1 and smaller than half the range. |
| `insert(number, item)` | Holds an item. It fails with `:duplicate`, `:late`, `:beyond_window` or `:outside_counter`, and then changes nothing. |
| `refusal(number)` | Says why `insert` would fail, if it would. Ask first if you can't copy the item, since a refused one is dropped. The answer reserves nothing. |
| `pop()` | Releases the next number and its item, or returns none if it hasn't arrived. |
| `missing()` | Lists the gaps before the furthest item that is held. |
| `set_window(window)` | Changes the window at once, without moving the buffer. It fails as `new` would for that window, or with `WindowInUse` if an item is held beyond it, and then changes nothing. |
| `next`, `size`, `window` | The number that's expected next, how many items are held, and the window in force. |

An item may own its data or borrow it, and needn't be copyable. It can't be of a `must finish` type,
since the buffer drops an item that it refuses.

A counter is `Counter.of_bits(n)` for 1 to 64 bits, or any range, such as
`Counter { lowest: 1, highest: 255 }`. If your numbers never wrap, use 64 bits.

### Giving up
Five calls give up on missing numbers. Each returns a list of `:released(number, item)` and
`:skipped(span)` events, which covers every number that it moved past, in order.

| Call | How far it moves |
|-|-|
| `skip_gap()` | To the end of the first gap, if there is one. |
| `skip_to(number)` | To `number`, which may be beyond the window. It fails if that's late or outside the counter. |
| `make_room_for(number, limit)` | Just far enough to make `number` the last of the window, if that's a move of 1 to `limit` numbers, even where `insert` calls it late. Otherwise it doesn't move at all. It fails with `LimitTooLarge` unless `limit`, which may be 0, is smaller than half the range. |
| `flush()` | Past the last item that is held. If you know where the stream ends, `skip_to` the number after that, which also reports a lost tail. |
| `restart(first)` | It flushes, and then expects a new stream that starts at `first`, with the same counter and window. |

A `Span` is the numbers `first..=last`. It never wraps, so a gap across the wrap is two spans.

### Changing the window
After `set_window`, inserting, `refusal` and making room all go by the new window, and a `restart`
keeps it. Any schedule carries on, with the last check's time and each number's clock and tries.

**A smaller window has to reach the furthest item that is held,** since the buffer never drops one.
Otherwise the call fails with `WindowInUse`, whose `needed` is the smallest window that would do.
You can set that now, and try again as items are released. Or give up on the first `needed - window`
numbers with `skip_to`, and then the change succeeds.

**Being told that an item would fit reserves nothing.** The buffer only knows of the items that it
holds, so a smaller window, even `needed`, can leave out one that's on its way. That item is then
refused and dropped. To narrow the window of a batch job without losing a result:

1. Keep count of how many numbers there are from `next` to the furthest job that you've started,
   including both. Call that `promised`. It goes down by one with each item that you pop.
2. Once you want a smaller window, start a job only if it's less than `wanted` ahead of `next`.
   Don't go by `refusal`, since the window in force is still wider. If tasks share the buffer, make
   that test and update `promised` in one step.
3. Call `set_window(max(wanted, promised))` at once, and again after you pop. That never fails
   with `WindowInUse`, and the window comes down to `wanted` as the jobs finish. Don't skip to get
   there sooner, since the results of the jobs that you skip are refused as late.

`Batch` in tests/narrowing.tests takes these steps.

## Asking for resends
Give the buffer a schedule, and call `check` after each arrival and on a timer. It keeps the timers
for you, but reads no clock, so times are any `u64` in your own unit.

```stet
import local/resequencer { Counter, Resequencer, Schedule }

fn check(edit buffer: Resequencer<Text>, now: u64) {
  checked = buffer.check(now, budget: 32)
  for event in checked.events {
    match event {
      :released(_, item) => Console.print("{now}: {item}")
      :skipped(span) => Console.print("{now}: lost {span}")
    }
  }

  while buffer.pop() is some((_, ready)) { Console.print("{now}: {ready}") }
  for span in checked.requests { Console.print("{now}: please resend {span}") }
}

fn main() {
  schedule = Schedule.new(wait: 10, interval: 30, tries: 2, deadline: 100)
  var buffer = Resequencer<Text>.with_schedule(first: 0, Counter.of_bits(16), window: 64, schedule)
  arrivals: List<(u64, u64, Text)> = [(0, 0, "a"), (5, 3, "d"), (35, 1, "b"), (200, 4, "e")]
  for (now, number, item) in arrivals {
    // This stands in for a timer, which you'd set to `next_check()` after each check.
    while buffer.next_check() is some(due) and due < now { check(edit buffer, due) }
    buffer.insert(number, item) catch reason { Console.print("refused {number}: {reason}") }
    check(edit buffer, now)
  }
}
```
```text
0: a
15: please resend 1-2
35: b
45: please resend 2
105: lost 2
105: d
200: e
```

**A loss goes unnoticed until a later item arrives.** Only numbers in the list of gaps have timers,
so if the last items before a pause or the end of a stream are lost, nothing is asked for and no
deadline comes. If those matter, have the sender follow them with another numbered item, such as a
heartbeat or an end mark, and repeat that until you acknowledge it.

| Call | What it does |
|-|-|
| `Schedule.new(wait, interval, tries, deadline)` | Makes a schedule. It fails with `ZeroInterval` if the interval is 0. The others may be 0, and a deadline of `none` means never. |
| `Resequencer<T>.with_schedule(first, counter, window, schedule)` | Makes a buffer as `new` does. Every other call works on it, and gives the same answers. |
| `check(now, budget)` | Takes the steps below, and returns their `events` and `requests`. It fails with `:time_went_back` if `now` is before the last check's time, or with `:no_schedule` if the buffer has none, and then changes nothing. |
| `next_check()` | The earliest time at which a request or a deadline is due, or none. If that's past, or a missing number has no clock yet, it's the last check's time, or 0 before any. |

1. Each missing number that has no clock gets one, starting now.
2. The buffer moves just past the furthest missing number whose deadline has come, counted from its
   start. Items after that are left for you to pop.
3. It asks for the numbers that are due, up to `budget` of them. A number is due `wait` after its
   start, and then `interval` after it was last asked for, until it's out of tries. If more are due
   than that, it takes those that have been due longest, and breaks ties in sequence order. Those
   that are left over stay due and use no try. Requests are spans, in sequence order.

**A check that comes at or after a number's deadline skips it without asking,** even if it has never
been asked for. So keep your timer to what `next_check` says.

A number's timer ends when it arrives or is passed, by any call. A `restart` keeps the schedule and
the last check's time. A time past 2^64 - 1 never comes.

### Choosing the settings
- **wait:** a little longer than your link usually delays an item behind a later one. Any shorter,
  and you ask for items that are on their way. If it never reorders, use 0.
- **interval:** a little longer than a round trip, so that an answer can arrive before you ask
  again.
- **tries:** more for a worse link. If a fraction `p` of tries go unanswered, about `p` to the power
  of `tries` of your losses are never made good. With 0, you only get the deadline.
- **deadline:** the longest that a gap may hold up the items behind it. To give every try time for
  its answer, make it at least `wait + tries * interval`. With `none`, a number that's out of tries
  holds them up until you skip it.
- **budget:** as many numbers as the sender can resend at once. While some are left over,
  `next_check` says that a check is due already, so pace your timer if the budget is meant to limit
  a rate. With a budget of 0, a loop like the one above would never end. Numbers take turns, but one
  whose turn hasn't come by its deadline is still skipped.

Choose a window that holds all that arrives within the deadline. A resent item has to keep to the
bound on delay below, like any other.

## What you have to keep to
- **Bound the delay.** An item that is more than `range - window` numbers behind `next` can be
  mistaken for a new one. If you pass arrivals to `make_room_for`, the bound is
  `range - window - limit`, and one item that breaks it can make the buffer skip up to `limit`
  numbers that haven't been sent. Both bounds go by the window in force when an item arrives, so a
  larger window shortens them even for items that are already on their way.
- **Bound the sender's lead.** If you rely on `make_room_for` to keep up, nothing may arrive more
  than `limit` after the furthest arrival so far. At first, that's the number before `first`. If you
  don't make room, each arrival must still be less than a whole cycle ahead of `next`. Otherwise it
  can take the place of a missing item with the same number, and come out too early.
- **Keep streams apart.** After `restart`, the buffer can't tell an old stream's stragglers from the
  new one's items. Have the sender label its streams, and drop the others, as the voice demo does.
- **Use a clock that never goes back,** if you have a schedule. After one check with a time that's
  too large, every earlier time fails, even after `restart`. It takes a new buffer to recover.

### Choosing a limit
A number alone can't say whether it's ahead or behind, so the limit decides: whatever you add to the
lead comes off the delay. Make it larger than the longest run of items that may be lost or overtaken
on your link, and check that `range - window - limit` still covers your longest delay. If it
doesn't, you need a smaller window or a wider counter. Go no higher than you need, since one corrupt
number can skip that many. With a limit of 0, the buffer never makes room.

The voice demo has 16 bits, a window of 8 and a limit of 3,000. So it survives 2,999 losses in a
row, which is a minute of 20 ms frames, and a straggler that's 62,528 behind.

### After a longer outage
Once the sender is out of the limit's reach, `make_room_for` does nothing, and `insert` refuses each
arrival as `:beyond_window` or `:late`. Left alone, that lasts until the counter comes round, and
then the new cycle's items come out of order with those that are held. So it's up to you to move on:

1. Make sure that the sender has really moved, since a straggler is refused in just the same way. Go
   by a timestamp, a message from the sender, or a run of refused arrivals with consecutive numbers
   that's longer than stragglers could explain.
2. Call `skip_to(number)` with the latest arrival's number. It releases what's held, and reports the
   rest as skipped. After an outage of more than a cycle it reports too few numbers, since the
   buffer can't tell how often the counter has come round.
3. If that fails with `:late`, the sender is half a cycle or more ahead. Call `restart(number)`,
   which releases what's held but doesn't report the numbers after it.
4. Insert that arrival, and carry on. Items from before the outage still have to keep to the bound
   on delay, counted from the new `next`.

## Costs
The buffer keeps one slot for each number from `next` to the furthest item that is held, so at most
`window` of them. Storage doubles as it's needed, and is then reused. At its peak, while it grows,
it takes about three times the bytes of those slots. Choose a window that fits in memory, since one
early item can take all of it. The lists that calls return are extra, and flushing a full window of
Ints can double the peak.

Once there's any storage, it's at least four slots, even with a window of 1. That matters if your
items are large. It only goes below four when a smaller window frees the spare storage.

A larger window takes no memory until items need it. A smaller one frees the spare storage if the
buffer has grown to more than one and a half times that many slots. That moves the slots and timers
that remain, but seldom enough that `set_window` takes amortized constant time.

`missing` looks at each slot up to the end of the last gap, so with a large window, call it on a
timer and not for each arrival. The other calls take amortized constant time for each item or slot
that they add or pass. On our machine, an item in order took about 6 ns to insert and pop, and a
reordered one 20 to 30 ns.

A schedule adds a timer for each missing number, so there are never more than `window`. Each takes
up to 360 bytes at the peak. Adding or ending one takes amortized time in the logarithm of how many
there are, and a check takes that much for each number that it starts, passes or asks for. It takes
none for the other missing numbers, or for items that stay held. `next_check` takes constant time.
On our machine, it took about 2 s to ask twice for each of a million numbers and give up on them.
A buffer without a schedule allocates nothing for this, and carries only one empty pointer.

## What you can rely on
The buffer never loses an item that it has accepted, and reports each number that it moves past
exactly once, as released or skipped. It refuses an item only for the reason that it gives, and then
changes nothing. With a schedule, it asks only for numbers that are missing and due, keeps to your
budget and tries, and skips a number in a check only once its deadline has come. No call on the
buffer hangs, or panics while memory lasts. All of that is proved for each call.

If you follow "What you have to keep to", a whole stream comes out in the sender's order, with each
item at most once, however often the counter wraps. That's proved for a buffer without a schedule,
and only tested for one that has a schedule. The times and bytes under "Costs", the advice on this
page and the demos aren't proved. The next three sections give the details.

### What's proved
**Each call** keeps these rules, for any counter, window and state of the buffer:
- Every number that a call moves past is reported once, in order. It's released with its own item
  if one was held, and is skipped otherwise. The items after it stay as they were. `restart`
  doesn't report the numbers between two streams.
- Each call moves exactly as far as the tables above say. Only `skip_gap`, `skip_to`,
  `make_room_for`, `flush`, `restart` and `check` can skip.
- `make_room_for` never moves past more than `limit` numbers. A number that's 1 to
  `range - window - limit` behind `next` doesn't move the buffer, and is still refused afterward.
- `new` and `restart` fail exactly when a setting is invalid, and give a reason that applies.
  `make_room_for` fails exactly when its limit is too large, and then changes nothing.
- `set_window` fails exactly when the window is invalid or an item is held beyond it, and then
  changes nothing. A success sets the window, and leaves `next`, the items and the gaps as they
  were.
- `set_window` gives `new`'s reason for an invalid window. For a valid one that would leave out a
  held item, it gives `WindowInUse`, with the smallest window that would do.
- An item is accepted exactly when its number is in the window and isn't held already. Otherwise
  the reason is the right one, and nothing changes.
- `missing` lists exactly the numbers that are absent before the furthest item, in order, once each.
- In the list that one call returns, a gap is split nowhere but at the wrap.
- The buffer never has more slots than its window. The bytes that it takes are only tested.
- `new`, `refusal` and `pop` never allocate. That's checked in this package's build, but not in
  yours.
- Every call on it ends, and none panics while memory lasts.

**With a schedule,** all of that holds too, and:
- `Schedule.new` and `with_schedule` fail exactly when a setting is invalid. Which reason
  `with_schedule` gives is only tested.
- `check` fails exactly when there's no schedule or time went back, says which, and then changes
  nothing.
- Each missing number has a timer and no other has, so there are never more timers than the window.
  Every call but `check` keeps the schedule, the time and the timers of numbers that stay missing. A
  number that has just gone missing starts afresh.
- A check skips exactly the missing numbers whose deadline has come, and stops just past the last.
- It asks only for numbers that are still missing and are due, once each, in order, and in as few
  spans as that order allows. It keeps to the budget, and leaves out one that's due only if the
  whole budget went to numbers that have been due longer, or as long and come earlier.
- Once a number has been left out, none that was asked for instead is asked for again ahead of it.
- Each request uses one try, nothing else does, and no number uses more than the schedule's.
- `next_check` is the first time, from the last check's on, at which a check would start a clock or
  find a request or a deadline due. It's none only if there's no such time.

**Whole streams** (proved.stet). These rules, and the two receivers' below, are proved for a buffer
without a schedule. Whole streams with one are only tested. They assume that the settings are valid,
that each stream ends with a `restart` or a last `flush`, and that nothing from one stream arrives
during another.

Items may be dropped, repeated or reordered, the counter may wrap, and the window may change. But
each arrival has to be less than a whole cycle ahead of `next`, and has to keep to the bound on
delay under "What you have to keep to". Then:
- An arrival is accepted exactly when the item itself, and not just its number, is in the window and
  wasn't accepted before.
- The items that were accepted come out in their own stream, once each and in the sender's order.
  Nothing else comes out.
- The buffer moves exactly as far as the tables say, and reports every other number as skipped.

**A receiver that passes every arrival to `make_room_for`** gets its items in order and at most once
each, if it keeps to the bounds on delay and on the sender's lead. Every item that arrives comes out
by the end of the stream, unless the buffer had really moved past it before it arrived. Between
arrivals, the receiver may pop, skip, flush and change the window.

**A live receiver** passes every arrival to `make_room_for`, and otherwise only pops. It never skips
past the furthest item that has arrived. It loses no arrival, unless one that's at least a window
later came first. That assumes the same two bounds, but with the delay counted from the number after
the furthest arrival, and not from `next`. It doesn't cover a receiver that changes its window, or
that skips as the voice demo does.

**Types of item.** Stet proves generic code for one type at a time. The claims about each call are
proved for Int, Text, Str, `Int?` and an uncopyable record (tests/importer.stet), and those about
streams for Int. `stet prove -v` shows them all, while `--list-claims` names just one for each
claim. For your own type, they're proved when a claim of yours relies on them. The buffer never
looks inside an item.

### What's checked at run time
Your build keeps the buffer's run-time checks, so code under `must not panic` can't call it, though
code under `must only panic explicitly` can. These mistakes of yours panic: a counter or a span that
ends before it starts, a span of all 2^64 numbers, a count of bits outside 1 to 64, a window that
isn't a `Size` (0 to 2^56), and giving a counter's `after` or `distance` a number outside its range,
or a whole cycle of steps.

### What's only tested
- A program that imports the package can be released, with each of the five types of item above, and
  the examples above print what they show (test/importer.sh).
- The most memory that's held is the same for a million items as for a thousand, and is within the
  peak given above (test/costs.sh). A new buffer takes none, and once it has grown, `insert` asks
  for no more.
- A larger window takes no more memory while it's unused, and a smaller one gives storage back.
- Each call's work grows as the section on costs says. The same script counts it at two sizes,
  and beside a backlog of timers in each state that they can be in.
- With a schedule, memory doesn't grow with the stream either, and a timer takes no more than is
  said above. A million arrivals, each with a check, take under 10 seconds, and so does filling or
  waiting out a gap of a million (test/large.stet).
- Whole streams with a schedule: over a lossy link, a receiver asks only for what it lacks, and gets
  every item that it accepted, in order.
- Neither bound on delay could be any looser, and nor could the bound on the sender's lead.
- The advice for a longer outage brings a stream back, and a batch job that follows the advice on
  narrowing loses no result, even with several workers.
- Tasks can share a buffer as the batch demo does. The voice demo keeps its streams apart, drops a
  stray that's past its limit, and plays a steady sender's frames that are up to four ticks late.

Tests also compare every call's exact answer with a plain model, and run streams of ten million
items. The times on our machine were only measured.
