# Reviews

## 2027-01-06, at 3fc9d10
**No bug found.**

### What was tried
The callers were separate programs that import the package, and aren't committed.
- Two million random calls agreed exactly with a new model. They had counters of 3 to 2^64 numbers,
  the edges of the window, the limit and time, tied times, small budgets, copies of a running
  buffer, and frequent changes of window, with and without a schedule.
- A program that makes every call with 21 more types of item was released, and gave the right
  events. They included NaN, an empty record, an array, a Map, a borrowing record and another buffer.
  A caller's own claim about a buffer of floats was proved.
- A caller can't write the window or the counter, or build a schedule with an interval of 0.
- Memory kept to README.md's figures while timers came and went, and after shrinking, growing and
  shrinking again. Eight million changes of a full window of a million took 0.5 s.

### For the owner to decide
Each of these follows from what README.md or NOTES.md says, but could hurt a user. Buffers start at 0.
1. **A sender that's a whole cycle ahead puts items out of order, with no warning.** With 8 bits and
   a window of 8, lose item 0 and insert 1 to 256, never giving up. After refusing 8 to 255, the
   buffer releases 256, and then 1 to 7. An outage past `make_room_for`'s limit ends the same way.
   "What you have to keep to" bounds the lead only for callers who make room. For the others, the
   bound is only under "What's proved".
2. **A larger window can let an old item replace a new one.** With 8 bits and a window of 4, release
   0 to 199. A copy of 10 is refused, but is accepted after `set_window(100)`. It comes out again in
   the turn of item 266, which is then refused as late.
3. **A smaller window takes back what `refusal` said.** With a window of 6, `refusal(5)` is none.
   After `set_window(2)`, inserting 5 fails and drops the item. The batch demo asks before it starts
   a job and panics on a refusal, so a user who adds `set_window` to it has to wait for room again
   before each insert. README.md doesn't warn of this.
4. **On a lossy link, just retrying a smaller window may never succeed** (NOTES.md's open question).
   With a window of 64, every 20th item lost and room made for each arrival, `set_window(8)` failed
   all 9,405 times. Setting `needed` after each failure, as README.md offers, got there after three.
5. **A check after each arrival is slow while many numbers are missing.** Filling one gap of 30,000,
   with `check` and `next_check` after each item, took 2.4 s. One of 100,000 took 34 s.
6. **One stray number can fill memory under a huge window.** With the ticket's window of
   2,000,000,000, one Int numbered 10,000,000 took 146 MB, or 743 MB with a schedule.
7. **After `restart`, an old stream's straggler displaces the new item.** Insert the old 1 and then
   the new 1: the new one is refused as a duplicate, and the old one comes out.
8. **A lost tail is never asked for or reported.** If only item 0 arrives, `check` and `flush` return
   nothing, however long you wait.
9. **The voice demo stays silent after an outage of just over a minute.** After 3,100 losses in a
   row, it dropped all of the next 3,000 packets.
