# Reviews

## 2027-01-06, at 3fc9d10
**No bug found.**

### What was tried
The callers were separate programs that import the package, and aren't committed.
- Two million random calls agreed exactly with a new model. They had counters of 3 to 2^64 numbers,
  the edges of the window, the limit and time, tied times, small budgets, copies of a running
  buffer, and frequent changes of window, with and without a schedule.
- A program that makes every call with 21 more types of item was released, and gave the right
  events. They included NaN, an empty record, an array, a Map, a borrowing record and another buffer.
  A caller's own claim about a buffer of floats was proved.
- A caller can't write the window or the counter, or build a schedule with an interval of 0.
- Memory kept to README.md's figures while timers came and went, and after shrinking, growing and
  shrinking again. Eight million changes of a full window of a million took 0.5 s.

### For the owner to decide
Each of these follows from what README.md or NOTES.md says, but could hurt a user. Buffers start at 0.
1. **A sender that's a whole cycle ahead puts items out of order, with no warning.** With 8 bits and
   a window of 8, lose item 0 and insert 1 to 256, never giving up. After refusing 8 to 255, the
   buffer releases 256, and then 1 to 7. An outage past `make_room_for`'s limit ends the same way.
   "What you have to keep to" bounds the lead only for callers who make room. For the others, the
   bound is only under "What's proved".
2. **A larger window can let an old item replace a new one.** With 8 bits and a window of 4, release
   0 to 199. A copy of 10 is refused, but is accepted after `set_window(100)`. It comes out again in
   the turn of item 266, which is then refused as late.
3. **A smaller window takes back what `refusal` said.** With a window of 6, `refusal(5)` is none.
   After `set_window(2)`, inserting 5 fails and drops the item. The batch demo asks before it starts
   a job and panics on a refusal, so a user who adds `set_window` to it has to wait for room again
   before each insert. README.md doesn't warn of this.
4. **On a lossy link, just retrying a smaller window may never succeed** (NOTES.md's open question).
   With a window of 64, every 20th item lost and room made for each arrival, `set_window(8)` failed
   all 9,405 times. Setting `needed` after each failure, as README.md offers, got there after three.
5. **A check after each arrival is slow while many numbers are missing.** Filling one gap of 30,000,
   with `check` and `next_check` after each item, took 2.4 s. One of 100,000 took 34 s.
6. **One stray number can fill memory under a huge window.** With the ticket's window of
   2,000,000,000, one Int numbered 10,000,000 took 146 MB, or 743 MB with a schedule.
7. **After `restart`, an old stream's straggler displaces the new item.** Insert the old 1 and then
   the new 1: the new one is refused as a duplicate, and the old one comes out.
8. **A lost tail is never asked for or reported.** If only item 0 arrives, `check` and `flush` return
   nothing, however long you wait.
9. **The voice demo stays silent after an outage of just over a minute.** After 3,100 losses in a
   row, it dropped all of the next 3,000 packets.

## 2027-01-06, again, at cd9ed62
**No bug found.** This looked where the review above didn't.

### What was tried
- Other targets. A library that imports the package was built for Python, JavaScript and Wasm. Each
  agreed exactly with a new model on 500,000 random calls, with numbers and times around 2^31, 2^32,
  2^53, 2^63 and 2^64. A million arrivals with checks took about 2 s in JavaScript and in Wasm.
- Items that need cleaning up. Each of 200,000 was cleaned up exactly once, whether it was released,
  refused or left in the buffer. A borrowed item can't outlive its owner.
- Shipping. `stet release`, `stet publish` to a scratch folder, and an importer's `stet prove deps`
  pass. An importer with its own claim about `check` was released with 12 types of item, including a
  tree, a stored function and a 1,500-byte packet. `stet add` leaves out proofs/, but none was needed.
- The demos. On calls with jitter, loss, copies and an outage, the voice demo played each frame under
  its own number, and played or silenced each number once, in order. The batch demo kept its order
  with 0 to 2,000 jobs, including ones that tie and ones that get quicker.

### For the owner to decide
These go on from the list above. Each follows from the documented rules, but could hurt a user.
Buffers start at 0, and a schedule has wait 10, interval 30, 2 tries and deadline 100 unless it says.

10. **One long gap stalls README.md's timer loop.** Insert one item far ahead, and check whenever
    `next_check` says, with the example's budget of 32. Getting to the deadline took 0.7 s for a gap
    of 30,000, 10 s for 100,000, and 89 s for 300,000. Unlike 5, this needs just one arrival.
11. **A tight budget can spend every request on the same numbers.** With wait 0, interval 10 and 10
    tries, insert 8, and check every 10 with a budget of 4. Numbers 0-3 are asked for ten times, and
    4-7 are skipped without ever being asked for. README.md suggests pacing the timer like this, and
    its advice on the deadline is met.
12. **The voice demo gives a late or resent frame almost no time.** With a tick after each packet,
    no loss and each pair of packets swapped, 500 of 1,000 frames were silent. With every 20th lost,
    and resent one tick after the request, all 50 resends came too late. Callers may copy this demo.
13. **One wrong time disables the schedule.** After a check at 1,800,000,000,000, as when
    milliseconds are passed for seconds, one at 1,800,000,001 fails, even after `restart`. Only a new
    buffer recovers. README.md doesn't say to use a clock that never goes back.
14. **One stray within the limit silences the voice demo for a minute.** A packet about 3,000 ahead
    made it drop 2,991 good ones. README.md says that a corrupt number can skip that many, but gives
    no way back, and its advice for an outage covers only a sender that's ahead.
15. **The advice for an outage under-reports one of more than a cycle.** With 8 bits, a window of 8
    and item 1 held, item 300 arrives as 44. `skip_to(44)` succeeds and reports 43 skipped numbers,
    though 299 were lost. README.md warns of unreported numbers only for `restart`.
16. **A late timer gives up without asking.** Insert 2, and check at 0 and then at 100. Numbers 0-1
    are skipped, and were never asked for.
17. **The smallest storage is four slots.** With a window of 1, an item of 100 KB that's stored inline
    takes 400 KB, which stays after it's popped. README.md says about three times, at the peak.
