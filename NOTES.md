# Notes

## Open questions about the spec
None.

## Rules that must always hold
1. My items come out in order, each at most once and under the number that I gave it, even when the
   counter wraps, as long as I keep to README.md's bounds.
2. Every number that the buffer moves past is either released or reported as skipped, exactly once.
3. An item that was accepted is never lost, and a number is skipped only when I say so: by a call
   that gives up, or by a check, which skips exactly the missing numbers whose deadline has come.
4. A duplicate, a late item or one beyond the window in force is refused with the right reason, and
   changes nothing. Every other item is accepted.
5. The list of gaps has every number that is holding up an item, and no others.
6. The buffer never keeps more slots than the window in force, however large an earlier one was. Its
   memory is bounded by that window, and doesn't grow with the length of a stream, even if it has a
   schedule and I never check.
7. My program can import the package and be released, whatever type of item it uses, short of a
   `must finish` one.
8. Making room never moves past more numbers than my limit. An old item that's at most
   `range - window - limit` behind `next`, by the window in force when it arrives, never moves the
   buffer and is never accepted. If I make room for every arrival with one limit, and keep to
   README.md's bounds on delay and on the sender's lead, then with any valid window no item is
   refused unless the buffer holds it or has really moved past it.
9. A number is asked for only while it's missing, never before it's due, and at most as often as my
   tries. One that's due is left out only if the whole budget went to numbers that have been due
   longer, or as long and come earlier.
10. A change of window that fails gives a reason, and leaves the buffer as it was. A valid window
    that would leave out a held item fails with `WindowInUse`, which gives the smallest that
    would do.
11. The time that a check takes doesn't depend on the missing numbers that it leaves alone, beyond a
    logarithmic factor. Nor does asking when to check.

## Other rules
- To `insert`, `refusal` and `skip_to`, a number that's half a cycle or more ahead of `next` is late.
  So a straggler that's more than half a cycle behind is refused as beyond the window.
- A copy of a released item is late, like any other straggler, since the buffer keeps no history.
  `:duplicate` means that the first copy is still held.
- A refused `skip_to` or `restart` changes nothing.
- `skip_to(next)`, and `flush` on an empty buffer, do nothing and return no events.
- After a `flush`, the stream can carry on from `next`. Stragglers from before it are late.
- `make_room_for` ignores a number that is outside the counter, but a limit that's too large fails
  even then.
- On a buffer that has no schedule, nothing is ever due.
- A check's budget doesn't limit how many numbers it skips.
- A counter needs at least three numbers, since no window fits a smaller one.
- After an outage that's past its limit, the voice demo drops packets until the sender resets or the
  counter comes round.
- The voice demo asks for a number when it's first missed and once more three ticks later, for at
  most 8 numbers at a time. Its time counts every tick, even a silent one, and goes on across a reset.
- When the voice demo accepts a packet that's then the only one held, the next four ticks play and
  silence nothing, though each still ends with a check. Only ticks wait for this delay.
