# Notes

## Open questions about the spec
- **Where does "beyond the window" end and "late" begin?** On a counter that wraps, every number is
  both ahead and behind. A number that is less than half a cycle ahead of the next expected one
  counts as ahead. Any other is late, including one that is exactly half a cycle away.
  So a receiver that relies on `make_room_for` can be outrun. With 16 bits and a window of 32,767,
  losing just 0 and 32,767 has the next 32,768 items refused as late, and then item 65,536 comes out
  before item 1. The alternative is to count half a cycle from the furthest item that's held. That
  survives any shorter run of losses, but takes up to a window off the delay that's tolerated.
- **Is a second copy of a released item a duplicate, or late?** It's late. The buffer keeps no
  history, so `duplicate` means that the first copy is still held.
- **How long may an item be delayed?** The spec says less than a whole cycle. The exact bound is a
  little tighter, since the window reaches ahead: an old item is refused while it's at most
  `range - window` numbers behind the next expected one. `make_room_for` has to choose between ahead
  and behind, so it tolerates only half a cycle. The alternative is a limit, set by the caller, on
  how far it may jump.
- **Does "any type" include a `must finish` type?** Not today, since `insert` drops an item that it
  refuses. The alternative is to hand that item back, which changes every caller.
- **Should a reset be the buffer's job?** It sees only numbers, so callers keep streams apart. The
  alternative is a stream's label on every `insert`, with a new reason to refuse.
- **Are these costs acceptable for a very large window?** One early item takes a slot for each
  number before it, and `missing` looks at each slot up to the last gap. The alternative is to store
  only the items and the gaps, in a tree, which makes every `insert` slower.

## Rules that must always hold
1. My items come out in order, each at most once and under the number that I gave it, even when the
   counter wraps, as long as I keep to README.md's bounds.
2. Every number that the buffer moves past is either released or reported as skipped, exactly once.
3. An item that was accepted is never lost, and a number is skipped only when I say so.
4. A duplicate, a late item or one beyond the window is refused with the right reason, and changes
   nothing. Every other item is accepted.
5. The list of gaps has every number that is holding up an item, and no others.
6. The buffer never keeps more slots than its window, whatever arrives, and its memory doesn't grow
   with the length of a stream.
7. My program can import the package and be released, whatever type of item it uses, short of a
   `must finish` one.

## Other rules
- A refused `skip_to` or `restart` changes nothing.
- `skip_to(next)`, and `flush` on an empty buffer, do nothing and return no events.
- After a `flush`, the stream can carry on from `next`. Stragglers from before it are late.
- `restart` keeps the counter and the window, and doesn't report the numbers between the two streams.
- `make_room_for` ignores a number that is late or outside the counter. `insert` then gives the reason.
- A counter needs at least three numbers, since no window fits a smaller one.
- A counter whose `lowest` is above its `highest`, or a count of bits outside 1 to 64, is the caller's
  bug, and panics.
