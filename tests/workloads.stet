// Work for test/costs.sh to measure. Each function takes the size that the script varies.
import resequencer { Counter, Resequencer }

// A stream of `count` items that own memory, which makes every call and meets every refusal.
pub fn long_stream(count: Size) {
  var buffer = Resequencer<Text>.new(0, Counter.of_bits(8), 64)
  for _ in 0..count / 100 {
    start = buffer.next
    for offset in reverse 0..100 {
      if offset % 7 == 3 { continue }
      number = if offset == 99 { 256 } else { buffer.counter.after(start, u64(offset)) }
      for _ in 0..2 {
        buffer.insert(number, "sound".repeat(20)) catch _ {}
      }
    }

    while buffer.pop() is not none {}
    buffer.insert(start, "late".repeat(20)) catch _ {}
    _ = buffer.missing()
    _ = buffer.skip_gap()
    _ = buffer.skip_to(buffer.counter.after(start, 20))
    _ = buffer.make_room_for(buffer.counter.after(start, 100))
    _ = if start == 0 { buffer.restart(64) } else { buffer.flush() }
  }
}

// A stream of `count` items that never lets the buffer run empty.
pub fn never_empty(count: Size) {
  var buffer = Resequencer<Text>.new(0, Counter.of_bits(16), 64)
  for position in 0..count {
    buffer.insert(u64(position % 65_536), "sound".repeat(20))
    if position >= 63 { _ = buffer.pop() }
  }
}

// Uses every slot of a window, for several turns of it.
pub fn full_window(window: Size) {
  var buffer = Resequencer<Int>.new(0, Counter.of_bits(32), window)
  for position in 0..4 * window {
    if position >= window { _ = buffer.pop() }
    buffer.insert(u64(position), position)
  }
}

// Holds only a few items, whatever the window would allow.
pub fn nearly_idle(window: Size) {
  var buffer = Resequencer<Int>.new(0, Counter.of_bits(32), window)
  for position in reverse 0..10 { buffer.insert(u64(position), position) }
}
