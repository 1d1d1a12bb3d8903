expect Counter.of_bits(1) == Counter { highest: 1 }
expect Counter.of_bits(16) == Counter { highest: 65_535 }
expect Counter.of_bits(64) == Counter { highest: u64.max_value() }

test "the largest window is just under half the range" {
  expect Counter.of_bits(16).max_window() == 32_767
  expect Counter { lowest: 1, highest: 255 }.max_window() == 127
  expect Counter.of_bits(1).max_window() == 0
}

test "small counters agree with counting one step at a time" {
  lowest = u64(each(0..3))
  counter = Counter { lowest, highest: lowest + u64(each(0..7)) }
  for start in counter.lowest..=counter.highest {
    var number = start
    for steps in 0..=counter.highest - counter.lowest {
      expect counter.after(start, steps) == number
      expect counter.distance(start, number) == steps
      number = if number == counter.highest { counter.lowest } else { number + 1 }
    }
  }
}

test "a 64-bit counter wraps without overflow" {
  counter = Counter.of_bits(64)
  top = u64.max_value()
  expect counter.after(top, 1) == 0 and counter.after(top, top) == top - 1
  expect counter.distance(top, 0) == 1 and counter.distance(1, 0) == top
}
