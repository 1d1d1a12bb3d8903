// Arithmetic on sequence numbers that wrap around.

must not panic

// The numbers that a sender uses. After `highest`, it starts again at `lowest`.
pub data Counter { lowest: u64 = 0, highest: u64 } where lowest <= highest

// The counter that fills a field of this many bits, such as 16 for RTP.
pub fn Counter.of_bits(bits: Int) -> Counter {
  require 1 <= bits <= 64

  claim result.lowest == 0 and result.size() == 1 << bits

  Counter { highest: u64.max_value() >> (64 - bits) }
}

pub fn Counter.has(self, number: u64) -> Bool {
  claim result == (0 <= number - @lowest < @size())

  @lowest <= number <= @highest
}

// The largest count that is smaller than half the range. No window or limit on making room may be
// larger, and `insert` calls a number late if it's further ahead than this.
pub fn Counter.max_window(self) -> u64 {
  claim 2 * result < @size() <= 2 * (result + 1)

  (@highest - @lowest) / 2
}

// The number that comes `steps` after `number`, less than a cycle later.
pub fn Counter.after(self, number: u64, steps: u64) -> u64 {
  require @has(number), steps <= @highest - @lowest

  claim result == @number_after(number, steps)

  before_wrap = @highest - number
  if steps <= before_wrap { number + steps } else { @lowest + (steps - before_wrap - 1) }
}

// How many steps forward it takes to get from one number to another.
pub fn Counter.distance(self, from: u64, to: u64) -> u64 {
  require @has(from), @has(to)

  claim result < @size() and @number_after(from, result) == to

  if from <= to { to - from } else { (@highest - from) + (to - @lowest) + 1 }
}

// How many numbers there are in a cycle. It can be 2^64, so only claims use it.
pub spec fn Counter.size(self) -> Int { @highest - @lowest + 1 }

// What claims mean by counting on from a number, for up to one cycle.
pub spec fn Counter.number_after(self, number: Int, steps: Int) -> Int {
  if number + steps <= @highest { number + steps } else { number + steps - @size() }
}

// What claims mean by the distance from one number forward to another.
pub spec fn Counter.steps(self, from: Int, to: Int) -> Int {
  if from <= to { to - from } else { to - from + @size() }
}

// This number is inside the largest window that could start at `next`.
internal spec fn Counter.is_in_max_window(self, next: u64, number: u64) -> Bool {
  @has(number) and @steps(next, number) < @max_window()
}
