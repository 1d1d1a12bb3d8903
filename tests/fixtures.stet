// The settings that the tests share. This isn't a .tests file, since the tests of cost are
// programs.
import resequencer { Counter, Resequencer, Schedule }

pub fn usual_schedule(deadline: u64? = 100) -> Schedule {
  Schedule.new(wait: 10, interval: 30, tries: 2, deadline)
}

// A buffer for 8 bits that holds these numbers as its items.
pub fn holding(
  numbers: [u64],
  first: u64 = 0,
  window: Size = 16,
  schedule: Schedule? = usual_schedule(),
) -> Resequencer<u64> {
  var buffer = match schedule {
    some(given) => Resequencer<u64>.with_schedule(first, Counter.of_bits(8), window, given)
    none => Resequencer<u64>.new(first, Counter.of_bits(8), window)
  }

  for number in numbers { buffer.insert(number, number) }
  buffer
}
