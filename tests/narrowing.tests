// A batch job that narrows its window as README.md advises. Each result is its job's index.
import resequencer { Counter, Resequencer, WindowInUse }

type Batch { buffer: Resequencer<Int>, wanted: Size, written: List<Int> = [] }

fn Batch.new(window: Size) -> Batch {
  Batch { buffer: Resequencer<Int>.new(0, Counter.of_bits(64), window), wanted: window }
}

fn Batch.try_to_start(edit self, index: Size) -> Bool { @buffer.refusal(u64(index)) is none }

fn Batch.want_window(edit self, window: Size) {
  @wanted = window
  @fit_window()
}

// Takes one result, and writes all those whose turn has come.
fn Batch.finish(edit self, index: Size) {
  @buffer.insert(u64(index), index)
  while @buffer.pop() is some((_, result)) { @written.push(result) }
  @fit_window()
}

fn Batch.fit_window(edit self) {
  @buffer.set_window(@wanted) catch WindowInUse(in_use) { @buffer.set_window(in_use.needed) }
}

test "a job that was started before the window was narrowed keeps its result" {
  var batch = Batch(window: 6)
  for index in 0..6 { expect batch.try_to_start(index) }
  batch.want_window(2)
  for index in [5, 0, 1, 2, 3, 4] { batch.finish(index) }
  expect batch.written == [0, 1, 2, 3, 4, 5] and batch.buffer.window == 2
}
