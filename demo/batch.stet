// A batch job. Its workers finish in any order, and their results are written in input order.
import resequencer { Counter, Resequencer }
import tasks

const workers = 4

// At most this many results are ever waiting, however slow the oldest job is. `has_room_for`
// reserves nothing, so to narrow the window while jobs are running, follow README.md's steps.
const window = 6

type Writer { buffer: Resequencer<Text> }

shared port Output = Writer { has_room_for, write }

fn Writer.new() -> Writer {
  Writer { buffer: Resequencer<Text>.new(first: 0, counter: Counter.of_bits(64), window) }
}

fn Writer.has_room_for(self, index: Size) -> Bool { @buffer.refusal(u64(index)) != :beyond_window }

// Takes one result, and prints all those whose turn has come.
fn Writer.write(edit self, index: Size, take result: Text) {
  @buffer.insert(u64(index), result) catch reason { panic("job {index} was refused: {reason}") }
  while @buffer.pop() is some((_, line)) { Console.print(line) }
}

// Stands in for real work, which takes longer for some inputs than for others.
fn work(word: Str) -> Text {
  _ = tasks.sleep(10ms * word.size)
  word.upper_ascii()
}

fn run(words: [Str]) {
  progress = tasks.Notify.new()
  with Output = Writer.new() {
    tasks.each_index(words.size, max_tasks: workers, index => {
      // Nothing may be skipped here, so a worker that gets too far ahead waits for room.
      if not progress.wait_until(() => Output.has_room_for(index)) { fail NoAnswer {} }
      Output.write(index, work(words[index]))
      progress.wake_all()
    })
  }
}

fn main() {
  run("unquestionably it is up to us to go in order".words().list())
}
