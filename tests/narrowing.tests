// A batch job that narrows its window as README.md advises. Each result is its job's index.
import resequencer { Counter, Resequencer }
import tasks

type Batch {
  buffer: Resequencer<Int>,
  wanted: Size,

  // How many numbers there are from `next` to the furthest job that has started.
  promised: Size = 0,
  written: List<Int> = [],
}

fn Batch.new(window: Size) -> Batch {
  Batch { buffer: Resequencer<Int>.new(0, Counter.of_bits(64), window), wanted: window }
}

fn Batch.try_to_start(edit self, index: Size) -> Bool {
  ahead = @buffer.counter.distance(@buffer.next, u64(index))
  if ahead >= @wanted { return false }
  @promised = max(@promised, Int(ahead) + 1)
  true
}

fn Batch.want_window(edit self, window: Size) {
  @wanted = window
  @fit_window()
}

// Takes one result, and writes all those whose turn has come.
fn Batch.finish(edit self, index: Size) {
  @buffer.insert(u64(index), index) catch reason { panic("job {index} was refused: {reason}") }
  while @buffer.pop() is some((_, result)) {
    @written.push(result)
    @promised -= 1
  }

  @fit_window()
}

fn Batch.fit_window(edit self) {
  @buffer.set_window(max(@wanted, @promised)) catch reason { panic("no change: {reason}") }
}

test "a job that was started before the window was narrowed keeps its result" {
  var batch = Batch(window: 6)
  for index in 0..6 { expect batch.try_to_start(index) }
  batch.want_window(2)
  for index in [5, 0, 1, 2, 3, 4] { batch.finish(index) }
  expect batch.written == [0, 1, 2, 3, 4, 5] and batch.buffer.window == 2
}

type Small = Int where 1 <= it <= 8
type Step = start_jobs(Small) | finish_job(u8) | want_window(Small)

test "no result is lost, whenever the window changes" (window: Small, steps: List<Step>) {
  var batch = Batch(window), running = List<Size>(), count: Size = 0
  for step in steps {
    match step {
      :start_jobs(most) => for _ in 0..most {
        if not batch.try_to_start(count) { break }
        running.push(count)
        count += 1
      }
      :finish_job(at) => if not running.is_empty() {
        batch.finish(running.remove(Int(at) % running.size))
      }
      :want_window(wanted) => batch.want_window(wanted)
    }

    // The window comes down as fast as the jobs allow, and an idle batch can always start one.
    expect batch.buffer.window <= max(batch.wanted, count - batch.written.size)
    var probe = copy batch
    expect probe.try_to_start(count) == (count - batch.written.size < batch.wanted)
  }

  for index in reverse running { batch.finish(index) }
  expect batch.written == List.filled_by(count, index => index)
}

shared port Jobs = Batch { try_to_start, want_window, finish, outcome }

fn Batch.outcome(self) -> (List<Int>, Size) { (@written, @buffer.window) }

test "workers lose no result while another task narrows the window" {
  simulate(() => {
    progress = tasks.Notify.new()
    with Jobs = Batch(window: 8) {
      _ = tasks.all(
        () => tasks.each_index(40, max_tasks: 6, index => {
          expect progress.wait_until(() => Jobs.try_to_start(index))
          _ = tasks.sleep(10ms * (1 + index * 7 % 11))
          Jobs.finish(index)
          progress.wake_all()
        }),
        () => for window in [2, 8, 3, 1] {
          _ = tasks.sleep(75ms)
          Jobs.want_window(window)
          progress.wake_all()
        },
      )

      expect Jobs.outcome() == (List.filled_by(40, index => index), 1)
    }
  })
}
