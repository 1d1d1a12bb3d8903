import system { FakeStdout }

test "results are written in input order, however the workers are scheduled" {
  // The slow jobs hold up far more than a window of the quick ones.
  words = List.filled_by(40, i => if i % 15 == 0 { "{"slow".repeat(20)}{i}" } else { "w{i}" })
  with Console = FakeStdout.new() {
    simulate(() => run(words.map(word => word[..])))
    expect Console.out.utf8_lossy() == words.map(word => "{word.upper_ascii()}\n").join("")
  }
}
