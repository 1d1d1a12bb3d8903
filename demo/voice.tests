import system { FakeLog, FakeStdout }

test "the call is played in order, with silence for what was lost" {
  var stdout = FakeStdout.new()
  code = with Console = edit stdout, Log = FakeLog.new() { main() }
  expect code == 0
  expect stdout.out.utf8_lossy().lines() == [
    "ask again for [65535, 0]",
    "ask again for [0]",
    "drop 65535: an item with this number is already held",
    "play 65534 can",
    "play 65535 you",
    "silence for 0",
    "drop 0: the buffer has moved past this number",
    "play 1 me",
    "silence for 2",
    "ask again for [3-9]",
    "silence for 3-9",
    "play 10 now",
    "play 700 hello",
  ]
}
