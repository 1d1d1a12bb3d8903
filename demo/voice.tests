import system { FakeLog, FakeStdout }

// ## Helpers

// The number of the first stream's frame at this position.
fn number_at(at: Int) -> u16 { u16.wrap(65_534 + at) }

// That frame's packet.
fn frame(at: Int) -> Input { :packet(0, number_at(at), "frame {at}") }

// The line that's printed when that frame is played.
fn played(at: Int) -> Text { "play {number_at(at)} frame {at}" }

fn ticks(count: Size) -> List<Input> { List.filled(count, Input.tick) }

fn printed(inputs: [Input]) -> List<Text> {
  var stdout = FakeStdout.new()
  with Console = edit stdout { run(inputs) }
  text = stdout.out.utf8_lossy()
  text.lines().map(line => copy line)
}

// What's printed before the call ends. A packet from another stream marks that place.
fn printed_so_far(inputs: List<Input>) -> List<Text> {
  lines = printed(inputs + [Input.packet(9, 0, "")])
  copy lines[..lines.find("drop 0: it's from stream 9") else panic("the mark is missing")]
}

// Each line that the ticks after these inputs print, with its tick's number.
fn printed_by_tick(inputs: List<Input>, count: Size) -> List<Text> {
  var lines = List<Text>(), seen = printed_so_far(inputs).size
  for tick in 1..=count {
    so_far = printed_so_far(inputs + ticks(tick))
    for line in so_far[seen..] { lines.push("{tick}: {line}") }
    seen = so_far.size
  }

  lines
}

// What the listener hears.
fn heard(inputs: [Input]) -> List<Text> {
  printed(inputs).filter(line => line.starts_with("play") or line.starts_with("silence"))
}

fn without_requests(lines: [Text]) -> List<Text> {
  lines.filter(line => not line.starts_with("ask"))
}

// ## The sample call

test "the call is played in order, with silence for what was lost" {
  var stdout = FakeStdout.new()
  code = with Console = edit stdout, Log = FakeLog.new() { main() }
  expect code == 0
  expect stdout.out.utf8_lossy().lines() == [
    "ask again for [65535, 0]",
    "drop 65535: an item with this number is already held",
    "ask again for [0]",
    "play 65534 can",
    "play 65535 you",
    "silence for 0",
    "drop 0: the buffer has moved past this number",
    "play 1 me",
    "silence for 2",
    "ask again for [3-9]",
    "silence for 3-9",
    "play 10 now",
    "play 700 hello",
  ]
}

// ## The playout delay

test "the first four ticks play nothing, but count as time and end with a check" {
  packets: List<Input> = [:packet(0, 65_534, "a"), :packet(0, 4, "b"), :packet(0, 5, "c")]
  expect printed_so_far(packets) == ["ask again for [65535, 0-3]"]
  expect printed_by_tick(packets, 12) == [
    "3: ask again for [65535, 0-3]",
    "5: play 65534 a",
    "6: silence for 65535",
    "7: silence for 0",
    "8: silence for 1",
    "9: silence for 2",
    "10: silence for 3",
    "11: play 4 b",
    "12: play 5 c",
  ]
}

test "the delay starts again once the buffer has run empty" {
  expect printed_by_tick([frame(0)], 7) == ["5: {played(0)}"]
  resumed = [frame(0)] + ticks(7) + [frame(1)]
  expect printed_so_far(resumed) == [played(0)]
  expect printed_by_tick(resumed, 5) == ["5: {played(1)}"]
}

test "a second packet doesn't start the delay again" {
  inputs = [frame(0)] + ticks(2) + [frame(1)]
  expect printed_so_far(inputs) == []

  // These are the call's fifth and sixth ticks.
  expect printed_by_tick(inputs, 4) == ["3: {played(0)}", "4: {played(1)}"]
}

test "a packet that's refused doesn't start the delay again" {
  refused = frame(each(0, -1, 20_000))
  expect printed_by_tick([frame(0)] + ticks(3) + [refused], 2) == ["2: {played(0)}"]
}

test "making room, a reset and the end of the call don't wait for the delay" {
  expect without_requests(printed_so_far([frame(0), frame(8)])) == [played(0)]
  expect printed_so_far([frame(0), :sender_reset(1, 0)]) == [played(0)]
  expect printed([frame(0)]) == [played(0)]
}

test "every frame is played though each pair of packets is swapped" {
  var inputs = List<Input>()
  for at in 0..1000 { inputs.extend([frame(at ^ 1), :tick]) }
  expect without_requests(printed(inputs)) == List.filled_by(1000, played)
}

test "every frame is played though one in 20 is resent a tick after it's asked for" {
  var inputs = List<Input>()
  for at in 0..1000 {
    if at % 20 != 5 { inputs.push(frame(at)) }
    inputs.push(:tick)
    if at % 20 == 6 { inputs.push(frame(at - 1)) }
  }

  expect without_requests(printed(inputs)) == List.filled_by(1000, played)
}

// How many ticks late a frame arrives, whether it was held up or resent.
type Delay = Int where 0 <= it <= 4

// The sender sends a frame on each tick of a phrase, and pauses for longer than the window between
// phrases.
test "no frame is silenced for being up to four ticks late" (phrases: List<List<Delay>>) {
  var inputs = List<Input>(), sent = 0
  for delays in phrases {
    for now in 0..delays.size + 16 {
      for at, delay in delays {
        if at + delay == now { inputs.push(frame(sent + at)) }
      }

      inputs.push(:tick)
    }

    sent += delays.size
  }

  expect without_requests(printed(inputs)) == List.filled_by(sent, played)
}

// ## Requests

test "a gap is asked for at once, and what's left of it three ticks later" {
  start: List<Input> = [:packet(0, 65_534, "a")]
  packets: List<Input> = [:packet(0, 4, "b"), :packet(0, 5, "c")]
  expect printed(start + ticks(4) + packets + ticks(8)) == [
    "ask again for [65535, 0-3]",
    "play 65534 a",
    "silence for 65535",
    "silence for 0",
    "ask again for [1-3]",
    "silence for 1",
    "silence for 2",
    "silence for 3",
    "play 4 b",
    "play 5 c",
  ]
}

test "a stream after a reset is asked for on the same schedule" {
  reset: List<Input> = [:sender_reset(1, 0), :packet(1, 0, "a")]
  inputs = ticks(7) + reset + ticks(4) + [Input.packet(1, 7, "b")] + ticks(7)
  expect printed(inputs).filter(line => line.starts_with("ask"))
    == ["ask again for [1-6]", "ask again for [3-6]"]
}

// ## Packets that are far ahead

test "a stray packet that's far ahead is dropped, and every real frame is played" {
  stray_at = each(0..9)
  var inputs = List<Input>(), expected = List<Text>()
  for at in 0..9 {
    if at == stray_at {
      inputs.push(frame(at + 20_000))
      expected.push("drop {number_at(at + 20_000)}: this number is ahead of the window")
    }

    inputs.extend([frame(at), :tick])
    if at >= 4 { expected.push(played(at - 4)) }
  }

  for at in 5..9 { expected.push(played(at)) }
  expect printed(inputs) == expected
}

test "one packet pushes out at most 3,000 frames" {
  expect heard([:sender_reset(1, 0), :packet(1, 3007, "in reach")])
    == ["silence for 0-2999", "silence for 3000-3006", "play 3007 in reach"]
  expect heard([:sender_reset(1, 0), :packet(1, 3008, "too far")]) == []
}

test "after an outage that's past the limit, packets are dropped until the sender resets" {
  outage: List<Input> = [:packet(0, 65_534, "a"), :packet(0, 3100, "b"), :packet(0, 3101, "c")]
  reset = outage + [Input.sender_reset(1, 3102)]
  expect printed_so_far(reset) == [
    "drop 3100: this number is ahead of the window",
    "drop 3101: this number is ahead of the window",
    "play 65534 a",
  ]

  resumed = reset + [Input.packet(1, 3102, "d")]
  expect printed_so_far(resumed) == printed_so_far(reset)
  expect printed(resumed) == printed_so_far(reset) + ["play 3102 d"]
}

// ## Keeping streams apart

test "a straggler from before a reset doesn't silence the new stream" {
  expect heard([
    :sender_reset(1, 5000),
    :sender_reset(2, 700),
    :packet(1, 5000, "old"),
    :packet(2, 700, "new"),
  ]) == ["play 700 new"]
}

test "a reset that arrives twice doesn't play a frame twice" {
  twice: List<Input> = [:sender_reset(1, 700), :packet(1, 700, "once")]
  expect heard(twice + ticks(5) + twice + ticks(5)) == ["play 700 once"]
}

// What else may turn up during stream 2: packets of the streams on either side, and repeats of the
// resets so far.
type Stray = old_packet(u16) | early_packet(u16) | old_reset(u16) | same_reset

test "a stream sounds the same whatever strays into it" (first: u16, frames: List<List<Stray>>) {
  var inputs: List<Input> = [:sender_reset(2, first)], expected = List<Text>()
  for at, strays in frames {
    for stray in strays {
      inputs.push(match stray {
        :old_packet(number) => :packet(1, number, "old")
        :early_packet(number) => :packet(3, number, "early")
        :old_reset(number) => :sender_reset(1, number)
        :same_reset => :sender_reset(2, first)
      })
    }

    number = first +% u16.wrap(at)
    inputs.extend([:packet(2, number, "frame {at}"), :tick])
    expected.push("play {number} frame {at}")
  }

  expect heard(inputs) == expected
}
