// A voice receiver. It reorders packets, asks for the missing ones, and plays one frame on each
// tick of the sound card, after a short delay. A frame that's still missing in its turn is given
// up on.
import resequencer { Counter, Event, Resequencer, Schedule }

// The sender starts a new stream at each reset, and counts them. Each message names its stream.
type Stream = u32
type Input = packet(Stream, u16, Text) | tick | sender_reset(Stream, u16)

// The most frames that one packet may push out. After a longer outage, the sender has to reset.
const jump_limit: u64 = 3000

// The most frames to ask for at once.
const request_budget: u64 = 8

// How many ticks to let pass before sound starts, or starts again. Each later frame has that long
// to be late or resent, so make it longer than a round trip, and shorter than the window.
const playout_delay: u64 = 4

fn receive(
  edit buffer: Resequencer<Text>,
  edit quiet_until: u64,
  number: u16,
  sound: Text,
  now: u64,
) {
  // Live sound can't wait, so a packet beyond the window pushes the oldest numbers out. Within the
  // limit that trusts its number, so authenticate a real packet first.
  play(buffer.make_room_for(number, jump_limit))
  buffer.insert(number, sound) catch reason {
    Console.print("drop {number}: {reason}")
    return
  }

  if buffer.size == 1 { quiet_until = now + playout_delay }
  check(edit buffer, now)
}

fn check(edit buffer: Resequencer<Text>, now: u64) {
  checked = buffer.check(now, request_budget)
  play(checked.events)
  if not checked.requests.is_empty() { Console.print("ask again for {checked.requests}") }
}

fn tick(edit buffer: Resequencer<Text>) {
  // With nothing held, the sender may just have paused. Skipping ahead of it would make every
  // packet that follows late.
  if buffer.size == 0 { return }

  // This moves past exactly one number, which is either released or skipped.
  play(buffer.skip_to(buffer.counter.after(buffer.next, 1)))
}

fn play(events: [Event<Text>]) {
  for event in events {
    match event {
      :released(number, sound) => Console.print("play {number} {sound}")
      :skipped(span) => Console.print("silence for {span}")
    }
  }
}

fn run(inputs: [Input]) {
  // Time is counted in ticks. There's no deadline, since a frame is given up on in its turn.
  schedule = Schedule.new(wait: 0, interval: 3, tries: 2, deadline: none)
  counter = Counter.of_bits(16)
  var buffer = Resequencer<Text>.with_schedule(first: 65_534, counter, window: 8, schedule)
  var current: Stream = 0, now: u64 = 0, quiet_until: u64 = 0
  for input in inputs {
    // The buffer only sees numbers, so it's up to us to keep other streams away from it.
    match input {
      :packet(stream, number, sound) if stream == current =>
        receive(edit buffer, edit quiet_until, number, sound, now)
      :packet(stream, number, _) => Console.print("drop {number}: it's from stream {stream}")
      :tick => {
        if now >= quiet_until { tick(edit buffer) }
        now += 1
        check(edit buffer, now)
      }
      :sender_reset(stream, first) => if stream > current {
        current = stream
        play(buffer.restart(first))
      }
    }
  }

  play(buffer.flush())
}

fn main() {
  run([
    :packet(0, 65_534, "can"),
    :packet(0, 1, "me"),
    :packet(0, 65_535, "you"),
    :packet(0, 65_535, "you"),
    :tick,
    :tick,
    :tick,
    :tick,
    :tick,
    :tick,
    :tick,
    :packet(0, 0, "hear"),
    :packet(0, 10, "now"),
    :sender_reset(1, 700),
    :tick,
    :packet(1, 700, "hello"),
  ])
}
