// A voice receiver. It reorders packets, asks for the missing ones, and plays one frame on each
// tick of the sound card. A frame that's still missing in its turn is given up on.
import resequencer { Counter, Event, Resequencer }

// The sender starts a new stream at each reset, and counts them. Each message names its stream.
type Stream = u32
type Input = packet(Stream, u16, Text) | tick | sender_reset(Stream, u16)

// The most frames that one packet may push out. After a longer outage, the sender has to reset.
const jump_limit: u64 = 3000

fn receive(edit buffer: Resequencer<Text>, number: u16, sound: Text) {
  // Live sound can't wait, so a packet beyond the window pushes the oldest numbers out. Within the
  // limit that trusts its number, so authenticate a real packet first.
  play(buffer.make_room_for(number, jump_limit))
  buffer.insert(number, sound) catch reason {
    Console.print("drop {number}: {reason}")
    return
  }

  gaps = buffer.missing()
  if not gaps.is_empty() { Console.print("ask again for {gaps}") }
}

fn tick(edit buffer: Resequencer<Text>) {
  // With nothing held, the sender may just have paused. Skipping ahead of it would make every
  // packet that follows late.
  if buffer.size == 0 { return }

  // This moves past exactly one number, which is either released or skipped.
  play(buffer.skip_to(buffer.counter.after(buffer.next, 1)))
}

fn play(events: [Event<Text>]) {
  for event in events {
    match event {
      :released(number, sound) => Console.print("play {number} {sound}")
      :skipped(span) => Console.print("silence for {span}")
    }
  }
}

fn run(inputs: [Input]) {
  var buffer = Resequencer<Text>.new(first: 65_534, counter: Counter.of_bits(16), window: 8)
  var current: Stream = 0
  for input in inputs {
    // The buffer only sees numbers, so it's up to us to keep other streams away from it.
    match input {
      :packet(stream, number, sound) if stream == current => receive(edit buffer, number, sound)
      :packet(stream, number, _) => Console.print("drop {number}: it's from stream {stream}")
      :tick => tick(edit buffer)
      :sender_reset(stream, first) => if stream > current {
        current = stream
        play(buffer.restart(first))
      }
    }
  }

  play(buffer.flush())
}

fn main() {
  run([
    :packet(0, 65_534, "can"),
    :packet(0, 1, "me"),
    :packet(0, 65_535, "you"),
    :packet(0, 65_535, "you"),
    :tick,
    :tick,
    :tick,
    :packet(0, 0, "hear"),
    :packet(0, 10, "now"),
    :sender_reset(1, 700),
    :tick,
    :packet(1, 700, "hello"),
  ])
}
