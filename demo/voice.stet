// A voice receiver. It reorders packets, asks for the missing ones, and plays one frame on each
// tick of the sound card, after a short delay. A frame that's still missing in its turn is given
// up on.
import resequencer { Counter, Event, Resequencer, Schedule }

// The sender starts a new stream at each reset, and counts them. Each message names its stream.
type Stream = u32
type Input = packet(Stream, u16, Text) | tick | sender_reset(Stream, u16)

// The most frames that one packet may push out. After a longer outage, the sender has to reset.
const jump_limit: u64 = 3000

// The most frames to ask for at once.
const request_budget: u64 = 8

// How many ticks to let pass before sound starts, or starts again. Each later frame has that long
// to be late or resent, so make it longer than a round trip, and shorter than the window.
const playout_delay: u64 = 4

type Receiver {
  buffer: Resequencer<Text>,

  // The stream that's being played.
  stream: Stream = 0,

  // How many ticks there have been, which is the time that the buffer's schedule goes by.
  now: u64 = 0,

  // When the playout delay ends.
  quiet_until: u64 = 0,
}

fn Receiver.new(first: u16) -> Receiver {
  // There's no deadline, since a frame is given up on in its turn.
  schedule = Schedule.new(wait: 0, interval: 3, tries: 2, deadline: none)
  buffer = Resequencer<Text>.with_schedule(first, Counter.of_bits(16), window: 8, schedule)
  Receiver { buffer }
}

fn Receiver.receive(edit self, stream: Stream, number: u16, sound: Text) {
  // The buffer only sees numbers, so it's up to us to keep other streams away from it.
  if stream != @stream {
    Console.print("drop {number}: it's from stream {stream}")
    return
  }

  // Live sound can't wait, so a packet beyond the window pushes the oldest numbers out. Within the
  // limit that trusts its number, so authenticate a real packet first.
  play(@buffer.make_room_for(number, jump_limit))
  @buffer.insert(number, sound) catch reason {
    Console.print("drop {number}: {reason}")
    return
  }

  // With no other frame held, sound is starting, or starting again.
  if @buffer.size == 1 { @start_delay() }
  @check()
}

// Plays a frame if it's time to, moves the time on, and asks for what's then due.
fn Receiver.tick(edit self) {
  // With nothing held, the sender may just have paused. Skipping ahead of it would make every
  // packet that follows late.
  if @buffer.size > 0 and not @is_delayed() {
    // This moves past exactly one number, which is either released or skipped.
    play(@buffer.skip_to(@buffer.counter.after(@buffer.next, 1)))
  }

  @now += 1
  @check()
}

// Plays what's left of the old stream, and starts a new one. A late or repeated reset does nothing.
fn Receiver.reset(edit self, stream: Stream, first: u16) {
  if stream <= @stream { return }
  @stream = stream
  play(@buffer.restart(first))
}

fn Receiver.hang_up(edit self) { play(@buffer.flush()) }

fn Receiver.start_delay(edit self) { @quiet_until = @now + playout_delay }

fn Receiver.is_delayed(self) -> Bool { @now < @quiet_until }

fn Receiver.check(edit self) {
  checked = @buffer.check(@now, request_budget)
  play(checked.events)
  if not checked.requests.is_empty() { Console.print("ask again for {checked.requests}") }
}

fn play(events: [Event<Text>]) {
  for event in events {
    match event {
      :released(number, sound) => Console.print("play {number} {sound}")
      :skipped(span) => Console.print("silence for {span}")
    }
  }
}

fn run(inputs: [Input]) {
  var receiver = Receiver.new(first: 65_534)
  for input in inputs {
    match input {
      :packet(stream, number, sound) => receiver.receive(stream, number, sound)
      :tick => receiver.tick()
      :sender_reset(stream, first) => receiver.reset(stream, first)
    }
  }

  receiver.hang_up()
}

fn main() {
  run([
    :packet(0, 65_534, "can"),
    :packet(0, 1, "me"),
    :packet(0, 65_535, "you"),
    :packet(0, 65_535, "you"),
    :tick,
    :tick,
    :tick,
    :tick,
    :tick,
    :tick,
    :tick,
    :packet(0, 0, "hear"),
    :packet(0, 10, "now"),
    :sender_reset(1, 700),
    :tick,
    :packet(1, 700, "hello"),
  ])
}
