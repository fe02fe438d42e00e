// Restarts a sender at any point in its work, while packets from its earlier lives are on their
// way.

import incast { Header, Receiver, Sender, Settings }
import random
import ../src/helpers { at }

const collector = 0
const readout = 1
const elsewhere = 9
const settings = Settings { segment_size: 2, burst_segments: 2, grant_limit: 3, timeout: 1ms }

type Scene {
  rng: random.Rng,
  sender: Sender,
  receiver: Receiver = Receiver.new(collector, settings),
  in_flight: List<List<u8>> = [],
  // What any of the senders has sent to the collector, until it's delivered.
  undelivered: List<(u64, List<u8>)> = [],
  // The ids of what the present sender has sent there.
  sent: List<u64> = [],
}

// Some of the first and last messages are for the collector. The rest only use up ids.
fn Scene.send(edit self, count: Int) {
  for n in 0..count {
    if (n < 4 or n >= count - 4) and @rng.chance(0.8) {
      payload = @rng.bytes(@rng.between(4, 7))
      id = @sender.send(collector, payload)
      @sent.push(id)
      @undelivered.push((id, payload))
    } else {
      id = @sender.send(elsewhere, [])
      if n > 0 { @sender.cancel(id) }
    }
  }
}

// Delivers one of the packets that are on their way, or returns false if there's none.
fn Scene.carry(edit self, now: Duration) -> ignorable Bool {
  var packet = List<u8>()
  while @sender.next_packet(at(now), edit packet) is some(destination) {
    if destination == collector { @in_flight.push(packet) }
  }

  while @receiver.next_packet(at(now), edit packet) is not none { @in_flight.push(packet) }
  if @in_flight.is_empty() { return false }

  packet = @in_flight.swap_remove(@rng.below(@in_flight.size))
  if Header.parse(packet).kind.is_for_sender {
    @sender.receive(packet)
  } else if @receiver.receive(packet) is some(message) {
    _ = @undelivered.remove(
      @undelivered.find((message.id, message.payload)) else panic("this wasn't sent")
    )
  }

  expect @undelivered.all(((id, _)) => @sender.is_pending(id) or not @sent.has(id))
  true
}

test "a restarted sender's messages arrive, even after one that sent every nanosecond" (seed: u32) {
  var rng = random.new(seed), elapsed = 0s
  start = Moment.from_seconds(rng.below(9_000_000_000))
  var scene = Scene { rng: random.new(seed), sender: Sender.starting_at(readout, start, settings) }
  for _ in 0..rng.between(1, 3) {
    lifetime = rng.between(1, 2)
    scene.send(lifetime * [rng.below(6), rng.below(1000), 1000][rng.below(3)])
    for _ in 0..rng.below(60) { scene.carry(elapsed) }

    elapsed += lifetime * 1us
    scene.sender = Sender.starting_at(readout, start + elapsed, settings)
    scene.sent.clear()
  }

  scene.send(8)
  while scene.carry(elapsed) {}
  expect scene.sent.all(id => not scene.sender.is_pending(id))
}
