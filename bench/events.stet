// Times a run of the experiment, in each event of which a thousand readouts send one message each
// to the collector. The digest covers what's delivered, and in what order, to compare two builds.
import incast { Message, Network, Receiver, Sender }
import random

const readouts = 1000
const collector = 0
const event_spacing = 1800us

type Tally { messages: Int = 0, bytes: Int = 0, digest: u64 = 0 }

fn Tally.add(edit self, message: Message, time: Duration) {
  Message { source, id, payload } = message
  @messages += 1
  @bytes += payload.size
  ends = Int(payload[0]) * 256 + payload[payload.size - 1]
  for part in [Int(source), Int(id), payload.size, ends, time.micros()] {
    @digest = (@digest ^ u64(part)) *% 0x100_0000_01b3
  }
}

fn reading(edit rng: random.Rng) -> List<u8> {
  size = match rng.below(100) {
    0..=69 => rng.between(200, 8000)
    70..=98 => rng.between(8000, 60_000)
    else => rng.between(100_000, 1_000_000)
  }

  List.filled(size, u8(size % 251))
}

fn run_simulated(events: Int) -> Tally {
  var network = Network.new(readouts + 1), rng = random.new(1), tally = Tally {}
  for event in 1..=events {
    for readout in 1..=readouts { _ = network.send(u32(readout), collector, reading(edit rng)) }
    until: Duration? = if event < events { event * event_spacing } else { none }
    while network.next_delivery(until) is some(delivery) {
      tally.add(delivery.message, delivery.time)
    }
  }

  tally
}

// Every burst is carried before any answer to a grant, as they all start at the same instant.
fn run_carried(events: Int) -> Tally {
  var senders = List.filled_by(readouts + 1, address => Sender.new(u32(address), first_id: 0))
  var receiver = Receiver.new(collector), rng = random.new(1), tally = Tally {}
  var packet = List<u8>(), ready = Deque<u32>()
  for event in 0..events {
    time = event * event_spacing
    now = MonotonicTime.distant_past() + time
    for readout in 1..=readouts {
      _ = senders[readout].send(collector, reading(edit rng))
      ready.push_back(u32(readout))
    }

    while ready.pop_front() is some(readout) {
      while senders[readout].next_packet(now, edit packet) is not none {
        if receiver.receive(packet) is some(message) { tally.add(message, time) }
      }

      while receiver.next_packet(now, edit packet) is some(destination) {
        senders[destination].receive(packet)
        ready.push_back(destination)
      }
    }
  }

  tally
}

fn main() -> u8 {
  args = Env.args()
  events: Int? = if args.get(1) is some(count) { count.to_int() } else { 1000 }
  tally = match (args.first(), events) {
    (some("simulated"), some(count)) => run_simulated(count)
    (some("carried"), some(count)) => run_carried(count)
    else => {
      Log.line("usage: events simulated|carried [EVENTS]")
      return 2
    }
  }

  Tally { messages, bytes, digest } = tally
  Console.print("{messages.with_commas()} messages, {bytes.with_commas()} bytes, digest {digest}")
  0
}
