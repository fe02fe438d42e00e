// Runs built code at full size where grants lapse. The last two jobs take about a second, and would
// take hours if a grant or a change of trust looked at each sender or each message.
import incast { Header, Network, Receiver, Settings }

const million = 1_000_000
const settings = Settings { segment_size: 1, grant_limit: 1, patience: 10 * million }

type Collector {
  receiver: Receiver = Receiver.new(0, settings),
  now: MonotonicTime = MonotonicTime.distant_past(),
  packet: List<u8> = [],
}

fn Collector.hear_trimmed(edit self, source: u32, message: u64, grant: u64 = 0) {
  header = Header { kind: :trimmed, source, destination: 0, message, message_size: 1, grant }
  header.write(edit @packet)
  _ = @receiver.receive(@packet)
}

// Lets any grant that's outstanding lapse, and returns the next.
fn Collector.next_grant(edit self) -> Header {
  @now += settings.timeout
  _ = @receiver.next_packet(@now, edit @packet) else panic("nothing was granted")
  Header.parse(@packet)
}

// The sender's link needs 161 ms.
fn send_to_a_thousand() {
  var network = Network.new(1001), delivered = 0
  for host in 1..=1000 {
    _ = network.send(0, u32(host), List.filled(2 * million, u8(0)))
  }

  while network.next_delivery(until: 2 * 161ms) is not none { delivered += 1 }
  if delivered != 1000 { panic("a message was late") }
  if network.receiver(1000).lapsed_grants == 0 { panic("no grant lapsed") }
}

fn try_a_million_senders() {
  var collector = Collector {}
  for source in 1..=million { collector.hear_trimmed(u32(source), 0) }

  // Each sender falls into doubt and fails a trial, after which its message waits to be heard of.
  for _ in 0..2 * million { _ = collector.next_grant() }
  for source in reverse 1..=million { collector.hear_trimmed(u32(source), 0) }
  for source in 1..=million {
    if collector.next_grant().destination != source { panic("a trial came out of turn") }
  }
}

fn doubt_a_sender_of_a_million_messages() {
  var collector = Collector {}
  for message in 0..million { collector.hear_trimmed(1, u64(message)) }
  for _ in 0..million {
    _ = collector.next_grant()
    trial = collector.next_grant()
    if trial.message != 0 { panic("a trial wasn't for the oldest message") }
    collector.hear_trimmed(1, 0, trial.grant)
  }
}

fn main() {
  send_to_a_thousand()
  try_a_million_senders()
  doubt_a_sender_of_a_million_messages()
}
