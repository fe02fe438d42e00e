// Runs built code at full size where grants lapse. The last two jobs take about a second, and would
// take hours if a grant or a change of trust looked at each sender or each message.
import incast { Header, Network, Settings }
import ../tests/collector { Collector, opening }

const million = 1_000_000
const settings = Settings { segment_size: 1, grant_limit: 1, patience: 10 * million }

// Lets any grant that's outstanding lapse, and returns the next.
fn grant_after_a_timeout(edit collector: Collector) -> Header {
  collector.now += settings.timeout
  collector.next_header() else panic("nothing was granted")
}

// The sender's link needs 161 ms.
fn send_to_a_thousand() {
  var network = Network.new(1001), delivered = 0
  for host in 1..=1000 {
    _ = network.send(0, u32(host), List.filled(2 * million, u8(0)))
  }

  while network.next_delivery(until: 2 * 161ms) is not none { delivered += 1 }
  if delivered != 1000 { panic("a message was late") }
  if network.receiver(1000).lapsed_grants == 0 { panic("no grant lapsed") }
}

fn try_a_million_senders() {
  var collector = Collector.new(settings)
  for source in 1..=million { collector.hear(opening(u32(source), 1, :trimmed)) }

  // Each sender falls into doubt and fails a trial, after which its message waits to be heard of.
  for _ in 0..2 * million { _ = grant_after_a_timeout(edit collector) }
  for source in reverse 1..=million { collector.hear(opening(u32(source), 1, :trimmed)) }
  for source in 1..=million {
    if grant_after_a_timeout(edit collector).destination != source {
      panic("a trial came out of turn")
    }
  }
}

fn doubt_a_sender_of_a_million_messages() {
  var collector = Collector.new(settings)
  for message in 0..million { collector.hear(opening(1, 1, :trimmed, u64(message))) }
  for _ in 0..million {
    _ = grant_after_a_timeout(edit collector)
    trial = grant_after_a_timeout(edit collector)
    if trial.message != 0 { panic("a trial wasn't for the oldest message") }
    collector.answer(trial, :trimmed)
  }
}

fn main() {
  send_to_a_thousand()
  try_a_million_senders()
  doubt_a_sender_of_a_million_messages()
}
