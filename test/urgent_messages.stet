// Runs built code at full size with urgent messages.
import incast { Header, Network, Settings }
import ../tests/collector { Collector, opening }

const million = 1_000_000

// Returns when a large message arrives at host 0, if 999 small ones start just after it.
fn time_a_large_message(is_marked: Bool) -> Duration {
  var network = Network.new(1001), arrival = 0s
  id = network.send(1, 0, List.filled(10_000_000, u8(0)))
  if network.set_urgent(0, 1, id, true) { panic("a message was found before its burst") }
  _ = network.next_delivery(until: 10us)
  for host in 2..=1000 { _ = network.send(u32(host), 0, List.filled(100_000, u8(0))) }

  var delivered = 0
  while network.next_delivery(until: 100us) is not none { delivered += 1 }
  if is_marked and not network.set_urgent(0, 1, id, true) {
    panic("the large message wasn't found")
  }

  for _ in delivered..1000 {
    delivery = network.next_delivery(until: 8.9ms) else panic("a message was late")
    if delivery.message.source == 1 { arrival = delivery.time }
  }

  arrival
}

// Each message is a byte longer than the one before, and needs one grant. This takes about a
// second, and would take hours if a mark or a grant looked at each message.
fn mark_a_million_messages(senders: Int) {
  settings = Settings { segment_size: million, grant_limit: million, oldest_every: 2 * million }
  var collector = Collector.new(settings)
  openings = List.filled_by(million, n => opening(u32(1 + n % senders), u32(n), :trimmed, u64(n)))
  for header in openings { collector.hear(header) }

  // A grant lapses and its trial is answered, which leaves the first sender's messages set aside.
  _ = collector.next_header()
  collector.now = settings.timeout
  collector.answer(collector.next_header() else panic("there was no trial"), :trimmed)

  for Header { source, message, .. } in reverse openings {
    _ = collector.receiver.set_urgent(source, message, true)
  }

  for Header { source, message, .. } in openings[..million / 2] {
    _ = collector.receiver.set_urgent(source, message, false)
  }

  for n in 0..million {
    grant = collector.next_header() else panic("nothing was granted")
    if grant.message != (n + million / 2) % million { panic("a grant came out of turn") }
  }
}

fn main() {
  if time_a_large_message(is_marked: false) != 7444us { panic("an unmarked run has changed") }
  if time_a_large_message(is_marked: true) > 920us { panic("an urgent message was late") }
  for senders in [1, million] { mark_a_million_messages(senders) }
}
