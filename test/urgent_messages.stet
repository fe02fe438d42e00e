// Runs built code at full size with urgent messages.
import incast { Header, Network, Receiver, Settings }

const collector = 0
const million = 1_000_000

// Returns when a large message arrives, if 999 small ones start just after it.
fn time_a_large_message(is_marked: Bool) -> Duration {
  var network = Network.new(1001), arrival = 0s
  id = network.send(1, collector, List.filled(10_000_000, u8(0)))
  if network.set_urgent(collector, 1, id, true) { panic("a message was found before its burst") }
  _ = network.next_delivery(until: 10us)
  for host in 2..=1000 {
    _ = network.send(u32(host), collector, List.filled(100_000, u8(0)))
  }

  var delivered = 0
  while network.next_delivery(until: 100us) is not none { delivered += 1 }
  if is_marked and not network.set_urgent(collector, 1, id, true) {
    panic("the large message wasn't found")
  }

  for _ in delivered..1000 {
    delivery = network.next_delivery(until: 8.9ms) else panic("a message was late")
    if delivery.message.source == 1 { arrival = delivery.time }
  }

  arrival
}

// Each message is a byte longer than the one before, and needs one grant. This takes about a
// second, and would take hours if a mark or a grant looked at each message.
fn mark_a_million_messages(senders: Int) {
  settings = Settings { segment_size: million, grant_limit: million, oldest_every: 2 * million }
  var receiver = Receiver.new(collector, settings), packet = List<u8>()
  openings = List.filled_by(million, n => Header {
    kind: :trimmed,
    source: u32(1 + n % senders),
    destination: collector,
    message: u64(n),
    message_size: u32(n),
  })

  for opening in openings { hear(edit receiver, opening) }

  // A grant lapses and its trial is answered, which leaves the first sender's messages set aside.
  now = MonotonicTime.distant_past() + settings.timeout
  for time in [MonotonicTime.distant_past(), now] { _ = receiver.next_packet(time, edit packet) }
  hear(edit receiver, Header { ..openings[0], grant: Header.parse(packet).grant })

  for Header { source, message, .. } in reverse openings {
    _ = receiver.set_urgent(source, message, true)
  }

  for Header { source, message, .. } in openings[..million / 2] {
    _ = receiver.set_urgent(source, message, false)
  }

  for n in 0..million {
    _ = receiver.next_packet(now, edit packet) else panic("nothing was granted")
    if Header.parse(packet).message != (n + million / 2) % million {
      panic("a grant came out of turn")
    }
  }
}

fn hear(edit receiver: Receiver, header: Header) {
  var packet = List<u8>()
  header.write(edit packet)
  _ = receiver.receive(packet)
}

fn main() {
  if time_a_large_message(is_marked: false) != 7444us { panic("an unmarked run has changed") }
  if time_a_large_message(is_marked: true) > 920us { panic("an urgent message was late") }
  for senders in [1, million] { mark_a_million_messages(senders) }
}
