// Runs built code at full size with urgent messages.
import incast { Network }

const collector = 0

// Returns when a large message arrives, if 999 small ones start just after it.
fn time_a_large_message(is_marked: Bool) -> Duration {
  var network = Network.new(1001), arrival = 0s
  id = network.send(1, collector, List.filled(10_000_000, u8(0)))
  if network.set_urgent(collector, 1, id, true) { panic("a message was found before its burst") }
  _ = network.next_delivery(until: 10us)
  for host in 2..=1000 {
    _ = network.send(u32(host), collector, List.filled(100_000, u8(0)))
  }

  var delivered = 0
  while network.next_delivery(until: 100us) is not none { delivered += 1 }
  if is_marked and not network.set_urgent(collector, 1, id, true) {
    panic("the large message wasn't found")
  }

  for _ in delivered..1000 {
    delivery = network.next_delivery(until: 8.9ms) else panic("a message was late")
    if delivery.message.source == 1 { arrival = delivery.time }
  }

  arrival
}

fn main() {
  if time_a_large_message(is_marked: false) != 7486us { panic("an unmarked run has changed") }
  if time_a_large_message(is_marked: true) > 920us { panic("an urgent message was late") }
}
