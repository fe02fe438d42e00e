// Runs the whole job on built code, at full size and with the default settings.
import incast { Network }
import random

fn reading(readout: u32) -> List<u8> {
  var rng = random.new(readout)
  rng.bytes(100_000)
}

fn main() {
  var network = Network.new(1001), sources = Set<u32>(), end = 0s
  for readout in 1..=1000 { _ = network.send(u32(readout), 0, reading(u32(readout))) }
  while network.next_delivery(until: 1m) is some(delivery) {
    source = delivery.message.source
    if delivery.message.payload != reading(source) { panic("a message arrived damaged") }
    if not sources.add(source) { panic("a message arrived twice") }
    end = delivery.time
  }

  if sources.size != 1000 { panic("a message never arrived") }
  if network.count(:dropped) > 0 { panic("the switch dropped a packet") }

  // The packets alone occupy the collector's link for 8,043 us.
  if end > 8100us { panic("the collector's link wasn't kept full") }
  if end != 8058us or network.trimmed_payloads() != 4002 { panic("the run has changed") }
}
