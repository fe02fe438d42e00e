// Gives the same calls to the package's network and to the one in plain/, which carries every byte
// and runs every event, and expects the same deliveries, times and counts.

import incast { Fabric, Fate, Header, Network, QueueLimits, Settings }
import random
import ../src/helpers { at, packet_of }
import ./plain/network as plain_network

type Twins { hosts: u32, network: Network, plain: plain_network.Network }

fn Twins.new(hosts: u32, settings: Settings, fabric: Fabric) -> Twins {
  network = Network.new(hosts, settings, fabric)
  Twins { hosts, network, plain: plain_network.Network.new(hosts, settings, fabric) }
}

fn Twins.send(edit self, source: u32, destination: u32, payload: [u8]) {
  expect @network.send(source, destination, payload) == @plain.send(source, destination, payload)
}

fn Twins.run(edit self, until: Duration?) {
  loop {
    delivery = @network.next_delivery(until)
    expect delivery == @plain.next_delivery(until)
    expect @network.elapsed() == @plain.elapsed()
    expect @network.trimmed_payloads() == @plain.trimmed_payloads()
    expect Fate.all.all(fate => @network.count(fate) == @plain.count(fate))
    @compare_receivers(delivery?.destination else break)
  }

  for address in 0..@hosts { @compare_receivers(u32(address)) }
}

fn Twins.compare_receivers(self, address: u32) {
  receiver = @network.receiver(address)
  plain = @plain.receiver(address)
  expect receiver.next_deadline() == plain.next_deadline()
  expect receiver.pending_count() == plain.pending_count()
  expect receiver.outstanding_grants() == plain.outstanding_grants()
  expect receiver.lapsed_grants == plain.lapsed_grants
  expect receiver.abandoned_messages == plain.abandoned_messages
}

fn one_of(edit rng: random.Rng, choices: [Int]) -> Int { choices[rng.below(choices.size)] }

// With 84 bytes to a segment at 1 Gb/s, a packet takes just a microsecond, so events tie with
// timers as well as with each other. The short timeouts make grants lapse and messages start over.
test "the network matches the plain one on generated traffic" (seed: u32) {
  set_time_limit(120s)
  var rng = random.new(seed)
  settings = Settings {
    segment_size: one_of(edit rng, [1, 41, 84, 84, 500]),
    burst_segments: rng.between(1, 5),
    grant_limit: rng.between(1, 8),
    oldest_every: rng.between(1, 5),
    timeout: one_of(edit rng, [1, 2, 3, 10, 50, 5000]) * 1us,
    patience: one_of(edit rng, [3, 4, 200]),
  }

  fabric = Fabric {
    gigabits_per_second: one_of(edit rng, [1, 1, 7, 100, 1_000_000_000]),
    link_delay: one_of(edit rng, [0, 1, 1, 5]) * 1us,
    queues: QueueLimits { payloads: rng.between(1, 3), headers: rng.between(1, 6) },
    loss: F64(one_of(edit rng, [0, 0, 5, 40])) / 100.0,
    seed,
  }

  hosts = rng.between(1, 7)
  destinations = rng.between(1, hosts)
  var twins = Twins.new(u32(hosts), settings, fabric)
  for _ in 0..8 {
    for _ in 0..rng.below(7) {
      size = rng.below(8) * settings.segment_size + one_of(edit rng, [0, 0, 1, 43])
      twins.send(u32(rng.below(hosts)), u32(rng.below(destinations)), rng.bytes(size))
    }

    twins.run(twins.plain.elapsed() + one_of(edit rng, [-1, 0, 1, 2, 3, 10, 60]) * 1us)
  }

  // A timeout that's shorter than a round trip may keep a network busy for ever.
  if settings.timeout >= 50us and settings.patience == 200 { twins.run(none) }
}

// With a timeout of about a round trip, spare packets are still on their way after the receipt.
test "the clock stops where the plain one's does, even if the last packet is lost" (seed: u32) {
  set_time_limit(120s)
  var rng = random.new(seed)
  settings = Settings { segment_size: 300, timeout: rng.between(3, 9) * 1us }
  var twins = Twins.new(2, settings, Fabric { gigabits_per_second: 1, loss: 0.2, seed })
  for _ in 0..5 {
    twins.send(u32(rng.below(2)), u32(rng.below(2)), rng.bytes(rng.below(900)))
    twins.run(none)
  }
}

test "the network matches the plain one after a wait of months or centuries" {
  var twins = Twins.new(3, Settings { segment_size: 10 }, Fabric { loss: 0.1 })
  pause = each(1h, 60 * 24h, 300 * 24h, 100_000 * 24h)
  for round in 1..=3 {
    for source in 1..=2 { twins.send(u32(source), 0, List.filled(95, u8(round))) }
    twins.run(round * pause)
  }
}

test "the network matches the plain one when links and timeouts take months" {
  link_delay = each(1s, 40 * 24h, 400 * 24h)
  settings = Settings { segment_size: 10, timeout: link_delay * 5 }
  var twins = Twins.new(3, settings, Fabric { link_delay, loss: 0.1 })
  for source in 1..=2 { twins.send(u32(source), 0, List.filled(95, u8(source))) }
  twins.run(none)
}

test "the network matches the plain one on events of many readouts" {
  set_time_limit(120s)
  queues = QueueLimits { headers: 300 }
  var twins = Twins.new(301, Settings {}, Fabric { queues }), rng = random.new(1)
  for event in 1..=3 {
    for readout in 1..=300 {
      largest = if readout % 100 == 0 {
        1_000_000
      } else if readout % 3 == 0 {
        60_000
      } else {
        8000
      }

      twins.send(u32(readout), 0, List.filled(rng.between(200, largest), u8(readout % 256)))
    }

    twins.run(event * 400us)
  }

  twins.run(none)
}

test "a copy of a host's receiver has the bytes that have arrived" {
  var network = Network.new(2, Settings { segment_size: 2, burst_segments: 2 })
  _ = network.send(1, 0, copy "aabbc".bytes)
  expect network.next_delivery(until: 3us) is none

  var receiver = copy network.receiver(0), packet = List<u8>()
  expect receiver.next_packet(at(3us), edit packet) is none
  last = Header { kind: :payload, source: 1, destination: 0, message: 0, message_size: 5 }
  message = try receiver.receive(packet_of(Header { ..last, segment: 2, grant: 1 }, "x"))
  expect message.payload == "aabbx".bytes
}
