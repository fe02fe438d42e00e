// Gives the same calls to the package's network and to the one in plain/, which carries every byte
// and runs every event, and expects the same deliveries, times and counts.

import incast { Fabric, Fate, Header, Network, QueueLimits, Rate, Settings, header_size }
import random
import ../src/helpers { any_pace, at, packet_of }
import ./plain/network as plain_network

type Twins { hosts: u32, network: Network, plain: plain_network.Network }

fn Twins.new(hosts: u32, settings: Settings, fabric: Fabric) -> Twins {
  network = Network.new(hosts, settings, fabric)
  Twins { hosts, network, plain: plain_network.Network.new(hosts, settings, fabric) }
}

fn Twins.send(edit self, source: u32, destination: u32, payload: [u8]) -> ignorable u64 {
  id = @network.send(source, destination, payload)
  expect id == @plain.send(source, destination, payload)
  id
}

fn Twins.set_pace(edit self, address: u32, rate: Rate?) {
  @network.set_pace(address, rate)
  @plain.set_pace(address, rate)
  @compare_receivers(address)
}

fn Twins.run(edit self, until: Duration?) {
  loop {
    delivery = @network.next_delivery(until)
    expect delivery == @plain.next_delivery(until)
    expect @network.elapsed() == @plain.elapsed()
    expect @network.trimmed_payloads() == @plain.trimmed_payloads()
    expect Fate.all.all(fate => @network.count(fate) == @plain.count(fate))
    @compare_receivers(delivery?.destination else break)
  }

  for address in 0..@hosts { @compare_receivers(u32(address)) }
}

fn Twins.compare_receivers(self, address: u32) {
  receiver = @network.receiver(address)
  plain = @plain.receiver(address)
  expect receiver.next_deadline() == plain.next_deadline()
  expect receiver.pace() == plain.pace()
  expect receiver.pending_count() == plain.pending_count()
  expect receiver.outstanding_grants() == plain.outstanding_grants()
  expect receiver.lapsed_grants == plain.lapsed_grants
  expect receiver.abandoned_messages == plain.abandoned_messages
}

fn one_of(edit rng: random.Rng, choices: [Int]) -> Int { choices[rng.below(choices.size)] }

// With 84 bytes to a segment at 1 Gb/s, a packet takes just a microsecond, so events tie with
// timers as well as with each other. The short timeouts make grants lapse and messages start over.
test "the network matches the plain one on generated traffic" (seed: u32) {
  set_time_limit(120s)
  var rng = random.new(seed)
  settings = Settings {
    segment_size: one_of(edit rng, [1, 41, 84, 84, 500]),
    burst_segments: rng.between(1, 5),
    grant_limit: rng.between(1, 8),
    oldest_every: rng.between(1, 5),
    timeout: one_of(edit rng, [1, 2, 3, 10, 50, 5000]) * 1us,
    patience: one_of(edit rng, [3, 4, 200]),
  }

  fabric = Fabric {
    gigabits_per_second: one_of(edit rng, [1, 1, 7, 100, 1_000_000_000]),
    link_delay: one_of(edit rng, [0, 1, 1, 5]) * 1us,
    queues: QueueLimits { payloads: rng.between(1, 3), headers: rng.between(1, 6) },
    loss: F64(one_of(edit rng, [0, 0, 5, 40])) / 100.0,
    seed,
  }

  hosts = rng.between(1, 7)
  destinations = rng.between(1, hosts)
  var twins = Twins.new(u32(hosts), settings, fabric)
  for _ in 0..8 {
    for _ in 0..rng.below(7) {
      size = rng.below(8) * settings.segment_size + one_of(edit rng, [0, 0, 1, 43])
      twins.send(u32(rng.below(hosts)), u32(rng.below(destinations)), rng.bytes(size))
    }

    twins.run(twins.plain.elapsed() + one_of(edit rng, [-1, 0, 1, 2, 3, 10, 60]) * 1us)
  }

  // A timeout that's shorter than a round trip may keep a network busy for ever.
  if settings.timeout >= 50us and settings.patience == 200 { twins.run(none) }
}

// With a timeout of about a round trip, spare packets are still on their way after the receipt.
test "the clock stops where the plain one's does, even if the last packet is lost" (seed: u32) {
  set_time_limit(120s)
  var rng = random.new(seed)
  settings = Settings { segment_size: 300, timeout: rng.between(3, 9) * 1us }
  var twins = Twins.new(2, settings, Fabric { gigabits_per_second: 1, loss: 0.2, seed })
  for _ in 0..5 {
    twins.send(u32(rng.below(2)), u32(rng.below(2)), rng.bytes(rng.below(900)))
    twins.run(none)
  }
}

// A message of `size` bytes that starts after this many microseconds.
data Start { time: Int, source: u32, destination: u32, size: Size }

fn start(time: Int, source: u32, destination: u32, size: Size) -> Start {
  Start { time, source, destination, size }
}

// At 1 Gb/s, a segment of this size makes a packet that takes a whole number of microseconds.
fn segment_lasting(microseconds: Int) -> Int { 125 * microseconds - header_size }

const gigabit = Fabric { gigabits_per_second: 1 }

fn compare_briefly(settings: Settings, fabric: Fabric, starts: [Start]) {
  var twins = Twins.new(4, settings, fabric)
  for Start { time, source, destination, size } in starts {
    twins.run(time * 1us)
    twins.send(source, destination, List.filled(size, u8(time)))
  }

  twins.run(60us)
}

// The network's shortcuts can only go wrong where a link comes free just as a host has something
// due. That's rare even here, so the tests below keep a case for each shortcut.
test "the network matches the plain one when packets take as long as a timeout" (seed: u32) {
  set_time_limit(120s)
  var rng = random.new(seed), time = 0
  segment_size = segment_lasting(rng.between(1, 4))
  settings = Settings {
    segment_size,
    burst_segments: one_of(edit rng, [1, 4]),
    grant_limit: one_of(edit rng, [1, 12]),
    timeout: rng.between(1, 6) * 1us,
    patience: one_of(edit rng, [3, 200]),
  }

  fabric = Fabric {
    ..gigabit,
    link_delay: one_of(edit rng, [0, 1, 1, 2, 5]) * 1us,
    queues: QueueLimits { payloads: one_of(edit rng, [1, 8, 8]) },
    loss: F64(one_of(edit rng, [0, 0, 30])) / 100.0,
    seed,
  }

  starts = List.filled_by(rng.between(1, 5), _ => {
    time += one_of(edit rng, [0, 0, 1, 1, 2, 3, 4, 6, 11])
    size = one_of(edit rng, [0, 2, 43, 84, segment_size, 2 * segment_size, 3 * segment_size])
    start(time, u32(rng.below(3)), u32(rng.below(3)), size)
  })

  compare_briefly(settings, fabric, starts)
}

test "a host that sets a deadline during a long packet is woken when its downlink comes free" {
  settings = Settings { segment_size: segment_lasting(4), timeout: 1us }
  fabric = Fabric { ..gigabit, link_delay: 0s, queues: QueueLimits { payloads: 1 } }
  compare_briefly(settings, fabric, [
    start(0, 2, 1, 918),
    start(4, 2, 0, 459),
    start(9, 0, 2, 459),
    start(10, 1, 2, 2),
    start(10, 0, 2, 459),
  ])
}

test "a host is woken when its downlink comes free, if the packet took just one timeout" {
  settings = Settings {
    segment_size: segment_lasting(3),
    burst_segments: 1,
    timeout: 3us,
    patience: 3,
  }

  fabric = Fabric { ..gigabit, link_delay: 0s, loss: 0.3, seed: 90 }
  compare_briefly(settings, fabric, [start(0, 1, 2, 43), start(2, 0, 1, 84), start(2, 1, 0, 1002)])
  compare_briefly(settings, Fabric { ..fabric, seed: 125 }, [
    start(0, 1, 2, 43),
    start(0, 0, 1, 2),
    start(1, 1, 0, 1002),
  ])
}

test "a host is woken when its downlink comes free just at a deadline" {
  settings = Settings {
    segment_size: segment_lasting(3),
    burst_segments: 1,
    grant_limit: 1,
    timeout: 4us,
  }

  compare_briefly(settings, Fabric { ..gigabit, link_delay: 0s }, [
    start(0, 1, 1, 1002),
    start(0, 0, 1, 0),
  ])
}

test "a host is woken when its uplink comes free just at a sweep" {
  settings = Settings {
    segment_size: segment_lasting(3),
    burst_segments: 1,
    timeout: 2us,
    patience: 3,
  }

  compare_briefly(settings, gigabit, [start(0, 0, 0, 2), start(1, 1, 0, 668)])
}

test "a host is woken by a packet that arrives just before its timer, at the same time" {
  settings = Settings { segment_size: segment_lasting(1), burst_segments: 1, timeout: 2us }
  compare_briefly(settings, Fabric { ..gigabit, link_delay: 5us }, [
    start(0, 1, 0, 43),
    start(6, 2, 1, 168),
    start(11, 1, 2, 84),
    start(12, 1, 0, 84),
    start(14, 0, 2, 252),
  ])
}

test "a host whose timer comes first is calm only until that timer" {
  settings = Settings {
    segment_size: segment_lasting(3),
    burst_segments: 1,
    grant_limit: 1,
    timeout: 4us,
  }

  compare_briefly(settings, Fabric { ..gigabit, link_delay: 0s }, [
    start(0, 3, 2, 43),
    start(2, 3, 3, 1002),
    start(4, 2, 0, 334),
  ])
}

test "a timer that has been superseded doesn't wake its host" {
  settings = Settings { segment_size: segment_lasting(2), timeout: 5us, patience: 3 }
  compare_briefly(settings, Fabric { ..gigabit, loss: 0.3, seed: 86 }, [
    start(0, 0, 0, 209),
    start(1, 1, 1, 84),
    start(5, 2, 2, 209),
    start(9, 0, 0, 84),
    start(12, 2, 2, 84),
  ])
}

// A segment takes whole microseconds to send and to earn, so a wait for credit often ends just as a
// link comes free.
fn compare_as_paces_change(seed: u32) {
  var rng = random.new(seed)
  segment_size = segment_lasting(rng.between(1, 4))
  settings = Settings {
    segment_size,
    burst_segments: one_of(edit rng, [1, 1, 4]),
    grant_limit: one_of(edit rng, [1, 2, 12]),
    timeout: one_of(edit rng, [3, 10, 50, 5000]) * 1us,
    patience: one_of(edit rng, [3, 200]),
    pace: any_pace(edit rng, 1500),
    slack: one_of(edit rng, [1, 1, 5]) * 1us,
  }

  link_delay = rng.below(3) * 1us
  loss = F64(one_of(edit rng, [0, 0, 10])) / 100.0
  var twins = Twins.new(3, settings, Fabric { ..gigabit, link_delay, loss, seed })
  for _ in 0..40 {
    host = u32(rng.below(3))
    match rng.below(4) {
      0 => twins.set_pace(host, none)
      1 => twins.set_pace(host, one_of(edit rng, [0, 250, 500, 1000, 1337]))
      else => twins.send(u32(rng.below(3)), host, List.filled(rng.below(6) * segment_size, u8(0)))
    }

    // To stop at a delivery is to stop partway through a microsecond, or among tied events.
    until = twins.plain.elapsed() + one_of(edit rng, [0, 1, 1, 2, 3, 10]) * 1us
    expect twins.network.next_delivery(until) == twins.plain.next_delivery(until)
    if rng.chance(0.7) { twins.run(until) }
  }
}

test "the network matches the plain one as hosts' paces change" (seed: u32) {
  set_time_limit(120s)
  compare_as_paces_change(seed)
}

test "a host that's given a pace during a packet is woken when its downlink comes free" {
  compare_as_paces_change(7698)
}

test "the network matches the plain one as messages are marked and unmarked" (seed: u32) {
  set_time_limit(120s)
  var rng = random.new(seed)
  settings = Settings {
    segment_size: segment_lasting(1),
    burst_segments: 1,
    grant_limit: one_of(edit rng, [1, 2, 12]),
    timeout: one_of(edit rng, [3, 10, 5000]) * 1us,
    patience: one_of(edit rng, [3, 200]),
    pace: if rng.chance(0.3) { rng.between(250, 1500) } else { none },
  }

  loss = F64(one_of(edit rng, [0, 0, 20])) / 100.0
  var twins = Twins.new(3, settings, Fabric { ..gigabit, loss, seed })
  var sent = List<(u32, u32, u64)>()
  for _ in 0..12 {
    (source, destination) = (u32(rng.below(3)), u32(rng.below(3)))
    payload = rng.bytes(rng.below(10) * settings.segment_size)
    sent.push((destination, source, twins.send(source, destination, payload)))
  }

  for _ in 0..40 {
    (host, source, id) = sent[rng.below(sent.size)]
    is_urgent = rng.chance(0.6)
    expect twins.network.set_urgent(host, source, id, is_urgent)
      == twins.plain.set_urgent(host, source, id, is_urgent)
    twins.run(twins.plain.elapsed() + rng.below(5) * 1us)
  }
}

test "the network matches the plain one after a wait of months or centuries" {
  var twins = Twins.new(3, Settings { segment_size: 10 }, Fabric { loss: 0.1 })
  pause = each(1h, 60 * 24h, 300 * 24h, 100_000 * 24h)
  for round in 1..=3 {
    for source in 1..=2 { twins.send(u32(source), 0, List.filled(95, u8(round))) }
    twins.run(round * pause)
  }
}

test "the network matches the plain one when links and timeouts take months" {
  link_delay = each(1s, 40 * 24h, 400 * 24h)
  settings = Settings { segment_size: 10, timeout: link_delay * 5 }
  var twins = Twins.new(3, settings, Fabric { link_delay, loss: 0.1 })
  for source in 1..=2 { twins.send(u32(source), 0, List.filled(95, u8(source))) }
  twins.run(none)
}

test "the network matches the plain one on events of many readouts" {
  set_time_limit(120s)
  queues = QueueLimits { headers: 300 }
  var twins = Twins.new(301, Settings {}, Fabric { queues }), rng = random.new(1)
  for event in 1..=3 {
    for readout in 1..=300 {
      largest = if readout % 100 == 0 {
        1_000_000
      } else if readout % 3 == 0 {
        60_000
      } else {
        8000
      }

      twins.send(u32(readout), 0, List.filled(rng.between(200, largest), u8(readout % 256)))
    }

    twins.run(event * 400us)
  }

  twins.run(none)
}

test "a copy of a host's receiver has the bytes that have arrived" {
  var network = Network.new(2, Settings { segment_size: 2, burst_segments: 2 })
  _ = network.send(1, 0, copy "aabbc".bytes)
  expect network.next_delivery(until: 3us) is none

  var receiver = copy network.receiver(0), packet = List<u8>()
  expect receiver.next_packet(at(3us), edit packet) is none
  last = Header { kind: :payload, source: 1, destination: 0, message: 0, message_size: 5 }
  message = try receiver.receive(packet_of(Header { ..last, segment: 2, grant: 1 }, "x"))
  expect message.payload == "aabbx".bytes
}
