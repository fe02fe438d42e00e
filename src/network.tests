// Each sender's message differs, and so does each part of it.
fn reading(source: Address, size: Size) -> List<u8> {
  var rng = random.new(source)
  rng.bytes(size)
}

// Has every other host answer host 0 at once, checks what arrives, and returns when the last did.
fn Network.collect(edit self, size: Size) -> Duration {
  for source in 1..@hosts.size { _ = @send(u32(source), 0, reading(u32(source), size)) }
  var sources = List<Address>(), end = 0s
  while @next_delivery(until: 1h) is some(delivery) {
    expect delivery.message.payload == reading(delivery.message.source, size)
    sources.push(delivery.message.source)
    end = delivery.time
  }

  expect sources.sorted() == List.filled_by(@hosts.size - 1, n => u32(n + 1))
  expect @senders.all(sender => sender.pending_count() == 0)
  expect @receivers.all(receiver => receiver.pending_count() == 0)
  expect @free_packets.sorted() == List.filled_by(@packets.size, id => u32(id))
  end
}

// This scales the defaults down by about ten, to keep the tests quick. A packet takes 0.8 us.
const small_packets = Settings { segment_size: 959 }
const slow_links = Fabric { gigabits_per_second: 10 }

test "a thousand bursts at once keep the collector's link full, and need no timeout" {
  var network = Network.new(1001, small_packets, slow_links)
  end = network.collect(10 * 959)

  // The payloads need 8 ms, and the 4,000 trimmed headers another 131 us.
  expect 8ms < end < 8.2ms
  expect 3900 < network.trimmed_payloads() < 4100
  expect network.count(:returned) > 0 and network.count(:dropped) == 0
  expect network.receiver(0).lapsed_grants == 0
}

test "a displaced payload counts as trimmed, and no longer as queued" {
  var network = Network.new(11, Settings { grant_limit: 100 })
  var arrived = List<(Address, Duration)>()
  for source in 1..=10 {
    _ = network.send(
      u32(source),
      0,
      List.filled(if source == 1 { 1_000_000 } else { 100_000 }, u8(0)),
    )
  }

  while network.next_delivery() is some(delivery) {
    arrived.push((delivery.message.source, delivery.time))
  }

  expect arrived.size == 10 and arrived[0] == (1, 100us) and arrived[9] == (4, 160us)
  expect network.count(:queued) == 2020 and network.count(:trimmed) == 1570
  expect network.count(:returned) == 0 and network.count(:dropped) == 0
  expect network.trimmed_payloads() == 1570
}

test "a lone sender fills the link, and nothing is trimmed" {
  var network = Network.new(2, small_packets, slow_links)
  expect 800us < network.collect(1000 * 959) < 810us
  expect network.count(:trimmed) == 0
}

test "queues of one packet still get everything through" {
  queues = QueueLimits { payloads: 1, headers: 1 }
  var network = Network.new(30, small_packets, Fabric { ..slow_links, queues })
  _ = network.collect(each(0, 1, 959, 960, 9000))
}

test "everything arrives, though each link loses a fifth of its packets" (seed: u32) {
  var network = Network.new(8, Settings { segment_size: 8 }, Fabric { loss: 0.2, seed })
  _ = network.collect(100)
}

test "a large message finishes while small ones overload the link" {
  var network = Network.new(4, small_packets, slow_links)
  _ = network.send(1, 0, reading(1, 100 * 959))

  // Each of the two small senders offers the link's whole capacity.
  var finished: Duration? = none
  for round in 1..=60 {
    for source in [u32(2), 3] { _ = network.send(source, 0, List.filled(20 * 959, u8(0))) }
    while network.next_delivery(until: round * 16us) is some(delivery) {
      if delivery.message.source == 1 { finished = delivery.time }
    }
  }

  // Alone it would take 80 us, and it gets a tenth of the grants.
  expect finished is some(time) and time > 700us
}

// Host 1 sends 30 segments to host 0, and each later host starts a small message every `gap` us.
// Returns whether the large one arrives within a millisecond. On a tenth of the link it takes 240
// us.
fn Network.outlasts_rivals(edit self, small_size: Size, gap: Int) -> Bool {
  _ = @send(1, 0, reading(1, 30 * 959))
  for time in 1..=1000 {
    for source in 2..@hosts.size {
      if (time + source) % gap == 0 { _ = @send(u32(source), 0, List.filled(small_size, u8(0))) }
    }

    while @next_delivery(until: time * 1us) is some(delivery) {
      if delivery.message.source == 1 { return true }
    }
  }

  false
}

test "a large message finishes while opening bursts alone overload the link" {
  var network = Network.new(6, small_packets, slow_links)
  expect network.outlasts_rivals(4 * 959, gap: 4)
}

test "no stream of small messages starves a large one" (seed: u32) {
  set_time_limit(120s)
  var rng = random.new(seed)
  fabric = Fabric { ..slow_links, queues: QueueLimits { payloads: rng.between(2, 8) } }
  var network = Network.new(u32(rng.between(3, 8)), small_packets, fabric)
  expect network.outlasts_rivals(rng.between(1, 8) * 959, gap: rng.between(1, 8))
}

test "hosts send and receive at the same time" {
  var network = Network.new(6, small_packets, slow_links), routes = Set<(Address, Address)>()
  for n in 0..36 {
    _ = network.send(u32(n / 6), u32(n % 6), reading(u32(n), 20_000))
  }

  while network.next_delivery() is some(Delivery { destination, message, .. }) {
    expect message.payload == reading(message.source * 6 + destination, 20_000)
    expect routes.add((message.source, destination))
  }

  expect routes.size == 36 and network.elapsed() < 1ms
}

// Sends a message on each route at once, and checks that all of them have arrived by `deadline`.
fn Network.expect_done(edit self, routes: [(Address, Address)], size: Size, deadline: Duration) {
  for (source, destination) in routes { _ = @send(source, destination, List.filled(size, u8(0))) }
  var delivered = 0
  while @next_delivery(until: deadline) is not none { delivered += 1 }
  expect delivered == routes.size
}

// The sender needs 192 us to answer its 240 grants, and 2.4 ms to send each segment once. One
// that's granted again while it's on the wire is sent twice.
test "a sender that has more grants than it can answer in a timeout still finishes" {
  var network = Network.new(21, Settings { ..small_packets, timeout: 100us }, slow_links)
  network.expect_done(List.filled_by(20, n => (u32(20), u32(n))), 150 * 959, 2 * 2.4ms)
  expect network.receiver(0).lapsed_grants > 0
}

test "lapsed grants don't collapse the network, however many receivers share a sender" (seed: u32) {
  set_time_limit(120s)
  var rng = random.new(seed)
  (senders, receivers, segments) = (rng.between(1, 3), rng.between(4, 16), rng.between(100, 150))
  grant_limit = rng.between(8, 16)
  settings = Settings { ..small_packets, grant_limit, timeout: rng.between(30, 120) * 1us }
  var network = Network.new(u32(receivers + senders), settings, slow_links)
  routes =
    List.filled_by(senders * receivers, n => (u32(receivers + n / receivers), u32(n % receivers)))

  // The receivers may all favor the same sender, so only one link is sure to be busy at a time.
  link_time = routes.size * segments * 8us / 10
  network.expect_done(routes, segments * 959, 2 * link_time)
}

test "a host takes in no more than its pace, whatever the other hosts' are" {
  var network = Network.new(3, Settings { ..small_packets, pace: 1000 }, slow_links)
  network.set_pace(1, each(none, some(0)))

  // Of the 200 segments, 8 are in the bursts, and each of the others takes 8 us to earn.
  expect 191 * 8us < network.collect(100 * 959) < 193 * 8us
}

test "a paused host gets small messages, and keeps a large one until its pace is raised" {
  settings = Settings { ..small_packets, timeout: 100us, patience: 3, pace: 0 }
  var network = Network.new(3, settings, slow_links)
  _ = network.send(1, 0, reading(1, 10 * 959))
  _ = network.send(2, 0, reading(2, 4 * 959))
  expect network.next_delivery(until: 20us)?.message.source == 2
  expect network.next_delivery(until: 100ms) is none
  expect network.receiver(0).abandoned_messages == 0 and network.receiver(0).lapsed_grants == 0

  network.set_pace(0, each(none, some(10_000)))
  expect network.receiver(0).outstanding_grants() == 1
  expect network.next_delivery(until: 100ms + 12us)?.message.payload == reading(1, 10 * 959)
}

const longest = Int.max_value() * 1us

test "the longest wait is as good as none, and leaves the network usable" {
  var network = Network.new(2, small_packets, slow_links)
  for _ in 0..2 {
    network.expect_done([(1, 0)], 10_000, longest)
    expect network.elapsed() < 1ms
  }
}

test "a network comes to rest, however long its timeout is and however late it's used" {
  settings = Settings { ..small_packets, timeout: each(5ms, longest / 3, longest) }
  var network = Network.new(2, settings, Fabric { ..slow_links, loss: each(0.0, 0.3) })
  expect network.next_delivery(until: each(0s, longest - 1ms, longest - 1us, longest)) is none
  _ = network.send(1, 0, reading(1, 10_000))
  while network.next_delivery() is not none {}
  expect network.count(:queued) < 200
}

test "a paced network comes to rest, whatever its rate and slack and however late it's used" {
  settings = Settings { ..small_packets, pace: each(1, Int.max_value()), slack: each(1us, longest) }
  var network = Network.new(2, settings, slow_links)
  expect network.next_delivery(until: each(0s, longest - 1ms, longest - 1us)) is none
  _ = network.send(1, 0, reading(1, 10_000))
  while network.next_delivery() is not none {}
  expect network.count(:queued) < 200
}
