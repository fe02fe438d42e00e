// Times a large message among a stream of small ones that never lets up, on built code.
import incast { Fabric, Network, QueueLimits, Settings }
import random

const collector = 0
const large_sender = 1
const large_size = 1_000_000

// Hosts take turns to send a message of one size, `gap` nanoseconds apart.
data Stream { hosts: Int, size: Size, gap: Int }

// Returns whether the large message arrives by the deadline. It's sent just before the stream.
fn outlasts(stream: Stream, take network: Network, deadline: Duration, is_urgent: Bool) -> Bool {
  id = network.send(large_sender, collector, List.filled(large_size, u8(1)))
  var sent = 0
  for time in 0..deadline.micros() {
    while sent * stream.gap <= time * 1000 {
      _ = network.send(u32(2 + sent % stream.hosts), collector, List.filled(stream.size, u8(0)))
      sent += 1
    }

    _ = network.set_urgent(collector, large_sender, id, is_urgent)
    while network.next_delivery(until: (time + 1) * 1us) is some(delivery) {
      if delivery.message.source == large_sender { return true }
    }
  }

  false
}

fn expect_by(deadline: Duration, stream: Stream, settings: Settings, fabric: Fabric) {
  for is_urgent in [false, true] {
    network = Network.new(u32(stream.hosts + 2), settings, fabric)
    if not outlasts(stream, network, deadline, is_urgent) {
      Console.print("{stream}, {settings}, {fabric}, urgent: {is_urgent}")
      panic("the large message was late")
    }
  }
}

fn outlast_streams_in_step_with_the_grants() {
  for (hosts, grant_limit) in [(10, 50), (999, 17), (999, 20), (999, 100)] {
    expect_by(2.5ms, Stream { hosts, size: 65_536, gap: 5000 }, Settings { grant_limit }, Fabric {})
  }

  expect_by(
    10ms,
    Stream { hosts: 999, size: 32_768, gap: 10_000 },
    Settings {},
    Fabric { gigabits_per_second: 25 },
  )
  expect_by(
    25ms,
    Stream { hosts: 999, size: 24_576, gap: 19_000 },
    Settings {},
    Fabric { gigabits_per_second: 10 },
  )
}

// The stream offers up to twice the link's rate. One that's close to that rate is the likeliest to
// fall into step with the grants.
fn outlast_a_drawn_stream(
  edit rng: random.Rng,
  size: Size,
  settings: Settings,
  queues: QueueLimits,
) {
  gigabits_per_second = [10, 25, 100, rng.between(10, 100)][rng.below(4)]
  percent = if rng.chance(0.5) { rng.between(95, 115) } else { rng.between(10, 200) }
  gap = (size * 800).ceil_div(gigabits_per_second * percent)
  hosts = rng.between(2, if rng.chance(0.5) { 12 } else { 999 })

  on_a_tenth_of_the_link = large_size * 80 / (gigabits_per_second * 1000) * 1us
  expect_by(3 * on_a_tenth_of_the_link, Stream { hosts, size, gap }, settings, Fabric {
    gigabits_per_second,
    queues,
  })
}

fn outlast_drawn_streams(count: Int) {
  var rng = random.new(1)
  for _ in 0..count {
    size = if rng.chance(0.5) { 8192 * rng.between(1, 10) } else { rng.between(8192, 81_920) }
    settings = Settings { grant_limit: rng.between(12, 100) }
    outlast_a_drawn_stream(edit rng, size, settings, QueueLimits { payloads: rng.between(2, 8) })
  }
}

// With a large share, the grants that go to the next oldest can fill a queue by themselves. With
// little room for headers, most of those that are trimmed are returned.
fn outlast_drawn_streams_with_any_share_and_little_room(count: Int) {
  var rng = random.new(2)
  for _ in 0..count {
    size = rng.between(1000, if rng.chance(0.3) { 8192 } else { 81_920 })
    settings = Settings { grant_limit: rng.between(12, 100), oldest_every: rng.between(1, 10) }
    queues = QueueLimits { payloads: rng.between(1, 4), headers: [8, 1600][rng.below(2)] }
    outlast_a_drawn_stream(edit rng, size, settings, queues)
  }
}

fn main() {
  outlast_drawn_streams(2000)
  outlast_drawn_streams_with_any_share_and_little_room(1000)
  outlast_streams_in_step_with_the_grants()
}
