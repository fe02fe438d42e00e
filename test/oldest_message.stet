// Times a large message among a stream of small ones that never lets up, on built code.
import incast { Fabric, Network, Settings }

const collector = 0
const large_sender = 1
const large_size = 1_000_000

// Hosts take turns to send a message of one size, `gap` nanoseconds apart.
data Stream { hosts: Int, size: Size, gap: Int }

// Returns whether the large message arrives by the deadline. It's sent just before the stream.
fn outlasts(stream: Stream, take network: Network, deadline: Duration, is_urgent: Bool) -> Bool {
  id = network.send(large_sender, collector, List.filled(large_size, u8(1)))
  var sent = 0
  for time in 0..deadline.micros() {
    while sent * stream.gap <= time * 1000 {
      _ = network.send(u32(2 + sent % stream.hosts), collector, List.filled(stream.size, u8(0)))
      sent += 1
    }

    _ = network.set_urgent(collector, large_sender, id, is_urgent)
    while network.next_delivery(until: (time + 1) * 1us) is some(delivery) {
      if delivery.message.source == large_sender { return true }
    }
  }

  false
}

fn expect_by(deadline: Duration, stream: Stream, settings: Settings, fabric: Fabric) {
  for is_urgent in [false, true] {
    network = Network.new(u32(stream.hosts + 2), settings, fabric)
    if not outlasts(stream, network, deadline, is_urgent) {
      Console.print("{stream}, {settings}, {fabric}, urgent: {is_urgent}")
      panic("the large message was late")
    }
  }
}

fn outlast_streams_in_step_with_the_grants() {
  for (hosts, grant_limit) in [(10, 50), (999, 17), (999, 20), (999, 100)] {
    expect_by(2.5ms, Stream { hosts, size: 65_536, gap: 5000 }, Settings { grant_limit }, Fabric {})
  }

  expect_by(
    10ms,
    Stream { hosts: 999, size: 32_768, gap: 10_000 },
    Settings {},
    Fabric { gigabits_per_second: 25 },
  )
  expect_by(
    25ms,
    Stream { hosts: 999, size: 24_576, gap: 19_000 },
    Settings {},
    Fabric { gigabits_per_second: 10 },
  )
}

fn main() { outlast_streams_in_step_with_the_grants() }
