// Runs a thousand bursts at a paced collector, on built code.
import incast { Fabric, Network, Settings }

const collector = 0
const paced = Settings { grant_limit: 1000, pace: 100_000 }

fn start(size: Size, settings: Settings, fabric: Fabric = Fabric {}) -> Network {
  var network = Network.new(1001, settings, fabric)
  for readout in 1..=1000 {
    _ = network.send(u32(readout), collector, List.filled(size, u8(0)))
  }

  network
}

// Returns when the last message arrived.
fn collect(edit network: Network, deadline: Duration) -> ignorable Duration {
  var end = 0s
  for _ in 0..1000 {
    end = network.next_delivery(until: deadline)?.time else panic("a message was late")
  }

  end
}

fn keep_up_with_small_and_large_messages() {
  var network = start(1000, paced)
  collect(edit network, deadline: 130us)

  network = start(100_000, paced)
  collect(edit network, deadline: 8.1ms)
  if network.trimmed_payloads() >= 4200 { panic("too many payloads were trimmed") }
}

fn keep_up_on(fabric: Fabric, settings: Settings, deadline: Duration) {
  var network = start(100_000, settings, fabric)
  collect(edit network, deadline)
}

fn take_a_tenth_of_the_link() {
  var network = start(100_000, Settings { ..paced, pace: 10_000 })
  if collect(edit network, deadline: 81ms) < 80ms { panic("the collector ran ahead of its pace") }
}

fn resume_after_a_pause() {
  var network = start(100_000, paced)
  network.set_pace(collector, 0)
  if network.next_delivery(until: 3s) is not none { panic("a message arrived during the pause") }

  receiver = network.receiver(collector)
  if receiver.pending_count() != 1000 or receiver.abandoned_messages > 0 {
    panic("a message was freed")
  }

  if receiver.lapsed_grants > 0 { panic("a grant lapsed") }

  network.set_pace(collector, 100_000)
  collect(edit network, deadline: 3s + 8.2ms)
}

fn main() {
  keep_up_with_small_and_large_messages()
  keep_up_on(Fabric {}, Settings { ..paced, segment_size: 1400 }, deadline: 8.4ms)
  keep_up_on(Fabric { link_delay: 5us }, paced, deadline: 8.2ms)
  keep_up_on(Fabric { loss: 0.01 }, paced, deadline: 60ms)
  take_a_tenth_of_the_link()
  resume_after_a_pause()
}
