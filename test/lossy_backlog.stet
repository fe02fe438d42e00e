// Times the simulation of one sender's long backlog on lossy links. This needs 3 GB of memory.
import incast { Fabric, Network, Settings }

const total = 400_000
const settings = Settings { segment_size: 1400, grant_limit: 1000 }

data Run { packets: Int, simulated_time: Duration, real_time: Duration }

fn run_in_batches_of(count: Int) -> Run {
  start = Clock.monotonic()
  var network = Network.new(2, settings, Fabric { loss: 0.05 }), delivered = 0
  for _ in 0..total / count {
    for _ in 0..count { _ = network.send(1, 0, List.filled(7000, u8(7))) }
    while network.next_delivery() is not none { delivered += 1 }
  }

  if delivered != total { panic("a message never arrived") }
  Run {
    packets: network.count(:queued),
    simulated_time: network.elapsed(),
    real_time: Clock.monotonic() - start,
  }
}

fn main() {
  (in_batches, at_once) = (run_in_batches_of(10_000), run_in_batches_of(total))
  Console.print("in batches: {in_batches}\nat once: {at_once}")
  if at_once.packets != 12_655_880 or at_once.simulated_time != 893_525us {
    panic("the run has changed")
  }

  // Its probes give the backlog 3.6 times as many packets, so this compares the time for each.
  if at_once.real_time * in_batches.packets > 3 * in_batches.real_time * at_once.packets {
    panic("a long backlog was slow")
  }
}
