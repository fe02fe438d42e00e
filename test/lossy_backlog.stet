// Times the simulation of one sender's long backlog on lossy links. This needs 3 GB of memory.
import incast { Fabric, Network, Settings }

const total = 400_000

fn time_in_batches_of(count: Int) -> Duration {
  start = Clock.monotonic()
  var network =
    Network.new(2, Settings { segment_size: 1400, grant_limit: 1000 }, Fabric { loss: 0.05 })
  var delivered = 0
  for _ in 0..total / count {
    for _ in 0..count { _ = network.send(1, 0, List.filled(7000, u8(7))) }
    while network.next_delivery() is not none { delivered += 1 }
  }

  if delivered != total { panic("a message never arrived") }
  Clock.monotonic() - start
}

fn main() {
  (in_batches, at_once) = (time_in_batches_of(10_000), time_in_batches_of(total))
  Console.print("{in_batches} in batches, and {at_once} at once")
  if at_once > 3 * in_batches { panic("a long backlog was slow") }
}
