# incast

A transport for a thousand senders that answer one receiver at the same instant. Each sends a short opening burst, and then only the packets that the receiver grants. The receiver favors the message that's closest to finishing, and gives one grant in ten to the oldest. A full switch trims a packet to its header and sends that ahead, so the payload is requested again without a timeout.

The package has the two ends, a simulated switch and a simulated network. It uses no sockets and no clock: you carry its packets and tell it the time.

## Start
Add it with `stet add PATH/TO/THIS/FOLDER lab/incast`. This simulates the thousand bursts:

```stet
import lab/incast { Network }

fn main() {
  var network = Network.new(1001)
  for readout in 1..=1000 { _ = network.send(u32(readout), 0, List.filled(100_000, u8(7))) }
  while network.next_delivery() is some(delivery) {
    Console.print("readout {delivery.message.source} arrived at {delivery.time}")
  }
}
```

To use the two ends on a link of your own:

```stet
import lab/incast { Receiver, Sender }

fn main() {
  // Ids that start from the time stay unique when the sender restarts.
  var sender = Sender.new(1, first_id: (Clock.now() - Moment.epoch()).micros())
  var receiver = Receiver.new(0), packet = List<u8>()
  id = sender.send(0, List.filled(100_000, u8(7)))

  while sender.is_pending(id) {
    now = Clock.monotonic()
    while sender.next_packet(now, edit packet) is some(_destination) {
      completed = receiver.receive(packet) catch problem {
        Log.line("ignored a packet: {problem}")
        continue
      }

      if completed is some(message) { Console.print("got {message.payload.size} bytes") }
    }

    while receiver.next_packet(now, edit packet) is some(_destination) {
      sender.receive(packet) catch problem { Log.line("ignored a packet: {problem}") }
    }
  }
}
```

When `next_packet` returns none, wait for a packet or for `next_deadline()`. On a host that has both ends, `Header.parse(packet).kind.is_for_sender` says which gets a packet. There's no checksum or authentication, so the link has to be trusted, and has to discard damaged packets.

[`Settings`](src/settings.stet) has the segment size, the burst, the limit on grants, the oldest's share and the timeout. [`Fabric`](src/network.stet) has the simulated links and queues, and [wire.stet](src/wire.stet) the packet format.

## The demo
`stet build demo/main.stet -o tmp/demo && tmp/demo` prints:

    1,000 readouts send 102 MB through one 100 Gb/s port that queues 8 packets.

                             half done  largest done  all done  trimmed
    the defaults               2.25 ms       1.47 ms   8.26 ms    3,763
    no share for the oldest    2.05 ms       8.26 ms   8.26 ms    3,763
    100 grants at a time       3.16 ms       1.27 ms   8.72 ms  146,780

## Speed
Choosing a grant takes time that's logarithmic in the number of waiting messages. These are from one core, by `stet build bench/main.stet -o tmp/bench && tmp/bench`. A full packet lasts 660 ns at 100 Gb/s.

| Waiting messages | A grant and its answer, without copying |
|-:|-:|
| 1,000 | 56 ns |
| 100,000 | 78 ns |
| 1,000,000 | 140 ns |

[bench/events.stet](bench/events.stet) runs 1,000 events, in each of which 1,000 readouts send a message of 200 bytes to 1 MB, for 18 GB in all. Build it with `stet build bench/events.stet -o tmp/events`. Making the messages accounts for 0.4 s of each run, and holding the largest event for about 26 MB.

| Command | Who carries the packets | Time | Memory |
|-|-|-:|-:|
| `tmp/events simulated` | The simulated network, which never copies a message's bytes | 1.4 s | 29 MB |
| `tmp/events carried` | The caller, so each byte is copied into a packet and out again | 1.8 s | 30 MB |

In the simulation, a thousand messages of 100 kB finish within 1% of the time that the link needs to carry them. Two cases call for other settings. The limit counts packets, so raise `grant_limit` if messages are much smaller than a segment. And a packet that vanishes without being trimmed ties up a grant for a whole `timeout`, so shorten that on lossy links.

## What's proved
- A sender sends a segment at most once for the opening burst, if it's part of that, and once more for each grant of it that arrives. That the packet holds the right bytes is only tested.
- A receiver records each grant that it chooses, and never has more on record than its limit. That a grant only leaves the record when it's answered or times out is only tested.
- No queue of the switch exceeds its limit, or turns a packet away while it has room.
- A header reads back as it was written, and parsing accepts exactly the well-formed packets and can't crash.
- The receiver's record of ended messages forgets none. That this keeps a message from being delivered twice is only tested.

## What's only tested
- Every trimmed payload is requested again, the message that's closest to finishing comes first, and the oldest gets its share. Each grant is compared with [a plain receiver's](tests/model.tests) on a network that reorders, repeats, trims and loses packets.
- Every message that isn't canceled arrives once and intact, and no receipt is sent before that.
- The switch trims and returns headers, and sends them ahead.
- The two ends and the simulated network give the same packets, deliveries and times as [their untuned versions](tests/plain).
- A damaged packet can't crash a host or the switch. Past the parser, indexes and sums are checked at run time.
