# incast

A transport for a thousand senders that answer one receiver at the same instant. Each sends a short opening burst, and then only the packets that the receiver grants. The receiver favors the message that's closest to finishing, and gives one grant in ten to the oldest. A full switch trims a packet to its header and sends that ahead, so the payload is requested again without a timeout.

The package has the two ends, a simulated switch and a simulated network. It uses no sockets and no clock: you carry its packets and tell it the time.

## Start
Add it with `stet add PATH/TO/THIS/FOLDER lab/incast`. This simulates the thousand bursts:

```stet
import lab/incast { Network }

fn main() {
  var network = Network.new(1001)
  for readout in 1..=1000 { _ = network.send(u32(readout), 0, List.filled(100_000, u8(7))) }
  while network.next_delivery() is some(delivery) {
    Console.print("readout {delivery.message.source} arrived at {delivery.time}")
  }
}
```

To use the two ends on a link of your own:

```stet
import lab/incast { Receiver, Sender }

fn main() {
  // Ids that start from the time stay unique when the sender restarts.
  var sender = Sender.new(1, first_id: (Clock.now() - Moment.epoch()).micros())
  var receiver = Receiver.new(0), packet = List<u8>()
  id = sender.send(0, List.filled(100_000, u8(7)))

  while sender.is_pending(id) {
    now = Clock.monotonic()
    while sender.next_packet(now, edit packet) is some(_destination) {
      completed = receiver.receive(packet) catch problem {
        Log.line("ignored a packet: {problem}")
        continue
      }

      if completed is some(message) { Console.print("got {message.payload.size} bytes") }
    }

    while receiver.next_packet(now, edit packet) is some(_destination) {
      sender.receive(packet) catch problem { Log.line("ignored a packet: {problem}") }
    }
  }
}
```

When `next_packet` returns none, wait for a packet or for `next_deadline()`. On a host that has both ends, `Header.parse(packet).kind.is_for_sender` says which gets a packet. There's no checksum or authentication, so the link has to be trusted, and has to discard damaged packets.

[`Settings`](src/settings.stet) has the segment size, the burst, the limit on grants, the oldest's share and the timeout. [`Fabric`](src/network.stet) has the simulated links and queues, and [wire.stet](src/wire.stet) the packet format.

## The demo
`stet build demo/main.stet -o tmp/demo && tmp/demo` prints:

    1,000 readouts send 102 MB through one 100 Gb/s port that queues 8 packets.

                             half done  largest done  all done  trimmed
    the defaults               2.25 ms       1.47 ms   8.26 ms    3,763
    no share for the oldest    2.05 ms       8.26 ms   8.26 ms    3,763
    100 grants at a time       3.16 ms       0.46 ms   8.72 ms  147,048

## Speed
Choosing a grant takes time that's logarithmic in the number of waiting messages. These are from one core, by `stet build bench/main.stet -o tmp/bench && tmp/bench`. A full packet lasts 660 ns at 100 Gb/s.

| Waiting messages | A grant and its answer, without copying |
|-:|-:|
| 1,000 | 56 ns |
| 100,000 | 78 ns |
| 1,000,000 | 140 ns |

[bench/events.stet](bench/events.stet) runs 1,000 events, in each of which 1,000 readouts send a message of 200 bytes to 1 MB, for 18 GB in all. Build it with `stet build bench/events.stet -o tmp/events`. Making the messages accounts for 0.4 s of each run, and holding the largest event for about 26 MB.

| Command | Who carries the packets | Time | Memory |
|-|-|-:|-:|
| `tmp/events simulated` | The simulated network, which never copies a message's bytes | 1.4 s | 29 MB |
| `tmp/events carried` | The caller, so each byte is copied into a packet and out again | 1.8 s | 30 MB |

In the simulation, a thousand messages of 100 kB finish within 1% of the time that the link needs to carry them. Two cases call for other settings. The limit counts packets, so raise `grant_limit` if messages are much smaller than a segment. And a packet that vanishes without being trimmed ties up a grant for a whole `timeout`, so shorten that on lossy links. A faulty sender or millions of waiting messages can slow it much more, and [NOTES.md](NOTES.md) has those as open questions.

## What's proved
Each of these is proved of the tuned code, for any settings and any order of calls and packets. The terms that the claims use are in [receiver_rules.stet](src/receiver_rules.stet) and [sender_rules.stet](src/sender_rules.stet).

**Only granted bytes are sent.** A sender sends a segment at most once for the opening burst, if it's part of that, and once more for each grant of it that arrives. The packet holds just that segment of that message. A segment that's granted again while it waits is sent once, in answer to the later grant. Otherwise, whatever is queued for a pending message stays queued until it's sent, and a sender that has such a packet sends something.

**Grants stay within the limit.** Each grant that a receiver sends is on its record, which never has more than the limit. A grant leaves the record only by a packet that has its number, message and segment, or once its timeout has passed.

**A trimmed payload is requested again.** When the trimmed header of an expected segment arrives, that segment is wanted again. So is one whose grant lapses, and so is the rest of a burst once a probe arrives. It stays wanted until it's granted or arrives, or its message is declined or freed after a silence. A receiver sends nothing only if it's at its limit or no message can use a grant, and a message that wants a segment can use one unless a grant of its own has lapsed and it hasn't answered since. A sender queues again each header that the switch returns. The proofs stop short of saying how soon any of this happens.

**The closest message comes first, and the oldest gets its share.** Among the messages that can use a grant, every `oldest_every`th grant goes to the one that was first heard of. Each of the others goes to the one that lacks the fewest bytes, or the older in a tie. A grant is for the lowest segment that its message wants.

**A message is delivered at most once, as it was sent.** A receiver never returns a message twice, and sends no receipt before it has returned it. If each of a message's packets had that message's size and its own segment's bytes, as a sender's do, the bytes that are returned are the message's. An expected segment that fits is always taken in, and the last one delivers its message. A sender keeps a message until it's canceled or its receipt arrives. In the simulated network, that the bytes are right is only tested.

**The switch trims only when it's full, and sends headers ahead.** No queue exceeds its limit. Its last place is kept for granted packets, unless it has only one, so it's full a packet sooner for opening bursts. A payload that meets a full queue is trimmed, its header is returned if there's no room for that either, and it's dropped only if the way back is full too. Each queue keeps its order, and headers leave before payloads, until a full queue of them has overtaken the first.

**No packet crashes a host or the switch.** `receive` and `next_packet` can't panic on a `Sender`, a `Receiver` or a `Switch`, short of running out of memory or of [numbers](src/counters.stet): 2^32 unfinished messages, or 2^63 of anything that's counted. A packet is refused exactly when it's malformed, misdirected or doesn't fit its message, and then it changes nothing. A header reads back as it was written.

## What's only tested
- Once packets get through, every message that isn't canceled arrives in the end, and its sender gets a receipt. That takes the probes, the receipts and `next_deadline`, whose timing isn't proved. It's [tested](tests/rules.tests) on a network that reorders, repeats, trims and loses packets, where each grant is also compared with [a plain receiver's](tests/model.tests). A message may never arrive while a faulty sender ties up the grants, if the timeout is shorter than a round trip, or if `patience` is so low that losses keep starting it over.
- A large message arrives while small ones overload the link, if the switch queues at least two packets. Only its share of the grants is proved.
- A sender that has more grants than it can answer in a timeout finishes within twice the time that its link needs.
- A silent message is freed in the end, and after the right time. A sender's two queues take turns, and its packets go to the right address.
- The two ends give the same packets and deadlines as [their untuned versions](tests/plain).
- The simulated network gives the same deliveries and times as its untuned version, which carries every byte and runs every event. Its shortcuts only matter when events tie, so [its tests](tests/same_network.tests) keep such cases. Its hosts and its switch are the proved ones, but nothing is proved of how it carries their packets, or that it can't panic.

## What's checked at run time
Indexes and sums in the simulated network are, and so is an address that's passed to `Network` or to `Switch.next_packet`. A bad one panics.
