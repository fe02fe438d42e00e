# Reviews

## 2027-01-08, of commit 61fbba6
Two bugs were found. Both were seen from a built program that imports the package.

### Bug 1: a sender that restarts as README.md shows loses messages, and can be told that they arrived
**Input.** Use the default settings and the real clock, and carry the packets as README.md's second example does. One `Receiver.new(0)` runs throughout.
1. Make a sender as that example does: `Sender.new(1, first_id: (Clock.now() - Moment.epoch()).micros())`.
2. Send 200 bytes to address 9, a host that's down. Discard every packet for it.
3. Send 5,000,000 messages of 200 bytes to address 0, each carried to its receipt before the next. That took 1.9 s, which is about 5 Gb/s.
4. Wait a second, and replace the sender by a new one, made as in step 1.
5. Send 100,000 bytes to address 0, and carry packets while `is_pending(id)`.

**The right answer.** The message is delivered. README.md says that "Ids that start from the time stay unique when the sender restarts", and rule 6 of NOTES.md that a sender isn't told that a message has arrived until it has.

**What it did.** The sender got a receipt, `is_pending` turned false, and the receiver never returned the message. No call failed. The new id was 2.1 million below the last one that had been used.

Without step 2, step 3 took 0.5 s. The new message was then neither delivered nor refused, and was still pending after 10 s. Any sender that averages more than one message a microsecond is exposed, and a 100 Gb/s link carries twelve of 1 kB in that time.

Also seen, with an id repeated by hand: if the old message of that id is unfinished and has the same size, the one that's delivered begins with the old message's bytes and ends with the new one's.

### Bug 2: small messages starve a large one, even when it's both the oldest and urgent
**Input.** A simulated network with no pace and no loss, whose switch queues the default eight packets. Host 1 sends 1,000,000 bytes to host 0 at time 0. The other hosts then take turns to send it small messages, at about 105% of the link's rate:

```stet
var network = Network.new(12, Settings { grant_limit: 50 })
_ = network.send(1, 0, List.filled(1_000_000, u8(1)))
for round in 0..100_000 {
  _ = network.send(u32(2 + round % 10), 0, List.filled(65_536, u8(0)))
  while network.next_delivery(until: (round + 1) * 5us) is some(delivery) {
    if delivery.message.source == 1 { Console.print("it arrived at {delivery.time}") }
  }
}
```

**The right answer.** It arrives within a few milliseconds, since a tenth of the link carries it in 0.8 ms. SPEC.md says that large messages can't starve, as does rule 4 of NOTES.md. README.md says that one "arrives while small ones overload the link, if the switch queues at least two packets", and its demo uses an unpaced limit of 100.

**What it did.** It printed nothing. In those 500 ms, 92,600 later messages arrived and no grant lapsed. The large one came at 540 ms, after the stream had stopped. In this table, "marked" means that it was made urgent as soon as it was heard of.

| Settings | Links | Small messages | It arrived at | Marked |
|-|-|-|-:|-:|
| A limit of 50 | 100 Gb/s | 65,536 bytes every 5 µs, from 10 hosts | after the stream | after the stream |
| A limit of 100 | 100 Gb/s | the same, from 999 hosts | after the stream | 50 ms |
| A limit of 20 | 100 Gb/s | the same | 177 ms | 196 ms |
| A limit of 17 | 100 Gb/s | the same | 91 ms | 91 ms |
| The defaults, for comparison | 100 Gb/s | the same | 0.86 ms | 0.11 ms |
| The defaults | 25 Gb/s | 32,768 bytes every 10 µs, from 999 hosts | 336 ms | 165 ms |
| The defaults | 10 Gb/s | 24,576 bytes every 19 µs, from 999 hosts | 1,385 ms | 357 ms |

In the last two rows, a tenth of the link needs 3 and 8 ms. With the first row's traffic, every limit from 40 to 102 took over 40 ms. It depends on the timing: when those ten hosts send together every 50 µs, it arrives at 4.8 ms. I never saw it with a pace at the link's rate, or with the default settings on the default fabric.

### Known gaps, for the owner to decide
README.md or NOTES.md names each of these. I tried them, and each could hurt a user.
- **Probes can take most of a link.** At 1 Gb/s, 50,000 messages of 20 kB from 1,000 senders took 60 s, where the link needs 8, and simulating that took five and a half minutes. Even 20,000 took 7.9 s in place of 3.2. Should probes back off?
- **A receiver that restarts delivers a message again** if its receipt was lost. A collector would count that fragment twice.
- **One damaged or forged packet can shut a sender out.** After a one-packet message whose id and `first_active` both had a high bit set, that sender's messages were ignored for the 10 s that I ran, and the receiver reported nothing.
- **A switch that queues one packet starves a large message.** Among opening bursts, 1 MB hadn't arrived after 50 ms. With a queue of two, it took 2.1 ms.
- **A sender with many receivers wastes its link.** 2 MB to each of 1,000 took 263 ms, where the link needs 161.
- **A sender that loses every other payload slows a healthy one,** whose 1 MB took 15 ms in place of 3.8.
- **A mark that comes too early is forgotten.** In a thousand bursts, the last sender's message couldn't be marked for its first 6 µs. A collector that already knows what it's waiting for has to keep trying.

### What else was tried, and found right
- README.md's four examples and the demo, and the script that marks a million messages.
- 20,000 random simulated runs that mix sends, marks, paces and pauses. They had 1 to 12 hosts, some sending to themselves, up to 10% loss, queues down to one packet and one header, segments of 1 to 8,192 bytes, bursts of 1 to 200, and sizes at the edges of segments. Each message arrived once with its own bytes, no delivered one could be marked, and each network came to rest.
- A message of 4 GiB less a byte arrives, and one of 4 GiB is refused.
- 50,000 senders at once, and one sender with 12 s of messages queued, finish within 2% of the link's time.
- A message still arrives with a timeout that's shorter than a round trip.
