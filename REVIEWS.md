# Reviews

## 2027-01-08, of commit 61fbba6
Two bugs were found. Both were seen from a built program that imports the package.

### Bug 1: a sender that restarts as README.md shows loses messages, and can be told that they arrived
**Input.** Use the default settings and the real clock, and carry the packets as README.md's second example does. One `Receiver.new(0)` runs throughout.
1. Make a sender as that example does: `Sender.new(1, first_id: (Clock.now() - Moment.epoch()).micros())`.
2. Send 200 bytes to address 9, a host that's down. Discard every packet for it.
3. Send 5,000,000 messages of 200 bytes to address 0, each carried to its receipt before the next. That took 1.9 s, which is about 5 Gb/s.
4. Wait a second, and replace the sender by a new one, made as in step 1.
5. Send 100,000 bytes to address 0, and carry packets while `is_pending(id)`.

**The right answer.** The message is delivered. README.md says that "Ids that start from the time stay unique when the sender restarts", and rule 6 of NOTES.md that a sender isn't told that a message has arrived until it has.

**What it did.** The sender got a receipt, `is_pending` turned false, and the receiver never returned the message. No call failed. The new id was 2.1 million below the last one that had been used.

Without step 2, step 3 took 0.5 s. The new message was then neither delivered nor refused, and was still pending after 10 s. Any sender that averages more than one message a microsecond is exposed, and a 100 Gb/s link carries twelve of 1 kB in that time.

Also seen, with an id repeated by hand: if the old message of that id is unfinished and has the same size, the one that's delivered begins with the old message's bytes and ends with the new one's.

### Bug 2: small messages starve a large one, even when it's both the oldest and urgent
**Input.** A simulated network with no pace and no loss, whose switch queues the default eight packets. Host 1 sends 1,000,000 bytes to host 0 at time 0. The other hosts then take turns to send it small messages, at about 105% of the link's rate:

```stet
var network = Network.new(12, Settings { grant_limit: 50 })
_ = network.send(1, 0, List.filled(1_000_000, u8(1)))
for round in 0..100_000 {
  _ = network.send(u32(2 + round % 10), 0, List.filled(65_536, u8(0)))
  while network.next_delivery(until: (round + 1) * 5us) is some(delivery) {
    if delivery.message.source == 1 { Console.print("it arrived at {delivery.time}") }
  }
}
```

**The right answer.** It arrives within a few milliseconds, since a tenth of the link carries it in 0.8 ms. SPEC.md says that large messages can't starve, as does rule 4 of NOTES.md. README.md says that one "arrives while small ones overload the link, if the switch queues at least two packets", and its demo uses an unpaced limit of 100.

**What it did.** It printed nothing. In those 500 ms, 92,600 later messages arrived and no grant lapsed. The large one came at 540 ms, after the stream had stopped. In this table, "marked" means that it was made urgent as soon as it was heard of.

| Settings | Links | Small messages | It arrived at | Marked |
|-|-|-|-:|-:|
| A limit of 50 | 100 Gb/s | 65,536 bytes every 5 µs, from 10 hosts | after the stream | after the stream |
| A limit of 100 | 100 Gb/s | the same, from 999 hosts | after the stream | 50 ms |
| A limit of 20 | 100 Gb/s | the same | 177 ms | 196 ms |
| A limit of 17 | 100 Gb/s | the same | 91 ms | 91 ms |
| The defaults, for comparison | 100 Gb/s | the same | 0.86 ms | 0.11 ms |
| The defaults | 25 Gb/s | 32,768 bytes every 10 µs, from 999 hosts | 336 ms | 165 ms |
| The defaults | 10 Gb/s | 24,576 bytes every 19 µs, from 999 hosts | 1,385 ms | 357 ms |

In the last two rows, a tenth of the link needs 3 and 8 ms. With the first row's traffic, every limit from 40 to 102 took over 40 ms. It depends on the timing: when those ten hosts send together every 50 µs, it arrives at 4.8 ms. I never saw it with a pace at the link's rate, or with the default settings on the default fabric.

### Known gaps, for the owner to decide
README.md or NOTES.md names each of these. I tried them, and each could hurt a user.
- **Probes can take most of a link.** At 1 Gb/s, 50,000 messages of 20 kB from 1,000 senders took 60 s, where the link needs 8, and simulating that took five and a half minutes. Even 20,000 took 7.9 s in place of 3.2. Should probes back off?
- **A receiver that restarts delivers a message again** if its receipt was lost. A collector would count that fragment twice.
- **One damaged or forged packet can shut a sender out.** After a one-packet message whose id and `first_active` both had a high bit set, that sender's messages were ignored for the 10 s that I ran, and the receiver reported nothing.
- **A switch that queues one packet starves a large message.** Among opening bursts, 1 MB hadn't arrived after 50 ms. With a queue of two, it took 2.1 ms.
- **A sender with many receivers wastes its link.** 2 MB to each of 1,000 took 263 ms, where the link needs 161.
- **A sender that loses every other payload slows a healthy one,** whose 1 MB took 15 ms in place of 3.8.
- **A mark that comes too early is forgotten.** In a thousand bursts, the last sender's message couldn't be marked for its first 6 µs. A collector that already knows what it's waiting for has to keep trying.

### What else was tried, and found right
- README.md's four examples and the demo, and the script that marks a million messages.
- 20,000 random simulated runs that mix sends, marks, paces and pauses. They had 1 to 12 hosts, some sending to themselves, up to 10% loss, queues down to one packet and one header, segments of 1 to 8,192 bytes, bursts of 1 to 200, and sizes at the edges of segments. Each message arrived once with its own bytes, no delivered one could be marked, and each network came to rest.
- A message of 4 GiB less a byte arrives, and one of 4 GiB is refused.
- 50,000 senders at once, and one sender with 12 s of messages queued, finish within 2% of the link's time.
- A message still arrives with a timeout that's shorter than a round trip.

## 2027-01-08, a second review, of commit 402be71
This looked where the first didn't: faulty senders beside a pace, long backlogs, and the two ends around a real `Switch`. Two more bugs were found, both from a built program that imports the package. Neither loses data. The code hasn't changed since the first review, so bugs 1 and 2 are still open.

### Bug 3: on a lossy link, choosing a grant slows down in proportion to a sender's unfinished messages
**Input.** One readout sends a backlog of 7 kB messages, over links that lose 5% of packets:

```stet
settings = Settings { segment_size: 1400, grant_limit: 1000 }
var network = Network.new(2, settings, Fabric { loss: 0.05 })
for _ in 0..800_000 { _ = network.send(1, 0, List.filled(7000, u8(7))) }
while network.next_delivery() is not none {}
```

**The right answer.** It takes about 4 s, as it does when the same messages are sent 10,000 at a time and as many grants lapse. Rule 14 of NOTES.md says that choosing a grant is quick however many messages are waiting. README.md says that it takes logarithmic time, and that a sender's messages are moved aside "once" when it falls into doubt.

**What it did.** It took 81 s. 200,000 messages took 5.3 s and 400,000 took 17.5 s, so the time grows about as the square. All of them arrived. With 1% loss and a pace of 100 Gb/s, 800,000 took 6.6 s in place of 4.0.

The time goes in the receiver, so a real collector pays it too. To see that without a network, use `Settings { segment_size: 1 }`:
1. Give a `Receiver` segment 0 of each of a million 2-byte messages from sender 1, as if the rest of each burst was lost. None of these can use a grant yet.
2. Give it the trimmed header of a new 1-byte message from sender 1, and take the grant.
3. Time a call of `next_packet` 5 ms later. Answer the trial that it returns, and take the receipt. Repeat from step 2.

That call averaged 2 ms over 100 rounds, which is 3,000 full packets at 100 Gb/s. It took 180 µs with 100,000 messages, and 18 µs with 10,000. When the million were sender 2's, it took 0.3 µs.

### Bug 4: a sender that never answers keeps costing a healthy one, and can take half of a paced collector's rate
**Input.** A `Receiver` with the default settings and `pace: 100`, and two `Sender`s, on a link of my own that takes 2 µs each way. At time 0, the faulty one sends a message of 100 kB. Its payloads vanish and its probes arrive, as with a wrong frame size. At 200 ms, long after it has fallen into doubt, the healthy one sends 10 MB.

**The right answer.** That takes at most 806 ms, since it takes 801 ms alone. README.md says that "With a limit of two or more, each sender that never answers costs a healthy one at most a timeout", and under Limits that a newly faulty one costs "one timeout". It makes no exception for a pace.

**What it did.** It took 877 ms, so the faulty sender cost it 15 timeouts. The cost grows with the healthy message's size.

| Settings | The faulty sender | Healthy message | Alone | Beside it |
|-|-|-:|-:|-:|
| A pace of 100 Mb/s | as above | 10 MB | 801 ms | 877 ms |
| A pace of 10 Mb/s | the same | 10 MB | 8.0 s | 16.0 s |
| A pace of 1 Gb/s | the same | 100 MB | 804 ms | 811 ms |
| A pace of 100 Mb/s | dies after the bursts of 100 messages, as the healthy one starts | 10 MB | 801 ms | 920 ms |
| No pace, and a limit of 2 | as above, with 30 messages | 100 MB | 24 ms | 49 ms |

At a pace of 10 Gb/s or more, 10 MB lost under 0.2 ms even to ten faulty senders. NOTES.md's rules for trials allow all of these times, so the owner may choose to change README.md's promise and not the rules.

### Known gaps, for the owner to decide
- **Returned headers go round and round.** README.md says that they're sent again, but not what that costs. With a limit of 1,000 and a pace of 100 Gb/s, 1,000 readouts each sent a backlog of 1,000 messages of 1 kB. The switch returned 499 million headers, which is 20 GB each way for 1 GB of data. The messages arrived in 115 ms, but simulating that took four minutes, against 24 s with room for every header. The count grows about as the square: 8 million for 100 messages each, and 74 million for 300. The default settings do the same at those two sizes. Should a sender wait before it sends a header again?
- **A slow sender that answers every grant holds the others to its own speed.** README.md's Limits name only senders that miss grants. With the default settings, a readout on a 1 Gb/s link sent 10 MB while a fast one sent 20 MB. The fast one's took 82 ms, against 0.8 ms alone on my link, which had no limit on its rate. No grant lapsed. That follows from favoring the closest to finishing, but one bad cable does it. With a limit of 1,000 and a pace of 100 Gb/s, it took 6.6 ms against 1.6.

### What else was tried, and found right
- 20,000 random runs of 2 to 6 hosts around a real `Switch`, carrying every byte, with 994,000 deliveries. Each host had its own burst, limit, share, timeout, patience and pace. The runs mixed cancels, up to 5% loss, late duplicates, outages longer than the patience, restarts of receivers, and restarts of senders with higher ids. No packet was refused, no limit was passed, and every run came to rest. Each message arrived with its own bytes, unless it was canceled or its sender restarted, and none came twice without a receiver's restart.
- Every host sending to every other, for up to 300 hosts, with a pace and without. All arrived, in 1.7 to 2.9 times what the links need.
- One sender's backlog of 4.6 s at 1% loss. 40,762 of its 800,000 messages started over, and all arrived within 7% of the link's time.
