# incast

This package carries messages from many senders to one receiver, when they all send at the same instant. For example, a thousand readout computers at a physics experiment may each answer one collector. Left to themselves they would swamp the switch in front of it, so here the receiver decides who sends what.

It has the two ends, a `Sender` and a `Receiver`, and also a simulated `Switch` and a simulated `Network` to try them on. It uses no sockets and no clock: you carry its packets and tell it the time.

## Start
In your own project, run `stet add PATH/TO/THIS/FOLDER lab/incast`. This program simulates a thousand readouts that each send 100 kB to host 0:

```stet
import lab/incast { Network }

fn main() {
  var network = Network.new(1001), count = 0, last = 0s
  for readout in 1..=1000 { _ = network.send(u32(readout), 0, List.filled(100_000, u8(7))) }
  while network.next_delivery() is some(delivery) {
    count += 1
    last = delivery.time
  }

  Console.print("{count} messages arrived in {last}")
}
```

Save it as src/main.stet, and `stet run src/main.stet` prints `1000 messages arrived in 8.058ms`.

This one uses the two ends without the simulation, as you would on a link of your own. It prints `got 100000 bytes`.

```stet
import lab/incast { Receiver, Sender }

fn main() {
  // Its ids stay unique when it restarts, so long as the clock has moved forward.
  var sender = Sender.starting_at(1, Clock.now())
  var receiver = Receiver.new(0), packet = List<u8>()
  id = sender.send(0, List.filled(100_000, u8(7)))

  while sender.is_pending(id) {
    now = Clock.monotonic()
    while sender.next_packet(now, edit packet) is some(_destination) {
      completed = receiver.receive(packet) catch problem {
        Log.line("ignored a packet: {problem}")
        continue
      }

      if completed is some(message) { Console.print("got {message.payload.size} bytes") }
    }

    while receiver.next_packet(now, edit packet) is some(_destination) {
      sender.receive(packet) catch problem { Log.line("ignored a packet: {problem}") }
    }
  }
}
```

When `next_packet` returns none, wait for a packet or for `next_deadline()`. On a host that has both ends, `Header.parse(packet).kind.is_for_sender` says which gets a packet.

## How it works
A message is cut into *segments*, of 8,192 bytes by default, and each travels as the *payload* of one packet. A sender sends the first four at once, as its *opening burst*. For each of the others it waits for a *grant*, which is a small packet in which the receiver asks for that segment.

The receiver has only so many grants outstanding at a time, which is its *limit*. It favors the message that's closest to finishing, but gives one grant in ten to the oldest. Once a whole message has arrived, it tells the sender so with a *receipt*.

When a switch's queue is full, it *trims* a packet: it cuts off the payload and sends the header ahead. The receiver then asks for that segment again at once. The oldest message's payloads are *protected*, which means that the switch trims another in their place. So small messages can't starve a large one.

A packet that vanishes altogether takes a timeout to notice, which is 5 ms by default. A grant that isn't answered in that time *lapses*. And until a sender has a message's receipt, it sends a *probe* every one to two timeouts, which is a bare header that says that it's still waiting.

A sender that lets a grant lapse is *in doubt* until it answers one in time. Meanwhile it gets only one grant at a time, called a *trial*, so a broken sender can slow the others but can't shut them out.

[`Settings`](src/settings.stet) has the segment size, the burst, the limit on grants, the oldest's share, the timeout and the pace. [`Fabric`](src/network.stet) has the simulated links and queues, and [wire.stet](src/wire.stet) the packet format. [NOTES.md](NOTES.md) has the rules that must always hold, and the finer ones that this page leaves out.

## Pacing
No limit on grants suits both small and large messages. A *pace*, in megabits per second, spreads a receiver's grants over time instead:

```stet
import lab/incast { Receiver, Settings }

fn main() {
  var receiver = Receiver.new(0, Settings { pace: 100_000, grant_limit: 1000 })

  // The disk has fallen behind. A rate of 0 would pause the grants, and none removes the pace.
  receiver.set_pace(Clock.monotonic(), 10_000)
}
```

The receiver earns credit at that rate, up to a *cap* of one full segment plus what it earns in its `slack`. A grant waits until the credit covers a full segment, and costs the packet that it asks for, header included. While one waits, `next_deadline()` is the first microsecond at which it can go, unless a timeout is due sooner. Call `next_packet` after `set_pace`, as you do after `receive`. `pace()` reads the rate back, and `Network.set_pace` changes one simulated host's.

Choose the three settings together, in this order:
1. **The pace** is the rate of the receiver's link, or of its disk if that's slower. If opening bursts are much of the traffic, leave room for them.
2. **The slack** is how late you may be in calling `next_packet`, whether from a coarse timer or a busy link. With less, credit is lost at the cap and you get less than the pace. But a slack's worth of grants can go at once, so keep that within the switch's queue. At 100 Gb/s, a microsecond is 12.5 kB, and eight full packets are about 5 µs.
3. **The limit** should be high enough that the pace is what holds grants back. Allow a round trip's worth of your smallest packets, plus the grants that losses tie up for a timeout. With the other defaults, 1,000 is enough for messages of 1 kB, or for 1% loss. A higher limit also lets more answers pile up at a busy sender: at 1,000, eight receivers can ask one for more than it can send in a timeout.

A thousand hosts each send one message to a simulated collector, and the last arrives after:

| Messages | The defaults | A limit of 1,000, paced at 100 Gb/s |
|-|-:|-:|
| 1 kB | 349 µs | 117 µs |
| 100 kB | 8.06 ms | 8.06 ms |
| 100 kB, in segments of 1,400 bytes | 25.4 ms | 8.25 ms |
| 100 kB, over links of 5 µs | 23.0 ms | 8.07 ms |
| 100 kB, with 1% loss on each link | 215 to 245 ms | 18 to 30 ms |

The last row varies with which packets are lost, so it gives the range over twenty seeds.

## Urgent messages
If you're waiting for a message, such as an event's last fragment, mark it with `receiver.set_urgent(source, id, true)`, and pass `false` to take the mark off. Urgent messages get their grants before the others, the closest to finishing first. The oldest message still gets its one grant in ten, and marks make no difference to trials.

The call returns whether the receiver has that message unfinished. If it hasn't heard of it yet, nothing is remembered, so call again once a packet of it has arrived. `Network.set_urgent` takes the host's address first:

```stet
import lab/incast { Network }

fn main() {
  var network = Network.new(1001)
  id = network.send(1, 0, List.filled(10_000_000, u8(7)))
  _ = network.next_delivery(until: 10us)
  for readout in 2..=1000 { _ = network.send(u32(readout), 0, List.filled(100_000, u8(7))) }

  // Host 0 is waiting for readout 1's message, which would otherwise take 7.4 ms.
  if not network.set_urgent(0, 1, id, true) { Log.line("it hasn't begun, or has already ended") }
  while network.next_delivery() is some(delivery) {
    if delivery.message.source == 1 { Console.print("it arrived at {delivery.time}") }  // 0.8 ms
  }
}
```

## The demo
`stet build demo/main.stet -o tmp/demo && tmp/demo` prints:

    1,000 readouts send 102 MB through one 100 Gb/s port that queues 8 packets.

                              half done  largest done  all done  trimmed
    the defaults                2.25 ms       1.47 ms   8.26 ms    3,763
    no share for the oldest     2.05 ms       8.26 ms   8.26 ms    3,763
    100 grants at a time        3.35 ms       0.23 ms   8.71 ms  143,289
    1,000, paced at 100 Gb/s    2.25 ms       1.47 ms   8.25 ms    3,771

## Speed
Choosing a grant or marking a message takes time that's logarithmic in the number of waiting messages, however many are urgent and however many senders are in doubt. These are from one core, with no grant lapsing, by `stet build bench/main.stet -o tmp/bench && tmp/bench`. A full packet lasts 660 ns at 100 Gb/s.

| Waiting messages | A grant and its answer, without copying |
|-:|-:|
| 1,000 | 56 ns |
| 100,000 | 78 ns |
| 1,000,000 | 140 ns |

A pace adds about a tenth to those times. A simulation takes up to twice as long with one, since it skips no event of a paced host. It may also keep about 30 bytes for each paced grant, until that grant's timeout has passed.

Marking every message adds from a tenth to a third to a grant's time.

When a sender falls into doubt, its messages are moved aside, once. They stay there however often that happens again, until it's trusted and has at most 64 unfinished, with none waiting. Meanwhile its own grants take three to five times as long.

[bench/events.stet](bench/events.stet) runs 1,000 events, in each of which 1,000 readouts send a message of 200 bytes to 1 MB, for 18 GB in all. Build it with `stet build bench/events.stet -o tmp/events`. Making the messages accounts for 0.4 s of each run, and holding the largest event for about 26 MB.

| Command | Who carries the packets | Time | Memory |
|-|-|-:|-:|
| `tmp/events simulated` | The simulated network, which never copies a message's bytes | 1.4 s | 29 MB |
| `tmp/events carried` | The caller, so each byte is copied into a packet and out again | 1.8 s | 30 MB |

In the simulation, a thousand messages of 100 kB finish within 1% of the time that the link needs to carry them.

## Limits
### What every user should know
- **A restarted receiver may deliver a message again,** if its receipt was lost. It remembers what it has delivered only in memory, so if a repeat would do harm, keep your own record of senders and ids.
- **A sender's restart relies on the clock having moved forward.** `Sender.starting_at` numbers messages from the nanoseconds since 1970, and no sender can send one every nanosecond. So the clock has to be ahead of the last sender's start by a microsecond for each thousand messages that it sent, or part of a thousand, which it is unless it was stopped or set back. Otherwise a new message may be ignored, be mixed with an old one, or get a receipt without being delivered. If you can't trust the clock, save a number that's above every id you use, and pass it to `Sender.new`.
- **The link has to be trusted, and has to discard damaged packets,** since there's no checksum or authentication. One damaged or forged id can shut a sender out, with no error. If a packet says that a sender has finished with every id below a huge one, the receiver ignores that sender's real messages from then on.
- **Messages are delivered as they finish,** which needn't be the order that they were sent in. One may be empty, and has to be under 4 GiB.
- **A sender never gives up by itself.** It keeps a message and probes for it until the receipt comes, so `cancel` one whose receiver is gone.
- **The limit counts packets,** so raise `grant_limit` if messages are much smaller than a segment, and set a pace if some are large.
- **A grant lapses after the timeout.** A packet that vanishes without being trimmed ties up a grant for that long, so shorten `timeout` on lossy links. A late answer comes on top of the limit.
- **A slow sender holds up the others** while its message is the closest to finishing. Its grants fill the limit, and if it answers each in time, none lapses and nothing warns you. With the defaults, 10 MB from a 1 Gb/s link makes a fast sender's 20 MB take 81 ms in place of 0.8, on a receiver's link of unlimited rate. With a limit of 1,000 and a pace of 100 Gb/s, that's 6.6 ms in place of 1.6.
- **The oldest message needs the switch's help.** Behind a switch that treats all payloads alike, it still gets its share of the grants, but small messages can starve it by taking each place in the queue as it comes free. A protected packet has the top bit of its first byte set, and every host and switch has to know that bit.
- **Opening bursts aren't paced,** so small messages reach even a paused receiver.
- **A simulated network never comes to rest while a message waits for a paused host,** since its probes go on. Give `next_delivery` an `until` then.

### With faulty senders, or at the extremes
- **Senders that never answer** keep costing the others for as long as they get trials. Each trial ties up a place in the limit for a timeout, and costs credit. Say that they hold *k* places, which is one each, up to a quarter of the limit or one if that's more. With a limit of two or more, a healthy message that loses no packet takes at most the sum of:
  - its time alone, with a limit that's lower by *k*
  - for each faulty sender, one timeout and the time that the pace takes to earn two segments
  - for each trial, the time that the pace takes to earn one segment. There are at most *k* trials for each timeout, or part of one, that the message lasts. There's also at most one for each of its segments, since trials can be every other grant.

  That matters if the limit is what holds grants back, or if the pace earns only a few segments in a timeout. Beside one faulty sender, 10 MB takes 0.88 s in place of 0.80 at 100 Mb/s. It takes twice as long at 10 Mb/s, or unpaced with a limit of two. A limit of one leaves the others only one segment for each timeout. A sender that answers some grants and not others can cost more than all this.
- **A healthy sender in doubt waits its turn.** Behind forty faulty senders, one lost answer costs it up to 80 ms with the defaults. No trial is sent while the senders in doubt hold a quarter of the limit, and several that answer some grants slowly and ignore others can keep it so.
- **A higher limit only helps much against a slow sender** if it's more than the segments that the slow message has left, or more than its sender can answer in a timeout, which is 75 at 1 Gb/s. Its grants then lapse, and the others go ahead while it's in doubt. At 16 Gb/s and a limit of 1,000, it answers them all in time, so its 100 MB still makes 200 MB take 60 ms in place of 16.
- **A sender with very many receivers can't answer in time.** With the defaults, its grants lapse if over 630 receivers grant to it at once. It then falls into doubt and sends some segments twice, so 2 MB to each of 1,000 takes 263 ms, where its link needs 161.
- **Probes don't back off.** With the defaults, those of 23,000 waiting messages fill a 1 Gb/s link, and those of 2.3 million a 100 Gb/s one. The remedy is a longer `timeout`: at 1 Gb/s, 25,000 messages of 20 kB from 1,000 senders take 16.4 s with the default, and 4.2 s with 100 ms. Probes also take time to simulate. At 5% loss, one sender's backlog of 400,000 messages has 3.6 times as many packets as when it's sent 10,000 at a time, and takes about five times as long.
- **Returned headers can go round many times.** A trimmed header that finds no room in the switch is returned to its sender, which sends it again without waiting. With the defaults, 1,000 readouts that each send 300 messages of 1 kB at once have 71 million returned. If the way back is full too, the header is dropped, and the loss takes a timeout to find. If you drive a `Switch` yourself, `returned_to` says which port has such a header to send, since a protected payload can displace any sender's.
- **A pace works in whole microseconds,** and a microsecond's worth of tiny packets can overflow a short queue. At 100 Gb/s, a thousand messages of 100 kB have 4,083 payloads trimmed with segments of 1,400 bytes, and 24,593 with segments of 100.
- **Protection can't make room on a link that headers fill,** since they go ahead of payloads. A very high limit with no pace does that, since most answers are then trimmed: at 10,000, with segments of 1,400 bytes, the oldest gets 8% of the link. So does a flood of tiny messages: among those of 30 bytes at twice the link's rate, it gets 1.5%. Its share is also only of the grants that are sent, so a low limit or pace slows it too.
- **Only the oldest is protected,** and an urgent message isn't until it's the oldest. With a high limit and no pace, the oldest's share can fill the link by itself. Among a thousand large messages, an urgent 1 MB takes 0.2 ms with a limit of 100, but 51 ms with an unpaced limit of 1,000. So set a pace with a high limit.

## What's proved
These rules are proved of a `Sender`, a `Receiver` and a `Switch`, each by itself, for any settings and any order of calls and packets. The terms that the claims use are in [receiver_rules.stet](src/receiver_rules.stet), [sender_rules.stet](src/sender_rules.stet) and [pacer.stet](src/pacer.stet).

The proofs say what's sent next. They don't say that a message arrives, or how long it or its sender waits. So each part of the oldest message's protection is proved, but that it doesn't starve is only tested.

**Only granted bytes are sent.** A sender sends a segment at most once for the opening burst, if it's part of that, and once more for each grant of it that arrives. The packet holds just that segment of that message. If a segment is granted again while its answer waits, it's sent once, for the later grant. Otherwise, whatever is queued for a pending message stays queued until it's sent, and a sender that has such a packet sends something.

**Grants stay within the limit.** A receiver never has more grants outstanding than its limit. Each is outstanding until a packet answers it or it lapses, and none lapses before its timeout. An answer that's later than that comes on top of the limit.

**A trimmed payload is requested again.** When the trimmed header of an expected segment arrives, its message wants that segment again. The same goes for a segment whose grant lapses, and for the rest of a burst once a probe arrives. It stays wanted until it's granted or arrives, its sender declines the message, or the receiver frees the message as silent. How long that silence has to last is only tested. A sender queues again each header that the switch returns.

**A receiver holds back a grant only for a reason.** It sends nothing only if it's at its limit, is paused or short of credit, or has no message that can use a grant, apart from those whose senders are in doubt and can't have a trial yet. A message can use a grant if it wants a segment. But after one of its grants lapses, it may have to wait until it's heard from again.

**Urgent messages come first, then the closest, and the oldest gets its share.** This is about grants other than trials, and the messages that can use one and whose senders aren't in doubt. One grant in every `oldest_every` goes to the message that was first heard of, whatever is marked. Each of the others goes to the urgent message that lacks the fewest bytes or, if none is urgent, to the message that lacks the fewest. The older wins a tie. A grant is for the lowest segment that its message wants.

**The oldest message's grants are protected.** Of those same grants, one is protected just if it goes to the oldest of those messages, unless the latest protected grant went to an older one and is still outstanding. No trial is protected. A sender's answer is protected just if its grant was. The switch trims such an answer only if its queue is full of protected payloads, and never once it's queued.

**A mark stays on just the message that it was put on.** `set_urgent` says whether the receiver has that message unfinished. If so, it changes only the mark, and if not, it changes nothing. No other call makes a message urgent, and no packet, grant or lapse takes the mark off an unfinished one. A new message is unmarked, even one that starts over. A mark never changes whether there's a grant to send.

**Senders in doubt get only trials, in turn, and within their quarter.** A doubt begins just when a grant to that sender lapses, and ends just when it answers an outstanding one. A sender in doubt gets a grant only if it has none outstanding. No grant takes all such senders together past a quarter of the limit, or past one grant if that's more. Of the senders that can have a trial, it goes to the one whose latest lapsed grant was sent earliest, for its oldest message that can use a grant. A trial goes ahead of other grants, but two don't go in a row while another grant can be sent.

**A pace is never overspent, and holds back no grant once the credit covers a full segment.** While the rate stays the same, no run of grants costs more than the cap plus what's earned from its first to its last. A grant counts as sent at the latest time that the receiver has been given. Credit is earned once for each stretch of time, is kept up to the new cap when the rate changes, and is spent only on grants. A grant is sent only when the rate isn't zero and the credit covers a full segment. Receipts never wait for credit. While a grant waits for credit, `next_deadline` is no later than the first microsecond at which it can go. The pace changes that deadline in no other way.

**A message is delivered at most once, as it was sent.** A receiver knows a message by its sender and id. It never returns the same one twice, and sends no receipt for one that it hasn't returned. If each packet had that message's size and its own segment's bytes, as a sender's do, the bytes that are returned are the message's. An expected segment that fits is always taken in, and the last one delivers its message. A sender keeps a message until it's canceled or its receipt arrives. In the simulated network, that the bytes are right is only tested.

**A restarted sender repeats no id,** if both were made by `Sender.starting_at`, and the earlier one sent at most one message for each nanosecond between the times that they were given. That the new one's messages then arrive is only tested. A restarted receiver may deliver a message again.

**The switch trims only when it's full, and sends headers ahead.** No queue exceeds its limit. A queue of payloads keeps its last place for granted packets, unless it has only one, so it's full a packet sooner for opening bursts. A payload that meets a full queue is trimmed, unless it's protected and one in the queue isn't. The last such one is then trimmed in its place. If there's no room for a trimmed header either, that's returned to its sender, or dropped if the way back is full too. Any other header, such as a grant or a receipt, is dropped if it meets a full queue. Each queue keeps its order. Headers leave before payloads, but no more than a full queue of them goes ahead of the payload that's next.

**No packet crashes a host or the switch.** `receive` and `next_packet` can't panic on a `Sender`, a `Receiver` or a `Switch`, short of running out of memory or of [numbers](src/counters.stet): 2^32 unfinished messages, or 2^63 of anything that's counted. Nor can a receiver's `set_pace` or `next_deadline`, for any rate, slack or time, or its `set_urgent`, for any sender or id. A packet is refused exactly when it's malformed, is misdirected or doesn't fit its message, and then it changes nothing. Other damage goes unnoticed. A header reads back as it was written.

## What's only tested
- Once packets get through, every message that isn't canceled arrives in the end, and its sender gets a receipt. That takes the probes, the receipts and the deadlines for timeouts, whose timing isn't proved. It's [tested](tests/rules.tests) on a network that reorders, repeats, trims and loses packets, where each grant is also compared with [a plain receiver's](tests/model.tests). A message may never arrive while its receiver is paused, while its sender is in doubt and others keep the quarter full, if the timeout is shorter than a round trip, or if `patience` is so low that losses keep starting it over.
- Senders that never answer cost a healthy one [no more than Limits says](tests/faulty_senders.tests). Grants stay quick with [a million senders in doubt](test/many_in_doubt.stet), or a million messages from one, [however often its grants lapse](test/lapses.stet).
- A restarted sender's messages arrive, and get their receipts only then, [whatever the one before had left unfinished](tests/restarts.tests), and [on the real clock](test/restarts.stet) a millisecond after five million messages at full speed.
- A slow sender holds up a fast one [as Limits says](tests/slow_senders.tests).
- Marks and grants stay quick with [a million urgent messages](test/urgent_messages.stet).
- Small messages [can't starve the oldest](test/oldest_message.stet), marked or not. It arrives within three times what a tenth of the link needs, on links of 10 to 100 Gb/s, with a limit of 12 to 100 and a queue of 1 to 8 payloads, among messages of 1 to 82 kB that are offered at up to twice the link's rate.
- A paced collector [keeps up with a thousand senders](test/paced_bursts.stet), and probes keep their messages alive through a pause.
- A sender that has more grants than it can answer in a timeout finishes within twice the time that its link needs.
- A silent message is freed in the end, and after the right time. A sender's two queues take turns, and its packets go to the right address.
- The two ends give the same packets and deadlines as [plain, untuned versions of them](tests/plain).
- The simulated network gives the same deliveries and times as its untuned version, which carries every byte and runs every event. Its shortcuts only matter when events tie, so [its tests](tests/same_network.tests) keep such cases. Its hosts and its switch are the proved ones, but nothing is proved of how it carries their packets, or that it can't panic.

## What's checked at run time
Indexes and sums in the simulated network are, and so is an address that's passed to `Network` or to `Switch.next_packet`. A bad one panics, except that `set_urgent` just finds no message from an unknown sender. So does a negative `first_id`, or a time for `Sender.starting_at` that's before 1970 or after April 11, 2262.
