# Notes

## Open questions
- **May a receiver pass over a sender that doesn't answer?** Here it follows the spec's order and judges each message by itself, so one faulty sender can tie up every grant. A dead one with 100 messages holds the others up for 250 ms. One with 30 messages, whose headers arrive while its payloads vanish or are refused, holds them up for as long as that lasts. The alternative is to allow such a sender one grant at a time, even if its messages are the closest and the oldest.
- **Should probes slow down when many messages wait?** Here each message has its own, which keeps the recovery of a lost burst quick. With the defaults, 2.3 million waiting messages fill a 100 Gb/s link with probes, and 23,000 fill a 1 Gb/s one, leaving 11% for data. The alternative is to back off, or to probe once for each receiver, which would change when a silent message is freed.
- **May the switch favor granted packets?** Here it keeps each queue's last place for them. Without that, a large message starves while opening bursts alone overload its port, despite its share of grants. It still can with a queue of one packet, or behind a real switch that treats all payloads alike.
- **What if a switch has no room even for a header?** A thousand bursts make more headers than a small queue holds. Here a trimmed header goes back to its sender, which sends the header again. If the way back is full too, it's dropped, and a timeout finds the loss.
- **How long is an unanswered grant outstanding?** If it were forever, a few dead senders would stop the receiver for good. Here it lapses after `timeout`, so an answer that's later than that comes on top of the limit. A live sender is that late if over 630 receivers grant to it at once, with the defaults. It then sends some segments twice, so reaching 1,000 takes a third longer than its link needs.
- **Is the limit in bytes or in grants?** Here it's in grants of one packet each, since the switch's queue is counted in packets too.

## Rules that must always hold
1. Beyond its opening burst, a sender transmits only the bytes that were granted.
2. A receiver never has more grants outstanding than its limit.
3. Every trimmed payload is requested again.
4. Grants go to the message that's closest to finishing, but a fixed share goes to the oldest, so a large one can't starve.
5. A switch's queues never outgrow their limits, and a full one trims a packet and sends its header ahead.
6. A message arrives once, exactly as it was sent, and its sender isn't told so until it has.
7. No packet, however damaged, crashes a host or the switch.

## Other rules
- "Closest to finishing" means that the fewest bytes have yet to arrive, and a tie goes to the older message. "Oldest" means first heard of, among the messages that can use a grant.
- Messages are delivered as they finish, which needn't be the order they were sent in. One may be empty, and has to be under 4 GiB.
- A sender never gives up by itself. It queues a header as a probe one to two timeouts after a message's burst or its last probe, until the message has its receipt or is canceled. A probe waits behind the bursts that are already queued, so a backlog of `patience` timeouts makes messages start over.
- A sender declines grants for a canceled message, and the receiver then frees it.
- Once a grant lapses, its message gets one more, and then one for each probe, until it answers.
- A receiver frees an unfinished message after `patience` timeouts of silence, or up to twice that. If its sender comes back, the message starts over.
- For each sender, a receiver remembers the ids that ended after that sender's oldest unfinished message, whoever that's for, at about 30 bytes each. So cancel one that's stuck. This isn't saved, so after a restart it may deliver a message again if its receipt was lost.
- A receiver keeps a small record for each address that it has heard from. It reserves room for a message as segments arrive, at most 32 times as far as they've reached, so a header that names a huge size costs little.
- A host's granted packets and its opening bursts take turns on its link.
- At a port, at most one full queue of headers goes ahead of the payload that's next, so headers can't shut data out.
- Simulated time ends after the longest Duration, 36,000 years, and what's due then or later never happens. A deadline of `MonotonicTime.distant_future()` means never, so don't pass that as `now`.
