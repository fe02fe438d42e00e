# Notes

## Open questions
- **Should probes back off in a long backlog?** Simulating 400,000 messages at once at 5% loss was asked to take at most three times as long as in batches of 10,000, with no packet or time changed. It takes about five times as long. Each waiting message is probed for every one to two timeouts, so the backlog has 12.7 million packets where the batches have 3.5 million. Sending fewer would change packets and times, so today they stay.

## Rules that must always hold
1. Beyond its opening burst, a sender transmits only the bytes that were granted.
2. A receiver never has more grants outstanding than its limit.
3. Every trimmed payload is requested again.
4. Among the senders that aren't in doubt, grants go to urgent messages before the others, and within each kind to the one that's closest to finishing. But a fixed share of all those grants goes to the oldest, urgent or not, so a large one can't starve.
5. A switch's queues never outgrow their limits, and a full one trims a packet and sends its header ahead.
6. A message arrives once, exactly as it was sent, and its sender isn't told so until it has.
7. No packet, however damaged, crashes a host or the switch.
8. Senders that are in doubt never get a grant that takes them past their quarter of the limit, however many they are and however many messages they have.
9. A healthy sender that's in doubt gets its trial in turn, as the quarter has room and the pace allows.
10. While a receiver's rate stays the same, the grants that it sends in any span of time never cost more than the cap plus what that span earns.
11. The pace never holds back a grant that the rules below allow, and a caller that sleeps until the deadline or the next packet sends none late.
12. A receiver that has no pace never waits for credit. Choosing a grant is quick with a pace or without.
13. A mark of urgency applies only to the message that it was put on. With nothing marked, no packet or time depends on marks, and they cost no speed.
14. Marking and choosing a grant are quick, however many messages are unfinished, waiting or urgent, and however often grants lapse. A sender's messages may be moved aside once.
15. A sender that restarts as README.md shows has its new messages delivered, and is never told that one has arrived when it hasn't, however fast the one before it sent. This rests on the clock having moved forward.
16. Small messages can't starve the oldest one, whatever their timing, and whether or not it's urgent. README.md says where this ends.

## Other rules
- "Closest to finishing" means that the fewest bytes have yet to arrive, and a tie goes to the older message. "Oldest" means first heard of, among the messages that can use a grant.
- Any number of a receiver's unfinished messages can be marked as urgent, and the order of marking doesn't matter. Marking or unmarking twice is the same as once. For a message that it hasn't heard of, or that has ended, the call says so, and nothing changes or is remembered.
- A change of mark counts from the next grant, and grants that were already sent stand. An urgent message that can't use a grant holds up no other. Marks make no difference to trials, and no packet shows one.
- A mark lasts through trims, lapses and a doubt, until it's taken off or its message is delivered, declined or freed. A message that starts over is unmarked.
- Messages are delivered as they finish, which needn't be the order they were sent in. One may be empty, and has to be under 4 GiB.
- A sender never gives up by itself. It queues a header as a probe one to two timeouts after a message's burst or its last probe, until the message has its receipt or is canceled. A probe waits behind the bursts that are already queued, so a backlog of `patience` timeouts makes messages start over.
- A sender declines grants for a canceled message, and the receiver then frees it.
- Probes don't back off, however many messages wait.
- The limit counts grants, each for one packet, and not bytes.
- A grant lapses after `timeout`. An answer that's later than that comes on top of the limit.
- A sender is in doubt from when any grant to it lapses, until it answers an outstanding grant with a payload, a trimmed header or a decline. Its probes, opening bursts and late answers are taken in, but don't end the doubt, and nor does the end of its messages.
- A sender in doubt gets only trials. A trial is a grant like any other on the wire, and counts toward the limit. It goes to the oldest of that sender's messages that can use a grant.
- A sender can have a trial only if it has no grant outstanding, and all senders in doubt together have fewer than a quarter of the limit outstanding, counting grants from before their doubt, even where that makes a trial wait. The quarter is rounded down, and is at least one.
- Of the senders that can have a trial, it goes to the one whose latest lapsed grant was sent earliest.
- A trial goes ahead of other grants, but doesn't directly follow another trial while a message of a sender that isn't in doubt can use a grant. A receipt between two trials doesn't part them. Trials don't count toward the oldest's share.
- Once a grant lapses, its message gets one more, and then one for each probe, until it answers.
- A pace is a rate in whole megabits per second, zero or more, and the default is none. A paced receiver earns credit in bits at that rate, up to a cap: the cost of a full segment, plus what the rate earns in the slack. The slack is at least 1 µs, which is its default. Credit starts at the cap.
- Each grant costs the bits of the packet that it asks for, header included, even if it's a trial or a repeated request. Nothing is refunded. Receipts and whatever arrives are free, and never wait for credit.
- A grant is sent only when the credit covers a full segment, however small the one that's due. The limit and the quarter still apply. Its message is chosen when it goes, so waiting uses up nobody's turn.
- A rate of zero pauses a receiver: it sends no grant, whatever its credit. Outstanding grants are still answered or lapse. Waiting for a grant puts no sender in doubt, and probes keep its messages alive through any pause.
- When a pace is changed, credit up to then is earned at the old rate and kept, but cut to the new cap. A receiver that had no pace starts at the cap.
- When a grant waits only for credit, the next deadline is the first microsecond at which it can go, unless a lapse or a sweep for silent messages is due sooner. Otherwise the pace adds no deadline.
- A time that's earlier than one already given earns nothing, even if the receiver had no pace when it was given the later one. No stretch of time earns twice, and no rate, slack or length of idleness crashes a host.
- In the simulated network, each host starts with the pace in the settings, and a change to one host's pace or marks takes effect at once.
- A simulated network isn't at rest while a message waits for a paused host.
- A receiver frees an unfinished message after `patience` timeouts of silence, or up to twice that. If its sender comes back, the message starts over.
- For each sender, a receiver remembers the ids that ended after that sender's oldest unfinished message, whoever that's for, at about 30 bytes each. So cancel one that's stuck. This isn't saved, so after a restart it may deliver a message again if its receipt was lost.
- A receiver keeps a small record for each address that it has heard from, and a larger one from when that sender falls into doubt until it's trusted and has few messages left. It reserves room for a message as segments arrive, at most 32 times as far as they've reached, so a header that names a huge size costs little.
- A host's granted packets and its opening bursts take turns on its link.
- The switch keeps each queue's last place for granted packets, unless the queue has only one.
- A grant is protected if it isn't a trial, and goes to the oldest message of the senders that aren't in doubt, whether as its share or not. But while the latest protected grant is outstanding, none to a younger message is protected. A payload is protected just if the grant that it answers was.
- A protected payload that meets a full queue joins the back of it, and the last payload there that isn't protected is trimmed instead. If all are protected, the new one is trimmed. In a simulated network's counts, a payload that's displaced no longer counts as queued.
- A trimmed header that finds no room is returned to its sender, which sends the header again without waiting. If the way back is full too, it's dropped, and a timeout finds the loss.
- At a port, at most one full queue of headers goes ahead of the payload that's next, so headers can't shut data out.
- Simulated time ends after the longest Duration, 36,000 years, and what's due then or later never happens. A deadline of `MonotonicTime.distant_future()` means never, so don't pass that as `now`.
