# Notes

## Rules that must always hold
1. Beyond its opening burst, a sender transmits only the bytes that were granted.
2. A receiver never has more grants outstanding than its limit.
3. Every trimmed payload is requested again.
4. Among the senders that aren't in doubt, grants go to urgent messages before the others, and within each kind to the one that's closest to finishing. But a fixed share of all those grants goes to the oldest, urgent or not, and small messages can't starve it, whatever their timing. README.md says where this ends.
5. A switch's queues never outgrow their limits, and a full one trims a packet and sends its header ahead.
6. A message arrives exactly as it was sent, and its sender isn't told so until it has. It arrives once, unless its receiver restarts. This also holds for the new messages of a sender that restarts as README.md shows, however fast the one before it sent, so long as the clock has moved forward.
7. No packet, however damaged, crashes a host or the switch, and nor does any rate, slack or length of idleness.
8. Senders that are in doubt never get a grant that takes them past their quarter of the limit, however many they are and however many messages they have.
9. A healthy sender that's in doubt gets its trial in turn, as the quarter has room and the pace allows.
10. While a receiver's rate stays the same, the grants that it sends in any span of time never cost more than the cap plus what that span earns.
11. A grant waits for a pace only while the rate is zero or the credit doesn't cover a full segment, and a caller that sleeps until the deadline or the next packet sends none late.
12. A mark of urgency applies only to the message that it was put on.
13. Marking a message and choosing a grant are quick, with a pace or without, however many messages are unfinished, waiting or urgent, and however often grants lapse. A sender's messages may be moved aside once.

## Other rules
These are the ones that neither SPEC.md nor README.md gives.

**Messages**
- A probe is timed from its message's burst or its last probe. It waits behind the bursts that are already queued, so a backlog of `patience` timeouts makes messages start over.
- A host's granted packets and its opening bursts take turns on its link.
- A sender declines grants for a canceled message, and the receiver then frees it.
- A receiver frees an unfinished message after `patience` timeouts of silence, or up to twice that. If its sender comes back, the message starts over.
- Once a grant lapses, its message gets one more, and then one for each probe, until it answers.

**Doubt**
- A payload, a trimmed header or a decline can answer a grant. The probes, opening bursts and late answers of a sender in doubt are taken in, but don't end the doubt, and nor does the end of its messages.
- A trial is a grant like any other on the wire, and counts toward the limit. A receipt between two trials doesn't part them.
- The quarter of the limit is rounded down. Grants from before a sender's doubt count toward it, even where that makes a trial wait.

**Urgency**
- Any number of a receiver's unfinished messages can be marked, and the order of marking doesn't matter. Marking or unmarking twice is the same as once.
- A change of mark counts from the next grant, and grants that were already sent stand. No packet shows a mark.

**Pace**
- A rate is a whole number, zero or more, and the default is no pace. The slack is at least 1 µs, which is its default.
- Credit starts at the cap, as it does whenever a receiver that had no pace is given one. When a rate is changed, the time until then earns at the old rate.
- A trial or a repeated request costs as much as any other grant, and nothing is refunded. Whatever arrives is free.
- A grant's message is chosen when it goes, so waiting for credit uses up nobody's turn.
- During a pause, outstanding grants are still answered or lapse. Waiting for a grant puts no sender in doubt.
- A time that's earlier than one already given earns nothing, even if the receiver had no pace when it was given the later one.

**Memory**
- For each sender, a receiver remembers the ids that ended after that sender's oldest unfinished message, whoever that's for, at about 30 bytes each. So cancel one that's stuck.
- A receiver keeps a small record for each address that it has heard from, and a larger one while that sender's messages are moved aside.
- It reserves room for a message as segments arrive, at most 32 times as far as they've reached, so a header that names a huge size costs little.

**Simulation**
- Each simulated host starts with the pace in the settings, and a change to one host's pace or marks takes effect at once.
- In a simulated network's counts, a payload that's displaced no longer counts as queued.
- Simulated time ends after the longest Duration, 36,000 years, and what's due then or later never happens. A deadline of `MonotonicTime.distant_future()` means never, so don't pass that as `now`.
