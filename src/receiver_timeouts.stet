// What the passing of time does to a receiver. Grants lapse, and silent messages are freed.

part of receiver

// Once `next_packet` has returned none, this is when to call it again if no packet arrives first.
pub fn Receiver.next_deadline(self) -> MonotonicTime? {
  claim never panics

  // A caller that sleeps until then sends no grant late.
  claim every time: MonotonicTime {
    if @is_grant_due() and not @can_grant() and @pacer.is_ready_at(time) {
      result is some(deadline) and deadline <= time
    }
  }

  // The pace only brings a deadline forward, and only to a time at which a waiting grant can go.
  claim result == @next_expiry()
    or (result is some(deadline)
      and @next_expiry() is some(later)
      and deadline < later
      and @is_grant_due()
      and not @can_grant()
      and @pacer.is_ready_at(deadline))

  expiry = try @next_expiry()
  if @pacer.ready_time() is some(ready) and @has_grant_due() { min(ready, expiry) } else { expiry }
}

// When a grant may next lapse or a message be freed. There's such a time while any is unfinished.
fn Receiver.next_expiry(self) -> MonotonicTime? {
  if @ledger.oldest() is some(grant) { return min(grant.deadline, @next_sweep) }
  if @pending_count() == 0 { none } else { @next_sweep }
}

// Earns credit, lets overdue grants lapse, and passes each message that's given up on to `discard`.
internal fn Receiver.expire(edit self, now: MonotonicTime, discard: fn(take Message)) {
  claim @ledger.issued() == (old @ledger).issued()
  claim every number: u64 { stays_unless_overdue(old @ledger, @ledger, number, now) }
  claim if @ledger.oldest() is some(grant) { grant.deadline > now }
  claim doubts_the_overdue(old @ledger, @ledger)
  claim has_aged(old self, self, now, is_sweep: now >= old @next_sweep)
  claim has_earned(old @pacer, @pacer, now)

  @pacer.earn_until(now)
  if @ledger.oldest() is some(grant) and grant.deadline <= now { @lapse_grants(now) }
  if now >= @next_sweep { @sweep(now, discard) }
}

fn Receiver.lapse_grants(edit self, now: MonotonicTime) {
  claim never panics except [narrow, number_after, plus_one]
  claim @ledger.issued() == (old @ledger).issued()
  claim every number: u64 { stays_unless_overdue(old @ledger, @ledger, number, now) }
  claim if @ledger.oldest() is some(grant) { grant.deadline > now }
  claim doubts_the_overdue(old @ledger, @ledger)
  claim has_aged(old self, self, now, is_sweep: false)

  while @ledger.pop_lapsed(now) is some(grant) {
    invariant @settings == old @settings and @address == old @address
    invariant @ledger.issued() == (old @ledger).issued()
    invariant doubts_the_overdue(old @ledger, @ledger)
    invariant has_aged(old self, self, now, is_sweep: false) and identical(@roster, old @roster)
    invariant every number: u64 { stays_unless_overdue(old @ledger, @ledger, number, now) }

    @lapsed_grants = plus_one(@lapsed_grants)
    @dispatcher.note_lapse(grant.peer, grant.message.source, @roster, @ledger.trust(grant.peer))

    // Only this grant's message can now be waiting for one that's no longer outstanding.
    prove every other: Slot {
      if held_in(@slots, other) is some(held) and held.key != grant.message {
        held.is_covered_by(@ledger)
      }
    }

    // The message may have ended without this answer.
    slot = @roster.find_slot(grant.peer, grant.message) else continue
    edit incoming = occupant(edit @slots, slot)
    incoming.lapse(grant.segment)
    prove incoming.is_covered_by(@ledger)  // This makes the proof much quicker.
    reschedule(edit @dispatcher, slot, incoming)
  }
}

// Frees the messages that nothing has been heard of since the last sweep. Their senders still have
// them, so one that comes back starts over.
fn Receiver.sweep(edit self, now: MonotonicTime, discard: fn(take Message)) {
  claim identical(@ledger, old @ledger) and has_swept(old self, self)

  @next_sweep = now + @settings.timeout * @settings.patience
  for slot in 0..@slots.size {
    invariant identical(@ledger, old @ledger) and has_swept(old self, self)
    invariant @slots.size == old @slots.size and identical(@slots[slot..], (old @slots)[slot..])

    edit incoming = @slots[slot] else continue
    if replace(edit incoming.is_heard_since_sweep, false) { continue }
    Incoming { key, assembly, .. } = release(edit @slots, edit @roster, edit @dispatcher, u32(slot))
    discard(Message { source: key.source, id: key.id, payload: assembly.abandon() })
    @abandoned_messages = plus_one(@abandoned_messages)
  }
}
