// What a receiver sends next. Receipts go first, and then grants, as its limit and its pace allow.

part of receiver

// Writes the next receipt or grant into `packet` and returns where it should go, or returns none if
// there's nothing to send now. Call it whenever the link has room.
pub fn Receiver.next_packet(edit self, now: MonotonicTime, edit packet: List<u8>) -> Address? {
  claim never panics except [narrow, number_after, plus_one]
  claim if result is none { @receipts.size == 0 and not @can_grant() }

  // It lets time pass, and then sends by the rules.
  claim any aged: Receiver {
    sent = if result is none { none } else { some(Header.parse(packet)) }
    aged.settings == @settings
      and aged.latest_protected == old @latest_protected
      and has_aged(old self, aged, now, is_sweep: now >= old @next_sweep)
      and aged.ledger.issued() == (old @ledger).issued()
      and (every number: u64 { stays_unless_overdue(old @ledger, aged.ledger, number, now) })
      and doubts_the_overdue(old @ledger, aged.ledger)
      and has_earned(old @pacer, aged.pacer, now)
      and sends_by_the_rules(aged, self, sent)
      and records_its_grant(aged.ledger, @ledger, sent, now + @settings.timeout)
  }

  claim if result is some(destination) {
    Header.parse(packet) returns sent and sent.destination == destination and @is_fit_to_send(sent)
  }

  @expire(now, (take _message) => {})
  header = try @next_header(now)
  header.write(edit packet)
  header.destination
}

// Returns the next receipt or grant. Call `expire` first.
internal inline fn Receiver.next_header(edit self, now: MonotonicTime) -> Header? {
  claim never panics except [narrow, number_after]
  claim if result is some(sent) { @is_fit_to_send(sent) }
  claim sends_by_the_rules(old self, self, result)
  claim records_its_grant(old @ledger, @ledger, result, now + @settings.timeout)

  if @receipts.size == 0 { return @next_grant(now) }
  Receipt { destination, message, message_size } = @receipts.pop()
  Header { kind: :receipt, source: @address, destination, message, message_size }
}

// Whether `next_header` would return one, if the pace allowed it.
internal fn Receiver.has_packet(self) -> Bool {
  claim result == (@receipts.size > 0 or @is_grant_due())

  @receipts.size > 0 or @has_grant_due()
}

inline fn Receiver.has_grant_due(self) -> Bool {
  claim never panics
  claim result == @is_grant_due()

  @ledger.has_room() and (@dispatcher.has_trusted_offer() or @next_trial() is not none)
}

inline fn Receiver.next_grant(edit self, now: MonotonicTime) -> Header? {
  claim never panics except [narrow, number_after]
  claim @ledger.outstanding == old @ledger.outstanding + Int(result is not none)
  claim if result is some(sent) { sent.kind == :grant and sent.source == @address }
  claim (result is not none) == (old self).can_grant()
  claim pays_for(old self, self, result)
  claim protects_the_oldest(old self, self, result)
  claim if result is some(sent) {
    grants_by_the_rules(old self, self, sent)
  } else {
    has_same_messages(old self, self)
  }

  claim records_its_grant(old @ledger, @ledger, result, now + @settings.timeout)

  if not @ledger.has_room() or not @pacer.allows_grant() { return none }
  proof next_turn(@ledger.ordinary_grants(), @settings.oldest_every)
  slot = @next_trial() else try @dispatcher.choose()
  edit incoming = occupant(edit @slots, slot)

  // Whose turn it is depends only on how things stood before this grant.
  spec chosen = incoming
  prove (old self).is_next_trial(chosen) or (old self).is_next_ordinary(chosen)

  (key, size) = (incoming.key, incoming.assembly.size)
  segment = incoming.grant_next()
  pay_for(edit @pacer, @settings, size, segment)
  grant = issue(edit @ledger, edit @dispatcher, incoming, segment, now + @settings.timeout)
  proof offers_decide_protection(old self, chosen, @ledger, @dispatcher)
  is_protected = protect_if_due(edit @latest_protected, grant, incoming, @ledger, @dispatcher)
  reschedule(edit @dispatcher, slot, incoming)
  Header {
    kind: :grant,
    source: @address,
    destination: key.source,
    message: key.id,
    message_size: size,
    segment,
    grant,
    is_protected,
  }
}

// Returns the message that gets the next grant, if that's to be a trial.
inline fn Receiver.next_trial(self) -> Slot? {
  claim never panics
  claim if result is some(slot) { @in_slot(slot) is some(chosen) and @is_next_trial(chosen) }
  claim every slot: Slot {
    if result is none and @in_slot(slot) is some(incoming) and @can_have_trial(incoming) {
      @ledger.is_latest_a_trial and @dispatcher.has_trusted_offer()
    }
  }

  slot = try @dispatcher.next_trial()
  if not @ledger.has_room_for_doubt() { return none }
  if @ledger.is_latest_a_trial and @dispatcher.has_trusted_offer() { none } else { slot }
}

// Spends a paced receiver's credit on a grant for this segment.
inline fn pay_for(edit pacer: Pacer, settings: Settings, message_size: u32, segment: u32) {
  proved require pacer.allows_grant() and pacer.segment_size == settings.segment_size
  proved require segment < settings.segment_count(message_size)

  if pacer.rate is none { return }
  (start, end) = settings.segment_bounds(message_size, segment)
  pacer.pay(end - start)
}

// Records a grant, which is a trial if its sender is in doubt, and returns its number.
inline fn issue(
  edit ledger: Ledger,
  edit dispatcher: Dispatcher,
  chosen: Incoming,
  segment: u32,
  deadline: MonotonicTime,
) -> u64 {
  proved require ledger.has_room() and dispatcher.trust(chosen.peer) == ledger.trust(chosen.peer)

  number = ledger.issue(Grant { message: chosen.key, peer: chosen.peer, segment, deadline })
  if ledger.is_latest_a_trial { dispatcher.note_trial(chosen.peer) }
  number
}

// Returns whether the grant that was just issued is protected, and if so remembers it.
inline fn protect_if_due(
  edit latest: Protected,
  grant: u64,
  chosen: Incoming,
  ledger: Ledger,
  dispatcher: Dispatcher,
) -> Bool {
  is_protected = should_protect(chosen, latest, ledger, dispatcher)
  if is_protected { latest = Protected { grant, arrival: chosen.arrival } }
  is_protected
}

// All the oldest's grants are protected, and not just its share, since one that's urgent or nearly
// finished may want nothing by the time that its turn comes. While it waits for its last segments,
// the next oldest gets no protection, or that one's payloads could keep them out.
inline fn should_protect(
  chosen: Incoming,
  latest: Protected,
  ledger: Ledger,
  dispatcher: Dispatcher,
) -> Bool {
  not ledger.is_latest_a_trial
    and not dispatcher.has_older(chosen.arrival)
    and (chosen.arrival <= latest.arrival or not ledger.is_outstanding(latest.grant))
}
