// The terms that the receiver's claims are stated in. None of this is compiled.

part of receiver

spec fn Receiver.in_slot(self, slot: Slot) -> Incoming? { held_in(@slots, slot) }

spec fn held_in(slots: [Incoming?], slot: Slot) -> Incoming? {
  if slot < slots.size { slots[slot] } else { none }
}

spec fn Receiver.has_delivered(self, key: MessageKey) -> Bool { @roster.delivered.has(key) }

spec fn Receipt.key(self) -> MessageKey { MessageKey { source: @destination, id: @message } }

// A message counts as delivered from the call that returns it, and no later call returns it again.
spec fn is_delivered_once(
  before: Receiver,
  after: Receiver,
  key: MessageKey,
  returned: Message?,
) -> Bool {
  (if returned is some(message) {
    message.source == key.source and message.id == key.id and not before.has_delivered(key)
  })
    and every other: MessageKey {
      after.has_delivered(other)
        == (before.has_delivered(other) or (other == key and returned is not none))
    }
}

spec fn Receiver.unfinished(self, key: MessageKey) -> Incoming? {
  @in_slot(try @roster.slot_of(key))
}

spec fn Receiver.is_urgent(self, key: MessageKey) -> Bool {
  @unfinished(key) is some(incoming) and incoming.is_urgent
}

// Whatever has arrived of a message is as it is in `sent`.
spec fn Receiver.agrees_with(self, key: MessageKey, sent: [u8]) -> Bool {
  if @unfinished(key) is some(incoming) { incoming.assembly.agrees_with(sent) } else { true }
}

spec fn Receiver.accepts(self, header: Header, payload_size: Int) -> Bool {
  header.destination == @address
    and not header.kind.is_for_sender
    and @is_consistent(header, payload_size)
}

spec fn Receiver.is_consistent(self, header: Header, payload_size: Int) -> Bool {
  size = header.message_size
  header.kind == :declined
    or ((if @unfinished(key_of(header)) is some(incoming) { incoming.assembly.size == size })
      and header.first_active <= header.message
      and header.segment < @settings.segment_count(size)
      and (header.kind != :payload or payload_size == @settings.length(size, header.segment)))
}

// If each of a message's packets is part of what was sent, then that's what is delivered.
spec fn stays_true(
  before: Receiver,
  after: Receiver,
  header: Header,
  bytes: [u8],
  returned: Message?,
) -> Bool {
  every sent: List<u8> {
    if before.agrees_with(key_of(header), sent)
        and before.settings.is_part_of(header, bytes, sent) {
      after.agrees_with(key_of(header), sent)
        and if returned is some(message) { message.payload == sent }
    }
  }
}

// The message that a grant or a receipt is for.
spec fn subject_of(sent: Header) -> MessageKey {
  MessageKey { source: sent.destination, id: sent.message }
}

spec fn Receiver.is_fit_to_send(self, sent: Header) -> Bool {
  sent.source == @address
    and (sent.kind == :grant or (sent.kind == :receipt and @has_delivered(subject_of(sent))))
}

spec fn is_record_of(record: Grant?, sent: Header, deadline: MonotonicTime) -> Bool {
  record is some(grant)
    and grant == Grant { ..grant, message: subject_of(sent), segment: sent.segment, deadline }
}

// If a grant was sent, it's on record under the next number. Nothing else there has changed.
spec fn records_its_grant(
  before: Ledger,
  after: Ledger,
  sent: Header?,
  deadline: MonotonicTime,
) -> Bool {
  if sent is some(header) and header.kind == :grant {
    header.grant == after.issued() == before.issued() + 1 and every number: u64 {
      if number == header.grant {
        is_record_of(after.open(number), header, deadline)
      } else {
        after.open(number) == before.open(number)
      }
    }
  } else {
    identical(after, before)
  }
}

// A packet closes the grant whose number, message and segment it has, and no other.
spec fn settles_only_its_grant(before: Ledger, after: Ledger, header: Header) -> Bool {
  after.issued() == before.issued()
    and trusts_only_an_answer(before, after, header)
    and every number: u64 {
      after.open(number)
        == if number == header.grant and answers_a_grant(before, header) {
          none
        } else {
          before.open(number)
        }
    }
}

// A packet ends the doubt about a sender if it answers a grant to that sender, and not otherwise.
spec fn trusts_only_an_answer(before: Ledger, after: Ledger, header: Header) -> Bool {
  opaque
  has_same_trials(before, after) and every peer: Position {
    has_answered = answers_a_grant(before, header) and before.open(header.grant)?.peer == peer
    after.latest_lapse(peer) == if has_answered { no_grant } else { before.latest_lapse(peer) }
  }
}

// Each grant that has lapsed has put its sender in doubt, and nothing else has changed a doubt.
spec fn doubts_the_overdue(before: Ledger, after: Ledger) -> Bool {
  has_same_trials(before, after)
    and (every number: u64 {
      if before.open(number) is some(grant) and after.open(number) is none {
        after.latest_lapse(grant.peer) >= number
      }
    })
    and every peer: Position {
      latest = after.latest_lapse(peer)
      latest == before.latest_lapse(peer)
        or (before.open(latest)?.peer == peer and after.open(latest) is none)
    }
}

// If this sender is in doubt, all who are have no more than their quarter of the limit.
spec fn Receiver.keeps_doubt_in_bounds(self, sender: Address) -> Bool {
  every peer: Position {
    if @roster.peer_of(sender) == peer and @ledger.doubts(peer) {
      @ledger.doubtful <= 1 or 4 * @ledger.doubtful <= @settings.grant_limit
    }
  }
}

spec fn answers_a_grant(ledger: Ledger, header: Header) -> Bool {
  header.kind != :probe and ledger.awaits(header.grant, key_of(header), header.segment)
}

spec fn stays_unless_overdue(
  before: Ledger,
  after: Ledger,
  number: u64,
  now: MonotonicTime,
) -> Bool {
  after.open(number) == before.open(number)
    or (after.open(number) is none and before.open(number) is some(grant) and grant.deadline <= now)
}

spec fn Receiver.can_grant(self) -> Bool { @is_grant_due() and @pacer.is_ready_at(@pacer.clock) }

// Whether there's a grant that nothing but the pace could hold back.
spec fn Receiver.is_grant_due(self) -> Bool {
  @ledger.outstanding < @settings.grant_limit and any slot: Slot {
    @in_slot(slot) is some(incoming) and (@can_have_ordinary(incoming) or @can_have_trial(incoming))
  }
}

spec fn Receiver.can_have_ordinary(self, incoming: Incoming) -> Bool {
  incoming.can_use_a_grant() and not @ledger.doubts(incoming.peer)
}

spec fn Receiver.can_have_trial(self, incoming: Incoming) -> Bool {
  incoming.can_use_a_grant()
    and @ledger.doubts(incoming.peer)
    and @ledger.outstanding_to(incoming.peer) == 0
    and @ledger.doubtful < max(1, @settings.grant_limit / 4)
}

// A trial goes to the sender whose latest lapsed grant was sent earliest, for its oldest message.
// It doesn't follow another trial if an ordinary grant could be sent.
spec fn Receiver.is_next_trial(self, chosen: Incoming) -> Bool {
  @can_have_trial(chosen) and every slot: Slot {
    if @in_slot(slot) is some(rival) {
      (if @can_have_ordinary(rival) { not @ledger.is_latest_a_trial })
        and if @can_have_trial(rival) {
          @ledger.latest_lapse(chosen.peer) <= @ledger.latest_lapse(rival.peer)
            and (chosen.peer != rival.peer or chosen.arrival <= rival.arrival)
        }
    }
  }
}

// Of every `oldest_every` ordinary grants, the last goes to the oldest message that can have one,
// urgent or not. The others go to an urgent one if they can, and then to the one that lacks the
// fewest bytes. An ordinary grant goes ahead of a trial only just after another.
spec fn Receiver.is_next_ordinary(self, chosen: Incoming) -> Bool {
  is_oldest_turn = (@ledger.ordinary_grants() + 1) % @settings.oldest_every == 0
  @can_have_ordinary(chosen) and every slot: Slot {
    if @in_slot(slot) is some(rival) {
      (if @can_have_trial(rival) { @ledger.is_latest_a_trial })
        and if @can_have_ordinary(rival) {
          if is_oldest_turn {
            chosen.arrival <= rival.arrival
          } else if chosen.is_urgent != rival.is_urgent {
            chosen.is_urgent
          } else if chosen.assembly.missing_bytes == rival.assembly.missing_bytes {
            chosen.arrival <= rival.arrival
          } else {
            chosen.assembly.missing_bytes < rival.assembly.missing_bytes
          }
        }
    }
  }
}

// An ordinary grant is protected if its message is the oldest that can have one, unless the latest
// protected grant went to an older message and is still outstanding.
spec fn Receiver.is_due_protection(self, chosen: Incoming) -> Bool {
  opaque
  @can_have_ordinary(chosen)
    and not (@latest_protected.arrival < chosen.arrival
      and @ledger.open(@latest_protected.grant) is not none)
    and every slot: Slot {
      if @in_slot(slot) is some(rival) and @can_have_ordinary(rival) {
        chosen.arrival <= rival.arrival
      }
    }
}

spec fn protects_the_oldest(before: Receiver, after: Receiver, sent: Header?) -> Bool {
  if sent is some(header) and header.kind == :grant {
    before.unfinished(subject_of(header)) is some(chosen)
      and header.is_protected == before.is_due_protection(chosen)
      and after.latest_protected
        == if header.is_protected {
          Protected { grant: header.grant, arrival: chosen.arrival }
        } else {
          before.latest_protected
        }
  } else {
    after.latest_protected == before.latest_protected
  }
}

// Something is sent if anything can be, and only a grant changes a message or costs credit.
spec fn sends_by_the_rules(before: Receiver, after: Receiver, sent: Header?) -> Bool {
  (sent is not none) == (before.receipts.size > 0 or before.can_grant())
    and pays_for(before, after, sent)
    and protects_the_oldest(before, after, sent)
    and if sent is some(header) and header.kind == :grant {
      grants_by_the_rules(before, after, header)
    } else {
      has_same_messages(before, after)
    }
}

// Under a pace, a grant costs the packet that it asks for.
spec fn pays_for(before: Receiver, after: Receiver, sent: Header?) -> Bool {
  if sent is some(header) and header.kind == :grant and before.pacer.rate is not none {
    has_paid(before.pacer, after.pacer, before.settings.length(header.message_size, header.segment))
  } else {
    identical(after.pacer, before.pacer)
  }
}

// A grant goes to the message whose turn it is, for the lowest segment that the message wants.
spec fn grants_by_the_rules(before: Receiver, after: Receiver, sent: Header) -> Bool {
  key = subject_of(sent)
  before.can_grant()
    and before.unfinished(key) is some(chosen)
    and (before.is_next_trial(chosen) or before.is_next_ordinary(chosen))
    and has_counted(before.ledger, after.ledger, chosen.peer)
    and after.keeps_doubt_in_bounds(sent.destination)
    and sent.message_size == chosen.assembly.size
    and after.unfinished(key) is some(granted)
    and has_granted(chosen.assembly, granted.assembly, sent.segment)
    and granted.arrival == chosen.arrival
    and granted.is_urgent == chosen.is_urgent
    and (granted.standing == :answering) == (chosen.standing == :answering)
    and granted.is_heard_since_sweep == chosen.is_heard_since_sweep
    and changes_only(before, after, key)
    and identical(after.roster, before.roster)
}

// What a packet does to its own message. It leaves every other as it was.
spec fn takes_note(before: Receiver, after: Receiver, header: Header, is_delivered: Bool) -> Bool {
  key = key_of(header)
  is_stale = before.unfinished(key) is none and before.roster.has_ended(key)
  is_ending = not is_stale and (is_delivered or header.kind == :declined)
  changes_only(before, after, key)
    and (if is_delivered { header.kind == :payload and not is_stale })
    and (every other: MessageKey {
      is_passed = other == key or (other.source == key.source and other.id < header.first_active)
      after.roster.has_ended(other) == (before.roster.has_ended(other) or (is_ending and is_passed))
    })
    and if is_stale or is_ending {
      after.unfinished(key) is none
    } else {
      after.unfinished(key) is some(incoming) and has_heard(before, header, incoming)
    }
}

// Whatever came before it, a trimmed header leaves its segment wanted, or with a grant outstanding,
// unless that segment is no longer needed.
spec fn Receiver.follows_up(self, heard: Header) -> Bool {
  key = key_of(heard)
  heard.kind != :trimmed
    or if @unfinished(key) is some(incoming) {
      match incoming.assembly.status(heard.segment) {
        some(:wanted) | some(:arrived) | none => true
        some(:granted) | some(:in_burst) => @ledger.has_grant_for(key, heard.segment)
      }
    } else {
      @roster.has_ended(key)
    }
}

// What's known of a message that this packet has left unfinished.
spec fn has_heard(before: Receiver, header: Header, incoming: Incoming) -> Bool {
  earlier = before.unfinished(key_of(header))
  incoming.arrival == (earlier?.arrival else before.arrivals)
    and incoming.is_urgent == before.is_urgent(key_of(header))
    and incoming.is_heard_since_sweep
    and incoming.standing == standing_after(earlier?.standing else :answering, header.kind)
    and (header.kind != :payload or incoming.assembly.missing_bytes > 0)
    and every segment: u32 {
      was = if earlier is some(known) {
        known.assembly.status(segment)
      } else {
        opening_status(before.settings, header.message_size, segment)
      }

      may_become(
        was,
        incoming.assembly.status(segment),
        header,
        segment,
        answers_a_grant(before.ledger, header),
      )
    }
}

// All that time can do to a message is to make it want the segments whose grants are overdue, or to
// free it at a sweep if it hasn't been heard of since the one before.
spec fn has_aged(before: Receiver, after: Receiver, now: MonotonicTime, is_sweep: Bool) -> Bool {
  has_same_endings(before.roster, after.roster) and every key: MessageKey {
    match (before.unfinished(key), after.unfinished(key)) {
      (none, later) => later is none
      (some(was), none) => is_sweep and not was.is_heard_since_sweep
      (some(was), some(later)) => has_same_bytes(was.assembly, later.assembly)
        and later.arrival == was.arrival
        and later.is_urgent == was.is_urgent
        and (later.is_heard_since_sweep == was.is_heard_since_sweep or is_sweep)
        and (later.standing == was.standing
          or (later.standing == :last_chance
            and was.standing == :answering
            and has_overdue(before.ledger, key, now)))
        and every segment: u32 {
          later.assembly.status(segment) == was.assembly.status(segment)
            or (was.assembly.status(segment) == Status.granted
              and later.assembly.status(segment) == Status.wanted
              and has_overdue(before.ledger, key, now))
        }
    }
  }
}

spec fn has_overdue(ledger: Ledger, key: MessageKey, now: MonotonicTime) -> Bool {
  any number: u64 {
    ledger.open(number) is some(grant) and grant.message == key and grant.deadline <= now
  }
}

// A sweep frees only the messages that weren't heard of, and changes only that flag on the others.
spec fn has_swept(before: Receiver, after: Receiver) -> Bool {
  has_same_endings(before.roster, after.roster) and every key: MessageKey {
    match (before.unfinished(key), after.unfinished(key)) {
      (none, later) => later is none
      (some(was), none) => not was.is_heard_since_sweep
      (some(was), some(later)) =>
        identical(later, Incoming { ..was, is_heard_since_sweep: later.is_heard_since_sweep })
    }
  }
}

spec fn changes_only(before: Receiver, after: Receiver, key: MessageKey) -> Bool {
  every other: MessageKey {
    other == key or identical(after.unfinished(other), before.unfinished(other))
  }
}

spec fn has_same_messages(before: Receiver, after: Receiver) -> Bool {
  identical(after.slots, before.slots) and identical(after.roster, before.roster)
}

spec fn offer_for(slot: Slot, held: Incoming?) -> Offer? {
  incoming = try held
  if incoming.can_use_a_grant() {
    Incoming { peer, arrival, is_urgent, .. } = incoming
    remaining = incoming.assembly.missing_bytes
    Offer { peer, bid: Bid { slot, remaining, arrival, is_urgent } }
  } else {
    none
  }
}

proof fn next_turn(issued: Int, oldest_every: Int) {
  require issued >= 0, oldest_every >= 1
  claim (issued % oldest_every + 1) % oldest_every == (issued + 1) % oldest_every
}

// `ledger` and `dispatcher` are as they stand once a grant to `chosen` has been issued.
proof fn offers_decide_protection(
  receiver: Receiver,
  chosen: Incoming,
  ledger: Ledger,
  dispatcher: Dispatcher,
) {
  spec latest = receiver.latest_protected

  require ledger.is_latest_a_trial == receiver.ledger.doubts(chosen.peer)
  require ledger.open(latest.grant) == receiver.ledger.open(latest.grant)
  require has_same_offers(receiver.dispatcher, dispatcher)
  require ledger.is_latest_a_trial
    or every peer: Position { dispatcher.trust(peer) == receiver.dispatcher.trust(peer) }
  require chosen.can_use_a_grant()

  claim should_protect(chosen, latest, ledger, dispatcher) == receiver.is_due_protection(chosen)
}

proof fn only_its_slot_changes(before: Receiver, after: Receiver, key: MessageKey, slot: Slot) {
  require has_same_others(before.roster, after.roster, key, slot)
  require before.roster.key_in(slot) is none or before.roster.key_in(slot) == key
  require every other: Slot {
    other == slot or identical(after.in_slot(other), before.in_slot(other))
  }

  claim changes_only(before, after, key)
}
