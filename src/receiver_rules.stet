// The terms that the receiver's claims are stated in. None of this is compiled.

part of receiver

spec fn Receiver.in_slot(self, slot: Slot) -> Incoming? {
  if slot < @slots.size { @slots[slot] } else { none }
}

spec fn Receiver.has_delivered(self, key: MessageKey) -> Bool { @roster.delivered.has(key) }

spec fn Receipt.key(self) -> MessageKey { MessageKey { source: @destination, id: @message } }

// A message counts as delivered from the call that returns it, and no later call returns it again.
spec fn is_delivered_once(
  before: Receiver,
  after: Receiver,
  key: MessageKey,
  returned: Message?,
) -> Bool {
  (if returned is some(message) {
    message.source == key.source and message.id == key.id and not before.has_delivered(key)
  })
    and every other: MessageKey {
      after.has_delivered(other)
        == (before.has_delivered(other) or (other == key and returned is not none))
    }
}

spec fn Receiver.unfinished(self, key: MessageKey) -> Incoming? {
  @in_slot(try @roster.slot_of(key))
}

// Whatever has arrived of a message is as it is in `sent`.
spec fn Receiver.agrees_with(self, key: MessageKey, sent: [u8]) -> Bool {
  if @unfinished(key) is some(incoming) { incoming.assembly.agrees_with(sent) } else { true }
}

spec fn Receiver.accepts(self, header: Header, payload_size: Int) -> Bool {
  header.destination == @address
    and not header.kind.is_for_sender
    and @is_consistent(header, payload_size)
}

spec fn Receiver.is_consistent(self, header: Header, payload_size: Int) -> Bool {
  size = header.message_size
  header.kind == :declined
    or ((if @unfinished(key_of(header)) is some(incoming) { incoming.assembly.size == size })
      and header.first_active <= header.message
      and header.segment < @settings.segment_count(size)
      and (header.kind != :payload or payload_size == @settings.length(size, header.segment)))
}

// If each of a message's packets is part of what was sent, then that's what is delivered.
spec fn stays_true(
  before: Receiver,
  after: Receiver,
  header: Header,
  bytes: [u8],
  returned: Message?,
) -> Bool {
  every sent: List<u8> {
    if before.agrees_with(key_of(header), sent)
        and before.settings.is_part_of(header, bytes, sent) {
      after.agrees_with(key_of(header), sent)
        and if returned is some(message) { message.payload == sent }
    }
  }
}

// The message that a grant or a receipt is for.
spec fn subject_of(sent: Header) -> MessageKey {
  MessageKey { source: sent.destination, id: sent.message }
}

spec fn Receiver.is_fit_to_send(self, sent: Header) -> Bool {
  sent.source == @address
    and (sent.kind == :grant or (sent.kind == :receipt and @has_delivered(subject_of(sent))))
}

spec fn grant_of(sent: Header, deadline: MonotonicTime) -> Grant {
  Grant { message: subject_of(sent), segment: sent.segment, deadline }
}

// If a grant was sent, it's on record under the next number. Nothing else there has changed.
spec fn records_its_grant(
  before: Ledger,
  after: Ledger,
  sent: Header?,
  deadline: MonotonicTime,
) -> Bool {
  if sent is some(header) and header.kind == :grant {
    header.grant == after.issued() == before.issued() + 1 and every number: u64 {
      after.open(number)
        == if number == header.grant {
          some(grant_of(header, deadline))
        } else {
          before.open(number)
        }
    }
  } else {
    identical(after, before)
  }
}

// A packet closes the grant whose number, message and segment it has, and no other.
spec fn settles_only_its_grant(before: Ledger, after: Ledger, header: Header) -> Bool {
  after.issued() == before.issued() and every number: u64 {
    after.open(number)
      == if number == header.grant and answers_a_grant(before, header) {
        none
      } else {
        before.open(number)
      }
  }
}

spec fn answers_a_grant(ledger: Ledger, header: Header) -> Bool {
  header.kind != :probe and ledger.awaits(header.grant, key_of(header), header.segment)
}

spec fn stays_unless_overdue(
  before: Ledger,
  after: Ledger,
  number: u64,
  now: MonotonicTime,
) -> Bool {
  after.open(number) == before.open(number)
    or (after.open(number) is none and before.open(number) is some(grant) and grant.deadline <= now)
}

spec fn Incoming.can_use_a_grant(self) -> Bool { @standing != :silent and @assembly.wants_grant() }

spec fn Receiver.can_grant(self) -> Bool {
  @ledger.outstanding < @settings.grant_limit and any slot: Slot {
    @in_slot(slot) is some(incoming) and incoming.can_use_a_grant()
  }
}

// Of every `oldest_every` grants, the last goes to the oldest message that can use one, and the
// others to the one that lacks the fewest bytes. It's for the lowest segment that the message
// wants.
spec fn grants_by_the_rules(before: Receiver, after: Receiver, sent: Header) -> Bool {
  key = subject_of(sent)
  is_oldest_turn = sent.grant % before.settings.oldest_every == 0
  before.unfinished(key) is some(chosen)
    and chosen.can_use_a_grant()
    and sent.message_size == chosen.assembly.size
    and (every slot: Slot {
      if before.in_slot(slot) is some(rival) and rival.can_use_a_grant() {
        if is_oldest_turn or chosen.assembly.missing_bytes == rival.assembly.missing_bytes {
          chosen.arrival <= rival.arrival
        } else {
          chosen.assembly.missing_bytes < rival.assembly.missing_bytes
        }
      }
    })
    and after.unfinished(key) is some(granted)
    and has_granted(chosen.assembly, granted.assembly, sent.segment)
    and granted.arrival == chosen.arrival
    and (granted.standing == :answering) == (chosen.standing == :answering)
    and changes_only(before, after, key)
}

spec fn changes_only(before: Receiver, after: Receiver, key: MessageKey) -> Bool {
  every other: MessageKey {
    other == key or identical(after.unfinished(other), before.unfinished(other))
  }
}

spec fn has_same_messages(before: Receiver, after: Receiver) -> Bool {
  identical(after.slots, before.slots) and identical(after.roster, before.roster)
}

spec fn offer_for(slot: Slot, held: Incoming?) -> Entry? {
  incoming = try held
  if incoming.can_use_a_grant() {
    Entry { score: incoming.assembly.missing_bytes, arrival: incoming.arrival, slot }
  } else {
    none
  }
}

proof fn next_turn(issued: Int, oldest_every: Int) {
  require issued >= 0, oldest_every >= 1
  claim (issued % oldest_every + 1) % oldest_every == (issued + 1) % oldest_every
}
