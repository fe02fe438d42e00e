// The terms that the receiver's claims are stated in. None of this is compiled.

part of receiver

spec fn Receiver.in_slot(self, slot: Slot) -> Incoming? {
  if slot < @slots.size { @slots[slot] } else { none }
}

spec fn Receiver.has_delivered(self, key: MessageKey) -> Bool { @roster.delivered.has(key) }

spec fn Receipt.key(self) -> MessageKey { MessageKey { source: @destination, id: @message } }

// A message counts as delivered from the call that returns it, and no later call returns it again.
spec fn is_delivered_once(
  before: Receiver,
  after: Receiver,
  key: MessageKey,
  returned: Message?,
) -> Bool {
  (if returned is some(message) {
    message.source == key.source and message.id == key.id and not before.has_delivered(key)
  })
    and every other: MessageKey {
      after.has_delivered(other)
        == (before.has_delivered(other) or (other == key and returned is not none))
    }
}

spec fn Receiver.unfinished(self, key: MessageKey) -> Incoming? {
  @in_slot(try @roster.slot_of(key))
}

// Whatever has arrived of a message is as it is in `sent`.
spec fn Receiver.agrees_with(self, key: MessageKey, sent: [u8]) -> Bool {
  if @unfinished(key) is some(incoming) { incoming.assembly.agrees_with(sent) } else { true }
}

spec fn Receiver.accepts(self, header: Header, payload_size: Int) -> Bool {
  header.destination == @address
    and not header.kind.is_for_sender
    and @is_consistent(header, payload_size)
}

spec fn Receiver.is_consistent(self, header: Header, payload_size: Int) -> Bool {
  size = header.message_size
  header.kind == :declined
    or ((if @unfinished(key_of(header)) is some(incoming) { incoming.assembly.size == size })
      and header.first_active <= header.message
      and header.segment < @settings.segment_count(size)
      and (header.kind != :payload or payload_size == @settings.length(size, header.segment)))
}

// If each of a message's packets is part of what was sent, then that's what is delivered.
spec fn stays_true(
  before: Receiver,
  after: Receiver,
  header: Header,
  bytes: [u8],
  returned: Message?,
) -> Bool {
  every sent: List<u8> {
    if before.agrees_with(key_of(header), sent)
        and before.settings.is_part_of(header, bytes, sent) {
      after.agrees_with(key_of(header), sent)
        and if returned is some(message) { message.payload == sent }
    }
  }
}
