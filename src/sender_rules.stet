// The terms that the sender's claims are stated in. None of this is compiled.

part of sender

// How many times a segment is queued to be sent. The sender's claims say that only the opening
// burst or a grant adds a permit, and that sending the segment uses one up.
pub spec fn Sender.permits(self, message: MessageId, segment: u32) -> Int {
  @granted.permits(message, segment) + @unsolicited.permits(message, segment)
}

spec fn names(header: Header, kind: Kind, message: MessageId, segment: u32) -> Bool {
  header.kind == kind and header.message == message and header.segment == segment
}

spec fn is_about(packet: [u8], kind: Kind, message: MessageId, segment: u32) -> Bool {
  has_kind(packet, kind) and packet.load_be64(9) == message and packet.load_be32(29) == segment
}

spec fn Sender.pending(self, message: MessageId) -> Outgoing? {
  if message + 1 == @next_id { @newest } else { @earlier.get(message) }
}

spec fn Sender.holds(self, queued: Queued) -> Bool {
  @granted.holds(queued) or @unsolicited.holds(queued)
}

// Each pending message has all its bytes, and each payload that's queued for one is within it.
// Every public method keeps this. It's not a claim of the type, since the simulated network takes a
// message's bytes away, and hands in headers that haven't been checked.
spec fn Sender.is_sound(self) -> Bool {
  (every message: MessageId {
    if @pending(message) is some(outgoing) { outgoing.payload.size == outgoing.size }
  })
    and every queued: Queued {
      if @holds(queued) and queued.kind == :payload {
        queued.message < @next_id
          and if @pending(queued.message) is some(outgoing) {
            queued.destination == outgoing.destination
              and queued.segment < @settings.segment_count(outgoing.size)
          }
      }
    }
}

spec fn Sender.accepts(self, header: Header) -> Bool {
  header.destination == @address
    and header.kind.is_for_sender
    and header.message < @next_id
    and (header.kind != :grant or header.grant != no_grant)
    and if @pending(header.message) is some(outgoing) {
      header.source == outgoing.destination
        and header.message_size == outgoing.size
        and header.segment < @settings.segment_count(outgoing.size)
    }
}

// A grant queues its answer, a returned header is queued again, and only its receipt ends a
// message.
spec fn acts_on(before: Sender, after: Sender, header: Header) -> Bool {
  Header { source: destination, message, segment, grant, is_protected, .. } = header
  kind = if header.kind == :grant { Kind.payload } else { Kind.trimmed }
  reply = Queued { kind, destination, message, segment, grant, is_protected }
  after.next_id == before.next_id
    and (if header.kind == :grant {
      has_added(before.granted, after.granted, reply)
    } else {
      identical(after.granted, before.granted)
    })
    and (every queued: Queued {
      after.unsolicited.holds(queued)
        == (before.unsolicited.holds(queued) or (queued == reply and header.kind == :returned))
    })
    and every id: MessageId {
      after.pending(id)
        == if header.kind == :receipt and id == message { none } else { before.pending(id) }
    }
}

spec fn only_takes_from_queues(before: Sender, after: Sender) -> Bool {
  after.next_id == before.next_id
    and after.first_active == before.first_active
    and after.settings == before.settings
    and after.address == before.address
    and (every message: MessageId { after.pending(message) == before.pending(message) })
    and every queued: Queued { before.holds(queued) or not after.holds(queued) }
}

// A header is one that was queued, or declines a grant for a message that's no longer pending.
spec fn Sender.may_send(self, sent: Header) -> Bool {
  sent.source == @address
    and sent.first_active == @first_active
    and if @pending(sent.message) is some(outgoing) {
      sent.message_size == outgoing.size and @holds(queued_as(sent))
    } else {
      sent.kind == :declined
    }
}

// Whatever is queued for a pending message stays queued until it's sent, and something is sent.
spec fn skips_nothing(before: Sender, after: Sender, sent: Header?) -> Bool {
  every queued: Queued {
    if before.holds(queued) and before.pending(queued.message) is not none {
      sent is some(header) and (after.holds(queued) or queued == queued_as(header))
    }
  }
}

spec fn queued_as(sent: Header) -> Queued {
  Header { kind, destination, message, segment, grant, is_protected, .. } = sent
  Queued { kind, destination, message, segment, grant, is_protected }
}
