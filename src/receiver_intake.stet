// How a receiver takes in packets, and delivers the messages that they complete.

part of receiver

// Takes in a packet from the network, and returns the message that it completes, if any. Call
// `next_packet` afterward.
pub fn Receiver.receive(edit self, packet: [u8]) -> Message? fails BadPacket {
  claim never panics except [narrow, number_after, plus_one]
  claim if fails { identical(self, old self) }

  claim succeeds
    == (Header.parse(packet) returns header
      and (old self).accepts(header, packet.size - header_size))
  claim if succeeds {
    heard = Header.parse(packet)
    stays_true(old self, self, heard, packet[header_size..], result)
      and is_delivered_once(old self, self, key_of(heard), result)
      and settles_only_its_grant(old @ledger, @ledger, heard)
      and takes_note(old self, self, heard, result is not none)
      and @follows_up(heard)
  }

  header = Header.parse(packet)
  bytes = packet[header_size..]
  if header.destination != @address or header.kind.is_for_sender { fail :misdirected }
  key = key_of(header)
  peer = @roster.find_peer(key.source)
  known: Slot? = if peer is some(position) { @roster.find_slot(position, key) } else { none }
  if not @fits(header, bytes.size, known) { fail :inconsistent }

  position = peer else @roster.add_peer(key.source)
  if known is none and header.kind == :payload and bytes.size == header.message_size {
    return @take_in_whole(header, position, bytes)
  }

  @take_in(header, position, known, bytes)
}

// Like `receive`, for a simulated packet, which is only a header and is known to be valid. `fetch`
// returns the bytes of its whole message.
internal fn Receiver.receive_simulated(
  edit self,
  header: Header,
  fetch: fn() -> List<u8>,
) -> Message? {
  proved require not header.kind.is_for_sender
  claim is_delivered_once(old self, self, key_of(header), result)
  claim settles_only_its_grant(old @ledger, @ledger, header)
  claim takes_note(old self, self, header, result is not none) and @follows_up(header)

  peer = @roster.find_peer(header.source) else @roster.add_peer(header.source)
  known = @roster.find_slot(peer, key_of(header))
  var completed = @take_in(header, peer, known, none)
  spec heard = self
  if edit completed is some(message) {
    if message.payload.is_empty() { message.payload = fetch() }
  } else if header.kind == :payload
      and (known else @roster.find_slot(peer, key_of(header))) is some(slot) {
    occupant(edit @slots, slot).assembly.fetch_once(fetch)
    proof only_its_slot_changes(heard, self, key_of(header), slot)
  }

  completed
}

// Starts to bring a packet's message into the processor's cache.
internal inline fn Receiver.prefetch(self, header: Header) {
  peer = @roster.find_peer(header.source) else return
  @slots.prefetch(@roster.find_slot(peer, key_of(header)) else return)
}

fn key_of(header: Header) -> MessageKey { MessageKey { source: header.source, id: header.message } }

fn Receiver.fits(self, header: Header, payload_size: Size, known: Slot?) -> Bool {
  proved require @roster.slot_of(key_of(header)) == known
  claim never panics
  claim result == @is_consistent(header, payload_size)

  if header.kind == :declined { return true }  // Its sender no longer knows the message's size.

  size = header.message_size
  if known is some(slot) and size != occupant(@slots, slot).assembly.size { return false }
  if header.first_active > header.message { return false }
  if header.segment >= @settings.segment_count(size) { return false }
  (start, end) = @settings.segment_bounds(size, header.segment)
  header.kind != :payload or payload_size == end - start
}

// A new message that's all in one packet needs no slot.
fn Receiver.take_in_whole(edit self, header: Header, peer: Position, bytes: [u8]) -> Message? {
  proved require @roster.peer_of(header.source) == peer and @roster.slot_of(key_of(header)) is none
  proved require header.kind == :payload
    and bytes.size == header.message_size
    and @is_consistent(header, bytes.size)
  claim never panics except [narrow, number_after]
  claim stays_true(old self, self, header, bytes, result)
  claim is_delivered_once(old self, self, key_of(header), result)
  claim settles_only_its_grant(old @ledger, @ledger, header)
  claim takes_note(old self, self, header, result is not none)

  key = key_of(header)
  _ = settle(edit @ledger, edit @dispatcher, @roster, header, peer)
  if @turn_away_if_ended(header, peer) { return none }
  @roster.record(peer, key, :delivered, header.first_active)
  @deliver(header, bytes)
}

// A simulated packet has no `bytes`.
fn Receiver.take_in(
  edit self,
  header: Header,
  peer: Position,
  known: Slot?,
  bytes: [u8]?,
) -> Message? {
  proved require @roster.peer_of(header.source) == peer and @roster.slot_of(key_of(header)) == known
  proved require if bytes is some(carried) { @is_consistent(header, carried.size) }
  proved require not header.kind.is_for_sender
  claim never panics except [narrow, number_after, plus_one]
  claim if bytes is some(carried) { stays_true(old self, self, header, carried, result) }
  claim is_delivered_once(old self, self, key_of(header), result)
  claim settles_only_its_grant(old @ledger, @ledger, header)
  claim takes_note(old self, self, header, result is not none)

  key = key_of(header)

  // A grant is settled even if its message has ended, as it may have if a segment came twice.
  is_answer = settle(edit @ledger, edit @dispatcher, @roster, header, peer)
  prove every other: Slot {
    if (old self).in_slot(other) is some(held) and known != other {
      held.key != key and held.is_covered_by(@ledger)
    }
  }

  slot = known else {
    if @turn_away_if_ended(header, peer) { return none }
    arrival = @arrivals
    @arrivals = plus_one(@arrivals)
    assembly = Assembly.new(header.message_size, @settings)
    admit(edit @slots, edit @roster, Incoming { key, peer, arrival, assembly })
  }

  edit incoming = occupant(edit @slots, slot)
  prove incoming.is_covered_by(old @ledger) and incoming.key == key

  // Most of a long backlog's packets are such probes, so it pays not to look their bids up.
  keeps_its_bid = header.kind == :probe and known is not none and incoming.is_waiting()
  incoming.hear(header, is_answer, bytes, @settings)
  prove header.kind == :declined or incoming.is_covered_by(@ledger)

  is_complete = header.kind == :payload and incoming.assembly.missing_bytes == 0
  if not is_complete and header.kind != :declined {
    if not keeps_its_bid { reschedule(edit @dispatcher, slot, incoming) }
    proof only_its_slot_changes(old self, self, key, slot)
    return none
  }

  Incoming { assembly, .. } = release(edit @slots, edit @roster, edit @dispatcher, slot)
  @roster.record(peer, key, if is_complete { :delivered } else { :declined }, header.first_active)
  proof only_its_slot_changes(old self, self, key, slot)
  if is_complete { @deliver(header, assembly.into_payload()) } else { none }
}

// Returns true if a packet answers an outstanding grant, which ends any doubt about its sender.
inline fn settle(
  edit ledger: Ledger,
  edit dispatcher: Dispatcher,
  roster: Roster,
  header: Header,
  peer: Position,
) -> Bool {
  proved require if answers_a_grant(ledger, header) { ledger.open(header.grant)?.peer == peer }
  proved require every other: Position { dispatcher.trust(other) == ledger.trust(other) }
  claim never panics except [narrow, number_after]
  claim every other: Position { dispatcher.trust(other) == ledger.trust(other) }
  claim result == answers_a_grant(old ledger, header)
    and settles_only_its_grant(old ledger, ledger, header)
  claim if result {
    keeps_other_grants(old ledger, ledger, key_of(header), header.segment)
  } else {
    identical(ledger, old ledger)
  }

  claim has_same_offers(old dispatcher, dispatcher)
    and has_same_turn(old dispatcher.scheduler, dispatcher.scheduler)

  is_answer = header.kind != :probe and ledger.settle(header.grant, key_of(header), header.segment)
  if is_answer { dispatcher.note_answer(peer, header.source, roster) }
  is_answer
}

// Returns true if a packet's message has already ended, and repeats its receipt if the sender may
// still need that.
fn Receiver.turn_away_if_ended(edit self, header: Header, peer: Position) -> Bool {
  proved require @roster.peer_of(header.source) == peer
  claim never panics
  claim result == @roster.has_ended(key_of(header))
  claim identical(self, Receiver { ..old self, receipts: @receipts })

  if not @roster.is_over(peer, key_of(header)) { return false }
  if @roster.owes_receipt(peer, key_of(header)) { @queue_receipt(header) }
  true
}

fn Receiver.deliver(edit self, last: Header, take payload: List<u8>) -> Message {
  proved require @has_delivered(key_of(last))
  claim never panics
  claim result.source == last.source and result.id == last.message and result.payload == payload
  claim identical(self, Receiver { ..old self, receipts: @receipts })

  @queue_receipt(last)
  Message { source: last.source, id: last.message, payload }
}

fn Receiver.queue_receipt(edit self, heard: Header) {
  proved require @has_delivered(key_of(heard))
  claim never panics
  claim identical(self, Receiver { ..old self, receipts: @receipts })

  Header { source: destination, message, message_size, .. } = heard
  @receipts.push(Receipt { destination, message, message_size })
}
