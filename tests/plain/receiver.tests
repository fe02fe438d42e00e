// The receiving end. It puts messages together, and paces their senders with grants.

import incast { Message, Rate }
import ./assembly { Assembly }
import ./history { Ending, History }
import ./ledger { Grant, Ledger, MessageKey }
import ./pacer { Pacer }
import ./scheduler { Scheduler, Slot, Waiting }
import ../../src/settings { Settings }
import ../../src/wire { Address, BadPacket, Header, Kind, MessageId, header_size, no_grant }

// A dead sender's message may well be the closest to finishing, and would then take every grant. So
// once a grant lapses, its message gets one more, and then one for each probe, until it answers.
type Standing = answering | last_chance | silent

type Incoming {
  key: MessageKey,
  arrival: Int,
  assembly: Assembly,
  standing: Standing = :answering,
  is_heard_since_sweep: Bool = true,
  is_urgent: Bool = false,
}

pub type Receiver {
  address: Address,
  settings: Settings,
  ledger: Ledger,
  scheduler: Scheduler,
  pacer: Pacer,
  // Unfinished messages are kept by slot, so that choosing a grant needs no hashing.
  slots: List<Incoming?> = [],
  free_slots: List<Slot> = [],
  slot_of: Map<MessageKey, Slot> = Map(),
  arrivals: Int = 0,
  // The latest protected grant's number, and its message's arrival.
  protected: (u64, Int)? = none,
  histories: Map<Address, History> = Map(),
  receipts: Deque<Header> = Deque(),
  next_sweep: MonotonicTime = MonotonicTime.distant_past(),
  pub readonly lapsed_grants: Int = 0,
  pub readonly abandoned_messages: Int = 0,
}

pub fn Receiver.new(address: Address, settings: Settings = Settings {}) -> Receiver {
  Receiver {
    address,
    settings,
    ledger: Ledger.new(settings.grant_limit),
    scheduler: Scheduler.new(settings.oldest_every),
    pacer: Pacer.new(settings),
  }
}

pub fn Receiver.outstanding_grants(self) -> Int { @ledger.outstanding }

// Returns how many messages have begun and not finished.
pub fn Receiver.pending_count(self) -> Size { @slot_of.size }

pub fn Receiver.pace(self) -> Rate? { @pacer.rate }

pub fn Receiver.set_pace(edit self, now: MonotonicTime, rate: Rate?) { @pacer.change(now, rate) }

pub fn Receiver.set_urgent(edit self, source: Address, id: MessageId, is_urgent: Bool) -> Bool {
  slot = @slot_of.get(MessageKey { source, id }) else return false
  @incoming(slot).is_urgent = is_urgent
  @reschedule(slot)
  true
}

// Takes in a packet from the network, and returns the message that it completes, if any. Call
// `next_packet` afterward.
pub fn Receiver.receive(edit self, packet: [u8]) -> Message? fails BadPacket {
  header = Header.parse(packet)
  bytes = packet[header_size..]
  if header.destination != @address or header.kind.is_for_sender { fail :misdirected }
  key = MessageKey { source: header.source, id: header.message }
  known: Slot? = @slot_of.get(key)
  if not @fits(header, bytes.size, known) { fail :inconsistent }

  // A grant is settled even if its message has ended, as it may have if a segment came twice.
  is_answer = header.kind != :probe and @ledger.settle(header.grant, key, header.segment)
  if is_answer { @scheduler.trust(key.source) }
  slot = known else try @admit(key, header.message_size)
  edit incoming = @incoming(slot)
  incoming.hear(header.kind)

  match header.kind {
    :payload => {
      (start, _) = @settings.segment_bounds(header.message_size, header.segment)
      incoming.assembly.store(header.segment, start, bytes)
      if incoming.assembly.missing_bytes == 0 { return @deliver(slot, header.first_active) }
    }
    :trimmed => {
      incoming.assembly.note_lost(header.segment, :burst)
      if is_answer { incoming.assembly.note_lost(header.segment, :grant) }
    }
    // A probe leaves at least a timeout after the burst, so no more of that is coming.
    :probe => incoming.assembly.end_burst()
    :declined => {
      _ = @finish(slot, :declined, header.first_active)
      return none
    }
    :grant | :receipt | :returned => panic("a sender's packet was refused above")
  }

  @reschedule(slot)
  none
}

// Writes the next receipt or grant into `packet` and returns where it should go, or returns none if
// there's nothing to send now. Call it whenever the link has room.
pub fn Receiver.next_packet(edit self, now: MonotonicTime, edit packet: List<u8>) -> Address? {
  @pacer.pass_time(now)
  @lapse_grants(now)
  if now >= @next_sweep { @sweep(now) }

  header = @receipts.pop_front() else try @next_grant(now)
  header.write(edit packet)
  header.destination
}

// Once `next_packet` has returned none, this is when to call it again if no packet arrives first.
pub fn Receiver.next_deadline(self) -> MonotonicTime? {
  if @ledger.has_room() and not @pacer.is_open() and @scheduler.has_choice(@ledger) {
    return min(min(@pacer.opening_time(), @next_sweep), @ledger.oldest()?.deadline else @next_sweep)
  }

  if @ledger.oldest() is some(grant) { return min(grant.deadline, @next_sweep) }
  if @slot_of.is_empty() { none } else { @next_sweep }
}

fn Receiver.fits(self, header: Header, payload_size: Size, known: Slot?) -> Bool {
  if header.kind == :declined { return true }  // Its sender no longer knows the message's size.

  size = header.message_size
  if known is some(slot) and size != @incoming(slot).assembly.size { return false }
  if header.first_active > header.message { return false }
  if header.segment >= @settings.segment_count(size) { return false }
  (start, end) = @settings.segment_bounds(size, header.segment)
  header.kind != :payload or payload_size == end - start
}

fn Incoming.hear(edit self, kind: Kind) {
  @is_heard_since_sweep = true
  if kind != :probe {
    @standing = :answering
  } else if @standing == :silent {
    @standing = :last_chance
  }
}

fn Receiver.incoming(self, slot: Slot) -> edit Incoming {
  @slots[slot] else panic("a released slot leaves slot_of and the scheduler")
}

// Gives a new message a slot. If the message has already ended, this returns none, and repeats its
// receipt if the sender may still need that.
fn Receiver.admit(edit self, key: MessageKey, size: u32) -> Slot? {
  if @histories.get(key.source) is some(history) and history.has_ended(key.id) {
    if history.needs_receipt(key.id) { @receipts.push_back(@header_for(:receipt, key, size)) }
    return none
  }

  slot = @free_slots.pop() else {
    @slots.push(none)
    u32(@slots.size - 1)
  }

  @slots[slot] = Incoming { key, arrival: @arrivals, assembly: Assembly.new(size, @settings) }
  @slot_of[key] = slot
  @arrivals += 1
  slot
}

fn Receiver.deliver(edit self, slot: Slot, first_active: MessageId) -> Message {
  Incoming { key, assembly, .. } = @finish(slot, :delivered, first_active)
  @receipts.push_back(@header_for(:receipt, key, assembly.size))
  Message { source: key.source, id: key.id, payload: assembly.into_payload() }
}

fn Receiver.finish(edit self, slot: Slot, ending: Ending, first_active: MessageId) -> Incoming {
  key = @incoming(slot).key
  @histories.get_or_insert(key.source, History.new()).record(key.id, ending, first_active)
  @release(slot)
}

fn Receiver.release(edit self, slot: Slot) -> Incoming {
  incoming = @slots[slot].take() else panic("only an occupied slot is released")
  @scheduler.withdraw(slot)
  @slot_of.swap_remove(incoming.key)
  @free_slots.push(slot)
  incoming
}

// This has to follow every change to a message, to keep the scheduler up to date.
fn Receiver.reschedule(edit self, slot: Slot) {
  incoming = @incoming(slot)
  if incoming.assembly.wants_grant() and incoming.standing != :silent {
    Incoming { key, arrival, is_urgent, .. } = incoming
    remaining = incoming.assembly.missing_bytes
    @scheduler.offer(Waiting { slot, source: key.source, remaining, arrival, is_urgent })
  } else {
    @scheduler.withdraw(slot)
  }
}

fn Receiver.next_grant(edit self, now: MonotonicTime) -> Header? {
  if not @ledger.has_room() or not @pacer.is_open() { return none }
  slot = try @scheduler.choose(@ledger)
  arrival = @incoming(slot).arrival
  is_older_waiting =
    @protected is some((number, other)) and other < arrival and @ledger.is_outstanding(number)
  is_protected = @scheduler.oldest() == slot and not is_older_waiting
  edit incoming = @incoming(slot)
  segment = incoming.assembly.grant_next()
  if incoming.standing == :last_chance { incoming.standing = :silent }
  (key, size) = (incoming.key, incoming.assembly.size)
  @pacer.charge(min(@settings.segment_size, size - Int(segment) * @settings.segment_size))

  grant = @ledger.issue(Grant { message: key, segment, deadline: now + @settings.timeout })
  if is_protected { @protected = (grant, arrival) }
  @reschedule(slot)
  Header { ..@header_for(:grant, key, size), segment, grant, is_protected }
}

fn Receiver.lapse_grants(edit self, now: MonotonicTime) {
  while @ledger.pop_lapsed(now) is some(grant) {
    @lapsed_grants += 1
    @scheduler.doubt(grant.message.source)
    slot = @slot_of.get(grant.message) else continue  // The message ended without this answer.
    edit incoming = @incoming(slot)
    incoming.assembly.note_lost(grant.segment, :grant)
    if incoming.standing == :answering { incoming.standing = :last_chance }
    @reschedule(slot)
  }
}

// Frees the messages that nothing has been heard of since the last sweep. Their senders still have
// them, so one that comes back starts over.
fn Receiver.sweep(edit self, now: MonotonicTime) {
  @next_sweep = now + @settings.timeout * @settings.patience
  for slot in 0..@slots.size {
    edit incoming = @slots[slot] else continue
    if replace(edit incoming.is_heard_since_sweep, false) { continue }
    _ = @release(u32(slot))
    @abandoned_messages += 1
  }
}

fn Receiver.header_for(self, kind: Kind, key: MessageKey, message_size: u32) -> Header {
  Header { kind, source: @address, destination: key.source, message: key.id, message_size }
}
