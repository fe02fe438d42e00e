// The sending end. It sends each message's opening burst, and after that one segment for each
// grant.

import incast { MessageTooLarge }
import random
import ../../src/settings { Settings }
import ../../src/wire { Address, BadPacket, Header, Kind, MessageId, no_grant }

type Outgoing { destination: Address, payload: List<u8> }

// A packet that's waiting for the link.
type Queued {
  kind: Kind,
  destination: Address,
  message: MessageId,
  segment: u32 = 0,
  grant: u64 = no_grant,
  is_protected: Bool = false,
}

type ProbeTimer { due: MonotonicTime, destination: Address, message: MessageId }

pub type Sender {
  address: Address,
  settings: Settings,
  next_id: MessageId,
  first_active: MessageId,
  jitter: random.Rng,
  messages: Map<MessageId, Outgoing> = Map(),
  granted: Deque<Queued> = Deque(),
  unsolicited: Deque<Queued> = Deque(),
  is_granted_turn: Bool = true,
  probes: Heap<ProbeTimer> = Heap(),
}

pub fn Sender.new(address: Address, first_id: Int, settings: Settings = Settings {}) -> Sender {
  id = u64(first_id)
  Sender { address, settings, next_id: id, first_active: id, jitter: random.new(address) }
}

// Queues a message, and keeps it until its receipt arrives or it's canceled.
pub fn Sender.send(edit self, destination: Address, take payload: List<u8>) -> MessageId
    fails MessageTooLarge {
  size = u32.of(payload.size) else fail MessageTooLarge { size: payload.size }
  message = @next_id
  @next_id += 1
  @messages[message] = Outgoing { destination, payload }
  for segment in 0..@settings.burst_count(size) {
    @unsolicited.push_back(Queued { kind: :payload, destination, message, segment: u32(segment) })
  }

  message
}

// Whether a message is still waiting for its receipt.
pub fn Sender.is_pending(self, message: MessageId) -> Bool { @messages.has(message) }

pub fn Sender.pending_count(self) -> Size { @messages.size }

// Stops sending a message. It may still be delivered, if all of it has already been sent.
pub fn Sender.cancel(edit self, message: MessageId) {
  @messages.swap_remove(message)
  while @first_active < @next_id and not @messages.has(@first_active) { @first_active += 1 }
  if @messages.is_empty() { @probes.clear() }
}

// Takes in a packet from the network. Call `next_packet` afterward.
pub fn Sender.receive(edit self, packet: [u8]) fails BadPacket {
  header = Header.parse(packet)
  if header.destination != @address or not header.kind.is_for_sender { fail :misdirected }

  if header.message >= @next_id { fail :inconsistent }
  if @messages.get(header.message) is some(outgoing) and not @fits(header, outgoing) {
    fail :inconsistent
  }

  Header { source: destination, message, segment, grant, is_protected, .. } = header
  answer = Queued { kind: :payload, destination, message, segment, grant, is_protected }
  match header.kind {
    :grant if grant == no_grant => fail :inconsistent
    :grant => @queue_answer(answer)

    // Only the header is sent again, since the payload needs a new grant.
    :returned => @unsolicited.push_back(Queued { ..answer, kind: :trimmed })
    :receipt => @cancel(message)
    :payload | :trimmed | :probe | :declined => panic("a receiver's packet was refused above")
  }
}

fn Sender.queue_answer(edit self, answer: Queued) {
  for position in 0..@granted.size {
    edit waiting = @granted[position]
    if waiting.message == answer.message and waiting.segment == answer.segment {
      waiting = answer
      return
    }
  }

  @granted.push_back(answer)
}

// Writes the next packet into `packet` and returns where it should go, or returns none if there's
// nothing to send now. Call it whenever the link has room.
pub fn Sender.next_packet(edit self, now: MonotonicTime, edit packet: List<u8>) -> Address? {
  @queue_probes(now)
  while @next_queued() is some(queued) {
    Queued { kind, destination, message, segment, grant, is_protected } = queued
    var header = Header {
      kind,
      source: @address,
      destination,
      message,
      first_active: @first_active,
      segment,
      grant,
      is_protected,
    }

    outgoing = @messages.get(message) else {
      if grant == no_grant { continue }

      // Without an answer, this grant would count against the receiver's limit until it lapsed.
      header.kind = :declined
      header.write(edit packet)
      return destination
    }

    header.message_size = u32(outgoing.payload.size)
    header.write(edit packet)
    if header.kind == :payload {
      (start, end) = @settings.segment_bounds(header.message_size, header.segment)
      packet.extend(outgoing.payload[start..end])
    }

    if header.kind == :probe or @ends_burst(header) { @set_probe_timer(header, now) }
    return destination
  }

  none
}

// Once `next_packet` has returned none, this is when to call it again if no packet arrives first.
pub fn Sender.next_deadline(self) -> MonotonicTime? { @probes.peek()?.due }

fn Sender.fits(self, header: Header, outgoing: Outgoing) -> Bool {
  header.source == outgoing.destination
    and header.message_size == outgoing.payload.size
    and header.segment < @settings.segment_count(header.message_size)
}

// The two queues take turns, so that a stream of grants can't hold back a new message, and a stream
// of new messages can't hold back a granted one.
fn Sender.next_queued(edit self) -> Queued? {
  is_granted = not @granted.is_empty() and (@is_granted_turn or @unsolicited.is_empty())
  @is_granted_turn = not is_granted
  if is_granted { @granted.pop_front() } else { @unsolicited.pop_front() }
}

fn Sender.ends_burst(self, header: Header) -> Bool {
  header.kind == :payload
    and header.grant == no_grant
    and header.segment == @settings.burst_count(header.message_size) - 1
}

// The delay is one to two timeouts. Without the jitter, senders that began together would probe
// together, and a full switch could drop the same ones every time.
fn Sender.set_probe_timer(edit self, sent: Header, now: MonotonicTime) {
  delay = @settings.timeout + @jitter.below(@settings.timeout.micros()) * 1us
  timer = ProbeTimer { due: now + delay, destination: sent.destination, message: sent.message }
  @probes.push(timer, is_sooner)
}

fn Sender.queue_probes(edit self, now: MonotonicTime) {
  while @probes.peek() is some(timer) and timer.due <= now {
    ProbeTimer { destination, message, .. } = timer
    @unsolicited.push_back(Queued { kind: :probe, destination, message })
    @probes.pop(is_sooner)
  }
}

fn is_sooner(a: ProbeTimer, b: ProbeTimer) -> Bool { a.due < b.due }
