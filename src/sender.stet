// The sending end. It sends each message's opening burst, and after that one segment for each
// grant.

import random
import ./settings { Settings }
import ./wire { Address, BadPacket, Header, Kind, MessageId, no_grant }

// A header has 32 bits for its message's size.
pub data MessageTooLarge { size: Int }

MessageTooLarge is Shown {
  fn text(self) -> Text {
    "a message has to be under 4 GiB, and this one has {@size} bytes"
  }
}

type Outgoing { destination: Address, payload: List<u8> }

// A packet that's waiting for the link. It's skipped if its message has ended by then.
type Queued { kind: Kind, message: MessageId, segment: u32 = 0, grant: u64 = no_grant }

type ProbeTimer { due: MonotonicTime, message: MessageId }

pub type Sender {
  address: Address,
  settings: Settings,
  next_id: MessageId,
  first_active: MessageId,
  jitter: random.Rng,
  messages: Map<MessageId, Outgoing> = Map(),
  granted: Deque<Queued> = Deque(),
  unsolicited: Deque<Queued> = Deque(),
  is_granted_turn: Bool = true,
  probes: Heap<ProbeTimer> = Heap(),
}

// Receivers remember an address's ids in order to ignore duplicates. So after a restart, `first_id`
// has to be above every id that was used before, as the microseconds since 1970 would be.
pub fn Sender.new(address: Address, first_id: Size, settings: Settings = Settings {}) -> Sender {
  id = u64(first_id)
  Sender { address, settings, next_id: id, first_active: id, jitter: random.new(address) }
}

// Queues a message, and keeps it until its receipt arrives or it's canceled.
pub fn Sender.send(edit self, destination: Address, take payload: List<u8>) -> MessageId
    fails MessageTooLarge {
  size = u32.of(payload.size) else fail MessageTooLarge { size: payload.size }
  message = @next_id
  @next_id += 1
  @messages[message] = Outgoing { destination, payload }
  for segment in 0..@settings.burst_count(size) {
    @unsolicited.push_back(Queued { kind: :payload, message, segment: u32(segment) })
  }

  message
}

// Whether a message is still waiting for its receipt.
pub fn Sender.is_pending(self, message: MessageId) -> Bool { @messages.has(message) }

pub fn Sender.pending_count(self) -> Size { @messages.size }

// Stops sending a message. It may still be delivered, if all of it has already been sent.
pub fn Sender.cancel(edit self, message: MessageId) {
  @messages.swap_remove(message)
  while @first_active < @next_id and not @messages.has(@first_active) { @first_active += 1 }
  if @messages.is_empty() { @probes.clear() }
}

// Takes in a packet from the network. Call `next_packet` afterward.
pub fn Sender.receive(edit self, packet: [u8]) fails BadPacket {
  header = Header.parse(packet)
  if header.destination != @address or not header.kind.is_for_sender { fail :misdirected }

  Header { message, segment, grant, .. } = header
  outgoing = @messages.get(message) else return  // It's a late packet for a message that has ended.
  if header.source != outgoing.destination
      or header.message_size != outgoing.payload.size
      or segment >= @settings.segment_count(header.message_size) {
    fail :inconsistent
  }

  match header.kind {
    :grant if grant == no_grant => fail :inconsistent
    :grant => @granted.push_back(Queued { kind: :payload, message, segment, grant })
    // Only the header is sent again, since the payload needs a new grant.
    :returned => @unsolicited.push_back(Queued { kind: :trimmed, message, segment, grant })
    :receipt => @cancel(message)
    :payload | :trimmed | :probe => panic("a receiver's packet was refused above")
  }
}

// Writes the next packet into `packet` and returns where it should go, or returns none if there's
// nothing to send now. Call it whenever the link has room.
pub fn Sender.next_packet(edit self, now: MonotonicTime, edit packet: List<u8>) -> Address? {
  @queue_probes(now)
  while @next_queued() is some(queued) {
    outgoing = @messages.get(queued.message) else continue
    header = Header {
      kind: queued.kind,
      source: @address,
      destination: outgoing.destination,
      message: queued.message,
      first_active: @first_active,
      message_size: u32(outgoing.payload.size),
      segment: queued.segment,
      grant: queued.grant,
    }

    header.write(edit packet)
    if header.kind == :payload {
      (start, end) = @settings.segment_bounds(header.message_size, header.segment)
      packet.extend(outgoing.payload[start..end])
    }

    if header.kind == :probe or @ends_burst(header) { @set_probe_timer(header.message, now) }
    return header.destination
  }

  none
}

// Once `next_packet` has returned none, this is when to call it again if no packet arrives first.
pub fn Sender.next_deadline(self) -> MonotonicTime? { @probes.peek()?.due }

// The two queues take turns, so that a stream of grants can't hold back a new message, and a stream
// of new messages can't hold back a granted one.
fn Sender.next_queued(edit self) -> Queued? {
  is_granted = not @granted.is_empty() and (@is_granted_turn or @unsolicited.is_empty())
  @is_granted_turn = not is_granted
  if is_granted { @granted.pop_front() } else { @unsolicited.pop_front() }
}

fn Sender.ends_burst(self, header: Header) -> Bool {
  header.kind == :payload
    and header.grant == no_grant
    and header.segment == @settings.burst_count(header.message_size) - 1
}

// The delay is one to two timeouts. Without the jitter, senders that began together would probe
// together, and a full switch could drop the same ones every time.
fn Sender.set_probe_timer(edit self, message: MessageId, now: MonotonicTime) {
  delay = @settings.timeout + @jitter.below(@settings.timeout.micros()) * 1us
  @probes.push(ProbeTimer { due: now + delay, message }, is_sooner)
}

fn Sender.queue_probes(edit self, now: MonotonicTime) {
  while @probes.peek() is some(timer) and timer.due <= now {
    @unsolicited.push_back(Queued { kind: :probe, message: timer.message })
    @probes.pop(is_sooner)
  }
}

fn is_sooner(a: ProbeTimer, b: ProbeTimer) -> Bool { a.due < b.due }
