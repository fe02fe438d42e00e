// The sending end. It sends each message's opening burst, and after that one segment for each
// grant.

part sender_rules

import random
import ./answers { Answers, has_added }
import ./outbox { Outbox, Queued }
import ./probes { ProbeTimer, Probes }
import ./settings { Settings }
import ./wire { Address, BadPacket, Header, Kind, MessageId, has_kind, header_size, no_grant }

const piece_size = 1024
const prefetch_distance = 6144

// In the year 2262, the nanoseconds since 1970 no longer fit in an Int.
const latest_start = Moment.from_seconds(Int.max_value() / 1_000_000_000)

// A header has 32 bits for its message's size.
pub data MessageTooLarge { size: Int }

MessageTooLarge is Shown {
  fn text(self) -> Text {
    "a message has to be under 4 GiB, and this one has {@size} bytes"
  }
}

// The size is kept apart, since the simulated network takes the payload before the message ends.
type Outgoing { destination: Address, size: u32, payload: List<u8> }

pub type Sender {
  address: Address,
  settings: Settings,
  next_id: MessageId,
  first_active: MessageId,
  jitter: random.Rng,
  // Most senders have one message at a time, so the one that was sent last stays out of the map.
  newest: Outgoing? = none,
  earlier: Map<MessageId, Outgoing> = Map(),
  granted: Answers = Answers.new(),
  unsolicited: Outbox = Outbox.new(),
  is_granted_turn: Bool = true,
  probes: Probes = :unset,
}
  claim @first_active <= @next_id and (@newest is none or @next_id > 0)
  claim every message, _ in @earlier { message + 1 < @next_id }
  // Receivers turn away the ids below `first_active`, so it never passes a pending message.
  claim every message: MessageId { @pending(message) is none or message >= @first_active }
  claim every method except [outgoing, payload] {
    @settings == old @settings and @address == old @address and @next_id >= old @next_id
  }
  claim every method except [send, outgoing, payload] { @next_id == old @next_id }
  // Only a new message or a grant lets a segment be sent once more.
  claim every pub method except [send, receive, take_in, payload] {
    every id: MessageId {
      every segment: u32 { @permits(id, segment) <= (old self).permits(id, segment) }
    }
  }
  claim every pub method except [take_in, payload] {
    if (old self).is_sound() { @is_sound() }
  }

// Receivers remember an address's ids in order to ignore duplicates. So after a restart, `first_id`
// has to be above every id that was used before. `Sender.starting_at` sees to that.
pub fn Sender.new(address: Address, first_id: Int, settings: Settings = Settings {}) -> Sender {
  require first_id >= 0

  claim result.granted.is_empty() and result.unsolicited.is_empty() and result.settings == settings
  claim result.address == address and result.next_id == first_id
  claim result.is_sound() and every message: MessageId { result.pending(message) is none }
  claim every message: MessageId {
    every segment: u32 { result.permits(message, segment) == 0 }
  }

  id = u64(first_id)
  Sender { address, settings, next_id: id, first_active: id, jitter: random.new(address) }
}

// Makes a sender that can take over from an earlier one at its address. Its ids start from the
// nanoseconds since 1970, which no sender can outrun, since a call of `send` takes longer than one.
// `now` is the wall clock's time, which mustn't have been set back since the earlier one started.
pub fn Sender.starting_at(
  address: Address,
  now: Moment,
  settings: Settings = Settings {},
) -> Sender {
  require Moment.epoch() <= now <= latest_start

  Sender.new(address, now.micros() * 1000, settings)
}

// A sender that has averaged at most one message a nanosecond has used none of its successor's ids.
pub proof fn restart_repeats_no_id(
  address: Address,
  start: Moment,
  restart: Moment,
  sent: Int,
  before: Settings,
  after: Settings,
) {
  require Moment.epoch() <= start <= restart <= latest_start
  require sent <= 1000 * (restart - start).micros()

  claim Sender.starting_at(address, start, before).next_id + sent
    <= Sender.starting_at(address, restart, after).next_id
}

// Queues a message, and keeps it until its receipt arrives or it's canceled.
pub fn Sender.send(edit self, destination: Address, take payload: List<u8>) -> MessageId
    fails MessageTooLarge {
  claim fails == (payload.size >= 1 << 32)
  claim if fails { identical(self, old self) }
  claim if succeeds {
    result == old @next_id
      and @next_id == result + 1
      and (old self).pending(result) is none
      and @pending(result) is some(kept)
      and kept.destination == destination
      and kept.payload == payload
  }

  claim if succeeds {
    every segment: u32 {
      segment >= @settings.burst_count(u32(payload.size))
        or @holds(Queued { kind: :payload, destination, message: result, segment })
    }
  }

  claim every queued: Queued { @holds(queued) or not (old self).holds(queued) }
  claim every other: MessageId {
    other == old @next_id or @pending(other) == (old self).pending(other)
  }

  claim every id: MessageId {
    every segment: u32 {
      @permits(id, segment)
        <= (old self).permits(id, segment)
          + Int(id == old @next_id and segment < @settings.burst_segments)
    }
  }

  size = u32.of(payload.size) else fail MessageTooLarge { size: payload.size }
  message = @next_id
  @next_id += 1
  if take @newest.take() is some(outgoing) { @earlier[message - 1] = outgoing }
  @newest = Outgoing { destination, size, payload }
  @unsolicited.push_burst(destination, message, @settings.burst_count(size))
  message
}

// Whether a message is still waiting for its receipt.
pub fn Sender.is_pending(self, message: MessageId) -> Bool {
  claim result == (@pending(message) is not none)

  @outgoing(message) is not none
}

pub fn Sender.pending_count(self) -> Size { @earlier.size + Int(@newest is not none) }

// Stops sending a message. It may still be delivered, if all of it has already been sent.
pub fn Sender.cancel(edit self, message: MessageId) {
  claim identical(@granted, old @granted) and @unsolicited == old @unsolicited
  claim never panics
  claim @next_id == old @next_id
  claim every other: MessageId {
    @pending(other) == if other == message { none } else { (old self).pending(other) }
  }

  if @is_newest(message) { @newest = none } else { @earlier.swap_remove(message) }
  if @pending_count() == 0 {
    @first_active = @next_id
    @probes = :unset
  } else {
    spec waiting = if @newest is none { @earlier.key_at(0) } else { u64(@next_id - 1) }
    while not @is_pending(@first_active) {
      invariant @pending(waiting) is not none

      @first_active += 1
    }
  }
}

// Takes in a packet from the network. Call `next_packet` afterward.
pub fn Sender.receive(edit self, packet: [u8]) fails BadPacket {
  claim never panics
  claim succeeds == (Header.parse(packet) returns header and (old self).accepts(header))
  claim if fails { identical(self, old self) }
  claim if succeeds { acts_on(old self, self, Header.parse(packet)) }

  // However often a segment is granted while it waits, it takes up the link just once.
  claim every id: MessageId {
    every segment: u32 {
      @permits(id, segment)
        == (old self).permits(id, segment) + Int(
          succeeds
            and is_about(packet, :grant, id, segment)
            and (old @granted).permits(id, segment) == 0
        )
    }
  }

  header = Header.parse(packet)
  if header.destination != @address or not header.kind.is_for_sender { fail :misdirected }

  if header.message >= @next_id { fail :inconsistent }
  if @outgoing(header.message) is some(outgoing) and not @fits(header, outgoing) {
    fail :inconsistent
  }

  if header.kind == :grant and header.grant == no_grant { fail :inconsistent }
  @take_in(header)
}

// Like `receive`, for a header that's known to be valid.
internal inline fn Sender.take_in(edit self, header: Header) {
  proved require header.kind.is_for_sender
  claim never panics
  claim acts_on(old self, self, header)
  claim every id: MessageId {
    every segment: u32 {
      @permits(id, segment)
        == (old self).permits(id, segment)
          + Int(names(header, :grant, id, segment) and (old @granted).permits(id, segment) == 0)
    }
  }

  Header { source: destination, message, segment, grant, is_protected, .. } = header
  answer = Queued { kind: :payload, destination, message, segment, grant, is_protected }
  match header.kind {
    :grant => @granted.push(answer)

    // Only the header is sent again, since the payload needs a new grant.
    :returned => @unsolicited.push(Queued { ..answer, kind: :trimmed })
    :receipt => @cancel(message)
    :payload | :trimmed | :probe | :declined => panic("a receiver's packet isn't valid here")
  }
}

// Writes the next packet into `packet` and returns where it should go, or returns none if there's
// nothing to send now. Call it whenever the link has room.
pub fn Sender.next_packet(edit self, now: MonotonicTime, edit packet: List<u8>) -> Address? {
  claim never panics except [outside_its_message]
  claim if (old self).is_sound() { outside_its_message never called }
  claim every message: MessageId { @pending(message) == (old self).pending(message) }

  claim skips_nothing(
    old self,
    self,
    if result is none { none } else { some(Header.parse(packet)) },
  )

  // A packet holds just the bytes of the segment that it names, from the message that it names.
  claim if result is some(destination) {
    Header.parse(packet) returns sent
      and sent.destination == destination
      and sent.source == @address
      and sent.first_active == @first_active
      and if @pending(sent.message) is some(outgoing) {
        if (old self).is_sound() {
          @settings.is_part_of(sent, packet[header_size..], outgoing.payload)
        }
      } else {
        sent.kind == :declined
      }
  }

  claim every id: MessageId {
    every segment: u32 {
      @permits(id, segment)
        <= (old self).permits(id, segment)
          - Int(result is not none and is_about(packet, :payload, id, segment))
    }
  }

  claim if result is not none and packet.size > header_size { has_kind(packet, :payload) }

  @queue_probes(now)
  header = try @next_header(now)
  header.write(edit packet)
  if header.kind == :payload { append_streaming(edit packet, @segment_bytes(header)) }
  header.destination
}

inline fn Sender.segment_bytes(self, header: Header) -> [u8] {
  payload = @payload(header.message)
  size = header.message_size
  if payload.size != size or header.segment >= @settings.segment_count(size) {
    outside_its_message()
  }

  (start, end) = @settings.segment_bounds(size, header.segment)
  payload[start..end]
}

// Only the simulated network can make a sender unsound, and it never calls `next_packet`.
fn outside_its_message() -> never { panic("a sound sender queues only the segments that it has") }

// Returns the header of the next packet. Call `queue_probes` first.
internal inline fn Sender.next_header(edit self, now: MonotonicTime) -> Header? {
  claim never panics
  claim only_takes_from_queues(old self, self)
  claim skips_nothing(old self, self, result)
  claim if result is some(sent) { (old self).may_send(sent) }
  claim every id: MessageId {
    every segment: u32 {
      @permits(id, segment)
        <= (old self).permits(id, segment)
          - Int(result is some(sent) and names(sent, :payload, id, segment))
    }
  }

  while @next_queued() is some(queued) {
    invariant every other: Queued {
      if (old self).holds(other) and @pending(other.message) is not none { @holds(other) }
    }

    invariant every id: MessageId {
      every segment: u32 { @permits(id, segment) <= (old self).permits(id, segment) }
    }

    Queued { kind, destination, message, segment, grant, is_protected } = queued
    var header = Header {
      kind,
      source: @address,
      destination,
      message,
      first_active: @first_active,
      segment,
      grant,
      is_protected,
    }

    outgoing = @outgoing(message) else {
      if grant == no_grant { continue }

      // Without an answer, this grant would count against the receiver's limit until it lapsed.
      header.kind = :declined
      return header
    }

    header.message_size = outgoing.size
    if header.kind == :probe or @ends_burst(header) { @set_probe_timer(header, now) }
    return header
  }

  none
}

internal fn Sender.has_queued(self) -> Bool {
  not @granted.is_empty() or not @unsolicited.is_empty()
}

// Stands for a call of `next_header` that was left out, because nothing was queued at the time.
internal fn Sender.note_idle(edit self) { @is_granted_turn = true }

internal fn Sender.payload(self, message: MessageId) -> edit List<u8> {
  (@outgoing(message) else panic("only a pending message's payload is asked for")).payload
}

// Once `next_packet` has returned none, this is when to call it again if no packet arrives first.
pub fn Sender.next_deadline(self) -> MonotonicTime? { @probes.next_due() }

inline fn Sender.outgoing(self, message: MessageId) -> edit Outgoing? {
  if @is_newest(message) { try @newest } else { @earlier.get(message) }
}

fn Sender.is_newest(self, message: MessageId) -> Bool { i128(message) + 1 == @next_id }

fn Sender.fits(self, header: Header, outgoing: Outgoing) -> Bool {
  header.source == outgoing.destination
    and header.message_size == outgoing.size
    and header.segment < @settings.segment_count(header.message_size)
}

// The two queues take turns, so that a stream of grants can't hold back a new message, and a stream
// of new messages can't hold back a granted one.
fn Sender.next_queued(edit self) -> Queued? {
  is_granted = not @granted.is_empty() and (@is_granted_turn or @unsolicited.is_empty())
  @is_granted_turn = not is_granted
  if is_granted { return @granted.pop() }
  if @unsolicited.is_empty() { none } else { @unsolicited.pop() }
}

fn Sender.ends_burst(self, header: Header) -> Bool {
  header.kind == :payload
    and header.grant == no_grant
    and header.segment == @settings.burst_count(header.message_size) - 1
}

// The delay is one to two timeouts. Without the jitter, senders that began together would probe
// together, and a full switch could drop the same ones every time.
fn Sender.set_probe_timer(edit self, sent: Header, now: MonotonicTime) {
  delay = @settings.timeout + @jitter.below(@settings.timeout.micros()) * 1us
  @probes.add(ProbeTimer { due: now + delay, message: sent.message })
}

internal inline fn Sender.queue_probes(edit self, now: MonotonicTime) {
  claim never panics
  claim every queued: Queued { @holds(queued) or not (old self).holds(queued) }
  claim every message: MessageId { @pending(message) == (old self).pending(message) }
  claim every id: MessageId {
    every segment: u32 { @permits(id, segment) == (old self).permits(id, segment) }
  }

  var due = List<MessageId>()
  while @probes.pop_due(now) is some(timer) { due.push(timer.message) }

  // In a loop of their own, these lookups wait for memory together.
  for message in due {
    invariant every queued: Queued { @holds(queued) or not (old self).holds(queued) }
    invariant every id: MessageId {
      every segment: u32 { @permits(id, segment) == (old self).permits(id, segment) }
    }

    // The probe for a message that has ended only uses up its turn, and is never sent.
    destination = @outgoing(message)?.destination else @address
    @unsolicited.push(Queued { kind: :probe, destination, message })
  }
}

// A message has usually left the cache by the time it's sent. So this copies a piece at a time, and
// prefetches what's further on, which is often the next segment or the next message.
fn append_streaming(edit packet: List<u8>, bytes: [u8]) {
  claim never panics
  claim packet == old packet + bytes

  var done: Size = 0
  while done + piece_size <= bytes.size {
    for line in 0..piece_size / 64 { bytes.prefetch(done + prefetch_distance + line * 64) }
    packet.extend(bytes[done..done + piece_size])
    done += piece_size
  }

  packet.extend(bytes[done..])
}
