// A simulated switch, whose port n leads to the host with address n. When a port's queue is full,
// it cuts off a packet's payload and sends the header ahead of the payloads that are waiting.
//
// A queue's last place is kept for granted packets, unless it's the only one. Otherwise a stream of
// opening bursts could take each place as it came free. Granted packets can do the same to each
// other, so a protected one takes the place of one that isn't, or the oldest message would starve.

import ./counters { plus_one }
import ./settings { Count }
import ./wire { Address, BadPacket, Header, begins_with, header_size, no_grant }

// What each port holds. By default, the headers get as much memory as eight jumbo frames do.
// With room for only one payload, opening bursts can crowd out all but protected packets.
pub data QueueLimits { payloads: Count = 8, headers: Count = 1600 }

// A packet that's `returned` was trimmed, and its header is now queued for its sender.
pub type Fate = queued | trimmed | returned | dropped

// A port queues a payload packet as a Whole, which is its bytes unless it's only simulated.
data Waiting<Whole: Owned> { header: Header, packet: Whole }

// A payload packet that lost its place to a protected one, and what became of it then.
internal data Displaced<Whole: Owned> { source: Address, packet: Whole, fate: Fate }

// What came of taking in a packet.
internal data Intake<Whole: Owned> {
  fate: Fate,
  displaced: Displaced<Whole>?,
  // Whether a payload was cut off, either the packet's own or the one that it displaced.
  has_cut_off: Bool,
  // The port that now has a returned header to send, if any.
  returned_to: Address?,
}

type Port<Whole: Owned> {
  limits: QueueLimits,
  payloads: Deque<Waiting<Whole>> = Deque(),
  headers: Deque<Header> = Deque(),
  // The headers that have been sent ahead of waiting payloads, since the last payload left.
  overtakes: Int = 0,
}
  claim @payloads.size <= @limits.payloads and @headers.size <= @limits.headers

internal type Queues<Whole: Owned> { ports: List<Port<Whole>> }
  claim every number, port in @ports {
    every waiting in port.payloads {
      waiting.header.kind == :payload
        and waiting.header.destination == number
        and waiting.header.source < @ports.size
    }
  }

internal type Departure<Whole: Owned> = bare(Header) | whole(Whole)

pub type Switch {
  queues: Queues<List<u8>>,
  pub readonly trimmed_payloads: Int = 0,
  // The port to which a header was returned when the latest packet was taken in, if any. That may
  // be another sender's, whose payload made room for it.
  pub readonly returned_to: Address? = none,
}

pub fn Switch.new(port_count: u32, limits: QueueLimits = QueueLimits {}) -> Switch {
  claim result.queues.is_new(port_count, limits)

  Switch { queues: Queues.new(port_count, limits) }
}

// Takes in a packet, and returns what became of it. Afterward, call `next_packet` for its
// destination, and for the port in `returned_to`.
pub fn Switch.receive(edit self, take packet: List<u8>) -> Fate fails BadPacket {
  claim never panics except [plus_one]
  claim succeeds == (Header.parse(packet) returns header and (old @queues).has_ports_for(header))
  claim if fails { identical(self, old self) }
  claim if succeeds {
    any cleared: Queues<List<u8>> {
      has_made_room(old @queues, cleared, Header.parse(packet))
        and has_taken_in(cleared, @queues, Header.parse(packet), packet, result)
    }
  }

  claim if succeeds {
    spares_the_protected(old @queues, @queues, Header.parse(packet), result)
  }

  claim if succeeds {
    every number, was in (old @queues).ports {
      number == Header.parse(packet).destination
        or @returned_to == number
        or @queues.ports[number].headers.size == was.headers.size
    }
  }

  header = Header.parse(packet)
  if max(header.source, header.destination) >= @queues.ports.size { fail :misdirected }

  intake = @queues.take_in(header, packet)
  if intake.has_cut_off { @trimmed_payloads = plus_one(@trimmed_payloads) }
  @returned_to = intake.returned_to
  intake.fate
}

// Removes the packet that a port sends next. Headers go first, but a payload waits for no more than
// one full queue of them, or a flood of headers would leave no room for any data.
pub fn Switch.next_packet(edit self, port: Address) -> List<u8>? {
  require port < @queues.ports.size

  spec before = (old @queues).ports[port]
  claim never panics
  claim has_sent(old @queues, @queues, port)
  claim if before.is_header_next() {
    result is some(sent) and sent.size == header_size and begins_with(sent, before.headers[0])
  } else {
    result == before.payloads.first()?.packet
  }

  match try @queues.next_packet(port) {
    :whole(packet) => packet
    :bare(header) => {
      var packet = List<u8>()
      header.write(edit packet)
      packet
    }
  }
}

internal fn Queues.new(count: u32, limits: QueueLimits) -> Queues<Whole> {
  claim result.is_new(count, limits)

  Queues { ports: List.filled_by(count, _ => Port { limits }) }
}

internal inline fn Queues.take_in(edit self, header: Header, take packet: Whole) -> Intake<Whole> {
  require header.source < @ports.size, header.destination < @ports.size

  displaced = @make_room(header)
  fate = @add(header, packet)

  // A packet that displaces another is queued, so only one of the two can be cut off or returned.
  (source, outcome) = if displaced is some(other) {
    (other.source, other.fate)
  } else {
    (header.source, fate)
  }

  Intake {
    fate,
    displaced,
    has_cut_off: header.kind == :payload and outcome != :queued,
    returned_to: if outcome == :returned { source } else { none },
  }
}

// If a protected payload would meet a full queue, this trims the last one there that isn't
// protected.
inline fn Queues.make_room(edit self, newcomer: Header) -> Displaced<Whole>? {
  require newcomer.destination < @ports.size

  claim never panics
  claim has_made_room(old self, self, newcomer)

  edit port = @ports[newcomer.destination]
  Waiting { header, packet } = port.payloads.remove(try port.find_place_for(newcomer))
  Displaced { source: header.source, packet, fate: @add_bare(header) }
}

// Queues a packet if there's room for it, and otherwise just its header.
fn Queues.add(edit self, header: Header, take packet: Whole) -> Fate {
  require header.source < @ports.size, header.destination < @ports.size

  claim has_taken_in(old self, self, header, packet, result)

  if header.kind == :payload and @ports[header.destination].add_payload(header, packet) {
    return :queued
  }

  @add_bare(header)
}

// Queues just a packet's header.
fn Queues.add_bare(edit self, header: Header) -> Fate {
  proved require @has_ports_for(header)
  claim never panics
  claim result == (old self).fate_of_bare(header)
    and has_added_header(old self, self, header, result)
  claim every number, was in old @ports { identical(@ports[number].payloads, was.payloads) }

  is_payload = header.kind == :payload
  bare = if is_payload { Header { ..header, kind: :trimmed } } else { header }
  if @ports[header.destination].add_header(bare) {
    return if is_payload { :trimmed } else { :queued }
  }

  if bare.kind != :trimmed { return :dropped }

  // The way back is seldom crowded, and a round trip takes far less time than a timeout.
  back = Header { ..bare, kind: :returned, source: bare.destination, destination: bare.source }
  if @ports[back.destination].add_header(back) { :returned } else { :dropped }
}

internal fn Queues.next_packet(edit self, port: Address) -> Departure<Whole>? {
  spec before = old @ports[port]
  claim has_sent(old self, self, port)
  claim if before.is_header_next() {
    result is some(:bare(header)) and header == before.headers[0]
  } else if before.payloads.size > 0 {
    result is some(:whole(packet)) and identical(packet, before.payloads[0].packet)
  } else {
    result is none
  }

  @ports[port].next_packet()
}

internal fn Queues.is_empty(self, port: Address) -> Bool {
  @ports[port].payloads.size + @ports[port].headers.size == 0
}

// Returns the position of the payload that has to make room for a packet, if any.
inline fn Port.find_place_for(self, newcomer: Header) -> Int? {
  claim never panics
  claim result == @displaced_by(newcomer)

  if not newcomer.is_protected or @payloads.size < @limits.payloads { return none }
  if newcomer.kind != :payload or newcomer.grant == no_grant { return none }
  for position in reverse 0..@payloads.size {
    if not @payloads[position].header.is_protected { return position }
  }

  none
}

fn Port.add_payload(edit self, header: Header, take packet: Whole) -> Bool {
  claim result == (old self).has_room_for_payload(header.grant != no_grant)
    and @limits == old @limits

  limit = if header.grant != no_grant { @limits.payloads } else { max(1, @limits.payloads - 1) }
  if @payloads.size >= limit { return false }
  @payloads.push_back(Waiting { header, packet })
  true
}

fn Port.add_header(edit self, header: Header) -> Bool {
  claim result == (old @headers.size < @limits.headers) and @limits == old @limits

  if @headers.size == @limits.headers { return false }
  @headers.push_back(header)
  true
}

fn Port.next_packet(edit self) -> Departure<Whole>? {
  claim (result is none) == (old @payloads.size + old @headers.size == 0) and @limits == old @limits

  is_payload_due = not @payloads.is_empty() and @overtakes >= @limits.headers
  if not is_payload_due and @headers.pop_front() is some(header) {
    if not @payloads.is_empty() { @overtakes += 1 }
    return :bare(header)
  }

  @overtakes = 0
  :whole((try @payloads.pop_front()).packet)
}

spec fn Queues.is_new(self, port_count: Int, limits: QueueLimits) -> Bool {
  @ports.size == port_count and every port in @ports {
    port.limits == limits and port.payloads.size == port.headers.size == port.overtakes == 0
  }
}

spec fn Queues.has_ports_for(self, header: Header) -> Bool {
  header.source < @ports.size and header.destination < @ports.size
}

spec fn Port.has_room_for_payload(self, is_granted: Bool) -> Bool {
  free = @limits.payloads - @payloads.size
  free > 1 or (free == 1 and (is_granted or @limits.payloads == 1))
}

// What becomes of a packet. Only a full queue trims it, returns it or drops it.
spec fn Queues.fate_of(self, header: Header) -> Fate {
  require @has_ports_for(header)

  if header.kind == :payload
      and @ports[header.destination].has_room_for_payload(header.grant != no_grant) {
    :queued
  } else {
    @fate_of_bare(header)
  }
}

// What becomes of a packet that has no place among the payloads.
spec fn Queues.fate_of_bare(self, header: Header) -> Fate {
  require @has_ports_for(header)

  (ahead, back) = (@ports[header.destination], @ports[header.source])
  if ahead.headers.size < ahead.limits.headers {
    if header.kind == :payload { :trimmed } else { :queued }
  } else if header.kind is :payload | :trimmed and back.headers.size < back.limits.headers {
    :returned
  } else {
    :dropped
  }
}

// The packet, or what's left of it, has joined the back of one queue, and nothing else has changed.
spec fn has_taken_in<Whole: Owned>(
  before: Queues<Whole>,
  after: Queues<Whole>,
  header: Header,
  packet: Whole,
  fate: Fate,
) -> Bool {
  before.has_ports_for(header)
    and fate == before.fate_of(header)
    and has_added_header(before, after, header, fate)
    and every number, was in before.ports {
      is_queued = number == header.destination and fate == :queued and header.kind == :payload
      payloads: [Waiting<Whole>] = if is_queued { [Waiting { header, packet }] } else { [] }
      identical(after.ports[number].payloads.items(), was.payloads.items() + payloads)
    }
}

// Any bare header that this fate leaves has joined the back of its queue. Nothing else has changed,
// except perhaps the payloads.
spec fn has_added_header<Whole: Owned>(
  before: Queues<Whole>,
  after: Queues<Whole>,
  header: Header,
  fate: Fate,
) -> Bool {
  Header { kind, source, destination, .. } = header
  trimmed = Header { ..header, kind: :trimmed }
  returned = Header { ..header, kind: :returned, source: destination, destination: source }
  after.ports.size == before.ports.size and every number, was in before.ports {
    now = after.ports[number]
    headers: [Header] = if number == destination and fate == :queued and kind != :payload {
      [header]
    } else if number == destination and fate == :trimmed {
      [trimmed]
    } else if number == source and fate == :returned {
      [returned]
    } else {
      []
    }

    now.headers.items() == was.headers.items() + headers
      and now.limits == was.limits
      and now.overtakes == was.overtakes
  }
}

// A protected payload that meets a full queue displaces the last one there that isn't protected.
spec fn Port.displaced_by(self, newcomer: Header) -> Int? {
  if is_protected_answer(newcomer) and @payloads.size == @limits.payloads {
    @payloads.items().find_last_where(waiting => not waiting.header.is_protected)
  } else {
    none
  }
}

// Any payload that a packet displaces has left its queue, and is trimmed as if it had just come.
spec fn has_made_room<Whole: Owned>(
  before: Queues<Whole>,
  after: Queues<Whole>,
  newcomer: Header,
) -> Bool {
  port = before.ports.get(newcomer.destination) else return false
  position = port.displaced_by(newcomer) else return identical(after, before)
  header = port.payloads[position].header
  has_added_header(before, after, header, before.fate_of_bare(header))
    and every number, was in before.ports {
      payloads = was.payloads.items()
      identical(
        after.ports[number].payloads.items(),
        if number == newcomer.destination { payloads.without(position) } else { payloads },
      )
    }
}

// No other traffic can keep a protected answer out of a queue, or take its place once it's there.
spec fn spares_the_protected<Whole: Owned>(
  before: Queues<Whole>,
  after: Queues<Whole>,
  newcomer: Header,
  fate: Fate,
) -> Bool {
  after.ports.size == before.ports.size and every number, was in before.ports {
    is_due = number == newcomer.destination
      and is_protected_answer(newcomer)
      and was.protected_count() < was.limits.payloads
    (if is_due { fate == :queued })
      and after.ports[number].protected_count() >= was.protected_count() + Int(is_due)
  }
}

spec fn is_protected_answer(header: Header) -> Bool {
  header.kind == :payload and header.grant != no_grant and header.is_protected
}

spec fn Port.protected_count(self) -> Int {
  @payloads.count(waiting => waiting.header.is_protected)
}

// Any header goes ahead of the payloads, until a full queue of them has overtaken the first.
spec fn Port.is_header_next(self) -> Bool {
  @headers.size > 0 and (@payloads.size == 0 or @overtakes < @limits.headers)
}

// The packet that was next has left this port, and the others are as they were.
spec fn has_sent<Whole: Owned>(before: Queues<Whole>, after: Queues<Whole>, port: Address) -> Bool {
  after.ports.size == before.ports.size and every number, was in before.ports {
    now = after.ports[number]
    (headers, payloads) = (was.headers.items(), was.payloads.items())
    if number != port {
      identical(now, was)
    } else if was.is_header_next() {
      now.limits == was.limits
        and now.headers.items() == headers[1..]
        and identical(now.payloads.items(), payloads)
        and now.overtakes == was.overtakes + Int(payloads.size > 0)
    } else {
      now.limits == was.limits
        and now.headers.items() == headers
        and identical(now.payloads.items(), payloads[min(1, payloads.size)..])
        and now.overtakes == 0
    }
  }
}
