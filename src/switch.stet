// A simulated switch, whose port n leads to the host with address n. When a port's queue is full,
// it cuts off a packet's payload and sends the header ahead of the payloads that are waiting.
//
// A queue's last place is kept for granted packets, unless it's the only one. Otherwise a stream of
// opening bursts could take each place as it came free, and the oldest message would starve.

import ./counters { plus_one }
import ./settings { Count }
import ./wire { Address, BadPacket, Header, begins_with, header_size, no_grant }

// What each port holds. By default, the headers get as much memory as eight jumbo frames do.
// With room for only one payload, opening bursts can crowd out granted packets.
pub data QueueLimits { payloads: Count = 8, headers: Count = 1600 }

// A packet that's `returned` was trimmed, and its header is now queued for its sender.
pub type Fate = queued | trimmed | returned | dropped

// A port queues a payload packet as a Whole, which is its bytes unless it's only simulated.
type Port<Whole: Owned> {
  limits: QueueLimits,
  payloads: Deque<Whole> = Deque(),
  headers: Deque<Header> = Deque(),
  // The headers that have been sent while the first payload waited.
  overtakes: Int = 0,
}
  claim @payloads.size <= @limits.payloads and @headers.size <= @limits.headers

internal type Queues<Whole: Owned> { ports: List<Port<Whole>> }
internal type Departure<Whole: Owned> = bare(Header) | whole(Whole)

pub type Switch { queues: Queues<List<u8>>, pub readonly trimmed_payloads: Int = 0 }

pub fn Switch.new(port_count: u32, limits: QueueLimits = QueueLimits {}) -> Switch {
  claim result.queues.is_new(port_count, limits)

  Switch { queues: Queues.new(port_count, limits) }
}

// Takes in a packet, and returns what became of it.
pub fn Switch.receive(edit self, take packet: List<u8>) -> Fate fails BadPacket {
  claim never panics except [plus_one]
  claim succeeds == (Header.parse(packet) returns header and (old @queues).has_ports_for(header))
  claim if fails { identical(self, old self) }
  claim if succeeds {
    has_taken_in(old @queues, @queues, Header.parse(packet), packet, result)
  }

  header = Header.parse(packet)
  if max(header.source, header.destination) >= @queues.ports.size { fail :misdirected }

  fate = @queues.add(header, packet)
  if is_cut_off(header, fate) { @trimmed_payloads = plus_one(@trimmed_payloads) }
  fate
}

// Removes the packet that a port sends next. Headers go first, but a payload waits for no more than
// one full queue of them, or a flood of headers would leave no room for any data.
pub fn Switch.next_packet(edit self, port: Address) -> List<u8>? {
  require port < @queues.ports.size

  spec before = (old @queues).ports[port]
  claim never panics
  claim has_sent(old @queues, @queues, port)
  claim if before.is_header_next() {
    result is some(sent) and sent.size == header_size and begins_with(sent, before.headers[0])
  } else {
    result == before.payloads.first()
  }

  match try @queues.next_packet(port) {
    :whole(packet) => packet
    :bare(header) => {
      var packet = List<u8>()
      header.write(edit packet)
      packet
    }
  }
}

// Whether a packet that met this fate has lost a payload.
internal fn is_cut_off(header: Header, fate: Fate) -> Bool {
  header.kind == :payload and fate != :queued
}

internal fn Queues.new(count: u32, limits: QueueLimits) -> Queues<Whole> {
  claim result.is_new(count, limits)

  Queues { ports: List.filled_by(count, _ => Port { limits }) }
}

internal fn Queues.add(edit self, header: Header, take packet: Whole) -> Fate {
  claim if (old self).has_ports_for(header) { has_taken_in(old self, self, header, packet, result) }

  edit port = @ports[header.destination]
  is_payload = header.kind == :payload
  if is_payload and port.add_payload(packet, is_granted: header.grant != no_grant) {
    return :queued
  }

  bare = if is_payload { Header { ..header, kind: :trimmed } } else { header }
  if port.add_header(bare) {
    return if is_payload { :trimmed } else { :queued }
  }

  if bare.kind != :trimmed { return :dropped }

  // The way back is seldom crowded, and a round trip takes far less time than a timeout.
  back = Header { ..bare, kind: :returned, source: bare.destination, destination: bare.source }
  if @ports[back.destination].add_header(back) { :returned } else { :dropped }
}

internal fn Queues.next_packet(edit self, port: Address) -> Departure<Whole>? {
  spec before = old @ports[port]
  claim has_sent(old self, self, port)
  claim if before.is_header_next() {
    result is some(:bare(header)) and header == before.headers[0]
  } else if before.payloads.size > 0 {
    result is some(:whole(packet)) and identical(packet, before.payloads[0])
  } else {
    result is none
  }

  @ports[port].next_packet()
}

internal fn Queues.is_empty(self, port: Address) -> Bool {
  @ports[port].payloads.size + @ports[port].headers.size == 0
}

fn Port.add_payload(edit self, take packet: Whole, is_granted: Bool) -> Bool {
  claim result == (old self).has_room_for_payload(is_granted) and @limits == old @limits

  limit = if is_granted { @limits.payloads } else { max(1, @limits.payloads - 1) }
  if @payloads.size >= limit { return false }
  @payloads.push_back(packet)
  true
}

fn Port.add_header(edit self, header: Header) -> Bool {
  claim result == (old @headers.size < @limits.headers) and @limits == old @limits

  if @headers.size == @limits.headers { return false }
  @headers.push_back(header)
  true
}

fn Port.next_packet(edit self) -> Departure<Whole>? {
  claim (result is none) == (old @payloads.size + old @headers.size == 0) and @limits == old @limits

  is_payload_due = not @payloads.is_empty() and @overtakes >= @limits.headers
  if not is_payload_due and @headers.pop_front() is some(header) {
    if not @payloads.is_empty() { @overtakes += 1 }
    return :bare(header)
  }

  @overtakes = 0
  :whole(try @payloads.pop_front())
}

spec fn Queues.is_new(self, port_count: Int, limits: QueueLimits) -> Bool {
  @ports.size == port_count and every port in @ports {
    port.limits == limits and port.payloads.size == port.headers.size == port.overtakes == 0
  }
}

spec fn Queues.has_ports_for(self, header: Header) -> Bool {
  header.source < @ports.size and header.destination < @ports.size
}

spec fn Port.has_room_for_payload(self, is_granted: Bool) -> Bool {
  free = @limits.payloads - @payloads.size
  free > 1 or (free == 1 and (is_granted or @limits.payloads == 1))
}

// What becomes of a packet. Only a full queue trims it, returns it or drops it.
spec fn Queues.fate_of(self, header: Header) -> Fate {
  require @has_ports_for(header)

  (ahead, back) = (@ports[header.destination], @ports[header.source])
  if header.kind == :payload and ahead.has_room_for_payload(header.grant != no_grant) {
    :queued
  } else if ahead.headers.size < ahead.limits.headers {
    if header.kind == :payload { :trimmed } else { :queued }
  } else if header.kind is :payload | :trimmed and back.headers.size < back.limits.headers {
    :returned
  } else {
    :dropped
  }
}

// The packet, or what's left of it, has joined the back of one queue, and nothing else has changed.
spec fn has_taken_in<Whole: Owned>(
  before: Queues<Whole>,
  after: Queues<Whole>,
  header: Header,
  packet: Whole,
  fate: Fate,
) -> Bool {
  Header { kind, source, destination, .. } = header
  trimmed = Header { ..header, kind: :trimmed }
  returned = Header { ..header, kind: :returned, source: destination, destination: source }
  before.has_ports_for(header)
    and fate == before.fate_of(header)
    and after.ports.size == before.ports.size
    and every number, was in before.ports {
      now = after.ports[number]
      is_queued = number == destination and fate == :queued
      headers: [Header] = if is_queued and kind != :payload {
        [header]
      } else if number == destination and fate == :trimmed {
        [trimmed]
      } else if number == source and fate == :returned {
        [returned]
      } else {
        []
      }

      payloads: [Whole] = if is_queued and kind == :payload { [packet] } else { [] }
      now.headers.items() == was.headers.items() + headers
        and identical(now.payloads.items(), was.payloads.items() + payloads)
        and now.limits == was.limits
        and now.overtakes == was.overtakes
    }
}

// Any header goes ahead of the payloads, until a full queue of them has overtaken the first.
spec fn Port.is_header_next(self) -> Bool {
  @headers.size > 0 and (@payloads.size == 0 or @overtakes < @limits.headers)
}

// The packet that was next has left this port, and the others are as they were.
spec fn has_sent<Whole: Owned>(before: Queues<Whole>, after: Queues<Whole>, port: Address) -> Bool {
  after.ports.size == before.ports.size and every number, was in before.ports {
    now = after.ports[number]
    (headers, payloads) = (was.headers.items(), was.payloads.items())
    if number != port {
      identical(now, was)
    } else if was.is_header_next() {
      now.limits == was.limits
        and now.headers.items() == headers[1..]
        and identical(now.payloads.items(), payloads)
        and now.overtakes == was.overtakes + Int(payloads.size > 0)
    } else {
      now.limits == was.limits
        and now.headers.items() == headers
        and identical(now.payloads.items(), payloads[min(1, payloads.size)..])
        and now.overtakes == 0
    }
  }
}
