// A simulated switch, whose port n leads to the host with address n. When a port's queue is full,
// it cuts off a packet's payload and sends the header ahead of the payloads that are waiting.

import incast { Fate, QueueLimits }
import ../../src/wire { Address, BadPacket, Header, no_grant }

type Port {
  limits: QueueLimits,
  payloads: Deque<List<u8>> = Deque(),
  headers: Deque<Header> = Deque(),
  // The headers that have been sent while the first payload waited.
  overtakes: Int = 0,
}

pub type Switch {
  ports: List<Port>,
  pub readonly trimmed_payloads: Int = 0,
  pub readonly fates: List<Int> = List.filled(Fate.all.size, 0),
}

pub fn Switch.new(port_count: u32, limits: QueueLimits = QueueLimits {}) -> Switch {
  Switch { ports: List.filled(port_count, Port { limits }) }
}

// Takes in a packet, and returns what became of it.
pub fn Switch.receive(edit self, take packet: List<u8>) -> Fate fails BadPacket {
  header = Header.parse(packet)
  if max(header.source, header.destination) >= @ports.size { fail :misdirected }

  (is_payload, is_granted) = (header.kind == :payload, header.grant != no_grant)
  if is_payload
      and is_granted
      and header.is_protected
      and @ports[header.destination].make_room() is some(displaced) {
    @fates[Int(Fate.queued)] -= 1
    second_fate = @add_bare(displaced)
    @fates[Int(second_fate)] += 1
  }

  is_whole = is_payload and @ports[header.destination].add_payload(packet, is_granted)
  fate = if is_whole { Fate.queued } else { @add_bare(header) }
  @fates[Int(fate)] += 1
  fate
}

fn Switch.add_bare(edit self, header: Header) -> Fate {
  edit port = @ports[header.destination]
  is_payload = header.kind == :payload
  if is_payload { @trimmed_payloads += 1 }

  bare = if is_payload { Header { ..header, kind: :trimmed } } else { header }
  if port.add_header(bare) {
    return if is_payload { :trimmed } else { :queued }
  }

  if bare.kind != :trimmed { return :dropped }

  // The way back is seldom crowded, and a round trip takes far less time than a timeout.
  back = Header { ..bare, kind: :returned, source: bare.destination, destination: bare.source }
  if @ports[back.destination].add_header(back) { :returned } else { :dropped }
}

// Removes the packet that a port sends next. Headers go first, but a payload waits for no more than
// one full queue of them, or a flood of headers would leave no room for any data.
pub fn Switch.next_packet(edit self, port: Address) -> List<u8>? {
  require port < @ports.size

  @ports[port].next_packet()
}

// If the queue is full, this removes the last payload that isn't protected, and returns its header.
fn Port.make_room(edit self) -> Header? {
  if @payloads.size < @limits.payloads { return none }
  headers = @payloads.map(packet => Header.parse(packet))
  position = try headers.find_last_where(header => not header.is_protected)
  @payloads.remove(position)
  headers[position]
}

fn Port.add_payload(edit self, take packet: List<u8>, is_granted: Bool) -> Bool {
  if @payloads.size == @limits.payloads { return false }
  if not is_granted and 0 < @payloads.size == @limits.payloads - 1 { return false }
  @payloads.push_back(packet)
  true
}

fn Port.add_header(edit self, header: Header) -> Bool {
  if @headers.size == @limits.headers { return false }
  @headers.push_back(header)
  true
}

fn Port.next_packet(edit self) -> List<u8>? {
  is_payload_due = not @payloads.is_empty() and @overtakes >= @limits.headers
  if not is_payload_due and @headers.pop_front() is some(header) {
    if not @payloads.is_empty() { @overtakes += 1 }
    var packet = List<u8>()
    header.write(edit packet)
    return packet
  }

  @overtakes = 0
  @payloads.pop_front()
}
