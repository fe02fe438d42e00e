import ./helpers { packet_of }
import ./wire { Kind }

fn small_switch() -> Switch { Switch.new(2, QueueLimits { payloads: 2, headers: 2 }) }

fn header(kind: Kind, segment: u32) -> Header {
  Header { kind, source: 1, destination: 0, message: 5, message_size: 99, segment, grant: 7 }
}

fn payload(segment: u32) -> List<u8> { packet_of(header(:payload, segment), "data") }

fn Switch.drain(edit self, port: Address) -> List<List<u8>> {
  var packets = List<List<u8>>()
  while @next_packet(port) is some(packet) { packets.push(packet) }
  packets
}

test "a filling port queues, then trims, then returns, and only then drops" {
  var switch = small_switch()
  fates = List.filled_by(7, segment => switch.receive(payload(u32(segment))))
  expect fates == [:queued, :queued, :trimmed, :trimmed, :returned, :returned, :dropped]

  trimmed = [u32(2), 3].map(segment => packet_of(header(:trimmed, segment)))
  expect switch.drain(0) == trimmed + [payload(0), payload(1)]

  expect switch.drain(1) == [u32(4), 5].map(segment => {
    packet_of(Header { ..header(:returned, segment), source: 0, destination: 1 })
  })
}

test "a queue's last place is kept for a granted packet, unless it's the only one" {
  burst = packet_of(Header { ..header(:payload, 0), grant: no_grant }, "data")
  var switch = small_switch(), smallest = Switch.new(2, QueueLimits { payloads: 1 })
  expect [burst, burst, payload(1)].map(packet => switch.receive(packet))
    == [:queued, :trimmed, :queued]
  expect smallest.receive(burst) == :queued
}

fn protected(segment: u32) -> List<u8> {
  packet_of(Header { ..header(:payload, segment), source: 2, is_protected: true }, "data")
}

test "a protected payload displaces the last one that isn't, and only from a full queue" {
  var switch = Switch.new(3, QueueLimits { payloads: 3 })
  for packet in [payload(0), payload(1), protected(2)] { _ = switch.receive(packet) }
  expect switch.trimmed_payloads == 0

  expect switch.receive(protected(3)) == :queued
  expect switch.trimmed_payloads == 1 and switch.returned_to is none
  expect switch.drain(0) == [packet_of(header(:trimmed, 1)), payload(0), protected(2), protected(3)]
}

test "a protected payload is trimmed if the queue is full of others like it" {
  var switch = Switch.new(3, QueueLimits { payloads: 1 })
  expect [payload(0), protected(1), protected(2)].map(packet => switch.receive(packet))
    == [:queued, :queued, :trimmed]
  expect switch.drain(0).last() == protected(1)
}

test "a displaced payload's header that finds no room is returned to its own sender" {
  var switch = Switch.new(3, QueueLimits { payloads: 1, headers: 1 })
  for packet in [payload(0), payload(1)] { _ = switch.receive(packet) }
  expect switch.receive(protected(2)) == :queued and switch.returned_to == 1
  expect switch.drain(1)
    == [packet_of(Header { ..header(:returned, 0), source: 0, destination: 1 })]
  expect switch.receive(protected(3)) == :returned and switch.returned_to == 2
}

test "a payload that answers no grant displaces nothing, even with the protected bit" {
  unasked = Header { ..header(:payload, 1), grant: no_grant, is_protected: true }
  var switch = Switch.new(2, QueueLimits { payloads: 2 })
  packets = [payload(0), packet_of(unasked, "data"), payload(2), packet_of(unasked, "data")]
  expect packets.map(packet => switch.receive(packet)) == [:queued, :trimmed, :queued, :trimmed]

  trimmed = packet_of(Header { ..unasked, kind: :trimmed })
  expect switch.drain(0) == [trimmed, trimmed, payload(0), payload(2)]
}

test "a displaced payload's header is dropped if it finds no room either way" {
  var switch = Switch.new(3, QueueLimits { payloads: 1, headers: 1 })
  expect List.filled_by(3, segment => switch.receive(payload(u32(segment))))
    == [:queued, :trimmed, :returned]
  expect switch.returned_to == 1

  expect switch.receive(protected(3)) == :queued
  expect switch.returned_to is none and switch.trimmed_payloads == 3
  expect switch.drain(0) == [packet_of(header(:trimmed, 1)), protected(3)]
  expect switch.drain(1)
    == [packet_of(Header { ..header(:returned, 2), source: 0, destination: 1 })]
}

test "of the bare headers, only a trimmed one is returned" {
  var switch = small_switch()
  kind = each(Kind.trimmed, :probe, :grant, :receipt, :returned, :declined)
  fates = List.filled_by(3, _ => switch.receive(packet_of(header(kind, 0))))
  expect fates == [:queued, :queued, if kind == :trimmed { :returned } else { :dropped }]
}

test "a flood of headers doesn't shut payloads out" {
  var switch = small_switch()
  for segment in 0..2 { _ = switch.receive(payload(u32(segment))) }
  kinds = List.filled_by(6, _ => {
    _ = switch.receive(packet_of(header(:probe, 0)))
    Header.parse(switch.next_packet(0) else panic("a packet was just queued")).kind
  })

  expect kinds == [:probe, :probe, :payload, :probe, :probe, :payload]
}

test "a packet from or for an unknown host is refused" {
  var switch = small_switch()
  good = header(:payload, 0)
  expect switch.receive(packet_of(Header { ..good, source: 2 })) fails :misdirected
  expect switch.receive(packet_of(Header { ..good, destination: 2 })) fails :misdirected
}
