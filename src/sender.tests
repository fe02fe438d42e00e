import ./helpers { at, packet_of }
import ./wire { header_size }

const tiny = Settings { segment_size: 2, burst_segments: 2, timeout: 1ms }

// This is for the last segment of the message "aabbccd".
const last_grant = Header {
  kind: :grant,
  source: 9,
  destination: 1,
  message: 0,
  message_size: 7,
  segment: 3,
  grant: 1,
}

fn sender_of(messages: [Str]) -> Sender {
  var sender = Sender.new(1, 0, tiny)
  for message in messages { _ = sender.send(9, copy message.bytes) }
  sender
}

// Returns all that's ready, as each packet's payload, or its kind if it's a bare header.
fn Sender.drain(edit self, elapsed: Duration = 0s) -> Text {
  var sent = List<Text>(), packet = List<u8>()
  while @next_packet(at(elapsed), edit packet) is not none {
    kind = Header.parse(packet).kind
    sent.push(if kind == :payload { packet[header_size..].utf8_lossy() } else { "<{kind.name}>" })
  }

  sent.join(" ")
}

type Segment = u32 where it < 4

test "after its burst, it sends exactly what's granted" (segments: List<Segment>) {
  var sender = sender_of(["aabbccd"])
  expect sender.drain() == "aa bb"
  for segment in segments {
    sender.receive(packet_of(Header { ..last_grant, segment }))
    expect sender.drain() == ["aa", "bb", "cc", "d"][segment]
  }
}

test "a segment is copied whole, however it divides into pieces" {
  var rng = random.new(1), sender = Sender.new(1, 0), packet = List<u8>()
  payload = rng.bytes(each(1, 3) * piece_size + each(-1, 0, 1))
  _ = sender.send(9, payload)
  expect sender.next_packet(at(0s), edit packet) == 9 and packet[header_size..] == payload
}

test "a returned header is sent again without its payload" {
  var sender = sender_of(["aabbccd"])
  _ = sender.drain()
  sender.receive(packet_of(Header { ..last_grant, kind: :returned }))
  expect sender.drain() == "<trimmed>"
}

test "an answer is protected just if its grant was" {
  var sender = sender_of(["aabbccd"]), packet = List<u8>()
  _ = sender.drain()
  is_protected = each(false, true)
  sender.receive(packet_of(Header { ..last_grant, is_protected }))
  expect sender.next_packet(at(0s), edit packet) == 9
  expect Header.parse(packet).is_protected == is_protected
}

test "silence brings probes and never payloads, until the receipt comes" {
  var sender = sender_of(["aabbccd"])
  _ = sender.drain()
  expect sender.next_deadline() is some(due) and at(1ms) <= due < at(2ms)
  expect sender.drain(999us) == ""
  expect sender.drain(2ms) == "<probe>"
  expect sender.drain(1h) == "<probe>"

  sender.receive(packet_of(Header { ..last_grant, kind: :receipt }))
  expect not sender.is_pending(0) and sender.next_deadline() is none
  sender.receive(packet_of(last_grant))
  expect sender.drain(2h) == "<declined>"
}

test "grants and new messages take turns" {
  var sender = sender_of(["aabbccd"])
  _ = sender.drain()
  for segment in [u32(1), 2, 3] { sender.receive(packet_of(Header { ..last_grant, segment })) }
  _ = sender.send(9, copy "xxyyzz".bytes)
  expect sender.drain() == "bb xx cc yy d"
}

test "a segment that's granted again keeps its place, and answers just the later grant" {
  var sender = sender_of(["aabbccd"]), packet = List<u8>()
  _ = sender.drain()
  sender.receive(packet_of(last_grant))
  sender.receive(packet_of(Header { ..last_grant, segment: 2, grant: 2 }))
  sender.receive(packet_of(Header { ..last_grant, grant: 3 }))
  expect sender.next_packet(at(0s), edit packet) == 9 and Header.parse(packet).grant == 3
  expect sender.drain() == "cc"
}

test "a canceled message isn't sent, and first_active passes only those that have ended" {
  var sender = sender_of(["a", "b", "c"])
  sender.cancel(1)
  expect sender.first_active == 0
  sender.cancel(0)
  expect sender.first_active == 2 and sender.pending_count() == 1
  expect sender.drain() == "c"
}

test "a grant that doesn't fit is refused, and releases nothing" {
  var sender = sender_of(["aabbccd"])
  _ = sender.drain()
  expect sender.receive(packet_of(Header { ..last_grant, destination: 2 })) fails :misdirected
  expect sender.receive(packet_of(Header { ..last_grant, kind: :probe })) fails :misdirected
  expect sender.receive(packet_of(Header { ..last_grant, source: 8 })) fails :inconsistent
  expect sender.receive(packet_of(Header { ..last_grant, segment: 4 })) fails :inconsistent
  expect sender.receive(packet_of(Header { ..last_grant, message: 1 })) fails :inconsistent
  expect sender.receive(packet_of(Header { ..last_grant, message_size: 8 })) fails :inconsistent
  expect sender.receive(packet_of(Header { ..last_grant, grant: no_grant })) fails :inconsistent
  expect sender.drain() == ""
}

test "ids start from the nanoseconds, and a successor declines a grant for an earlier one" {
  (start, settings) = (Moment.from_seconds(1), Settings { segment_size: 1 })
  var first = Sender.starting_at(1, start, settings)
  expect List.filled_by(2, _ => first.send(9, copy "a".bytes)) == [1_000_000_000, 1_000_000_001]

  var successor = Sender.starting_at(1, start + 1us, settings)
  expect successor.send(9, copy "b".bytes) == 1_000_001_000
  expect successor.drain() == "b"
  successor.receive(packet_of(Header {
    ..last_grant,
    message: 1_000_000_000,
    message_size: 1,
    segment: 0,
  }))

  expect successor.drain() == "<declined>" and successor.is_pending(1_000_001_000)
}
