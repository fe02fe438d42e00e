import ./helpers { at, packet_of }

// Each byte is a segment, and only the first is in the burst.
const tiny = Settings {
  segment_size: 1,
  burst_segments: 1,
  grant_limit: 3,
  oldest_every: 5,
  timeout: 1ms,
}

fn opening(source: Address, message_size: u32) -> Header {
  Header { kind: :payload, source, destination: 0, message: 0, message_size }
}

fn answer(grant: Header, kind: Kind = :payload) -> Header {
  Header { ..grant, kind, source: grant.destination, destination: grant.source }
}

fn Receiver.hear(edit self, header: Header) -> ignorable Message? {
  @receive(packet_of(header, if header.kind == :payload { "x" } else { "" }))
}

fn Receiver.drain(edit self, elapsed: Duration = 0s) -> List<Header> {
  var sent = List<Header>(), packet = List<u8>()
  while @next_packet(at(elapsed), edit packet) is not none { sent.push(Header.parse(packet)) }
  sent
}

// Returns each grant's sender and segment.
fn targets(grants: [Header]) -> List<(Int, Int)> {
  grants.map(grant => (Int(grant.destination), Int(grant.segment)))
}

// Returns each header's kind, its message and whether it's protected.
fn subjects(sent: [Header]) -> List<(Kind, MessageId, Bool)> {
  sent.map(header => (header.kind, header.message, header.is_protected))
}

test "the message that's closest to finishing is granted first, up to the limit" {
  var receiver = Receiver.new(0, tiny)
  receiver.hear(opening(1, 9))
  receiver.hear(opening(2, 3))
  grants = receiver.drain()
  expect targets(grants) == [(2, 1), (2, 2), (1, 1)]

  expect receiver.hear(answer(grants[1])) is none
  expect targets(receiver.drain()) == [(1, 2)]
  expect receiver.hear(answer(grants[0])) == Message { source: 2, id: 0, payload: copy "xxx".bytes }
  expect receiver.drain().map(header => header.kind) == [:receipt, :grant]
}

test "a payload is requested again at once, each time that it's trimmed" {
  var receiver = Receiver.new(0, tiny), trimmed = Header { ..opening(1, 1), kind: :trimmed }
  for _ in 0..10 {
    receiver.hear(trimmed)
    grants = receiver.drain()
    expect targets(grants) == [(1, 0)]

    receiver.hear(trimmed)  // A second copy of the same header is old news.
    expect receiver.drain().is_empty() and receiver.outstanding_grants() == 1
    trimmed = answer(grants[0], :trimmed)
  }
}

test "a large message gets its share, though small ones never stop coming" {
  var receiver = Receiver.new(0, Settings { ..tiny, grant_limit: 1 })
  receiver.hear(opening(1, 1000))
  for turn in 1..=100 {
    receiver.hear(opening(u32(1 + turn), 2))
    grant = try receiver.drain().last()
    expect (grant.destination == 1) == (turn % 5 == 0)
    receiver.hear(answer(grant))
  }
}

test "the oldest message's grants are protected, and the next one's only once it has its answers" {
  var receiver = Receiver.new(0, tiny)
  receiver.hear(opening(1, 2))
  receiver.hear(opening(2, 9))
  grants = receiver.drain()
  expect targets(grants) == [(1, 1), (2, 1), (2, 2)]
  expect grants.map(grant => grant.is_protected) == [true, false, false]

  receiver.hear(answer(grants[0], :trimmed))
  [again] = receiver.drain() else panic("one place was freed")
  expect again.destination == 1 and again.is_protected

  receiver.hear(answer(again))
  [_receipt, next] = receiver.drain() else panic("one place was freed")
  expect next.destination == 2 and next.is_protected
}

test "a duplicate isn't delivered, and gets a receipt until its sender moves on" {
  var receiver = Receiver.new(0, tiny)
  expect receiver.hear(opening(1, 1)) is not none
  expect receiver.hear(opening(1, 1)) is none
  expect receiver.drain().map(header => header.kind) == [:receipt, :receipt]

  expect receiver.hear(Header { ..opening(1, 1), message: 1, first_active: 1 }) is not none
  expect receiver.hear(opening(1, 1)) is none
  expect receiver.drain().map(header => header.message) == [1]
  expect receiver.pending_count() == 0 and receiver.slots.size == 0
}

test "a finished message's slot is used again, and a duplicate takes none" {
  var receiver = Receiver.new(0, Settings { ..tiny, burst_segments: 2 })
  for source in [u32(1), 2] {
    receiver.hear(opening(source, 2))
    expect receiver.hear(Header { ..opening(source, 2), segment: 1 }) is not none
    expect receiver.hear(opening(source, 2)) is none
  }

  expect receiver.pending_count() == 0 and receiver.slots.size == 1
}

test "an empty message is delivered" {
  var receiver = Receiver.new(0, tiny)
  expect receiver.receive(packet_of(opening(1, 0))) == Message { source: 1, id: 0, payload: [] }
}

test "a packet that doesn't fit is refused, and changes nothing" {
  var receiver = Receiver.new(0, tiny)
  good = opening(1, 2)
  receiver.hear(good)
  var before = copy receiver
  expect receiver.hear(Header { ..good, destination: 5 }) fails :misdirected
  expect receiver.hear(Header { ..good, kind: :grant }) fails :misdirected
  expect receiver.hear(Header { ..good, segment: 2 }) fails :inconsistent
  expect receiver.hear(Header { ..good, message_size: 3 }) fails :inconsistent
  expect receiver.hear(Header { ..good, first_active: 1 }) fails :inconsistent
  expect receiver.receive(packet_of(good, each("", "xx"))) fails :inconsistent
  expect receiver.drain() == before.drain() and receiver.pending_count() == 1
}

test "a probe recovers a burst that vanished" {
  var receiver = Receiver.new(0, tiny)
  receiver.hear(Header { ..opening(1, 2), kind: :probe })
  expect targets(receiver.drain()) == [(1, 0), (1, 1)]
}

test "a message that stops being answered shuts the others out for just one timeout" {
  var receiver = Receiver.new(0, tiny)
  receiver.hear(opening(1, 5))
  receiver.hear(opening(2, 50))
  expect targets(receiver.drain()) == [(1, 1), (1, 2), (1, 3)]
  expect receiver.next_deadline() == at(1ms) and receiver.drain(999us).is_empty()

  grants = receiver.drain(1ms)
  expect targets(grants) == [(1, 1), (2, 1), (2, 2)]
  for grant in grants[1..] { receiver.hear(answer(grant)) }
  expect targets(receiver.drain(2ms)) == [(2, 3), (2, 4), (2, 5)]
  expect receiver.lapsed_grants == 4
}

test "a silent sender gets one grant for a probe, and its full share once it answers" {
  var receiver = Receiver.new(0, tiny)
  receiver.hear(opening(1, 9))
  expect [0ms, 1ms, 2ms].map(elapsed => receiver.drain(elapsed).size) == [3, 1, 0]

  receiver.hear(Header { ..opening(1, 9), kind: :probe })
  grants = receiver.drain(2ms)
  expect targets(grants) == [(1, 1)]
  receiver.hear(answer(grants[0]))
  expect targets(receiver.drain(2ms)) == [(1, 2), (1, 3), (1, 4)]
}

test "a message is freed after a long silence, and starts over if its sender comes back" {
  var receiver = Receiver.new(0, tiny)
  receiver.hear(opening(1, 2))
  for elapsed in [0ms, 1ms, 2ms, 199ms] { _ = receiver.drain(elapsed) }
  expect receiver.pending_count() == 1 and receiver.next_deadline() == at(200ms)

  expect receiver.drain(200ms).is_empty()
  expect receiver.abandoned_messages == 1 and receiver.next_deadline() is none

  receiver.hear(Header { ..opening(1, 2), kind: :probe })
  trials = receiver.drain(1h)
  expect targets(trials) == [(1, 0)]
  receiver.hear(answer(trials[0]))
  expect targets(receiver.drain(1h)) == [(1, 1)]
}

test "a trimmed answer to a grant from before a message started over is requested at once" {
  var receiver = Receiver.new(0, tiny)
  receiver.hear(Header { ..opening(1, 1), kind: :trimmed })
  grant = receiver.drain()[0]
  for elapsed in [1ms, 2ms, 200ms] { _ = receiver.drain(elapsed) }
  expect receiver.abandoned_messages == 1

  receiver.hear(answer(grant, :trimmed))
  expect targets(receiver.drain(200ms)) == [(1, 0)]

  var restarted = Receiver.new(0, tiny)
  restarted.hear(answer(grant, :trimmed))
  expect targets(restarted.drain()) == [(1, 0)]
}

test "an answer frees its grant, even if a late copy has already finished the message" {
  var receiver = Receiver.new(0, tiny)
  receiver.hear(opening(1, 2))
  grants = receiver.drain() + receiver.drain(1ms)
  expect receiver.hear(answer(grants[0])) is not none
  expect receiver.outstanding_grants() == 1
  expect receiver.hear(answer(grants[1])) is none
  expect receiver.outstanding_grants() == 0
}

test "a canceled message gives up its grants without waiting for a timeout" {
  var receiver = Receiver.new(0, tiny)
  receiver.hear(opening(1, 9))
  receiver.hear(opening(2, 50))
  for grant in receiver.drain() { receiver.hear(answer(grant, :declined)) }
  expect targets(receiver.drain()) == [(2, 1), (2, 2), (2, 3)] and receiver.pending_count() == 1
}

const four_grants = Settings { ..tiny, grant_limit: 4, oldest_every: 3 }

test "a sender in doubt gets only a trial, and only its answer to that ends the doubt" {
  var receiver = Receiver.new(0, four_grants)
  receiver.hear(opening(1, 10))
  lapsed = receiver.drain()
  expect targets(lapsed) == [(1, 1), (1, 2), (1, 3), (1, 4)]
  receiver.hear(opening(2, 30))
  receiver.hear(opening(3, 20))
  grants = receiver.drain(1ms)
  expect targets(grants) == [(1, 1), (3, 1), (2, 1), (3, 2)]

  receiver.hear(Header { ..opening(1, 10), kind: :probe })
  receiver.hear(answer(lapsed[1]))
  receiver.hear(Header { ..opening(1, 2), message: 1 })
  expect receiver.drain(1ms).is_empty()
  receiver.hear(answer(grants[1]))
  expect targets(receiver.drain(1ms)) == [(3, 3)]

  receiver.hear(answer(grants[0], :trimmed))
  as_oldest = receiver.drain(1ms)
  expect targets(as_oldest) == [(1, 1)] and as_oldest[0].message == 0
  receiver.hear(answer(grants[3]))
  as_closest = receiver.drain(1ms)
  expect targets(as_closest) == [(1, 1)] and as_closest[0].message == 1
}

test "senders in doubt take turns, within their quarter of the limit" {
  var receiver = Receiver.new(0, four_grants)
  for source in 1..=3 {
    receiver.hear(opening(u32(source), 2))
    expect targets(receiver.drain()) == [(source, 1)]
  }

  for turn, expected in [1, 2, 3, 1, 2, 3] {
    for source in 1..=3 {
      receiver.hear(Header { ..opening(u32(source), 2), kind: :probe })
    }

    expect receiver.drain(turn * 1ms + 999us).is_empty()
    expect targets(receiver.drain(turn * 1ms + 1ms)) == [(expected, 1)]
  }
}

test "with a limit of one, trials and other grants take turns" {
  var receiver = Receiver.new(0, Settings { ..four_grants, grant_limit: 1 })
  probe = Header { ..opening(1, 2), kind: :probe }
  receiver.hear(opening(1, 2))
  receiver.hear(opening(2, 3))
  expect targets(receiver.drain()) == [(1, 1)]
  receiver.hear(probe)
  expect targets(receiver.drain(1ms)) == [(1, 1)]

  for (now, segment) in [(2ms, 1), (3ms, 2)] {
    receiver.hear(probe)
    grants = receiver.drain(now)
    expect targets(grants) == [(2, segment)]
    expect (receiver.hear(answer(grants[0])) is not none) == (now == 3ms)
    expect targets(receiver.drain(now).filter(sent => sent.kind == :grant)) == [(1, 1)]
  }
}

test "a grant for a message that has ended still begins a doubt, or ends one" {
  var receiver = Receiver.new(0, four_grants)
  receiver.hear(Header { ..opening(1, 1), kind: :trimmed })
  grants = receiver.drain()
  expect receiver.hear(opening(1, 1)) is not none
  receiver.hear(Header { ..opening(1, 1), kind: :trimmed, message: 1 })
  receiver.hear(Header { ..opening(1, 9), message: 2 })
  [_receipt, trial] = receiver.drain(1ms) else panic("a sender in doubt gets one grant")
  expect trial.message == 1 and trial.grant == grants[0].grant + 1

  expect receiver.hear(Header { ..opening(1, 1), message: 1 }) is not none
  receiver.hear(answer(trial, each(Kind.payload, :trimmed, :declined)))
  expect receiver.drain(1ms).count(sent => sent.kind == :grant) == 4
}

test "a trial waits for as long as other senders in doubt keep the quarter full" {
  var receiver = Receiver.new(0, Settings { ..tiny, grant_limit: 7 }), slow = Map<Int, Header>()
  for tick in 0..=210 {
    // Three senders take turns to ignore a grant, and to answer their next just before it lapses.
    if tick % 7 == 0 or (tick % 7 == 2 and tick > 2) {
      source = u32(2 + (tick / 7 - Int(tick % 7 == 2)) % 3)
      receiver.hear(Header { ..opening(source, 2), message: u64(tick) })
    }

    if tick == 1 { receiver.hear(opening(1, 2)) }
    if slow.get(tick) is some(grant) { receiver.hear(answer(grant)) }
    for grant in receiver.drain(tick * 100us).filter(sent => sent.kind == :grant) {
      expect grant.destination != 1 or tick == 1
      if tick % 7 == 2 { slow[tick + 9] = grant }
      if slow.has(tick) { receiver.hear(answer(grant)) }
    }
  }

  expect targets(receiver.drain(22ms)) == [(1, 1)]
}

const one_byte_segments = Settings { segment_size: 1 }

test "a doubt begins and ends alike, whether its sender has few unfinished messages or many" {
  unfinished = each(63..=66)
  var receiver = Receiver.new(0, Settings { ..one_byte_segments, grant_limit: 1 })
  for id in 0..unfinished { receiver.hear(Header { ..opening(1, 2), message: u64(id) }) }

  for round, start in [0ms, 5ms] {
    (x, y) = (u64(unfinished + 2 * round), u64(unfinished + 2 * round + 1))
    for message in [x, y] {
      receiver.hear(Header { ..opening(1, 1), kind: :trimmed, message })
    }

    expect subjects(receiver.drain(start)) == [(:grant, x, true)]

    trials = receiver.drain(start + 5ms)
    expect subjects(trials) == [(:grant, x, false)]
    expect receiver.hear(answer(trials[0]))?.id == x

    sent = receiver.drain(start + 5ms)
    expect subjects(sent) == [(:receipt, x, false), (:grant, y, true)]
    expect receiver.hear(answer(sent[1]))?.id == y
    expect subjects(receiver.drain(start + 5ms)) == [(:receipt, y, false)]
  }

  expect receiver.pending_count() == unfinished and receiver.outstanding_grants() == 0
}

test "a restarted receiver delivers a message again" {
  var receiver = Receiver.new(0, one_byte_segments)
  expect receiver.hear(opening(1, 1)) is not none
  expect receiver.hear(opening(1, 1)) is none

  receiver = Receiver.new(0, one_byte_segments)
  expect receiver.hear(opening(1, 1)) is not none
}

test "one packet with a huge id shuts its sender out, with no error, but no other sender" {
  var receiver = Receiver.new(0, one_byte_segments)
  huge: u64 = 1 << 62
  expect receiver.hear(Header { ..opening(1, 1), message: huge, first_active: huge }) is not none
  expect subjects(receiver.drain()) == [(:receipt, huge, false)]

  expect receiver.hear(opening(1, 1)) is none
  expect receiver.drain().is_empty()
  expect receiver.hear(opening(2, 1)) is not none
}
