import ../tests/collector { Collector, opening }
import ./helpers { at, packet_of }

// Each byte is a segment, and only the first is in the burst.
const tiny = Settings {
  segment_size: 1,
  burst_segments: 1,
  grant_limit: 3,
  oldest_every: 5,
  timeout: 1ms,
}

// Returns each grant's sender and segment.
fn targets(grants: [Header]) -> List<(Int, Int)> {
  grants.map(grant => (Int(grant.destination), Int(grant.segment)))
}

// Returns each header's kind, its message and whether it's protected.
fn subjects(sent: [Header]) -> List<(Kind, MessageId, Bool)> {
  sent.map(header => (header.kind, header.message, header.is_protected))
}

test "the message that's closest to finishing is granted first, up to the limit" {
  var collector = Collector.new(tiny)
  collector.hear(opening(1, 9))
  collector.hear(opening(2, 3))
  grants = collector.drain()
  expect targets(grants) == [(2, 1), (2, 2), (1, 1)]

  expect collector.answer(grants[1]) is none
  expect targets(collector.drain()) == [(1, 2)]
  expect collector.answer(grants[0]) == Message { source: 2, id: 0, payload: copy "xxx".bytes }
  expect collector.drain().map(header => header.kind) == [:receipt, :grant]
}

test "a payload is requested again at once, each time that it's trimmed" {
  var collector = Collector.new(tiny), trimmed = opening(1, 1, :trimmed)
  for _ in 0..10 {
    collector.hear(trimmed)
    grants = collector.drain()
    expect targets(grants) == [(1, 0)]

    collector.hear(trimmed)  // A second copy of the same header is old news.
    expect collector.drain().is_empty() and collector.receiver.outstanding_grants() == 1
    trimmed = Header { ..grants[0], kind: :trimmed, source: 1, destination: 0 }
  }
}

test "a large message gets its share, though small ones never stop coming" {
  var collector = Collector.new(Settings { ..tiny, grant_limit: 1 })
  collector.hear(opening(1, 1000))
  for turn in 1..=100 {
    collector.hear(opening(u32(1 + turn), 2))
    grant = try collector.drain().last()
    expect (grant.destination == 1) == (turn % 5 == 0)
    collector.answer(grant)
  }
}

test "the oldest message's grants are protected, and the next one's only once it has its answers" {
  var collector = Collector.new(tiny)
  collector.hear(opening(1, 2))
  collector.hear(opening(2, 9))
  grants = collector.drain()
  expect targets(grants) == [(1, 1), (2, 1), (2, 2)]
  expect grants.map(grant => grant.is_protected) == [true, false, false]

  collector.answer(grants[0], :trimmed)
  [again] = collector.drain() else panic("one place was freed")
  expect again.destination == 1 and again.is_protected

  collector.answer(again)
  [_receipt, next] = collector.drain() else panic("one place was freed")
  expect next.destination == 2 and next.is_protected
}

test "a duplicate isn't delivered, and gets a receipt until its sender moves on" {
  var collector = Collector.new(tiny)
  expect collector.hear(opening(1, 1)) is not none
  expect collector.hear(opening(1, 1)) is none
  expect collector.drain().map(header => header.kind) == [:receipt, :receipt]

  expect collector.hear(Header { ..opening(1, 1), message: 1, first_active: 1 }) is not none
  expect collector.hear(opening(1, 1)) is none
  expect collector.drain().map(header => header.message) == [1]
  expect collector.receiver.pending_count() == 0 and collector.receiver.slots.size == 0
}

test "a finished message's slot is used again, and a duplicate takes none" {
  var collector = Collector.new(Settings { ..tiny, burst_segments: 2 })
  for source in [u32(1), 2] {
    collector.hear(opening(source, 2))
    expect collector.hear(Header { ..opening(source, 2), segment: 1 }) is not none
    expect collector.hear(opening(source, 2)) is none
  }

  expect collector.receiver.pending_count() == 0 and collector.receiver.slots.size == 1
}

test "an empty message is delivered" {
  var collector = Collector.new(tiny)
  expect collector.receiver.receive(packet_of(opening(1, 0)))
    == Message { source: 1, id: 0, payload: [] }
}

test "a packet that doesn't fit is refused, and changes nothing" {
  var collector = Collector.new(tiny)
  good = opening(1, 2)
  collector.hear(good)
  var before = copy collector
  expect collector.hear(Header { ..good, destination: 5 }) fails :misdirected
  expect collector.hear(Header { ..good, kind: :grant }) fails :misdirected
  expect collector.receiver.receive(
    packet_of(Header { ..good, segment: 2 }, each("", "x"))
  ) fails :inconsistent
  expect collector.hear(Header { ..good, message_size: 3 }) fails :inconsistent
  expect collector.hear(Header { ..good, first_active: 1 }) fails :inconsistent
  expect collector.receiver.receive(packet_of(good, each("", "xx"))) fails :inconsistent
  expect collector.drain() == before.drain() and collector.receiver.pending_count() == 1
}

test "a probe recovers a burst that vanished" {
  var collector = Collector.new(tiny)
  collector.hear(opening(1, 2, :probe))
  expect targets(collector.drain()) == [(1, 0), (1, 1)]
}

test "a message that stops being answered shuts the others out for just one timeout" {
  var collector = Collector.new(tiny)
  collector.hear(opening(1, 5))
  collector.hear(opening(2, 50))
  expect targets(collector.drain()) == [(1, 1), (1, 2), (1, 3)]
  expect collector.receiver.next_deadline() == at(1ms) and collector.drain(999us).is_empty()

  grants = collector.drain(1ms)
  expect targets(grants) == [(1, 1), (2, 1), (2, 2)]
  for grant in grants[1..] { collector.answer(grant) }
  expect targets(collector.drain(2ms)) == [(2, 3), (2, 4), (2, 5)]
  expect collector.receiver.lapsed_grants == 4
}

test "a silent sender gets one grant for a probe, and its full share once it answers" {
  var collector = Collector.new(tiny)
  collector.hear(opening(1, 9))
  expect [0ms, 1ms, 2ms].map(elapsed => collector.drain(elapsed).size) == [3, 1, 0]

  collector.hear(opening(1, 9, :probe))
  grants = collector.drain(2ms)
  expect targets(grants) == [(1, 1)]
  collector.answer(grants[0])
  expect targets(collector.drain(2ms)) == [(1, 2), (1, 3), (1, 4)]
}

test "a message is freed after a long silence, and starts over if its sender comes back" {
  var collector = Collector.new(tiny)
  collector.hear(opening(1, 2))
  for elapsed in [0ms, 1ms, 2ms, 199ms] { _ = collector.drain(elapsed) }
  expect collector.receiver.pending_count() == 1 and collector.receiver.next_deadline() == at(200ms)

  expect collector.drain(200ms).is_empty()
  expect collector.receiver.abandoned_messages == 1 and collector.receiver.next_deadline() is none

  collector.hear(opening(1, 2, :probe))
  trials = collector.drain(1h)
  expect targets(trials) == [(1, 0)]
  collector.answer(trials[0])
  expect targets(collector.drain(1h)) == [(1, 1)]
}

test "a trimmed answer to a grant from before a message started over is requested at once" {
  var collector = Collector.new(tiny)
  collector.hear(opening(1, 1, :trimmed))
  grant = collector.drain()[0]
  for elapsed in [1ms, 2ms, 200ms] { _ = collector.drain(elapsed) }
  expect collector.receiver.abandoned_messages == 1

  collector.answer(grant, :trimmed)
  expect targets(collector.drain(200ms)) == [(1, 0)]

  var restarted = Collector.new(tiny)
  restarted.answer(grant, :trimmed)
  expect targets(restarted.drain()) == [(1, 0)]
}

test "an answer frees its grant, even if a late copy has already finished the message" {
  var collector = Collector.new(tiny)
  collector.hear(opening(1, 2))
  grants = collector.drain() + collector.drain(1ms)
  expect collector.answer(grants[0]) is not none
  expect collector.receiver.outstanding_grants() == 1
  expect collector.answer(grants[1]) is none
  expect collector.receiver.outstanding_grants() == 0
}

test "a canceled message gives up its grants without waiting for a timeout" {
  var collector = Collector.new(tiny)
  collector.hear(opening(1, 9))
  collector.hear(opening(2, 50))
  for grant in collector.drain() { collector.answer(grant, :declined) }
  expect targets(collector.drain()) == [(2, 1), (2, 2), (2, 3)]
    and collector.receiver.pending_count() == 1
}

const four_grants = Settings { ..tiny, grant_limit: 4, oldest_every: 3 }

test "a sender in doubt gets only a trial, and only its answer to that ends the doubt" {
  var collector = Collector.new(four_grants)
  collector.hear(opening(1, 10))
  lapsed = collector.drain()
  expect targets(lapsed) == [(1, 1), (1, 2), (1, 3), (1, 4)]
  collector.hear(opening(2, 30))
  collector.hear(opening(3, 20))
  grants = collector.drain(1ms)
  expect targets(grants) == [(1, 1), (3, 1), (2, 1), (3, 2)]

  collector.hear(opening(1, 10, :probe))
  collector.answer(lapsed[1])
  collector.hear(opening(1, 2, message: 1))
  expect collector.drain(1ms).is_empty()
  collector.answer(grants[1])
  expect targets(collector.drain(1ms)) == [(3, 3)]

  collector.answer(grants[0], :trimmed)
  as_oldest = collector.drain(1ms)
  expect targets(as_oldest) == [(1, 1)] and as_oldest[0].message == 0
  collector.answer(grants[3])
  as_closest = collector.drain(1ms)
  expect targets(as_closest) == [(1, 1)] and as_closest[0].message == 1
}

test "senders in doubt take turns, within their quarter of the limit" {
  var collector = Collector.new(four_grants)
  for source in 1..=3 {
    collector.hear(opening(u32(source), 2))
    expect targets(collector.drain()) == [(source, 1)]
  }

  for turn, expected in [1, 2, 3, 1, 2, 3] {
    for source in 1..=3 { collector.hear(opening(u32(source), 2, :probe)) }

    expect collector.drain(turn * 1ms + 999us).is_empty()
    expect targets(collector.drain(turn * 1ms + 1ms)) == [(expected, 1)]
  }
}

test "with a limit of one, trials and other grants take turns" {
  var collector = Collector.new(Settings { ..four_grants, grant_limit: 1 })
  probe = opening(1, 2, :probe)
  collector.hear(opening(1, 2))
  collector.hear(opening(2, 3))
  expect targets(collector.drain()) == [(1, 1)]
  collector.hear(probe)
  expect targets(collector.drain(1ms)) == [(1, 1)]

  for (now, segment) in [(2ms, 1), (3ms, 2)] {
    collector.hear(probe)
    grants = collector.drain(now)
    expect targets(grants) == [(2, segment)]
    expect (collector.answer(grants[0]) is not none) == (now == 3ms)
    expect targets(collector.drain(now).filter(sent => sent.kind == :grant)) == [(1, 1)]
  }
}

test "a grant for a message that has ended still begins a doubt, or ends one" {
  var collector = Collector.new(four_grants)
  collector.hear(opening(1, 1, :trimmed))
  grants = collector.drain()
  expect collector.hear(opening(1, 1)) is not none
  collector.hear(opening(1, 1, :trimmed, message: 1))
  collector.hear(opening(1, 9, message: 2))
  [_receipt, trial] = collector.drain(1ms) else panic("a sender in doubt gets one grant")
  expect trial.message == 1 and trial.grant == grants[0].grant + 1

  expect collector.hear(opening(1, 1, message: 1)) is not none
  collector.answer(trial, each(Kind.payload, :trimmed, :declined))
  expect collector.drain(1ms).count(sent => sent.kind == :grant) == 4
}

test "a trial waits for as long as other senders in doubt keep the quarter full" {
  var collector = Collector.new(Settings { ..tiny, grant_limit: 7 }), slow = Map<Int, Header>()
  for tick in 0..=210 {
    // Three senders take turns to ignore a grant, and to answer their next just before it lapses.
    if tick % 7 == 0 or (tick % 7 == 2 and tick > 2) {
      source = u32(2 + (tick / 7 - Int(tick % 7 == 2)) % 3)
      collector.hear(opening(source, 2, message: u64(tick)))
    }

    if tick == 1 { collector.hear(opening(1, 2)) }
    if slow.get(tick) is some(grant) { collector.answer(grant) }
    for grant in collector.drain(tick * 100us).filter(sent => sent.kind == :grant) {
      expect grant.destination != 1 or tick == 1
      if tick % 7 == 2 { slow[tick + 9] = grant }
      if slow.has(tick) { collector.answer(grant) }
    }
  }

  expect targets(collector.drain(22ms)) == [(1, 1)]
}

const one_byte_segments = Settings { segment_size: 1 }

test "a doubt begins and ends alike, whether its sender has few unfinished messages or many" {
  unfinished = each(63..=66)
  var collector = Collector.new(Settings { ..one_byte_segments, grant_limit: 1 })
  for id in 0..unfinished { collector.hear(opening(1, 2, message: u64(id))) }

  for round, start in [0ms, 5ms] {
    (x, y) = (u64(unfinished + 2 * round), u64(unfinished + 2 * round + 1))
    for message in [x, y] { collector.hear(opening(1, 1, :trimmed, message)) }

    expect subjects(collector.drain(start)) == [(:grant, x, true)]

    trials = collector.drain(start + 5ms)
    expect subjects(trials) == [(:grant, x, false)]
    expect collector.answer(trials[0])?.id == x

    sent = collector.drain(start + 5ms)
    expect subjects(sent) == [(:receipt, x, false), (:grant, y, true)]
    expect collector.answer(sent[1])?.id == y
    expect subjects(collector.drain(start + 5ms)) == [(:receipt, y, false)]
  }

  expect collector.receiver.pending_count() == unfinished
    and collector.receiver.outstanding_grants() == 0
}

test "a restarted receiver delivers a message again" {
  var collector = Collector.new(one_byte_segments)
  expect collector.hear(opening(1, 1)) is not none
  expect collector.hear(opening(1, 1)) is none

  collector = Collector.new(one_byte_segments)
  expect collector.hear(opening(1, 1)) is not none
}

test "one packet with a huge id shuts its sender out, with no error, but no other sender" {
  var collector = Collector.new(one_byte_segments)
  huge: u64 = 1 << 62
  expect collector.hear(Header { ..opening(1, 1), message: huge, first_active: huge }) is not none
  expect subjects(collector.drain()) == [(:receipt, huge, false)]

  expect collector.hear(opening(1, 1)) is none
  expect collector.drain().is_empty()
  expect collector.hear(opening(2, 1)) is not none
}
