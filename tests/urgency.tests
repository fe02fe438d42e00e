// Marks messages as urgent, and follows where the grants go.

import incast { Header, Kind, Receiver, Settings }
import ../src/helpers { at, packet_of }

const small = Settings { segment_size: 84, burst_segments: 1 }

type Collector {
  receiver: Receiver,
  now: Duration = 0s,
  grants: List<Header> = [],
  // The senders whose messages have been delivered, in order.
  delivered: List<u32> = [],
}

// Starts with the bursts of senders 1, 2 and 3, whose messages need that many grants.
fn Collector.new(settings: Settings = small) -> Collector {
  var collector = Collector { receiver: Receiver.new(0, settings) }
  for source in [u32(1), 2, 3] { collector.hear(burst(source, 84 * (source + 1))) }
  collector
}

fn burst(source: u32, message_size: u32, message: u64 = 0) -> Header {
  Header { kind: :payload, source, destination: 0, message, message_size }
}

fn Collector.hear(edit self, header: Header) {
  payload = List.filled(if header.kind == :payload { 84 } else { 0 }, u8(0))
  message = @receiver.receive(packet_of(header, payload)) else return
  @delivered.push(message.source)
}

fn Collector.answer(edit self, position: Int, kind: Kind = :payload) {
  grant = @grants[position]
  @hear(Header { ..grant, kind, source: grant.destination, destination: 0 })
}

fn Collector.mark(edit self, source: u32, id: u64 = 0) {
  expect @receiver.set_urgent(source, id, true)
}

// Takes up to `most` grants, and returns the senders that they go to.
fn Collector.grant(edit self, most: Int = 100) -> List<u32> {
  var senders = List<u32>(), packet = List<u8>()
  while senders.size < most and @receiver.next_packet(at(@now), edit packet) is some(sender) {
    sent = Header.parse(packet)
    if sent.kind != :grant { continue }
    @grants.push(sent)
    senders.push(sender)
  }

  senders
}

test "an urgent message goes first, however much it lacks" {
  var unmarked = Collector.new(), collector = Collector.new()
  expect unmarked.grant() == [1, 2, 2, 3, 3, 3]
  collector.mark(3)
  expect collector.grant() == [3, 3, 3, 1, 2, 2]
}

test "marking or unmarking twice is the same as once, and counts from the next grant" {
  var collector = Collector.new()
  for _ in 0..2 { collector.mark(3) }
  expect collector.grant(1) == [3]
  for _ in 0..each(1, 2) { expect collector.receiver.set_urgent(3, 0, false) }
  expect collector.grant() == [1, 2, 2, 3, 3]
}

test "of the urgent messages, the closest to finishing goes first" {
  var collector = Collector.new()
  for source in each([3, 2], [2, 3]) { collector.mark(u32(source)) }
  expect collector.grant() == [2, 2, 3, 3, 3, 1]
}

test "a tie between urgent messages goes to the older" {
  var collector = Collector.new()
  collector.hear(burst(4, 336))
  for source in each([4, 3], [3, 4]) { collector.mark(u32(source)) }
  expect collector.grant() == [3, 3, 3, 4, 4, 4, 1, 2, 2]
}

test "a grant that was already sent stands, and a mark lasts through a trim" {
  var collector = Collector.new(Settings { ..small, grant_limit: 1 })
  expect collector.grant() == [1]
  collector.mark(3)
  expect collector.grant() == []
  for answered, sender in [u32(3), 3, 3, 3, 1, 2, 2] {
    collector.answer(answered, if answered < 2 { :trimmed } else { :payload })
    expect collector.grant() == [sender]
  }

  collector.answer(7)
  expect collector.grant() == [] and collector.delivered == [3, 1, 2]
}

test "a mark isn't remembered for a message that hasn't been heard of" {
  var collector = Collector.new()
  (source, id) = each((u32(4), u64(0)), (u32(2), u64(1)))
  expect not collector.receiver.set_urgent(source, id, each(true, false))
  collector.hear(burst(source, 336, id))
  expect collector.grant() == [1, 2, 2, 3, 3, 3, source, source, source]
}

test "a mark ends when its message is delivered or declined, and the next doesn't inherit it" {
  var collector = Collector.new()
  collector.mark(1)
  expect collector.grant(1) == [1]

  ending = each(Kind.payload, Kind.declined)
  collector.answer(0, ending)
  expect collector.delivered.has(1) == (ending == :payload)
  expect not collector.receiver.set_urgent(1, 0, true)

  collector.hear(burst(1, 336, message: 1))
  expect not collector.receiver.set_urgent(1, 0, true)
  expect collector.grant() == [2, 2, 3, 3, 3, 1, 1, 1]
}

test "a message that's freed starts over unmarked" {
  var collector = Collector.new(Settings { ..small, pace: 0 })
  collector.mark(3)
  for sweep in [0s, 1s] {
    collector.now = sweep
    expect collector.grant() == []
  }

  expect not collector.receiver.set_urgent(3, 0, true)
  collector.receiver.set_pace(at(collector.now), none)
  collector.hear(burst(3, 336))
  collector.hear(burst(1, 168))
  expect collector.grant() == [1, 3, 3, 3]
}

test "a mark that's made while a grant waits for credit counts for that grant" {
  var collector = Collector.new(Settings { ..small, pace: 100 }), sent = List<(u32, Int)>()
  for time in 0..100 {
    collector.now = time * 1us
    if time == 5 { collector.mark(3) }
    for sender in collector.grant() { sent.push((sender, time)) }
  }

  expect sent == [(1, 0), (3, 9), (3, 19), (3, 29), (2, 39), (2, 49)]
}

test "a mark lasts through a lapse and a doubt, and holds up no other message meanwhile" {
  var collector = Collector.new()
  collector.mark(3)
  expect collector.grant(1) == [3]
  collector.now = 5ms
  expect collector.grant(2) == [3, 1]
  collector.answer(1)
  expect collector.grant() == [3, 3, 2, 2]
}

test "a trial goes to the oldest message, and a mark that's made in a doubt counts after it" {
  var collector = Collector.new()
  collector.hear(burst(1, 420, message: 1))
  expect collector.grant(1) == [1]
  collector.now = 5ms
  is_marked_in_doubt = each(true, false)
  if not is_marked_in_doubt { collector.mark(1, id: 1) }
  expect collector.grant(1) == [1] and collector.grants[1].message == 0

  if is_marked_in_doubt { collector.mark(1, id: 1) }
  collector.answer(1)
  expect collector.grant(6) == [1, 1, 1, 1, 2, 2]
}

test "a stream of urgent messages can't starve a large one" {
  var collector = Collector { receiver: Receiver.new(0, small) }
  collector.hear(burst(1, 84 * 6))
  for id in 0..50 {
    collector.hear(burst(2, 168, u64(id)))
    collector.mark(2, u64(id))
    expect collector.grant(1) == [if id % 10 == 9 { 1 } else { 2 }]
    collector.answer(id)
  }

  expect collector.delivered.has(1)
}
