// Marks messages as urgent, and follows where the grants go.

import incast { Header, Kind, Settings }
import ../src/helpers { at }
import ./collector { Collector, opening }

const small = Settings { segment_size: 84, burst_segments: 1 }

// Starts with the bursts of senders 1, 2 and 3, whose messages need that many grants.
fn with_three_messages(settings: Settings = small) -> Collector {
  var collector = Collector.new(settings)
  for source in [u32(1), 2, 3] { collector.hear(opening(source, 84 * (source + 1))) }
  collector
}

fn Collector.mark(edit self, source: u32, id: u64 = 0) {
  expect @receiver.set_urgent(source, id, true)
}

// Takes all the grants that are due, and returns the senders that they go to.
fn Collector.grant_all(edit self) -> List<u32> {
  @drain().filter(sent => sent.kind == :grant).map(grant => grant.destination)
}

// Takes the next grant, which has to go to this sender.
fn Collector.grant_to(edit self, sender: u32) -> ignorable Header {
  sent = @next_header() else panic("nothing was granted")
  if sent.kind == :receipt { return @grant_to(sender) }
  expect sent.destination == sender
  sent
}

test "an urgent message goes first, however much it lacks" {
  var unmarked = with_three_messages(), collector = with_three_messages()
  expect unmarked.grant_all() == [1, 2, 2, 3, 3, 3]
  collector.mark(3)
  expect collector.grant_all() == [3, 3, 3, 1, 2, 2]
}

test "marking or unmarking twice is the same as once, and counts from the next grant" {
  var collector = with_three_messages()
  for _ in 0..2 { collector.mark(3) }
  collector.grant_to(3)
  for _ in 0..each(1, 2) { expect collector.receiver.set_urgent(3, 0, false) }
  expect collector.grant_all() == [1, 2, 2, 3, 3]
}

test "of the urgent messages, the closest to finishing goes first" {
  var collector = with_three_messages()
  for source in each([3, 2], [2, 3]) { collector.mark(u32(source)) }
  expect collector.grant_all() == [2, 2, 3, 3, 3, 1]
}

test "a tie between urgent messages goes to the older" {
  var collector = with_three_messages()
  collector.hear(opening(4, 336))
  for source in each([4, 3], [3, 4]) { collector.mark(u32(source)) }
  expect collector.grant_all() == [3, 3, 3, 4, 4, 4, 1, 2, 2]
}

test "a grant that was already sent stands, and a mark lasts through a trim" {
  var collector = with_three_messages(Settings { ..small, grant_limit: 1 })
  var grant = collector.grant_to(1), delivered = List<u32>()
  collector.mark(3)
  expect collector.grant_all() == []
  for answered, sender in [u32(3), 3, 3, 3, 1, 2, 2] {
    kind: Kind = if answered < 2 { :trimmed } else { :payload }
    if collector.answer(grant, kind) is some(message) { delivered.push(message.source) }
    grant = collector.grant_to(sender)
    expect collector.grant_all() == []
  }

  expect delivered == [3, 1] and collector.answer(grant)?.source == 2
  expect collector.grant_all() == []
}

test "a mark isn't remembered for a message that hasn't been heard of" {
  var collector = with_three_messages()
  (source, id) = each((u32(4), u64(0)), (u32(2), u64(1)))
  expect not collector.receiver.set_urgent(source, id, each(true, false))
  collector.hear(opening(source, 336, message: id))
  expect collector.grant_all() == [1, 2, 2, 3, 3, 3, source, source, source]
}

test "a mark ends when its message is delivered or declined, and the next doesn't inherit it" {
  var collector = with_three_messages()
  collector.mark(1)
  grant = collector.grant_to(1)

  ending = each(Kind.payload, Kind.declined)
  expect (collector.answer(grant, ending)?.source == 1) == (ending == :payload)
  expect not collector.receiver.set_urgent(1, 0, true)

  collector.hear(opening(1, 336, message: 1))
  expect not collector.receiver.set_urgent(1, 0, true)
  expect collector.grant_all() == [2, 2, 3, 3, 3, 1, 1, 1]
}

test "a message that's freed starts over unmarked" {
  var collector = with_three_messages(Settings { ..small, pace: 0 })
  collector.mark(3)
  for sweep in [0s, 1s] {
    collector.now = sweep
    expect collector.grant_all() == []
  }

  expect not collector.receiver.set_urgent(3, 0, true)
  collector.receiver.set_pace(at(collector.now), none)
  collector.hear(opening(3, 336))
  collector.hear(opening(1, 168))
  expect collector.grant_all() == [1, 3, 3, 3]
}

test "a mark that's made while a grant waits for credit counts for that grant" {
  var collector = with_three_messages(Settings { ..small, pace: 100 }), sent = List<(u32, Int)>()
  for time in 0..100 {
    collector.now = time * 1us
    if time == 5 { collector.mark(3) }
    for sender in collector.grant_all() { sent.push((sender, time)) }
  }

  expect sent == [(1, 0), (3, 9), (3, 19), (3, 29), (2, 39), (2, 49)]
}

test "a mark lasts through a lapse and a doubt, and holds up no other message meanwhile" {
  var collector = with_three_messages()
  collector.mark(3)
  collector.grant_to(3)
  collector.now = 5ms
  trial = collector.grant_to(3)
  collector.grant_to(1)
  collector.answer(trial)
  expect collector.grant_all() == [3, 3, 2, 2]
}

test "a trial goes to the oldest message, and a mark that's made in a doubt counts after it" {
  var collector = with_three_messages()
  collector.hear(opening(1, 420, message: 1))
  collector.grant_to(1)
  collector.now = 5ms
  is_marked_in_doubt = each(true, false)
  if not is_marked_in_doubt { collector.mark(1, id: 1) }
  trial = collector.grant_to(1)
  expect trial.message == 0

  if is_marked_in_doubt { collector.mark(1, id: 1) }
  collector.answer(trial)
  for sender in [u32(1), 1, 1, 1, 2, 2] { collector.grant_to(sender) }
}

test "a stream of urgent messages can't starve a large one" {
  var collector = Collector.new(small), delivered = List<u32>()
  collector.hear(opening(1, 84 * 6))
  for id in 0..50 {
    collector.hear(opening(2, 168, message: u64(id)))
    collector.mark(2, u64(id))
    grant = collector.grant_to(if id % 10 == 9 { 1 } else { 2 })
    if collector.answer(grant) is some(message) { delivered.push(message.source) }
  }

  expect delivered.has(1)
}
