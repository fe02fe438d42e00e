// Gives the same calls to the package's two ends and to those in plain/, which follow the same
// rules in the simplest way, and expects the same packets, refusals, messages and deadlines.

import incast { BadPacket, Header, Message, Receiver, Sender, Settings }
import random
import ../src/helpers { any_pace, at, packet_of }
import ./plain/receiver as plain_receiver
import ./plain/sender as plain_sender

// Small and large addresses may be looked up in different ways.
const sources: List<u32> = [0, 7, 90, 4_000_000_000]
const collector = 9

type Twins {
  rng: random.Rng,
  senders: List<Sender>,
  plain_senders: List<plain_sender.Sender>,
  receiver: Receiver,
  plain_receiver: plain_receiver.Receiver,
  now: MonotonicTime = at(0s),
  in_flight: List<List<u8>> = [],
  // Like a caller's buffer, this still holds the packet before.
  packet: List<u8> = [],
}

fn Twins.new(settings: Settings, seed: u32) -> Twins {
  Twins {
    rng: random.new(seed),
    senders: sources.map(source => Sender.new(source, 2, settings)),
    plain_senders: sources.map(source => plain_sender.Sender.new(source, 2, settings)),
    receiver: Receiver.new(collector, settings),
    plain_receiver: plain_receiver.Receiver.new(collector, settings),
  }
}

fn Twins.poll_sender(edit self, n: Int) {
  var plain = List<u8>()
  destination = @senders[n].next_packet(@now, edit @packet)
  expect destination == @plain_senders[n].next_packet(@now, edit plain)
  if destination is none { return }
  expect @packet == plain
  @in_flight.push(plain)
}

fn Twins.poll_receiver(edit self) {
  var plain = List<u8>()
  destination = @receiver.next_packet(@now, edit @packet)
  expect destination == @plain_receiver.next_packet(@now, edit plain)
  if destination is none { return }
  expect @packet == plain
  @in_flight.push(plain)
}

fn refusal(call: fn() fails BadPacket) -> BadPacket? {
  call() catch problem { return problem }
  none
}

fn Twins.deliver(edit self, header: Header, packet: [u8]) {
  if header.kind.is_for_sender {
    n = sources.find(header.destination) else 0
    expect refusal(() => @senders[n].receive(packet))
      == refusal(() => @plain_senders[n].receive(packet))
  } else {
    var message: Message? = none, plain: Message? = none
    expect refusal(() => { message = @receiver.receive(packet) })
      == refusal(() => { plain = @plain_receiver.receive(packet) })
    expect message == plain
  }
}

// One packet in `calm` is lost, and as many are repeated, trimmed, returned and damaged.
fn Twins.carry(edit self, calm: Int) {
  if @in_flight.is_empty() { return }
  var packet = @in_flight.swap_remove(@rng.below(@in_flight.size))
  header = Header.parse(packet)
  match @rng.below(calm) {
    0 => {}
    1 => @in_flight.extend([packet, packet])
    2 if header.kind == :payload => @in_flight.push(packet_of(Header { ..header, kind: :trimmed }))
    3 if header.kind == :payload => {
      back = Header { ..header, kind: :returned, source: collector, destination: header.source }
      @in_flight.push(packet_of(back))
    }
    4 => {
      packet[[0, 4, 8, 16, 24, 25, 28, 29, 32, 40][@rng.below(10)]] ^= u8(@rng.below(8))
      @deliver(header, packet)
    }
    else => @deliver(header, packet)
  }
}

fn Twins.run(edit self, steps: Int, largest: Int, most_pending: Int, calm: Int) {
  for _ in 0..steps {
    n = @rng.below(sources.size)
    match @rng.below(100) {
      0..=7 => if @senders[n].pending_count() < most_pending {
        payload = @rng.bytes(@rng.below(largest))
        expect @senders[n].send(collector, payload) == @plain_senders[n].send(collector, payload)
      }
      8 => {
        id = u64(@rng.below(12))
        expect @senders[n].is_pending(id) == @plain_senders[n].is_pending(id)
        @senders[n].cancel(id)
        @plain_senders[n].cancel(id)
      }
      9..=12 => @now += @rng.below(10_000 / calm) * 1us
      13..=42 => @poll_sender(n)
      43..=62 => @poll_receiver()
      else => @carry(calm)
    }

    expect @senders[n].next_deadline() == @plain_senders[n].next_deadline()
    expect @senders[n].pending_count() == @plain_senders[n].pending_count()
    expect @receiver.next_deadline() == @plain_receiver.next_deadline()
    expect @receiver.pace() == @plain_receiver.pace()
    expect @receiver.pending_count() == @plain_receiver.pending_count()
    expect @receiver.outstanding_grants() == @plain_receiver.outstanding_grants()
  }

  expect @receiver.lapsed_grants == @plain_receiver.lapsed_grants
  expect @receiver.abandoned_messages == @plain_receiver.abandoned_messages
}

fn any_settings(edit rng: random.Rng, most_segments: Int) -> Settings {
  Settings {
    segment_size: rng.between(1, 6),
    burst_segments: rng.between(1, most_segments),
    grant_limit: rng.between(1, most_segments),
    oldest_every: rng.between(1, 5),
    timeout: 1ms,
    patience: rng.between(3, 10),
  }
}

test "the ends match the plain ones on many short messages" (seed: u32) {
  var rng = random.new(seed), twins = Twins.new(any_settings(edit rng, 5), seed)
  twins.run(1000, rng.between(2, 30), rng.between(1, 5), rng.between(7, 40))
}

test "the ends match the plain ones on messages of many segments" (seed: u32) {
  set_time_limit(120s)
  var rng = random.new(seed)
  settings = any_settings(edit rng, 150)
  var twins = Twins.new(settings, seed)
  twins.run(3000, 200 * settings.segment_size, 1, rng.between(10, 100))
}

test "the ends match the plain ones as the pace changes and the clock steps back" (seed: u32) {
  set_time_limit(120s)
  var rng = random.new(seed)
  (pace, slack) = (any_pace(edit rng, 4), rng.between(1, 500) * 1us)
  var twins = Twins.new(Settings { ..any_settings(edit rng, 9), pace, slack }, seed)
  for _ in 0..10 {
    twins.run(100, 60, 3, 20)
    twins.now += rng.between(-300, 300) * 1us
    rate = any_pace(edit rng, 4)
    twins.receiver.set_pace(twins.now, rate)
    twins.plain_receiver.set_pace(twins.now, rate)
  }
}

test "the ends match the plain ones as messages are marked and unmarked" (seed: u32) {
  set_time_limit(120s)
  var rng = random.new(seed)
  pace = any_pace(edit rng, 20)
  var twins = Twins.new(Settings { ..any_settings(edit rng, 5), pace, slack: 100us }, seed)
  calm = rng.between(7, 60)
  for _ in 0..500 {
    twins.run(2, 60, 3, calm)
    (source, id) = (sources[rng.below(sources.size)], u64(rng.below(8)))
    is_urgent = rng.chance(0.6)
    expect twins.receiver.set_urgent(source, id, is_urgent)
      == twins.plain_receiver.set_urgent(source, id, is_urgent)
  }
}

test "the ends match the plain ones with the largest settings" {
  most = Int.max_value()
  settings = Settings {
    segment_size: each(3, 1 << 32, most),
    burst_segments: each(1, 20),
    grant_limit: most,
    oldest_every: most,
    timeout: each(1us, most * 1us),
    patience: most,
    pace: each(none, some(0), some(1), some(most)),
    slack: each(1us, most * 1us),
  }

  var twins = Twins.new(settings, 1)
  twins.run(1000, 30, 3, 20)
}
