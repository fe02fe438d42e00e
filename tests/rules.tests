// Runs three senders and a receiver over a network that reorders, repeats, trims and loses packets,
// and checks the rules against the packets themselves.

import incast { Header, Rate, Receiver, Sender, Settings, header_size }
import random
import ../src/helpers { any_pace, at, packet_of }
import ./model { PlainReceiver, Target }

type World {
  settings: Settings,
  rng: random.Rng,
  senders: List<Sender>,
  receiver: Receiver,
  plain: PlainReceiver?,
  now: Duration = 0s,
  in_flight: List<List<u8>> = [],
  undelivered: Map<(u32, u64), List<u8>> = Map(),
  canceled: Set<(u32, u64)> = Set(),
  // How many more times each segment may be sent.
  permits: Map<Target, Int> = Map(),
  // The grants since the rate last changed.
  spending: List<Expense> = [],
}

data Expense { time: Duration, bits: Int }

const collector = 9

fn World.new(settings: Settings, seed: u32, take plain: PlainReceiver?) -> World {
  senders = List.filled_by(3, address => Sender.new(u32(address), 100, settings))
  receiver = Receiver.new(collector, settings)
  World { settings, rng: random.new(seed), senders, receiver, plain }
}

fn World.start_message(edit self, source: u32) {
  payload = @rng.bytes(@rng.below(20))
  id = @senders[source].send(collector, payload)
  @undelivered[(source, id)] = payload
  for segment in 0..@settings.burst_segments { @permits[Target { source, id, segment }] = 1 }
}

fn World.poll_sender(edit self, source: u32) -> ignorable Bool {
  var packet = List<u8>()
  if @senders[source].next_packet(at(@now), edit packet) is none { return false }
  header = Header.parse(packet)
  if header.kind == :payload {
    target = Target { source, id: header.message, segment: header.segment }
    expect @permits.get(target) is some(count) and count > 0
    @permits[target] -= 1
  }

  @in_flight.push(packet)
  true
}

fn World.poll_receiver(edit self) -> ignorable Bool {
  var packet = List<u8>(), granted: Target? = none
  has_sent = @receiver.next_packet(at(@now), edit packet) is not none
  if has_sent {
    header = Header.parse(packet)
    if header.kind == :grant {
      granted = target_of(header)
      @check_spending(header)
    } else {
      expect header.kind == :receipt and not @undelivered.has((header.destination, header.message))
    }

    @in_flight.push(packet)
  }

  if edit @plain is some(plain) {
    plain.pass_time(@now)
    if not has_sent or granted is not none { expect granted == plain.next_grant(@now) }
    if has_sent {
      Header { is_protected, grant, .. } = Header.parse(packet)
      expect is_protected == (plain.latest_protected == grant)
    }

    expect @receiver.outstanding_grants() == plain.open.size <= @settings.grant_limit
  }

  has_sent
}

// Checks each span of time that ends with this grant.
fn World.check_spending(edit self, grant: Header) {
  rate = @receiver.pace() else return
  full = @settings.segment_size
  length = min(full, grant.message_size - grant.segment * full)
  @spending.push(Expense { time: @now, bits: 8 * (header_size + length) })

  cap = 8 * (header_size + full) + rate * @settings.slack.micros()
  var spent = 0
  for expense in reverse @spending {
    spent += expense.bits
    expect spent <= cap + rate * (@now - expense.time).micros()
  }
}

fn World.set_pace(edit self, rate: Rate?) {
  if rate != @receiver.pace() { @spending.clear() }
  @receiver.set_pace(at(@now), rate)
  if edit @plain is some(plain) { plain.pacer.change(at(@now), rate) }
}

// The message may be unfinished, have ended or be yet to start.
fn World.change_a_mark(edit self) {
  (source, id, is_urgent) = (u32(@rng.below(3)), u64(100 + @rng.below(8)), @rng.chance(0.6))
  is_found = @receiver.set_urgent(source, id, is_urgent)
  if edit @plain is some(plain) { expect is_found == plain.set_urgent(source, id, is_urgent) }
}

fn target_of(grant: Header) -> Target {
  Target { source: grant.destination, id: grant.message, segment: grant.segment }
}

fn World.deliver(edit self, packet: [u8]) {
  header = Header.parse(packet)
  if header.kind.is_for_sender {
    if header.kind == :grant { @permits.increment(target_of(header)) }
    @senders[header.destination].receive(packet)
    return
  }

  if edit @plain is some(plain) { plain.hear(header) }
  if @receiver.receive(packet) is some(message) {
    expect @undelivered.swap_remove((message.source, message.id)) == message.payload
  }
}

fn World.mistreat_a_packet(edit self) {
  if @in_flight.is_empty() { return }
  packet = @in_flight.swap_remove(@rng.below(@in_flight.size))
  header = Header.parse(packet)
  match @rng.below(10) {
    0 => {}
    1 => @in_flight.extend([packet, packet])
    2 | 3 if header.kind == :payload =>
      @in_flight.push(packet_of(Header { ..header, kind: :trimmed }))
    4 if header.kind == :payload => {
      back = Header { ..header, kind: :returned, source: collector, destination: header.source }
      @in_flight.push(packet_of(back))
    }
    else => @deliver(packet)
  }
}

fn World.run_badly(edit self, steps: Int = 600, tick: Duration = 500us) {
  for _ in 0..steps {
    source = u32(@rng.below(3))
    match @rng.below(100) {
      0..=3 => @start_message(source)
      4 => if @rng.choice(@undelivered.keys()) is some((owner, id)) {
        @senders[owner].cancel(id)
        @canceled.add((owner, id))
      }
      5..=8 => @now += @rng.below(4) * tick
      9..=35 => @poll_sender(source)
      36..=55 => @poll_receiver()
      else => @mistreat_a_packet()
    }
  }
}

// Once the network behaves, whatever wasn't canceled arrives, and both ends let go of everything.
fn World.recover(edit self) {
  for _ in 0..10 {
    loop {
      for source in 0..3 {
        while @poll_sender(u32(source)) {}
      }

      while @poll_receiver() {}
      if @in_flight.is_empty() { break }
      for packet in @in_flight.take() { @deliver(packet) }
    }

    @now += 1ms
  }

  expect @undelivered.all((key, _) => @canceled.has(key))
  expect @senders.all(sender => sender.pending_count() == 0)
  expect @receiver.outstanding_grants() == 0
}

type Few = Int where 1 <= it <= 5
data Shape { segment_size: Few, burst_segments: Few, grant_limit: Few, oldest_every: Few }

fn Shape.settings(self, patience: Int) -> Settings {
  Shape { segment_size, burst_segments, grant_limit, oldest_every } = self
  Settings { segment_size, burst_segments, grant_limit, oldest_every, timeout: 1ms, patience }
}

test "the rules hold, and every grant is the plain receiver's choice" (shape: Shape, seed: u32) {
  settings = shape.settings(patience: 1_000_000)
  var world = World.new(settings, seed, PlainReceiver.new(settings))
  world.run_badly()
  world.recover()
}

test "the same goes when there's room for two trials" (shape: Shape, seed: u32) {
  settings = Settings {
    ..shape.settings(patience: 1_000_000),
    grant_limit: 8 + shape.grant_limit % 4,
  }

  var world = World.new(settings, seed, PlainReceiver.new(settings))
  world.run_badly()
  world.recover()
}

test "the same goes as messages are marked and unmarked" (shape: Shape, seed: u32) {
  settings = shape.settings(patience: 1_000_000)
  var world = World.new(settings, seed, PlainReceiver.new(settings))
  for _ in 0..200 {
    world.run_badly(3)
    world.change_a_mark()
  }

  world.recover()
}

// A grant costs about 350 bits, which takes from a fraction of a tick to several.
test "the same goes under a pace that changes, and no span of time overspends" (
  shape: Shape,
  seed: u32,
) {
  var rng = random.new(seed)
  settings = Settings {
    ..shape.settings(patience: 1_000_000),
    timeout: 200us,
    pace: rng.below(8),
    slack: rng.between(1, 200) * 1us,
  }

  var world = World.new(settings, seed, PlainReceiver.new(settings))
  for _ in 0..4 {
    world.run_badly(200, tick: 60us)
    world.set_pace(any_pace(edit rng, 20))
  }

  world.set_pace(none)
  world.recover()
}

test "the rules hold when the receiver is quick to abandon messages" (shape: Shape, seed: u32) {
  var world = World.new(shape.settings(patience: 3), seed, none)
  world.run_badly()
  world.recover()
  expect world.receiver.pending_count() == 0
}

test "no damaged packet crashes a host" (shape: Shape, seed: u32) {
  settings = shape.settings(patience: 3)
  var sender = Sender.new(1, 0, settings), receiver = Receiver.new(0, settings)
  var rng = random.new(seed), packet = List<u8>()
  for step in 0..600 {
    if step % 20 == 0 { _ = sender.send(0, rng.bytes(rng.below(20))) }
    now = at(step * 100us)
    if sender.next_packet(now, edit packet) is not none {
      damage(edit packet, edit rng)
      _ = receiver.receive(packet) catch _ {}
    }

    if receiver.next_packet(now, edit packet) is not none {
      damage(edit packet, edit rng)
      sender.receive(packet) catch _ {}
    }

    expect receiver.outstanding_grants() <= settings.grant_limit
  }
}

// A small change to a field's last byte is the likeliest to get past the checks.
fn damage(edit packet: List<u8>, edit rng: random.Rng) {
  match rng.below(6) {
    0 => packet[rng.below(header_size)] = u8(rng.below(256))
    1 | 2 => packet[[0, 4, 16, 24, 28, 32, 40][rng.below(7)]] ^= u8(rng.below(8))
    3 => packet.truncate(packet.size - rng.below(3))
    else => {}
  }
}
