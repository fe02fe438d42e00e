// Times a healthy sender's message beside those of senders that never answer a grant. There's no
// pace here, and timing.tests has what trials cost with one.

import incast { Header, Receiver, Settings }
import random
import sorted { SortedMap }
import ../src/helpers { at, packet_of }

// A dead sender's bursts arrive trimmed at time 0. All that arrives of a probing one's messages is
// a probe of each then, and every one to two timeouts after that.
type Fault = dead | probing

type Scene {
  settings: Settings,
  receiver: Receiver,
  rng: random.Rng,
  // By when each arrives, and then by the order in which they were sent.
  in_flight: SortedMap<(Duration, Int), Header> = SortedMap.new(),
  sent: Int = 0,
  // The healthy sender's first answer for this segment vanishes.
  lost_segment: u32? = none,
}

const collector = 0
const healthy = 1
const defaults = Settings { segment_size: 1 }

fn Scene.new(settings: Settings, seed: u32) -> Scene {
  Scene { settings, receiver: Receiver.new(collector, settings), rng: random.new(seed) }
}

fn Scene.send(edit self, arrival: Duration, header: Header) {
  @sent += 1
  _ = @in_flight.put((arrival, @sent), header)
}

fn Scene.send_burst(edit self, arrival: Duration, source: u32, message: u64, message_size: u32) {
  header = Header { kind: :trimmed, source, destination: collector, message, message_size }
  for segment in 0..@settings.burst_count(message_size) {
    @send(arrival, Header { ..header, segment: u32(segment) })
  }
}

fn Scene.add_faulty(edit self, source: u32, fault: Fault, messages: Int, message_size: u32 = 13) {
  for n in 0..messages {
    message = u64(n)
    match fault {
      :dead => @send_burst(0s, source, message, message_size)
      :probing =>
        @send(0s, Header { kind: :probe, source, destination: collector, message, message_size })
    }
  }
}

// Returns whether the healthy message, whose burst arrives trimmed at `start`, is delivered before
// `end`.
fn Scene.delivers(edit self, start: Duration, end: Duration, message_size: u32 = 123) -> Bool {
  @send_burst(start, healthy, 0, message_size)
  loop {
    deadline = (@receiver.next_deadline() else at(end)) - at(0s)
    now = min(deadline, @in_flight.first()?.key.0 else end)
    if now >= end { return false }
    if @take_a_packet(now) { return true }
    @answer_grants(now)
  }
}

// Returns true if a packet is due, and completes a message.
fn Scene.take_a_packet(edit self, now: Duration) -> Bool {
  if @in_flight.first()?.key.0 != now { return false }
  header = @in_flight.pop_first()?.value else panic("one is due")
  if header.kind == :probe {
    timeout = @settings.timeout.micros()
    @send(now + @rng.between(timeout, 2 * timeout) * 1us, header)
  }

  @receiver.receive(packet_of(header, if header.kind == :payload { "x" } else { "" })) is not none
}

fn Scene.answer_grants(edit self, now: Duration) {
  var packet = List<u8>()
  while @receiver.next_packet(at(now), edit packet) is some(destination) {
    if destination != healthy { continue }
    grant = Header.parse(packet)
    if @lost_segment == grant.segment {
      @lost_segment = none
    } else {
      @send(now + 5us, Header { ..grant, kind: :payload, source: healthy, destination: collector })
    }
  }
}

test "a dead sender's hundred messages shut a healthy one out for a single timeout" {
  var scene = Scene.new(defaults, 0)
  scene.add_faulty(2, :dead, 100)
  expect scene.delivers(1us, 5.1ms)
}

test "a sender whose payloads vanish shuts a healthy one out for only its first timeout" (
  seed: u32,
) {
  var scene = Scene.new(defaults, seed)
  scene.add_faulty(2, :probing, 30)
  (start, end) = each((1us, 5.1ms), (100ms, 100.1ms))
  expect scene.delivers(start, end)
}

test "beside forty senders in doubt, a healthy one is quick, or gets its trial in turn" (
  seed: u32,
) {
  set_time_limit(120s)
  var scene = Scene.new(defaults, seed)
  for source in 2..42 { scene.add_faulty(u32(source), :probing, 1) }
  loses_an_answer = each(false, true)
  if loses_an_answer { scene.lost_segment = 122 }
  expect scene.delivers(300ms, if loses_an_answer { 380ms } else { 300.1ms })
}

test "after a timeout for each faulty sender, a healthy one is left at least one grant at a time" (
  seed: u32,
) {
  var rng = random.new(seed)
  settings = Settings {
    ..defaults,
    burst_segments: rng.between(1, 4),
    grant_limit: rng.between(2, 16),
    oldest_every: rng.between(1, 10),
  }

  var scene = Scene.new(settings, seed)
  faulty = rng.between(1, 6)
  for n in 1..=faulty {
    fault = Fault.all[rng.below(2)]
    scene.add_faulty(u32(healthy + n), fault, rng.between(1, 30), u32(rng.between(1, 40)))
  }

  // At worst, the healthy sender is left one grant at a time.
  (start, segments) = (rng.below(20_000) * 1us, rng.between(1, 100))
  end = start + faulty * settings.timeout + segments * 5us
  expect scene.delivers(start, end + 1us, u32(segments))
}
