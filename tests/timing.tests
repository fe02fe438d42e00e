// Times a healthy sender's message beside those of faulty or slow ones. Each packet takes half a
// round trip, and the receiver's link has no limit on its rate.

import incast { Header, Receiver, Sender, Settings, header_size }
import random
import ../src/helpers { at }

const collector = 0
const round_trip = 4us

// A sender's messages, which all start at once.
data Readout {
  size: Size,
  messages: Int = 1,
  start: Duration = 0s,
  // The least time between two of its packets.
  gap: Duration = 0s,
  // Whether only its probes arrive.
  is_faulty: Bool = false,
}

type Host { readout: Readout, sender: Sender, has_started: Bool = false, free: Duration = 0s }

type Scene {
  receiver: Receiver,
  hosts: List<Host>,
  now: Duration = 0s,
  in_flight: Deque<(Duration, List<u8>)> = Deque(),
}

fn Scene.new(settings: Settings, readouts: [Readout]) -> Scene {
  hosts = List.filled_by(readouts.size, n => Host {
    readout: readouts[n],
    sender: Sender.new(u32(n + 1), 0, settings),
    free: readouts[n].start,
  })

  Scene { receiver: Receiver.new(collector, settings), hosts }
}

// Returns how long the first readout's message takes.
fn Scene.run(edit self) -> Duration {
  loop {
    while @in_flight.size > 0 and @in_flight[0].0 <= @now {
      (_, packet) = @in_flight.remove(0)
      header = Header.parse(packet)
      if header.kind.is_for_sender {
        @hosts[header.destination - 1].sender.receive(packet)
      } else if @receiver.receive(packet)?.source == 1 {
        return @now - @hosts[0].readout.start
      }
    }

    @send_what_is_due()
    @now = @next_event()
  }
}

fn Scene.send_what_is_due(edit self) {
  var packet = List<u8>()
  arrival = @now + round_trip / 2
  while @receiver.next_packet(at(@now), edit packet) is not none {
    @in_flight.push_back((arrival, packet))
  }

  for edit host in @hosts {
    Readout { size, messages, start, gap, is_faulty } = host.readout
    if @now >= start and not replace(edit host.has_started, true) {
      for _ in 0..messages { _ = host.sender.send(collector, List.filled(size, u8(0))) }
    }

    while @now >= host.free and host.sender.next_packet(at(@now), edit packet) is not none {
      host.free = @now + gap
      if not is_faulty or Header.parse(packet).kind == :probe {
        @in_flight.push_back((arrival, packet))
      }
    }
  }
}

fn Scene.next_event(self) -> Duration {
  var times = @hosts.filter_map(host => if host.free > @now {
    some(at(host.free))
  } else {
    host.sender.next_deadline()
  })

  if @receiver.next_deadline() is some(deadline) { times.push(deadline) }
  if @in_flight.size > 0 { times.push(at(@in_flight[0].0)) }
  (times.min() else panic("a message is pending")) - at(0s)
}

fn time_of(settings: Settings, readouts: [Readout]) -> Duration {
  var scene = Scene.new(settings, readouts)
  scene.run()
}

// The bound that README.md gives, under "Senders that never answer".
fn promised_time(settings: Settings, healthy: Readout, faulty: Int, taken: Duration) -> Duration {
  places = min(faulty, max(1, settings.grant_limit / 4))
  alone = time_of(Settings { ..settings, grant_limit: settings.grant_limit - places }, [healthy])
  to_earn_a_segment = if settings.pace is some(rate) {
    (8 * (header_size + settings.segment_size)).ceil_div(rate) * 1us
  } else {
    0s
  }

  timeouts = taken.micros().ceil_div(settings.timeout.micros())
  trials = min(places * timeouts, healthy.size.ceil_div(settings.segment_size))
  alone + faulty * (settings.timeout + 2 * to_earn_a_segment) + trials * to_earn_a_segment
}

test "a sender that never answers takes part of a low pace, and half of a very low one" {
  set_time_limit(120s)
  (pace, alone, beside) = each((100, 810ms, 900ms), (10, 8.1s, 16.2s))
  settings = Settings { pace }
  healthy = Readout { size: 10_000_000, start: 200ms }
  expect time_of(settings, [healthy]) < alone

  taken = time_of(settings, [healthy, Readout { size: 100_000, is_faulty: true }])
  expect alone < taken < beside
  expect taken <= promised_time(settings, healthy, 1, taken)
}

test "senders that never answer cost a timeout each, and then their trials' places and credit" (
  seed: u32,
) {
  set_time_limit(120s)
  var rng = random.new(seed)
  settings = Settings {
    segment_size: 84,
    burst_segments: rng.between(1, 4),
    grant_limit: rng.between(2, 16),
    oldest_every: rng.between(1, 10),
    timeout: rng.between(20, 300) * 1us,
    pace: if rng.chance(0.7) { 1000 / rng.between(1, [4, 200][rng.below(2)]) } else { none },
  }

  healthy = Readout {
    size: rng.between(1, 200 * 84),
    start: rng.below(6 * settings.timeout.micros()) * 1us,
  }

  faulty = List.filled_by(rng.between(1, 5), _ => Readout {
    size: rng.between(1, 400 * 84),
    messages: rng.between(1, 4),
    start: rng.below(2) * rng.below(1000) * 1us,
    is_faulty: true,
  })

  taken = time_of(settings, [healthy] + faulty)
  expect taken <= promised_time(settings, healthy, faulty.size, taken)
}

test "a sender that never answers halves the speed that a limit of two allows" {
  settings = Settings { segment_size: 1, grant_limit: 2 }
  healthy = Readout { size: 12_000, start: 200ms }
  expect time_of(settings, [healthy]) < 24.1ms

  taken = time_of(settings, [healthy, Readout { size: 13, messages: 30, is_faulty: true }])
  expect 47ms < taken <= promised_time(settings, healthy, 1, taken)
}

const fast = Readout { size: 20_000_000 }

// At 1 Gb/s, a full packet takes 66 us.
const slow = Readout { size: 10_000_000, gap: 66us }

test "a slow sender that's closer to finishing holds up a fast one, and no grant lapses" {
  expect time_of(Settings {}, [fast]) < 1ms

  var scene =
    Scene.new(each(Settings {}, Settings { grant_limit: 70, pace: 100_000 }), [fast, slow])
  expect 76ms < scene.run() < 82ms
  expect scene.receiver.lapsed_grants == 0
}

test "a higher limit with a pace helps, once it's more than the slow sender can answer in a timeout" {
  settings = Settings { grant_limit: each(80, 1000), pace: 100_000 }
  expect time_of(settings, [fast]) < 2ms

  var scene = Scene.new(settings, [fast, slow])
  expect scene.run() < 8ms
  expect scene.receiver.lapsed_grants > 0
}

// This scales down the packets of 200 MB at 100 Gb/s, and of 100 MB at 16 Gb/s.
test "it helps little if the slow sender can answer that many" {
  settings = Settings { segment_size: 84, grant_limit: 1000, pace: 1518 }
  long = Readout { size: 24_400 * 84 }
  expect time_of(settings, [long]) < 17ms
  expect 59ms < time_of(settings, [long, Readout { size: 12_200 * 84, gap: 4us }]) < 61ms
}
